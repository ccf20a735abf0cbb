// The quantities that surveys and pump tables are written in. They are exact decimals, so no
// rounding can move an intake. Each range is far beyond any hand pump, and only keeps the
// arithmetic from overflowing.

pub type Tenths = Decimal(1)
pub type Hundredths = Decimal(2)
pub type Metres = Decimal(3)

// A distance down from where the pump's first pipe will hang, or a vertical length.
pub type Depth = Metres where 0 <= it <= 2000

// Millimetres.
pub type Diameter = Tenths where 0 < it <= 2000

// Litres a minute.
pub type Rate = Hundredths where 0 < it <= 10_000
pub type Minutes = Hundredths where 0 <= it <= 1_000_000
pub type Percent = Int where 0 <= it <= 100

// The quantities that surveys and pump tables are written in. They are exact decimals, so no
// rounding can move an intake. Each range is far beyond any hand pump, and only keeps the
// arithmetic from overflowing.

pub type Metres = Decimal(3)

// A distance down from the top of the casing, where the first pipe hangs, or a vertical length.
pub type Depth = Metres where 0 <= it <= 2000

pub type Millimetres = Decimal(1)
pub type Diameter = Millimetres where 0 < it <= 2000

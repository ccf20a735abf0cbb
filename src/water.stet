// Judges the laboratory's results against a drinking water standard.
import json { Json }

pub type Millionths = Decimal(6)
pub type Value = Millionths where it >= 0

// The results that corrosion is judged by. They may be given without a limit.
pub const ph = "ph"
pub const chloride = "chloride_mg_l"

// A limit and its results share a name, such as "arsenic_mg_l", and must share a unit.
pub data Limit {
  test: Text,
  min: Value?,
  max: Value?,
  // A test that isn't required is only advice, and never stands in the way of approval.
  is_required: Bool = true,
  // Whether a failure can be put right, as disinfection may do for bacteria.
  is_curable: Bool = false,
}
  where not is_required or min is not none or max is not none,
    "a required test needs a min or a max",
    (min else 0) <= (max else min else 0), "min is above max"

pub data Result { test: Text, value: Value } where test != ph or value <= 14, "a pH is at most 14"

// A standard that required nothing would pass any water.
pub type Standard = List<Limit>
  where it.any(limit => limit.is_required), "must have at least one required test"

// A result with no limit is refused, since a misspelled name could otherwise hide a failure.
pub data Water { limits: Standard, results: List<Result> }
  where results.all(each => {
    each.test == ph or each.test == chloride or limits.any(limit => limit.test == each.test)
  }), "each result must have the same name as a limit"

pub Water is Json

pub type Concern = missing(Limit) | failed(Limit, Value)

pub fn Concern.limit(self) -> Limit {
  match self {
    :missing(limit) | :failed(limit, _) => limit
  }
}

fn Limit.allows(self, value: Value) -> Bool {
  if @min is some(least) and value < least { return false }
  if @max is some(most) and value > most { return false }
  true
}

// Every value that was measured for a test, since it may have been repeated.
pub fn Water.values(self, test: Str) -> List<Value> {
  @results.filter(each => each.test == test).map(each => each.value)
}

// A good sample doesn't cancel a bad one.
fn Water.concern(self, limit: Limit) -> Concern? {
  claim (result is none) == passes(self, limit)
  claim if result is some(concern) { concern.limit() == limit }
  claim (result is some(:failed(_, _))) == has_failed(self, limit)

  values = @values(limit.test)
  if values.is_empty() { return :missing(limit) }
  :failed(limit, try values.first_where(value => not limit.allows(value)))
}

spec fn passes(water: Water, limit: Limit) -> Bool {
  water.results.any(each => each.test == limit.test) and every each in water.results {
    if each.test == limit.test {
      (limit.min else each.value) <= each.value <= (limit.max else each.value)
    }
  }
}

spec fn has_failed(water: Water, limit: Limit) -> Bool {
  any each in water.results {
    each.test == limit.test
      and (each.value < (limit.min else each.value) or each.value > (limit.max else each.value))
  }
}

// A required test has failed in a way that no treatment puts right.
pub spec fn is_incurable(water: Water) -> Bool {
  any limit in water.limits {
    limit.is_required and not limit.is_curable and has_failed(water, limit)
  }
}

// Every required test was done, and all of its results are within its limit.
pub spec fn is_drinkable(water: Water) -> Bool {
  every limit in water.limits {
    if limit.is_required { passes(water, limit) }
  }
}

// The required tests that are missing or failed.
pub fn Water.concerns(self) -> List<Concern> {
  claim result.is_empty() == is_drinkable(self)
  claim result.any(each => each is :failed(limit, _) and not limit.is_curable) == is_incurable(self)

  @limits.filter(limit => limit.is_required).filter_map(limit => @concern(limit))
}

// The other tests that failed.
pub fn Water.advice(self) -> List<Concern> {
  @limits
    .filter(limit => not limit.is_required)
    .filter_map(limit => @concern(limit))
    .filter(concern => concern is :failed(_, _))
}

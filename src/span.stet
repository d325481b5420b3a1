// The part of a numeric setting's range that the limits let it reach. A value's rise is how far it
// is above the low end.

part of axis

pub type Span = integers(Integers) | reals(Reals)

// The values whose rise is at most `reach`, or none for categories.
pub fn Span.of<C: Owned + Equal>(domain: Domain<C>, reach: F64) -> Span? {
  match domain {
    :integers(range) => :integers(Integers { ..range, high: highest_integer(range, reach) })
    :reals(range) => :reals(Reals { ..range, high: highest_real(range, reach) })
    :categories(_) => none
  }
}

pub fn Span.domain<C: Owned>(self) -> Domain<C> {
  match self {
    :integers(range) => :integers(range)
    :reals(range) => :reals(range)
  }
}

fn highest_integer(range: Integers, rise: F64) -> Int {
  Int(min(i128(range.low) + i128(rise.to_int_clamped(0)), i128(range.high)))
}

fn highest_real(range: Reals, rise: F64) -> F64 {
  kept_within(range.low + rise, range.low, range.high)
}

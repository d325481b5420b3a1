// The part of a numeric setting's range that the limits let it reach. A value's rise is how far it
// is above the low end.

part of axis

pub type Span = integers(SomeIntegers) | reals(Reals)
pub type SomeIntegers = Integers where it.low <= it.high and it.step >= 1

// The values whose rise is at most `max_rise`, or none for categories.
pub fn Span.of<C: Owned + Equal>(domain: Domain<C>, max_rise: F64) -> Span? {
  require not domain.is_empty()

  match domain {
    :integers(range) => :integers(Integers { ..range, high: highest_integer(range, max_rise) })
    :reals(range) => :reals(Reals { ..range, high: highest_real(range, max_rise) })
    :categories(_) => none
  }
}

pub fn Span.domain<C: Owned>(self) -> Domain<C> {
  match self {
    :integers(range) => :integers(range)
    :reals(range) => :reals(range)
  }
}

pub fn Span.scale(self) -> Scale {
  match self {
    :integers(range) => range.scale
    :reals(range) => range.scale
  }
}

// Returns none for a value of another kind.
pub fn Span.nearest_cell<C: Owned>(self, value: Value<C>) -> Cell? {
  match self {
    :integers(range) if value is :integer(number) => integer_cell(range, min(number, range.high))
    :reals(range) if value is :real(number) => real_cell(range, number)
    else => none
  }
}

// Rounding can end a span a hair below a value that's right on a limit, so that's forgiven. A limit
// forgives a trillionth of its maximum, which is more than a trillionth of this span's end if the
// other settings' low ends take up most of it. A billionth still covers a setting that's left a
// thousandth of the maximum. Forgiving more is safe, since this never decides what's valid.
pub fn Span.ends_below(self, number: F64) -> Bool {
  high = match self {
    :integers(range) => F64(range.high)
    :reals(range) => range.high
  }

  number - high > high / 1e9
}

pub fn Span.rise_at(self, position: Position) -> F64 {
  match self {
    :integers(range) => distance(range.low, integer_at(range, position))
    :reals(range) => real_at(range, position) - range.low
  }
}

// The cell of the highest value whose rise is at most this.
pub fn Span.cell_at(self, rise: F64) -> Cell {
  match self {
    :integers(range) => integer_cell(range, highest_integer(range, rise))
    :reals(range) => real_cell(range, highest_real(range, rise))
  }
}

// Draws a position evenly from among the values whose rise is at most this.
pub fn Span.draw_under(self, rise: F64, edit rng: Rng) -> Position {
  last = @cell_at(rise)
  kept_within(rng.float() * (last.center + last.width / 2.0), 0.0, 1.0)
}

// This may be between two steps, and is then in the lower one's cell.
fn highest_integer(range: Integers, rise: F64) -> Int {
  Int(min(i128(range.low) + i128(rise.to_int_clamped(0)), i128(range.high)))
}

fn highest_real(range: Reals, rise: F64) -> F64 {
  kept_within(range.low + rise, range.low, range.high)
}

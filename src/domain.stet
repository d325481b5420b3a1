// The values that one setting can take.

import ./config { Value }
import ./validity { is_on_step }

// On a log scale, equal ratios count as equal distances, so 1 to 10 is searched as much as 10
// to 100.
pub type Scale = linear | log

// The values are low, low + step, low + 2 * step and so on, as far as they don't pass `high`.
pub data Integers { low: Int, high: Int, scale: Scale, step: Int = 1 }

// Both ends are included.
pub data Reals { low: F64, high: F64, scale: Scale }

pub type Domain<C: Owned> = integers(Integers) | reals(Reals) | categories(List<C>)

pub fn Domain.has<C: Owned + Equal>(self, value: Value<C>) -> Bool {
  match self {
    :integers(range) => value is :integer(number) and range.has_any(number, number)
    :reals(range) => value is :real(number) and range.low <= number <= range.high
    :categories(categories) => value is :category(category) and categories.has(category)
  }
}

pub fn Domain.is_empty(self) -> Bool {
  match self {
    :integers(range) => range.is_empty()
    :reals(range) => not (range.low <= range.high)
    :categories(categories) => categories.is_empty()
  }
}

// A step under 1 gives no values.
internal fn Integers.is_empty(self) -> Bool { @low > @high or @step < 1 }

// Whether any of the values is from `from` to `to`, including both.
internal fn Integers.has_any(self, from: Int, to: Int) -> Bool {
  claim result == any number: Int { from <= number <= to and is_on_step(number, self) }

  top = min(to, @high)
  @step >= 1 and @low <= top and from <= @round_down(top)
}

// Returns the nearest step that's at or below the number.
internal fn Integers.round_down(self, number: Int) -> Int {
  require @step >= 1 and @low <= number <= @high

  claim result <= number and is_on_step(result, self)
  claim every other: Int {
    if other <= number and is_on_step(other, self) { other <= result }
  }

  @after_steps(@steps_to(number))
}

// How many whole steps fit between the low end and the number. That can be too many for an Int.
internal fn Integers.steps_to(self, number: Int) -> i128 {
  require @step >= 1

  // Dividing by 1 would measurably slow a search that has no steps.
  rise = i128(number) - i128(@low)
  if @step > 1 { rise / i128(@step) } else { rise }
}

internal fn Integers.after_steps(self, steps: i128) -> Int {
  require @step >= 1 and 0 <= steps <= @steps_to(@high)

  Int(i128(@low) + steps * i128(@step))
}

// The values that one setting can take.

import ./config { Value }

// On a log scale, equal ratios count as equal distances, so 1 to 10 is searched as much as 10
// to 100.
pub type Scale = linear | log

// Both ends are included.
pub data Integers { low: Int, high: Int, scale: Scale }
pub data Reals { low: F64, high: F64, scale: Scale }

pub type Domain<C: Owned> = integers(Integers) | reals(Reals) | categories(List<C>)

pub fn Domain.has<C: Owned + Equal>(self, value: Value<C>) -> Bool {
  match self {
    :integers(range) => value is :integer(number) and range.low <= number <= range.high
    :reals(range) => value is :real(number) and range.low <= number <= range.high
    :categories(categories) => value is :category(category) and categories.has(category)
  }
}

pub fn Domain.is_empty(self) -> Bool {
  match self {
    :integers(range) => range.low > range.high
    :reals(range) => not (range.low <= range.high)
    :categories(categories) => categories.is_empty()
  }
}

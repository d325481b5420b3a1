// One setting as the user describes it. Nothing is checked until it's put in a Space.

import ./config { Config }
import ./domain { Domain, Integers, Reals, Scale }

// A setting is active when all of its conditions hold, and so always if it has none.
pub type Setting<C: Owned> {
  pub readonly name: Text,
  pub readonly domain: Domain<C>,
  pub readonly conditions: List<Condition<C>>,
}

// Holds when the setting named `parent` is active and its value is among `values`.
pub type Condition<C: Owned> { pub readonly parent: Text, pub readonly values: Domain<C> }

// A whole number from `low` to `high`, including both.
pub fn Setting.integer(
  name: Str,
  low: Int,
  high: Int,
  scale: Scale = :linear,
  take when: List<Condition<C>> = [],
) -> Setting<C> {
  Setting { name, domain: :integers(Integers { low, high, scale }), conditions: when }
}

// A real number from `low` to `high`, including both.
pub fn Setting.real(
  name: Str,
  low: F64,
  high: F64,
  scale: Scale = :linear,
  take when: List<Condition<C>> = [],
) -> Setting<C> {
  Setting { name, domain: :reals(Reals { low, high, scale }), conditions: when }
}

// One of these categories, whose order means nothing.
pub fn Setting.category(
  name: Str,
  take categories: List<C>,
  take when: List<Condition<C>> = [],
) -> Setting<C> {
  Setting { name, domain: :categories(categories), conditions: when }
}

// Holds when the categorical setting `parent` is one of these categories.
pub fn Condition.one_of(parent: Str, take categories: List<C>) -> Condition<C> {
  Condition { parent, values: :categories(categories) }
}

// Holds when the integer setting `parent` is from `low` to `high`, including both.
pub fn Condition.between(parent: Str, low: Int, high: Int) -> Condition<C> {
  Condition { parent, values: :integers(Integers { low, high, scale: :linear }) }
}

pub fn Setting.is_active<C: Owned + Equal>(self, config: Config<C>) -> Bool {
  @conditions.all(condition => {
    config.values.get(condition.parent) is some(value) and condition.values.has(value)
  })
}

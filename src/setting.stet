// One setting as the user describes it. Nothing is checked until it's put in a Space.

import ./config { Config }
import ./domain { Domain, Integers, Reals, Scale }

// A setting is active when all of its conditions hold, and so always if it has none.
pub type Setting<C: Owned> {
  pub readonly name: Text,
  pub readonly domain: Domain<C>,
  pub readonly conditions: List<Condition<C>>,
}

// Holds when the setting named `parent` is active and its value is among `values`.
pub type Condition<C: Owned> { pub readonly parent: Text, pub readonly values: Domain<C> }
  claim if @values is :integers(range) { range.step == 1 }

// A whole number from `low` to `high`, going up by `step`. That includes `high` if a step lands on
// it. The step comes last, since callers may pass the others by position.
pub fn Setting.integer(
  name: Str,
  low: Int,
  high: Int,
  scale: Scale = :linear,
  take when: List<Condition<C>> = [],
  step: Int = 1,
) -> Setting<C> {
  claim result.name == name and identical(result.conditions, old when)
  claim result.domain is :integers(range) and range == Integers { low, high, scale, step }

  Setting { name, domain: :integers(Integers { low, high, scale, step }), conditions: when }
}

// A real number from `low` to `high`, including both.
pub fn Setting.real(
  name: Str,
  low: F64,
  high: F64,
  scale: Scale = :linear,
  take when: List<Condition<C>> = [],
) -> Setting<C> {
  claim result.name == name and identical(result.conditions, old when)
  claim result.domain is :reals(range) and identical(range, Reals { low, high, scale })

  Setting { name, domain: :reals(Reals { low, high, scale }), conditions: when }
}

// One of these categories, whose order means nothing.
pub fn Setting.category(
  name: Str,
  take categories: List<C>,
  take when: List<Condition<C>> = [],
) -> Setting<C> {
  claim result.name == name and identical(result.conditions, old when)
  claim result.domain is :categories(listed) and identical(listed, old categories)

  Setting { name, domain: :categories(categories), conditions: when }
}

// Holds when the categorical setting `parent` is one of these categories.
pub fn Condition.one_of(parent: Str, take categories: List<C>) -> Condition<C> {
  claim result.parent == parent
  claim result.values is :categories(listed) and identical(listed, old categories)

  Condition { parent, values: :categories(categories) }
}

// Holds when the integer setting `parent` is from `low` to `high`, including both.
pub fn Condition.between(parent: Str, low: Int, high: Int) -> Condition<C> {
  claim result.parent == parent
  claim result.values is :integers(range) and range.low == low and range.high == high

  Condition { parent, values: :integers(Integers { low, high, scale: :linear }) }
}

pub fn Setting.is_active<C: Owned + Equal>(self, config: Config<C>) -> Bool {
  @conditions.all(condition => condition.holds_for(config))
}

internal fn Condition.holds_for<C: Owned + Equal>(self, config: Config<C>) -> Bool {
  config.values.get(@parent) is some(value) and @values.has(value)
}

// One setting as the user describes it. Nothing is checked until it's put in a Space.

import ./config { Config }
import ./domain { Domain, Integers, Reals, Scale }

// Holds when the setting named `parent` is active and its value is among `values`.
pub data Condition<C: Owned> { parent: Text, values: Domain<C> }

pub type Setting<C: Owned> {
  pub readonly name: Text,
  pub readonly domain: Domain<C>,
  pub readonly conditions: List<Condition<C>> = [],
}

// A whole number from `low` to `high`, including both.
pub fn Setting.integer(name: Str, low: Int, high: Int, scale: Scale = :linear) -> Setting<C> {
  Setting { name, domain: :integers(Integers { low, high, scale }) }
}

// A real number from `low` to `high`, including both.
pub fn Setting.real(name: Str, low: F64, high: F64, scale: Scale = :linear) -> Setting<C> {
  Setting { name, domain: :reals(Reals { low, high, scale }) }
}

// One of these categories, whose order means nothing.
pub fn Setting.category(name: Str, take categories: List<C>) -> Setting<C> {
  Setting { name, domain: :categories(categories) }
}

// Makes the setting active only when `parent` is one of these categories. A setting that's given
// several conditions needs all of them to hold.
pub fn Setting.when(take self, parent: Str, take categories: List<C>) -> Setting<C> {
  var setting = self
  setting.conditions.push(Condition { parent, values: :categories(categories) })
  setting
}

// Makes the setting active only when the integer setting `parent` is from `low` to `high`.
pub fn Setting.when_between(take self, parent: Str, low: Int, high: Int) -> Setting<C> {
  var setting = self
  values = Integers { low, high, scale: :linear }
  setting.conditions.push(Condition { parent, values: :integers(values) })
  setting
}

pub fn Setting.is_active<C: Owned + Equal>(self, config: Config<C>) -> Bool {
  @conditions.all(condition => {
    config.values.get(condition.parent) is some(value) and condition.values.has(value)
  })
}

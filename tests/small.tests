// Random spaces with no real setting, that are small enough to list in full.

import random { Rng }
import tuner { Condition, Config, Integers, Limit, Scale, Setting, Value }

// Each condition makes sense by itself, but they often clash. Categories are numbers too.
pub fn any_settings(count: Size, edit rng: Rng) -> List<Setting<Int>> {
  var settings = List<Setting<Int>>()
  for at in 0..count {
    when = List.filled_by(
      if at == 0 { 0 } else { rng.below(4) },
      _ => any_condition(settings[rng.below(at)], edit rng),
    )
    size = 1 + rng.below(3)
    low = 1 + rng.below(3)
    settings.push(
      if rng.chance(0.5) {
        Setting.category("s{at}", rng.sample([1, 2, 3], size), when)
      } else {
        step = if rng.chance(0.5) { 1 } else { 2 + rng.below(2) }
        high = low + (size - 1) * step + rng.below(step)
        Setting.integer("s{at}", low, high, Scale.all[rng.below(2)], when, step)
      }
    )
  }

  settings
}

// It lists some of the integers, and may have a condition on any setting. Many are refused.
pub fn any_limit(name: Str, settings: [Setting<Int>], edit rng: Rng) -> Limit<Int> {
  integers = settings.filter(setting => setting.domain is :integers(_))
  listed = rng.sample(integers, min(integers.size, 1 + rng.below(3)))
  weights = listed.map(setting => (setting.name, F64(1 + rng.below(3)) / 10.0))
  when =
    List.filled_by(rng.below(2), _ => any_condition(settings[rng.below(settings.size)], edit rng))
  Limit.at_most(name, weights, F64(rng.below(14)) / 10.0, when)
}

// Works in whole tenths, and so without any rounding.
pub fn keeps(config: Config<Int>, limit: Limit<Int>) -> Bool {
  tenths = limit.terms.sum(term => match config.values.get(term.setting) {
    some(:integer(number)) => number * in_tenths(term.weight)
    else => 0
  })

  tenths <= in_tenths(limit.maximum)
    or not Setting.integer("last", 0, 0, when: limit.conditions).is_active(config)
}

fn in_tenths(number: F64) -> Int { (number * 10.0).round().to_int() else panic("it's small") }

fn any_condition(parent: Setting<Int>, edit rng: Rng) -> Condition<Int> {
  match parent.domain {
    :categories(listed) =>
      Condition.one_of(parent.name, rng.sample(listed, 1 + rng.below(listed.size)))
    :integers(range) => {
      numbers = numbers_of(range)
      inside = numbers[rng.below(numbers.size)]
      Condition.between(
        parent.name,
        inside - rng.below(range.step + 1),
        inside + rng.below(range.step + 1),
      )
    }
    :reals(_) => panic("a small space has no real setting")
  }
}

fn numbers_of(range: Integers) -> List<Int> {
  var numbers = List<Int>(), number = range.low
  while number <= range.high {
    numbers.push(number)
    number += range.step
  }

  numbers
}

fn values_of(setting: Setting<Int>) -> List<Value<Int>> {
  match setting.domain {
    :categories(listed) => listed.map(category => Value<Int>.category(category))
    :integers(range) => numbers_of(range).map(number => Value<Int>.integer(number))
    :reals(_) => panic("a small space has no real setting")
  }
}

// Every configuration with exactly the active settings, once.
pub fn configs_of(settings: [Setting<Int>]) -> List<Config<Int>> {
  var configs: List<Config<Int>> = [Config { values: Map() }]
  for setting in settings {
    var longer = configs.filter(config => not setting.is_active(config))
    for config in configs.filter(config => setting.is_active(config)) {
      for value in values_of(setting) {
        var values = copy config.values
        values[setting.name] = value
        longer.push(Config { values })
      }
    }

    configs = longer
  }

  configs
}

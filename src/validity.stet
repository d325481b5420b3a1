// What "valid" and "tried" mean in the claims. It's written from the spec, and shares no code with
// the functions that make or check a configuration.

import ./config { Config, Value }
import ./domain { Domain, Integers }
import ./limit { Limit, Term }
import ./setting { Setting }
import ./space { Space }
import ./trial { Trial }

pub spec fn is_valid<C: Owned + Equal>(space: Space<C>, config: Config<C>) -> Bool {
  is_well_formed(space.settings, config) and keeps_limits(space.limits, config)
}

// Exactly the active settings are present, and each is within its range and on one of its steps.
pub spec fn is_well_formed<C: Owned + Equal>(settings: [Setting<C>], config: Config<C>) -> Bool {
  has_only(settings, config) and every setting in settings { is_right(setting, config) }
}

pub spec fn has_only<C: Owned + Equal>(settings: [Setting<C>], config: Config<C>) -> Bool {
  every name, _ in config.values {
    any setting in settings { setting.name == name }
  }
}

pub spec fn is_right<C: Owned + Equal>(setting: Setting<C>, config: Config<C>) -> Bool {
  if conditions_hold(setting, config) {
    takes(config, setting.name, setting.domain)
  } else {
    not config.values.has(setting.name)
  }
}

pub spec fn conditions_hold<C: Owned + Equal>(setting: Setting<C>, config: Config<C>) -> Bool {
  every condition in setting.conditions { takes(config, condition.parent, condition.values) }
}

pub spec fn takes<C: Owned + Equal>(config: Config<C>, name: Str, domain: Domain<C>) -> Bool {
  config.values.get(name) is some(value) and is_within(value, domain)
}

pub spec fn is_within<C: Owned + Equal>(value: Value<C>, domain: Domain<C>) -> Bool {
  match value {
    :integer(number) => domain is :integers(range) and is_on_step(number, range)
    :real(number) => domain is :reals(range) and range.low <= number <= range.high
    :category(category) => domain is :categories(categories) and categories.has(category)
  }
}

pub spec fn is_on_step(number: Int, range: Integers) -> Bool {
  range.low <= number <= range.high and range.step >= 1 and (number - range.low) % range.step == 0
}

pub spec fn keeps_limits<C: Owned + Equal>(limits: [Limit<C>], config: Config<C>) -> Bool {
  every limit in limits { not breaks(config, limit) }
}

pub spec fn breaks<C: Owned + Equal>(config: Config<C>, limit: Limit<C>) -> Bool {
  applies(limit, config) and is_too_high(total_of(limit.terms, config), limit.maximum)
}

pub spec fn applies<C: Owned + Equal>(limit: Limit<C>, config: Config<C>) -> Bool {
  every condition in limit.conditions { takes(config, condition.parent, condition.values) }
}

// It has overflowed, or it passes the maximum by over a trillionth of the maximum.
pub spec fn is_too_high(total: F64, maximum: F64) -> Bool {
  not total.is_finite() or total - maximum > maximum / 1e12
}

pub spec fn total_of<C: Owned>(terms: [Term], config: Config<C>) -> F64 {
  last = terms.last() else return 0.0
  total_of(terms[..terms.size - 1], config) + last.weight * amount_of(last.setting, config)
}

pub spec fn amount_of<C: Owned>(name: Str, config: Config<C>) -> F64 {
  match config.values.get(name) {
    some(:integer(number)) => F64(number)
    some(:real(number)) => number
    else => 0.0
  }
}

pub spec fn has_no_reals<C: Owned>(settings: [Setting<C>]) -> Bool {
  every setting in settings { setting.domain is not :reals(_) }
}

pub spec fn is_tried<C: Owned + Equal>(trials: [Trial<C>], config: Config<C>) -> Bool {
  any each in trials {
    each.status is :pending | :scored(_) | :failed and each.config == config
  }
}

pub spec fn is_used_up<C: Owned + Equal>(space: Space<C>, trials: [Trial<C>]) -> Bool {
  every config: Config<C> {
    if is_valid(space, config) { is_tried(trials, config) }
  }
}

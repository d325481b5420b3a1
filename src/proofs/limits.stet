// Why a space's limits always leave something: even in floating point, a total never falls as its
// settings rise, and the total at the low ends was checked.

import ../config { Config }
import ../description { is_good_limit_at, is_in_no_condition, low_end_of, total_at_low_ends }
import ../limit { Term }
import ../setting { Setting }
import ../space { Space }
import ../validity {
  amount_of, applies, breaks, is_too_high, is_well_formed, keeps_limits, takes, total_of,
}
import ./equality { equals_meet_the_same }

spec fn are_positive(terms: [Term]) -> Bool {
  every term in terms { 0.0 < term.weight <= F64.max_value() }
}

// Each limited setting is inactive or at its low end.
pub spec fn is_at_low_ends<C: Owned + Equal>(space: Space<C>, config: Config<C>) -> Bool {
  every setting in space.settings {
    if space.is_limited(setting.name) and config.values.get(setting.name) is some(value) {
      match setting.domain {
        :integers(range) => value is :integer(number) and number == range.low
        :reals(range) => value is :real(number) and identical(number, range.low)
        :categories(_) => true
      }
    }
  }
}

proof fn one_more_term(sum: F64, higher_sum: F64, weight: F64, amount: F64, higher: F64) {
  require 0.0 <= sum <= higher_sum, 0.0 < weight <= F64.max_value(), 0.0 <= amount <= higher

  claim 0.0 <= sum + weight * amount <= higher_sum + weight * higher

  prove 0.0 <= weight * amount <= weight * higher
  prove sum + weight * amount <= higher_sum + weight * amount
  prove higher_sum + weight * amount <= higher_sum + weight * higher
}

proof fn stays_too_high(total: F64, higher: F64, maximum: F64) {
  require 0.0 <= total <= higher, maximum.is_finite()

  claim if is_too_high(total, maximum) { is_too_high(higher, maximum) }
}

proof fn total_rises<C: Owned>(terms: [Term], a: Config<C>, b: Config<C>) {
  require are_positive(terms)
  require every term in terms {
    0.0 <= amount_of(term.setting, a) <= amount_of(term.setting, b)
  }

  decreases terms.size

  claim 0.0 <= total_of(terms, a) <= total_of(terms, b)

  if terms.last() is some(last) {
    rest = terms[..terms.size - 1]
    total_rises(rest, a, b)
    one_more_term(
      total_of(rest, a),
      total_of(rest, b),
      last.weight,
      amount_of(last.setting, a),
      amount_of(last.setting, b),
    )
  }
}

proof fn total_is_least<C: Owned>(terms: [Term], config: Config<C>, settings: [Setting<C>]) {
  require are_positive(terms)
  require every term in terms {
    0.0 <= amount_of(term.setting, config) <= (low_end_of(term.setting, settings) else 0.0)
  }

  decreases terms.size

  claim 0.0 <= total_of(terms, config) <= total_at_low_ends(terms, settings)

  if terms.last() is some(last) {
    rest = terms[..terms.size - 1]
    total_is_least(rest, config, settings)
    one_more_term(
      total_of(rest, config),
      total_at_low_ends(rest, settings),
      last.weight,
      amount_of(last.setting, config),
      low_end_of(last.setting, settings) else 0.0,
    )
  }
}

proof fn low_end_is_counted<C: Owned + Equal>(space: Space<C>, config: Config<C>, name: Str) {
  require is_at_low_ends(space, config), space.is_limited(name)
  require low_end_of(name, space.settings) is some(low) and not (low < 0.0)

  claim 0.0 <= amount_of(name, config) <= (low_end_of(name, space.settings) else 0.0)
}

proof fn amount_is_not_negative<C: Owned + Equal>(space: Space<C>, config: Config<C>, name: Str) {
  require is_well_formed(space.settings, config)
  require low_end_of(name, space.settings) is some(low) and not (low < 0.0)

  claim 0.0 <= amount_of(name, config)
}

pub proof fn low_ends_keep_limits<C: Owned + Equal>(space: Space<C>, config: Config<C>) {
  require is_at_low_ends(space, config)

  claim keeps_limits(space.limits, config)

  prove every at, limit in space.limits { not breaks(config, limit) } by {
    prove is_good_limit_at(space.settings, space.limits, at)
    prove every term in limit.terms {
      0.0 <= amount_of(term.setting, config) <= (low_end_of(term.setting, space.settings) else 0.0)
    } by {
      low_end_is_counted(space, config, term.setting)
    }

    total_is_least(limit.terms, config, space.settings)
    stays_too_high(
      total_of(limit.terms, config),
      total_at_low_ends(limit.terms, space.settings),
      limit.maximum,
    )
  }
}

pub proof fn no_parent_is_limited<C: Owned + Equal>(space: Space<C>) {
  claim every setting in space.settings {
    every condition in setting.conditions { not space.is_limited(condition.parent) }
  }

  claim every limit in space.limits {
    every condition in limit.conditions { not space.is_limited(condition.parent) }
  }
}

pub proof fn lower_keeps_limits<C: Owned + Equal>(
  space: Space<C>,
  lower: Config<C>,
  higher: Config<C>,
) {
  require is_well_formed(space.settings, lower), keeps_limits(space.limits, higher)
  require every setting in space.settings {
    if space.is_limited(setting.name) {
      amount_of(setting.name, lower) <= amount_of(setting.name, higher)
    } else {
      lower.values.get(setting.name) == higher.values.get(setting.name)
    }
  }

  claim keeps_limits(space.limits, lower)

  no_parent_is_limited(space)
  prove every at, limit in space.limits { not breaks(lower, limit) } by {
    prove is_good_limit_at(space.settings, space.limits, at)
    prove every term in limit.terms { space.is_limited(term.setting) }
    prove every condition in limit.conditions {
      takes(lower, condition.parent, condition.values)
        == takes(higher, condition.parent, condition.values)
    } by {
      equals_meet_the_same(condition, lower, higher)
    }

    prove if applies(limit, lower) { applies(limit, higher) }
    prove every term in limit.terms { 0.0 <= amount_of(term.setting, lower) } by {
      amount_is_not_negative(space, lower, term.setting)
    }

    total_rises(limit.terms, lower, higher)
    stays_too_high(total_of(limit.terms, lower), total_of(limit.terms, higher), limit.maximum)
  }
}

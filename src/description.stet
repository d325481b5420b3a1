// What a good description is, in the claims. It's written from NOTES.md, and shares no
// code with the functions that check one.

import ./config { Value }
import ./domain { Domain }
import ./limit { Limit, Term }
import ./setting { Condition, Setting }
import ./validity { is_on_step, is_too_high, is_within }

pub spec fn is_good<C: Owned + Equal>(settings: [Setting<C>]) -> Bool {
  every at in 0..settings.size { is_good_at(settings, at) }
}

pub spec fn is_good_at<C: Owned + Equal>(settings: [Setting<C>], at: Int) -> Bool {
  0 <= at < settings.size
    and may_follow(settings[at], settings[..at])
    and can_all_hold(settings[at].conditions, settings[..at])
}

// The setting has a new name and values to search. Each of its conditions is on an earlier setting,
// and on values that that one can take.
pub spec fn may_follow<C: Owned + Equal>(setting: Setting<C>, earlier: [Setting<C>]) -> Bool {
  is_searchable(setting.domain)
    and (every other in earlier { other.name != setting.name })
    and all_make_sense(setting.conditions, earlier)
}

pub spec fn all_make_sense<C: Owned + Equal>(
  conditions: [Condition<C>],
  earlier: [Setting<C>],
) -> Bool {
  every condition in conditions {
    any parent in earlier {
      parent.name == condition.parent and can_take(parent.domain, condition.values)
    }
  }
}

// It isn't empty, its bounds are finite, and positive on a log scale, its step is at least 1, and
// each of its categories equals itself and no other.
pub spec fn is_searchable<C: Owned + Equal>(domain: Domain<C>) -> Bool {
  match domain {
    :integers(range) =>
      range.low <= range.high and range.step >= 1 and (range.scale is :linear or range.low >= 1)
    :reals(range) => -F64.max_value() <= range.low <= range.high <= F64.max_value()
      and (range.scale is :linear or range.low > 0.0)
    :categories(categories) => categories.size >= 1 and every at in 0..categories.size {
      categories[at] == categories[at]
        and every before in 0..at { categories[before] != categories[at] }
    }
  }
}

// A range of integers has to include one of the parent's values. A list of categories can't be
// empty, and the parent has to have them all.
pub spec fn can_take<C: Owned + Equal>(parent: Domain<C>, wanted: Domain<C>) -> Bool {
  match parent {
    :integers(range) => wanted is :integers(part) and any number: Int {
      part.low <= number <= part.high and is_on_step(number, range)
    }
    :reals(_) => false
    :categories(categories) => wanted is :categories(part)
      and part.size >= 1
      and every category in part { categories.has(category) }
  }
}

// Some of the earlier settings can be given values that meet all of these conditions.
pub spec fn can_all_hold<C: Owned + Equal>(
  conditions: [Condition<C>],
  earlier: [Setting<C>],
) -> Bool {
  any values: SpecMap<Text, Value<C>> { meets(values, conditions) and is_possible(values, earlier) }
}

// Each setting that's given a value is active, and within its range.
pub spec fn is_possible<C: Owned + Equal>(
  values: SpecMap<Text, Value<C>>,
  settings: [Setting<C>],
) -> Bool {
  every setting in settings {
    if values.get(setting.name) is some(value) {
      is_within(value, setting.domain) and meets(values, setting.conditions)
    }
  }
}

pub spec fn meets<C: Owned + Equal>(
  values: SpecMap<Text, Value<C>>,
  conditions: [Condition<C>],
) -> Bool {
  every condition in conditions {
    values.get(condition.parent) is some(value) and is_within(value, condition.values)
  }
}

// None of the seven reasons to refuse a limit fits this one.
pub spec fn is_good_limit_at<C: Owned + Equal>(
  settings: [Setting<C>],
  limits: [Limit<C>],
  at: Int,
) -> Bool {
  0 <= at < limits.size
    and (every other in limits[..at] { other.name != limits[at].name })
    and is_good_list(limits[at].terms, settings)
    and limits[at].maximum.is_finite()
    and (every term in limits[at].terms {
      0.0 < term.weight <= F64.max_value()
        and (low_end_of(term.setting, settings) is some(low) and not (low < 0.0))
        and is_in_no_condition(term.setting, settings, limits)
    })
    and all_make_sense(limits[at].conditions, settings)
    and can_all_hold(limits[at].conditions, settings)
    and not is_too_high(total_at_low_ends(limits[at].terms, settings), limits[at].maximum)
}

pub spec fn is_good_list<C: Owned>(terms: [Term], settings: [Setting<C>]) -> Bool {
  terms.size >= 1 and every at, term in terms {
    low_end_of(term.setting, settings) is not none
      and every before in 0..at { terms[before].setting != term.setting }
  }
}

pub spec fn is_in_no_condition<C: Owned>(
  name: Str,
  settings: [Setting<C>],
  limits: [Limit<C>],
) -> Bool {
  (every setting in settings {
    every condition in setting.conditions { condition.parent != name }
  })
    and every limit in limits {
      every condition in limit.conditions { condition.parent != name }
    }
}

// Only an integer or a real setting has one.
pub spec fn low_end_of<C: Owned>(name: Str, settings: [Setting<C>]) -> F64? {
  at = settings.find_where(setting => setting.name == name) else return none
  if settings[at].domain is :integers(range) { return F64(range.low) }
  if settings[at].domain is :reals(range) { range.low } else { none }
}

pub spec fn total_at_low_ends<C: Owned>(terms: [Term], settings: [Setting<C>]) -> F64 {
  last = terms.last() else return 0.0
  total_at_low_ends(terms[..terms.size - 1], settings)
    + last.weight * (low_end_of(last.setting, settings) else 0.0)
}

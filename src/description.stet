// What a good description of settings is, in the claims. It's written from NOTES.md, and shares no
// code with the functions that check one.

import ./config { Value }
import ./domain { Domain }
import ./setting { Condition, Setting }
import ./validity { is_within }

pub spec fn is_good<C: Owned + Equal>(settings: [Setting<C>]) -> Bool {
  every at in 0..settings.size { is_good_at(settings, at) }
}

pub spec fn is_good_at<C: Owned + Equal>(settings: [Setting<C>], at: Int) -> Bool {
  0 <= at < settings.size
    and may_follow(settings[at], settings[..at])
    and can_all_hold(settings[at].conditions, settings[..at])
}

// The setting has a new name and values to search. Each of its conditions is on an earlier setting,
// and on values that that one can take.
pub spec fn may_follow<C: Owned + Equal>(setting: Setting<C>, earlier: [Setting<C>]) -> Bool {
  is_searchable(setting.domain)
    and (every other in earlier { other.name != setting.name })
    and every condition in setting.conditions {
      any parent in earlier {
        parent.name == condition.parent and can_take(parent.domain, condition.values)
      }
    }
}

// It isn't empty, its bounds are finite, and positive on a log scale, and each of its categories
// equals itself and no other.
pub spec fn is_searchable<C: Owned + Equal>(domain: Domain<C>) -> Bool {
  match domain {
    :integers(range) => range.low <= range.high and (range.scale is :linear or range.low >= 1)
    :reals(range) => -F64.max_value() <= range.low <= range.high <= F64.max_value()
      and (range.scale is :linear or range.low > 0.0)
    :categories(categories) => categories.size >= 1 and every at in 0..categories.size {
      categories[at] == categories[at]
        and every before in 0..at { categories[before] != categories[at] }
    }
  }
}

// A range of integers has to overlap the parent's. A list of categories can't be empty, and the
// parent has to have them all.
pub spec fn can_take<C: Owned + Equal>(parent: Domain<C>, wanted: Domain<C>) -> Bool {
  match parent {
    :integers(range) => wanted is :integers(part)
      and range.low <= range.high
      and part.low <= part.high
      and part.low <= range.high
      and range.low <= part.high
    :reals(_) => false
    :categories(categories) => wanted is :categories(part)
      and part.size >= 1
      and every category in part { categories.has(category) }
  }
}

// Some of the earlier settings can be given values that meet all of these conditions.
pub spec fn can_all_hold<C: Owned + Equal>(
  conditions: [Condition<C>],
  earlier: [Setting<C>],
) -> Bool {
  any values: SpecMap<Text, Value<C>> { meets(values, conditions) and is_possible(values, earlier) }
}

// Each setting that's given a value is active, and within its range.
pub spec fn is_possible<C: Owned + Equal>(
  values: SpecMap<Text, Value<C>>,
  settings: [Setting<C>],
) -> Bool {
  every setting in settings {
    if values.get(setting.name) is some(value) {
      is_within(value, setting.domain) and meets(values, setting.conditions)
    }
  }
}

pub spec fn meets<C: Owned + Equal>(
  values: SpecMap<Text, Value<C>>,
  conditions: [Condition<C>],
) -> Bool {
  every condition in conditions {
    values.get(condition.parent) is some(value) and is_within(value, condition.values)
  }
}

// The search space: settings, and limits on them, that have been checked to make sense.

part activity, limit_flaws, proofs/activity

import ./config { Config, Value }
import ./description {
  all_make_sense, can_all_hold, can_take, is_good, is_good_at, is_good_limit_at, is_good_list,
  is_in_no_condition, is_possible, is_searchable, low_end_of, may_follow, meets, total_at_low_ends,
}
import ./domain { Domain }
import ./limit { Limit, Term }
import ./proofs/equality { equals_are_listed_alike }
import ./setting { Condition, Setting }
import ./validity { breaks, is_on_step, is_valid, is_well_formed, is_within, keeps_limits }

pub type Space<C: Owned + Equal> {
  pub readonly settings: List<Setting<C>>,
  pub readonly limits: List<Limit<C>>,
}
  claim every setting in @settings { is_searchable(setting.domain) }
  claim every at in 0..@settings.size {
    every earlier in 0..at { @settings[earlier].name != @settings[at].name }
  }
  claim every at in 0..@settings.size {
    every condition in @settings[at].conditions {
      any earlier in 0..at { @settings[earlier].name == condition.parent }
    }
  }
  claim every at in 0..@limits.size { is_good_limit_at(@settings, @limits, at) }

// Says which setting was described wrongly, and how.
pub data BadSetting { name: Text, flaw: Flaw }

pub table Flaw      | description: Str {
  repeated_name     | "has the name of an earlier setting"
  no_values         | "has no values to choose from"
  not_finite        | "has a bound that isn't finite"
  log_not_positive  | "is on a log scale, so its bounds must be above 0"
  repeated_category | "lists a category twice, or one that doesn't equal itself"
  unknown_parent    | "has a condition on a setting that isn't listed before it"
  bad_condition     | "has a condition on values that the other setting can't take"
  never_active      | "can never be active, since its conditions can't all hold at once"
  bad_step          | "has a step under 1"
}

pub BadSetting is Shown {
  fn text(self) -> Text { "the setting {@name} {@flaw.description}" }
}

// A setting has to come after those that its conditions name, which rules out cycles.
pub fn Space.new(take settings: List<Setting<C>>) -> Space<C> fails BadSetting {
  claim succeeds == is_good(old settings)
  claim if succeeds {
    identical(result.settings, old settings) and result.limits.is_empty()
  }

  // A refusal names the first setting that's at fault.
  claim if fails BadSetting(bad) {
    any at, setting in old settings {
      setting.name == bad.name
        and not is_good_at(old settings, at)
        and every before in 0..at { is_good_at(old settings, before) }
    }
  }

  for at, setting in settings {
    if setting_flaw(setting, settings[..at]) is some(flaw) {
      fail BadSetting { name: setting.name, flaw }
    }

    if not can_be_met(setting.conditions, settings[..at]) {
      fail BadSetting { name: setting.name, flaw: :never_active }
    }
  }

  Space { settings, limits: [] }
}

// The settings are checked first. This is apart from `new` so that a caller with no limits has only
// one kind of failure to handle.
pub fn Space.with_limits(take settings: List<Setting<C>>, take limits: List<Limit<C>>) -> Space<C>
    fails BadSetting | BadLimit {
  claim succeeds
    == (is_good(old settings)
      and every at in 0..(old limits).size { is_good_limit_at(old settings, old limits, at) })
  claim if succeeds {
    identical(result.settings, old settings) and identical(result.limits, old limits)
  }

  claim (fails BadSetting(_)) == not is_good(old settings)

  // A refusal names the first limit that's at fault.
  claim if fails BadLimit(bad) {
    any at, limit in old limits {
      limit.name == bad.name
        and not is_good_limit_at(old settings, old limits, at)
        and every before in 0..at { is_good_limit_at(old settings, old limits, before) }
    }
  }

  unlimited = Space.new(settings)
  for at, limit in limits {
    if limit_flaw(unlimited.settings, limits, at) is some(flaw) {
      fail BadLimit { name: limit.name, flaw }
    }
  }

  Space { settings: take unlimited.settings, limits }
}

spec fn names_differ<C: Owned + Equal>(settings: [Setting<C>]) -> Bool {
  every at in 0..settings.size {
    every before in 0..at { settings[before].name != settings[at].name }
  }
}

fn setting_flaw<C: Owned + Equal>(setting: Setting<C>, earlier: [Setting<C>]) -> Flaw? {
  proved require names_differ(earlier)

  claim (result is none) == may_follow(setting, earlier)

  if earlier.any(other => other.name == setting.name) { return :repeated_name }
  if domain_flaw(setting.domain) is some(flaw) { return flaw }
  conditions_flaw(setting.conditions, earlier)
}

fn conditions_flaw<C: Owned + Equal>(conditions: [Condition<C>], earlier: [Setting<C>]) -> Flaw? {
  proved require names_differ(earlier)

  claim (result is none) == all_make_sense(conditions, earlier)

  for condition in conditions {
    parent =
      earlier.first_where(other => other.name == condition.parent) else return :unknown_parent
    if not suits(condition, parent.domain) { return :bad_condition }
  }

  none
}

fn domain_flaw<C: Owned + Equal>(domain: Domain<C>) -> Flaw? {
  claim (result is none) == is_searchable(domain)

  match domain {
    :integers(range) => {
      if range.scale == :log and range.low <= 0 { return :log_not_positive }
      if range.low > range.high { return :no_values }
      if range.step < 1 { return :bad_step }
    }
    :reals(range) => {
      if not (range.low.is_finite() and range.high.is_finite()) { return :not_finite }
      if range.scale == :log and range.low <= 0.0 { return :log_not_positive }
    }
    :categories(categories) => for at, category in categories {
      if categories.find(category) != at { return :repeated_category }
    }
  }

  if domain.is_empty() { :no_values } else { none }
}

// A condition that can't hold is a slip that would leave its setting untuned without a word. A
// range only has to include one of the parent's values, so that "2 or more" can be written with any
// upper end.
fn suits<C: Owned + Equal>(condition: Condition<C>, parent: Domain<C>) -> Bool {
  claim result == can_take(parent, condition.values)

  match condition.values {
    :integers(wanted) => parent is :integers(range) and range.has_any(wanted.low, wanted.high)
    :categories(wanted) => parent is :categories(categories)
      and not wanted.is_empty()
      and wanted.all(category => categories.has(category))
    :reals(_) => false
  }
}

// Whether the configuration has exactly the active settings, each within its range and on a step,
// and breaks no limit.
pub fn Space.allows(self, config: Config<C>) -> Bool {
  claim result == is_valid(self, config)

  @misfit(config) is none and @broken_limit(config) is none
}

// Whether any limit lists this setting.
internal fn Space.is_limited(self, name: Str) -> Bool {
  @limits.any(limit => limit.terms.any(term => term.setting == name))
}

// Names the first limit that the configuration breaks.
pub fn Space.broken_limit(self, config: Config<C>) -> Text? {
  claim (result is none) == keeps_limits(@limits, config)
  claim if result is some(name) {
    any at, limit in @limits {
      limit.name == name and breaks(config, limit) and keeps_limits(@limits[..at], config)
    }
  }

  @limits[try @limits.find_where(limit => limit.is_broken_by(config))].name
}

// Names a setting that's unknown, out of range, between steps, missing though it's active, or
// present though it isn't.
pub fn Space.misfit(self, config: Config<C>) -> Text? {
  claim (result is none) == is_well_formed(@settings, config)

  for name, _ in config.values {
    if not @settings.any(setting => setting.name == name) { return name }
  }

  for setting in @settings {
    fits = match config.values.get(setting.name) {
      some(value) => setting.is_active(config) and setting.domain.has(value)
      none => not setting.is_active(config)
    }

    if not fits { return setting.name }
  }

  none
}

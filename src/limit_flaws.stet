// Checks a description's limits. Those that pass leave room in every branch: no limited setting
// decides what's active or what applies, and lowering one never raises a total.

part of space

// Says which limit was described wrongly, and how.
pub data BadLimit { name: Text, flaw: LimitFlaw }

// A limit is refused for the first of these that fits.
pub table LimitFlaw | description: Str {
  repeated_name     | "has the name of an earlier limit"
  bad_list          | "lists no setting, one twice, or one that's unknown or categorical"
  bad_number        | "has a weight that isn't finite and above 0, or a maximum that isn't finite"
  below_zero        | "lists a setting whose range reaches below 0"
  lists_a_parent    | "lists a setting that a condition names"
  bad_condition     | "has conditions that would be refused on a setting"
  no_room           | "is passed even with all of its settings at their low ends"
}

pub BadLimit is Shown {
  fn text(self) -> Text { "the limit {@name} {@flaw.description}" }
}

fn limit_flaw<C: Owned + Equal>(settings: [Setting<C>], limits: [Limit<C>], at: Int) -> LimitFlaw? {
  require 0 <= at < limits.size
  proved require is_in_order(settings)

  claim (result is none) == is_good_limit_at(settings, limits, at)

  limit = limits[at]
  if limits[..at].any(other => other.name == limit.name) { return :repeated_name }
  if not lists_numbers_once(limit.terms, settings) { return :bad_list }
  if not limit.maximum.is_finite()
      or not limit.terms.all(term => term.weight.is_finite() and term.weight > 0.0) {
    return :bad_number
  }

  if limit.terms.any(term => low_end(settings, term.setting) is some(low) and low < 0.0) {
    return :below_zero
  }

  if limit.terms.any(term => is_parent(term.setting, settings, limits)) { return :lists_a_parent }
  if conditions_flaw(limit.conditions, settings) is not none
      or not can_be_met(limit.conditions, settings) {
    return :bad_condition
  }

  if limit.is_passed_by(least_total(limit.terms, settings)) { :no_room } else { none }
}

fn lists_numbers_once<C: Owned + Equal>(terms: [Term], settings: [Setting<C>]) -> Bool {
  claim result == is_good_list(terms, settings)

  for at, term in terms {
    if low_end(settings, term.setting) is none { return false }
    if terms[..at].any(other => other.setting == term.setting) { return false }
  }

  not terms.is_empty()
}

// Returns none if the setting is unknown or categorical.
fn low_end<C: Owned + Equal>(settings: [Setting<C>], name: Str) -> F64? {
  claim identical(result, low_end_of(name, settings))

  match (try settings.first_where(setting => setting.name == name)).domain {
    :integers(range) => F64(range.low)
    :reals(range) => range.low
    :categories(_) => none
  }
}

fn is_parent<C: Owned + Equal>(name: Str, settings: [Setting<C>], limits: [Limit<C>]) -> Bool {
  claim result == not is_in_no_condition(name, settings, limits)

  settings.any(setting => setting.conditions.any(condition => condition.parent == name))
    or limits.any(limit => limit.conditions.any(condition => condition.parent == name))
}

fn least_total<C: Owned + Equal>(terms: [Term], settings: [Setting<C>]) -> F64 {
  claim identical(result, total_at_low_ends(terms, settings))

  var total = 0.0
  for term in terms {
    total += term.weight * (low_end(settings, term.setting) else 0.0)
  }

  total
}

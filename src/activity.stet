// Works out whether any configuration has a setting active.

part of space

// A setting needs its own conditions to hold, and those of each setting that they name, and so on.
// Each condition is on one setting, so they only clash if they leave some setting with no value.
fn can_be_active<C: Owned + Equal>(setting: Setting<C>, earlier: [Setting<C>]) -> Bool {
  proved require is_in_order(earlier) and are_on(setting.conditions, earlier)

  claim result == can_all_hold(setting.conditions, earlier)

  var needed = List<read Condition<C>>()
  for at, condition in setting.conditions {
    invariant identical(needed, setting.conditions[..at])

    needed.push(condition)
  }

  // Going backward, all the conditions on a setting have been found by the time that it's reached.
  for at, parent in reverse earlier {
    invariant are_on(needed, earlier[..at])
    invariant can_all_hold(needed, earlier[..at]) == can_all_hold(setting.conditions, earlier)

    if not needed.any(condition => condition.parent == parent.name) {
      proof skip_unneeded(earlier, at, needed)
      continue
    }

    proof needs_a_value(earlier, at, needed)
    if not has_value_for(parent, needed) { return false }
    spec before = needed
    needed.retain(condition => condition.parent != parent.name)
    spec kept = needed
    for index, condition in parent.conditions {
      invariant identical(needed, kept + parent.conditions[..index])

      needed.push(condition)
    }

    proof move_to_parent(earlier, at, before, needed)
  }

  proof all_hold_for(SpecMap<Text, Value<C>>(), needed, earlier[..0])
  true
}

// Whether one of the parent's values meets all of the conditions that are on it.
fn has_value_for<C: Owned + Equal>(parent: Setting<C>, conditions: [read Condition<C>]) -> Bool {
  proved require conditions.any(
    condition => condition.parent == parent.name and condition.values is not :reals(_)
  )

  claim result == any value: Value<C> { serves(value, parent, conditions) }

  prove if parent.domain is :categories(listed) {
    every category in listed {
      serves(:category(category), parent, conditions) == every condition in conditions {
        condition.parent != parent.name
          or (condition.values is :categories(wanted) and wanted.has(category))
      }
    }
  }

  match parent.domain {
    :categories(categories) => categories.any(category => conditions.all(condition => {
      condition.parent != parent.name
        or (condition.values is :categories(wanted) and wanted.has(category))
    }))
    :integers(range) => {
      var low = range.low, high = range.high
      for at, condition in conditions {
        invariant every number: Int {
          (low <= number <= high) == serves(:integer(number), parent, conditions[..at])
        }

        if condition.parent != parent.name { continue }
        :integers(wanted) = condition.values else return false
        low = max(low, wanted.low)
        high = min(high, wanted.high)
      }

      low <= high
    }
    :reals(_) => false
  }
}

spec fn are_on<C: Owned + Equal>(conditions: [Condition<C>], settings: [Setting<C>]) -> Bool {
  every condition in conditions {
    condition.values is not :reals(_) and any parent in settings { parent.name == condition.parent }
  }
}

spec fn is_in_order<C: Owned + Equal>(settings: [Setting<C>]) -> Bool {
  every at, setting in settings {
    are_on(setting.conditions, settings[..at])
      and every before in 0..at { settings[before].name != setting.name }
  }
}

spec fn serves<C: Owned + Equal>(
  value: Value<C>,
  parent: Setting<C>,
  conditions: [Condition<C>],
) -> Bool {
  is_within(value, parent.domain) and every condition in conditions {
    condition.parent != parent.name or is_within(value, condition.values)
  }
}

proof fn all_hold_for<C: Owned + Equal>(
  values: SpecMap<Text, Value<C>>,
  conditions: [Condition<C>],
  earlier: [Setting<C>],
) {
  require meets(values, conditions), is_possible(values, earlier)

  claim can_all_hold(conditions, earlier)
}

proof fn skip_unneeded<C: Owned + Equal>(settings: [Setting<C>], at: Int, needed: [Condition<C>]) {
  require 0 <= at < settings.size, is_in_order(settings)
  require every condition in needed { condition.parent != settings[at].name }

  claim can_all_hold(needed, settings[..at + 1]) == can_all_hold(needed, settings[..at])

  prove every values: SpecMap<Text, Value<C>> {
    if meets(values, needed) and is_possible(values, settings[..at + 1]) {
      can_all_hold(needed, settings[..at])
    }
  } by {
    all_hold_for(values, needed, settings[..at])
  }

  prove every values: SpecMap<Text, Value<C>> {
    if meets(values, needed) and is_possible(values, settings[..at]) {
      can_all_hold(needed, settings[..at + 1])
    }
  } by {
    all_hold_for(values.without(settings[at].name), needed, settings[..at + 1])
  }
}

proof fn needs_a_value<C: Owned + Equal>(settings: [Setting<C>], at: Int, needed: [Condition<C>]) {
  require 0 <= at < settings.size
  require any condition in needed { condition.parent == settings[at].name }

  claim if can_all_hold(needed, settings[..at + 1]) {
    any value: Value<C> { serves(value, settings[at], needed) }
  }
}

proof fn move_to_parent<C: Owned + Equal>(
  settings: [Setting<C>],
  at: Int,
  before: [Condition<C>],
  after: [Condition<C>],
) {
  require 0 <= at < settings.size, is_in_order(settings)
  require any condition in before { condition.parent == settings[at].name }
  require any value: Value<C> { serves(value, settings[at], before) }
  require identical(
    after,
    before.filter(condition => condition.parent != settings[at].name) + settings[at].conditions,
  )

  claim can_all_hold(before, settings[..at + 1]) == can_all_hold(after, settings[..at])

  prove every values: SpecMap<Text, Value<C>> {
    if meets(values, before) and is_possible(values, settings[..at + 1]) {
      can_all_hold(after, settings[..at])
    }
  } by {
    all_hold_for(values, after, settings[..at])
  }

  prove every values: SpecMap<Text, Value<C>> {
    every value: Value<C> {
      if meets(values, after)
          and is_possible(values, settings[..at])
          and serves(value, settings[at], before) {
        can_all_hold(before, settings[..at + 1])
      }
    }
  } by {
    all_hold_for(values.with_entry(settings[at].name, value), before, settings[..at + 1])
  }
}

// Why `can_be_met` is exact: at each setting, the conditions that are still needed can all hold
// just if the ones that it started with can.

part of space

spec fn are_on<C: Owned + Equal>(conditions: [Condition<C>], settings: [Setting<C>]) -> Bool {
  every condition in conditions {
    condition.values is not :reals(_) and any parent in settings { parent.name == condition.parent }
  }
}

spec fn is_in_order<C: Owned + Equal>(settings: [Setting<C>]) -> Bool {
  every at, setting in settings {
    are_on(setting.conditions, settings[..at])
      and every before in 0..at { settings[before].name != setting.name }
  }
}

spec fn serves<C: Owned + Equal>(
  value: Value<C>,
  parent: Setting<C>,
  conditions: [Condition<C>],
) -> Bool {
  is_within(value, parent.domain) and every condition in conditions {
    condition.parent != parent.name or is_within(value, condition.values)
  }
}

// If a category serves, then so does the equal one in the parent's own list.
proof fn listed_one_serves<C: Owned + Equal>(
  value: Value<C>,
  parent: Setting<C>,
  conditions: [Condition<C>],
) {
  claim if parent.domain is :categories(listed) and serves(value, parent, conditions) {
    any category in listed { serves(:category(category), parent, conditions) }
  }

  if parent.domain is :categories(listed)
      and value is :category(given)
      and listed.find(given) is some(at) {
    prove every condition in conditions {
      is_within(:category(listed[at]), condition.values) == is_within(value, condition.values)
    } by {
      if condition.values is :categories(wanted) {
        equals_are_listed_alike(wanted, listed[at], given)
      }
    }

    equals_are_listed_alike(listed, listed[at], given)
    prove serves(:category(listed[at]), parent, conditions) == serves(value, parent, conditions)
  }
}

proof fn all_hold_for<C: Owned + Equal>(
  values: SpecMap<Text, Value<C>>,
  conditions: [Condition<C>],
  earlier: [Setting<C>],
) {
  require meets(values, conditions), is_possible(values, earlier)

  claim can_all_hold(conditions, earlier)
}

proof fn skip_unneeded<C: Owned + Equal>(settings: [Setting<C>], at: Int, needed: [Condition<C>]) {
  require 0 <= at < settings.size, is_in_order(settings)
  require every condition in needed { condition.parent != settings[at].name }

  claim can_all_hold(needed, settings[..at + 1]) == can_all_hold(needed, settings[..at])

  prove every values: SpecMap<Text, Value<C>> {
    if meets(values, needed) and is_possible(values, settings[..at + 1]) {
      can_all_hold(needed, settings[..at])
    }
  } by {
    all_hold_for(values, needed, settings[..at])
  }

  prove every values: SpecMap<Text, Value<C>> {
    if meets(values, needed) and is_possible(values, settings[..at]) {
      can_all_hold(needed, settings[..at + 1])
    }
  } by {
    all_hold_for(values.without(settings[at].name), needed, settings[..at + 1])
  }
}

proof fn needs_a_value<C: Owned + Equal>(settings: [Setting<C>], at: Int, needed: [Condition<C>]) {
  require 0 <= at < settings.size
  require any condition in needed { condition.parent == settings[at].name }

  claim if can_all_hold(needed, settings[..at + 1]) {
    any value: Value<C> { serves(value, settings[at], needed) }
  }
}

proof fn move_to_parent<C: Owned + Equal>(
  settings: [Setting<C>],
  at: Int,
  before: [Condition<C>],
  after: [Condition<C>],
) {
  require 0 <= at < settings.size, is_in_order(settings)
  require any condition in before { condition.parent == settings[at].name }
  require any value: Value<C> { serves(value, settings[at], before) }
  require identical(
    after,
    before.filter(condition => condition.parent != settings[at].name) + settings[at].conditions,
  )

  claim can_all_hold(before, settings[..at + 1]) == can_all_hold(after, settings[..at])

  prove every values: SpecMap<Text, Value<C>> {
    if meets(values, before) and is_possible(values, settings[..at + 1]) {
      can_all_hold(after, settings[..at])
    }
  } by {
    all_hold_for(values, after, settings[..at])
  }

  prove every values: SpecMap<Text, Value<C>> {
    every value: Value<C> {
      if meets(values, after)
          and is_possible(values, settings[..at])
          and serves(value, settings[at], before) {
        can_all_hold(before, settings[..at + 1])
      }
    }
  } by {
    all_hold_for(values.with_entry(settings[at].name, value), before, settings[..at + 1])
  }
}

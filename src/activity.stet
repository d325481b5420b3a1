// Works out whether any configuration meets a setting's or a limit's conditions.

part of space

// The conditions have to hold, and so do those of each setting that they name, and so on.
// Each condition is on one setting, so they only clash if they leave some setting with no value.
fn can_be_met<C: Owned + Equal>(conditions: [Condition<C>], earlier: [Setting<C>]) -> Bool {
  proved require is_in_order(earlier) and are_on(conditions, earlier)

  claim result == can_all_hold(conditions, earlier)

  var needed = List<read Condition<C>>()
  for at, condition in conditions {
    invariant identical(needed, conditions[..at])

    needed.push(condition)
  }

  // Going backward, all the conditions on a setting have been found by the time that it's reached.
  for at, parent in reverse earlier {
    invariant are_on(needed, earlier[..at])
    invariant can_all_hold(needed, earlier[..at]) == can_all_hold(conditions, earlier)

    if not needed.any(condition => condition.parent == parent.name) {
      proof skip_unneeded(earlier, at, needed)
      continue
    }

    proof needs_a_value(earlier, at, needed)
    if not has_value_for(parent, needed) { return false }
    spec before = needed
    needed.retain(condition => condition.parent != parent.name)
    spec kept = needed
    for index, condition in parent.conditions {
      invariant identical(needed, kept + parent.conditions[..index])

      needed.push(condition)
    }

    proof move_to_parent(earlier, at, before, needed)
  }

  proof all_hold_for(SpecMap<Text, Value<C>>(), needed, earlier[..0])
  true
}

// Whether one of the parent's values meets all of the conditions that are on it.
fn has_value_for<C: Owned + Equal>(parent: Setting<C>, conditions: [read Condition<C>]) -> Bool {
  proved require conditions.any(
    condition => condition.parent == parent.name and condition.values is not :reals(_)
  )

  claim result == any value: Value<C> { serves(value, parent, conditions) }

  prove if parent.domain is :categories(listed) {
    every category in listed {
      serves(:category(category), parent, conditions) == every condition in conditions {
        condition.parent != parent.name
          or (condition.values is :categories(wanted) and wanted.has(category))
      }
    }
  }

  prove every value: Value<C> {
    if parent.domain is :categories(listed) and serves(value, parent, conditions) {
      any category in listed { serves(:category(category), parent, conditions) }
    }
  } by {
    listed_one_serves(value, parent, conditions)
  }

  match parent.domain {
    :categories(categories) => categories.any(category => conditions.all(condition => {
      condition.parent != parent.name
        or (condition.values is :categories(wanted) and wanted.has(category))
    }))
    :integers(range) => {
      var low = range.low, high = range.high
      for at, condition in conditions {
        invariant every number: Int {
          (low <= number <= high and is_on_step(number, range))
            == serves(:integer(number), parent, conditions[..at])
        }

        if condition.parent != parent.name { continue }
        :integers(wanted) = condition.values else return false
        low = max(low, wanted.low)
        high = min(high, wanted.high)
      }

      range.has_any(low, high)
    }
    :reals(_) => false
  }
}

// Goes through a whole space that has no real setting, as an odometer does. proofs/grid.stet shows
// that it misses nothing.
//
// Turning a setting that a condition names changes which others are active and which limits apply.
// So each turn builds its configuration afresh, and the limited settings are on the last wheels.

part of repeats

// Each step passes a tried configuration, so the work doesn't depend on the size of the space.
fn first_untried<C: Owned + Copy + Equal>(space: Space<C>, trials: [Trial<C>]) -> Config<C>? {
  proved require has_no_reals(space.settings)

  spec are_valid = every each in trials { is_valid(space, each.config) }

  claim if are_valid {
    match result {
      some(found) => is_valid(space, found) and not is_tried(trials, found)
      none => is_used_up(space, trials)
    }
  }

  var ahead = Set<List<Int?>>()
  for id, each in trials {
    invariant every key in ahead { has_trial(space, trials, key) }
    invariant every other in trials[..id] {
      other.status is :abandoned or ahead.has(digits_of(space, other.config))
    }

    if each.status is not :abandoned { ahead.add(digits_of(space, each.config)) }
  }

  var config = first_config(space)
  prove every other: Config<C> {
    if is_valid(space, other) { is_at_most(space, config, other) }
  } by {
    lowest_comes_first(space, config, other, 0)
  }

  loop {
    decreases ahead.size
    invariant is_valid(space, config)
    invariant every key in ahead { has_trial(space, trials, key) }
    invariant every each in trials {
      each.status is :abandoned
        or ahead.has(digits_of(space, each.config))
        or precedes(space, each.config, config)
    }

    invariant every other: Config<C> {
      if is_valid(space, other) {
        has_trial(space, trials, digits_of(space, other)) or is_at_most(space, config, other)
      }
    }

    if not ahead.swap_remove(digits_of(space, config)) { break }
    prove every other: Config<C> {
      if is_valid(space, other) {
        has_trial(space, trials, digits_of(space, other)) or precedes(space, config, other)
      }
    } by {
      same_or_earlier(space, config, other)
    }

    next = next_after(space, config) else {
      prove every other: Config<C> {
        if are_valid and is_valid(space, other) { is_tried(trials, other) }
      } by {
        digits_say_what_is_tried(space, trials, other)
      }

      return none
    }

    prove every each in trials {
      if digits_of(space, each.config) == digits_of(space, config)
          or precedes(space, each.config, config) {
        precedes(space, each.config, next)
      }
    } by {
      order_is_transitive(space, each.config, config, next)
    }

    config = next
  }

  prove not has_trial(space, trials, digits_of(space, config))
  proof digits_say_what_is_tried(space, trials, config)
  config
}

fn first_config<C: Owned + Copy + Equal>(space: Space<C>) -> Config<C> {
  claim is_valid(space, result) and is_lowest_from(space, result, 0)

  first = unit_cube.config_with(space, unit_cube.first_values(space))
  proof low_ends_keep_limits(space, first)
  first
}

// Turns the last digit that can go higher within the limits, and starts the later ones again.
fn next_after<C: Owned + Copy + Equal>(space: Space<C>, config: Config<C>) -> Config<C>? {
  proved require has_no_reals(space.settings) and is_valid(space, config)

  claim if result is some(next) { is_valid(space, next) and precedes(space, config, next) }

  claim every other: Config<C> {
    if is_valid(space, other) and precedes(space, config, other) {
      result is some(next) and is_at_most(space, next, other)
    }
  }

  count = space.settings.size
  wheels = wheels_of(space)
  for wheel in reverse 0..2 * count {
    invariant every other: Config<C> {
      if is_valid(space, other) and precedes(space, config, other) {
        not agree(space, config, other, wheel)
      }
    }

    at = if wheel < count { wheel } else { wheel - count }
    if wheels[at] != wheel { continue }
    proof digits_are_a_stride_apart(space, config, at)
    next = turn(space, wheels, config, at) else continue
    if space.broken_limit(next) is none {
      prove every other: Config<C> {
        if is_valid(space, other) and precedes(space, config, other) {
          is_at_most(space, next, other)
        }
      } by {
        is_next(space, config, next, other, at)
      }

      return next
    }

    prove every other: Config<C> {
      if is_valid(space, other) { not rises_at(space, config, other, at) }
    } by {
      if rises_at(space, config, other, at) { next_keeps_limits(space, config, next, other, at) }
    }
  }

  none
}

// Raises one setting's digit, and starts the later wheels again. Returns none if it can't go
// higher.
fn turn<C: Owned + Copy + Equal>(
  space: Space<C>,
  wheels: [Int],
  config: Config<C>,
  at: Int,
) -> Config<C>? {
  require 0 <= at < space.settings.size and wheels.size == space.settings.size
  proved require has_no_reals(space.settings) and is_well_formed(space.settings, config)
  proved require every index in 0..wheels.size { wheels[index] == wheel_of(space, index) }

  claim match result {
    some(next) => is_well_formed(space.settings, next) and is_turned(space, config, next, at)
    none => if digit_at(space, config, at) is some(held) {
      held + stride(space.settings[at].domain) > highest(space.settings[at].domain)
    }
  }

  turned = try value_after(space.settings[at].domain, try digit_of(space.settings[at], config))
  firsts = unit_cube.first_values(space)
  next = unit_cube.config_with(space, List.filled_by(space.settings.size, index => {
    if wheels[index] < wheels[at] and config.values.get(space.settings[index].name) is some(kept) {
      kept
    } else if index == at {
      turned
    } else {
      firsts[index]
    }
  }))

  proof start_is_kept(space, config, next, wheels[at])
  proof same_start_same_activity(space, config, next, at)
  next
}

// Says which wheel has each setting. The limited settings come after all the others, so that
// turning one can only raise totals. If that breaks a limit, the rest of its wheel can be skipped.
fn wheels_of<C: Owned + Equal>(space: Space<C>) -> List<Int> {
  claim result.size == space.settings.size
  claim every at in 0..result.size { result[at] == wheel_of(space, at) }

  count = space.settings.size
  List.filled_by(count, at => if space.is_limited(space.settings[at].name) {
    count + at
  } else {
    at
  })
}

// Makes configurations from places in the unit cube, which has one axis for each setting. A limited
// setting's axis only covers what it can reach on the configuration's branch.

import ./axis { Position }
import ./config { Config, Value }
import ./proofs/limits { low_ends_keep_limits }
import ./room { Room }
import ./space { Space }
import ./validity { is_valid, is_well_formed, is_within }

// Turns a position for every setting into a configuration, which is valid however the positions
// were chosen.
pub fn config_at<C: Owned + Copy + Equal>(space: Space<C>, positions: [Position]) -> Config<C> {
  require positions.size == space.settings.size

  claim is_valid(space, result)

  values = whole_range_values(space, positions)
  if space.limits.is_empty() { return config_with(space, values) }

  room = Room.of(space, config_with(space, values))
  config = config_with(
    space,
    List.filled_by(positions.size, at => match room.span_of(space.settings[at]) {
      some(span) => axis.value_at(span.domain<C>(), positions[at])
      none => values[at]
    }),
  )

  if space.broken_limit(config) is none { config } else { at_low_ends(space, values) }
}

// The room that the limits leave on the branch that these positions are on.
pub fn room_at<C: Owned + Copy + Equal>(space: Space<C>, positions: [Position]) -> Room {
  require positions.size == space.settings.size

  Room.of(space, config_with(space, whole_range_values(space, positions)))
}

// A value for every setting, as if there were no limits.
fn whole_range_values<C: Owned + Copy + Equal>(
  space: Space<C>,
  positions: [Position],
) -> List<Value<C>> {
  require positions.size == space.settings.size

  claim result.size == space.settings.size
  claim every at, setting in space.settings { is_within(result[at], setting.domain) }

  List.filled_by(positions.size, at => axis.value_at(space.settings[at].domain, positions[at]))
}

// Puts each limited setting at its low end, which keeps every limit of a space.
fn at_low_ends<C: Owned + Copy + Equal>(space: Space<C>, values: [Value<C>]) -> Config<C> {
  require values.size == space.settings.size

  claim if (every at, setting in space.settings { is_within(values[at], setting.domain) }) {
    is_valid(space, result)
  }

  firsts = first_values(space)
  lowest = config_with(space, List.filled_by(values.size, at => {
    if space.is_limited(space.settings[at].name) { firsts[at] } else { values[at] }
  }))

  proof low_ends_keep_limits(space, lowest)
  lowest
}

// Each setting's low end, or its first category.
pub fn first_values<C: Owned + Copy + Equal>(space: Space<C>) -> List<Value<C>> {
  claim result.size == space.settings.size

  space.settings.map(setting => match setting.domain {
    :integers(range) => Value<C>.integer(range.low)
    :reals(range) => Value<C>.real(range.low)
    :categories(listed) => Value<C>.category(listed[0])
  })
}

// Takes a value for every setting, and leaves out the inactive ones. Every suggestion is made here.
pub fn config_with<C: Owned + Copy + Equal>(space: Space<C>, values: [Value<C>]) -> Config<C> {
  require values.size == space.settings.size

  claim if (every at, setting in space.settings { is_within(values[at], setting.domain) }) {
    is_well_formed(space.settings, result)
  }

  claim every at, setting in space.settings {
    if result.values.get(setting.name) is some(value) { identical(value, values[at]) }
  }

  var config = Config<C> { values: Map() }
  for at, setting in space.settings {
    if setting.is_active(config) { config.values[setting.name] = values[at] }
  }

  config
}

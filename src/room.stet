// Works out how much room the limits leave each setting, on one branch.

import ./axis { Span, Squeeze }
import ./config { Config }
import ./setting { Setting }
import ./space { Space }

// A setting would use up the limit with this index, all by itself, at `max_rise` above its low end.
pub data Bound { limit: Int, max_rise: F64 }

// Has each active setting that's in a limit that applies.
pub data Room { bounds: Map<Text, List<Bound>> }

// Only the configuration's branch matters, and not the values of its limited settings.
pub fn Room.of<C: Owned + Equal>(space: Space<C>, config: Config<C>) -> Room {
  var room = Room { bounds: Map() }
  if space.limits.is_empty() { return room }

  lowest = low_ends(space, config)
  for at, limit in space.limits {
    if not limit.applies_to(config) { continue }

    // The low ends may pass the maximum by as much as is forgiven.
    spare = max(limit.maximum - limit.total(lowest), 0.0)
    for term in limit.terms {
      low = lowest.values.get(term.setting) else continue

      // Rounding mustn't cost an integer its last step, as it would with 0.3 / 0.1.
      leeway = if low is :integer(_) { limit.leeway() / 2.0 } else { 0.0 }
      max_rise = spare / term.weight + leeway / term.weight
      room.bounds.get_or_insert(term.setting, []).push(Bound { limit: at, max_rise })
    }
  }

  room
}

// The configuration's numbers, each at its low end.
fn low_ends<C: Owned + Equal>(space: Space<C>, config: Config<C>) -> Config<C> {
  var lowest = Config<C> { values: Map() }
  for setting in space.settings {
    if not config.has(setting.name) { continue }
    match setting.domain {
      :integers(range) => lowest.values[setting.name] = :integer(range.low)
      :reals(range) => lowest.values[setting.name] = :real(range.low)
      :categories(_) => {}
    }
  }

  lowest
}

// What the setting can reach while the others are at their low ends, or none if nothing limits it.
pub fn Room.span_of<C: Owned + Equal>(self, setting: Setting<C>) -> Span? {
  require not setting.domain.is_empty()

  tightest = try (try @bounds.get(setting.name)).min_by(bound => bound.max_rise)
  Span.of(setting.domain, tightest.max_rise)
}

// What would be in use with every limited setting halfway along its axis.
pub fn Room.usage_halfway<C: Owned + Equal>(self, space: Space<C>) -> Usage {
  var usage = Usage {}
  for setting in space.settings {
    bounds = @bounds.get(setting.name) else continue
    if @span_of(setting) is some(span) { usage.add(bounds, span.rise_at(0.5)) }
  }

  usage
}

// Without a squeeze, kernels on thirty shares of one batch are so wide that the search does worse
// than picking at random. With 1 in place of 2, it's slow to get into a corner. A log scale already
// gives small values most of its axis.
pub fn Room.squeeze_of(self, name: Str, span: Span, halfway: Usage) -> Squeeze {
  bounds = @bounds.get(name) else return 1.0
  if span.scale() == :log { 1.0 } else { 2.0 / max(halfway.fullest(bounds), 2.0) }
}

// The share of each limit's room that's in use, by the limit's index. Unlike totals, shares can't
// overflow.
pub data Usage { shares: Map<Int, F64> = Map() }

// Counts a setting that has these bounds, and is this far above its low end.
pub fn Usage.add(edit self, bounds: [Bound], rise: F64) {
  if rise == 0.0 { return }  // Its `max_rise` may be 0 too.
  for bound in bounds {
    @shares.get_or_insert(bound.limit, 0.0) += rise / bound.max_rise
  }
}

fn Usage.share(self, bound: Bound) -> F64 { @shares.get(bound.limit) else 0.0 }

// The largest share that's in use, among a setting's limits.
pub fn Usage.fullest(self, bounds: [Bound]) -> F64 {
  var most = 0.0
  for bound in bounds { most = max(most, @share(bound)) }
  most
}

// How far above its low end a setting can go, if it isn't counted yet.
pub fn Usage.room_for(self, bounds: [Bound]) -> F64 {
  var least = F64.infinity()
  for bound in bounds {
    free = 1.0 - @share(bound)
    if free <= 0.0 { return 0.0 }
    least = min(least, free * bound.max_rise)
  }

  least
}

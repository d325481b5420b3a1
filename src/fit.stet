// Moves a draw that breaks a limit to somewhere within the limits, on the same branch. Drawing
// again until one fits could take forever, and would starve the branches whose limits are tight.
// Nothing here has to be exact, since unit_cube.config_at has the last word.

import random { Rng }
import ./axis { Position, Span }
import ./room { Bound, Usage }
import ./space { Space }
import ./unit_cube

// How many times `redraw_uniform` draws each setting.
const sweeps = 10

// A limited setting, on the axis `at`. Its rise is how far its value is above the low end.
data Part {
  at: Int,
  span: Span,
  bounds: List<Bound>,
  is_uniform: Bool,
  position: Position,
  rise: F64,
}

// A draw that already keeps the limits stays as it is, and uses no random numbers. Otherwise the
// settings that were drawn near a result stay near it, and those drawn from anywhere are redrawn.
pub fn within_limits<C: Owned + Copy + Equal>(
  space: Space<C>,
  take positions: List<Position>,
  is_uniform: [Bool],
  edit rng: Rng,
) -> List<Position> {
  require positions.size == space.settings.size and is_uniform.size == space.settings.size

  claim result.size == space.settings.size

  if space.limits.is_empty() { return positions }

  var parts = parts_of(space, positions, is_uniform), drawn = Usage {}
  for part in parts { drawn.add(part.bounds, part.rise) }
  if parts.all(part => drawn.fullest(part.bounds) <= 1.0) { return positions }

  var usage = pull_back(edit parts, drawn, edit rng)
  redraw_uniform(edit parts, edit usage, edit rng)
  moved = Map.of(parts, part => (part.at, part.position))
  List.filled_by(positions.size, at => moved.get(at) else positions[at])
}

fn parts_of<C: Owned + Copy + Equal>(
  space: Space<C>,
  positions: [Position],
  is_uniform: [Bool],
) -> List<Part> {
  require positions.size == space.settings.size and is_uniform.size == space.settings.size

  room = unit_cube.room_at(space, positions)
  var parts = List<Part>()
  for at, setting in space.settings {
    span = room.span_of(setting) else continue
    bounds = room.bounds.get(setting.name) else continue
    position = positions[at]
    parts.push(Part {
      at,
      span,
      bounds,
      is_uniform: is_uniform[at],
      position,
      rise: span.rise_at(position),
    })
  }

  parts
}

// Shrinks each rise by as many times as its fullest limit is overfilled, which lands the draw
// against that limit. Returns what's then in use.
fn pull_back(edit parts: List<Part>, drawn: Usage, edit rng: Rng) -> Usage {
  var usage = Usage {}
  rng.shuffle(edit parts)
  for edit part in parts {
    shrunk = part.rise / max(drawn.fullest(part.bounds), 1.0)

    // Always rounding down would send every integer with few steps to its low end.
    wanted = if part.span is :integers(range) {
      shrunk + rng.float() * F64(range.step)
    } else {
      shrunk
    }

    part.place(part.span.cell_at(min(wanted, usage.room_for(part.bounds))).center, edit usage)
  }

  usage
}

// Draws each uniform setting again, within the room that the others leave. That's Gibbs sampling,
// so it tends to an even spread over all that's allowed, from wherever it starts.
fn redraw_uniform(edit parts: List<Part>, edit usage: Usage, edit rng: Rng) {
  for _ in 0..sweeps {
    rng.shuffle(edit parts)
    for edit part in parts {
      if not part.is_uniform { continue }
      usage.add(part.bounds, -part.rise)
      part.place(part.span.draw_under(usage.room_for(part.bounds), edit rng), edit usage)
    }
  }
}

// Moves a part that the usage doesn't count yet, and counts it.
fn Part.place(edit self, position: Position, edit usage: Usage) {
  @position = position
  @rise = @span.rise_at(position)
  usage.add(@bounds, @rise)
}

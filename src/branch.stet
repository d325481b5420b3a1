// Holds some suggestions to a branch that's picked at random, so that a few poor results can't
// write one off. A branch is a value for each setting that a condition names, whether that
// condition is on a setting or on a limit.

import random { Rng }
import ./axis { Point, Position }
import ./config { Config }
import ./crowding { Neighborhood }
import ./frame { Frame }
import ./setting { Condition }
import ./space { Space }

// At a quarter, about three times as many studies end on the wrong branch.
const held_share = 1.0 / 3.0

// The positions that every candidate has to take, by axis.
pub type Branch { held: Map<Int, Position> }

// Leaves every setting to the search.
pub fn Branch.free() -> Branch { Branch { held: Map() } }

pub fn Branch.is_free(self) -> Bool { @held.is_empty() }

// Returns a random branch for a share of the calls, and otherwise a free one. A space with no
// conditions uses no random numbers.
pub fn Branch.pick<C: Owned + Equal>(space: Space<C>, edit rng: Rng) -> Branch {
  if conditions_of(space).is_empty() or not rng.chance(held_share) { return Branch.free() }
  Branch.any(space, edit rng)
}

// Each branch is as likely as random search makes it.
pub fn Branch.any<C: Owned + Equal>(space: Space<C>, edit rng: Rng) -> Branch {
  parents = parents_of(space)
  var held = Map<Int, Position>()
  for at, setting in space.settings {
    if parents.has(setting.name) { held[at] = rng.float() }
  }

  Branch { held }
}

// Returns a random branch that's away from the pending trials'. Each setting is spread by itself,
// so that a value's chance doesn't depend on how much room its branch has for more trials.
pub fn Branch.clear_of<C: Owned + Copy + Equal>(
  space: Space<C>,
  pending: [read Config<C>],
  neighborhood: Neighborhood,
  count: Size,
  edit rng: Rng,
) -> Branch {
  require count >= 1

  (axes, parents) = (Frame.whole().axes(space), parents_of(space))
  var held = Map<Int, Position>()
  for at, setting in space.settings {
    if not parents.has(setting.name) { continue }
    taken = pending.filter_map(
      config => axis.cell_of(setting.domain, try config.values.get(setting.name))
    )
    others: List<Point> = taken.map(cell => [cell])
    draws = List.filled_by(count, _ => Position(rng.float()))
    ranks = draws.map(position => {
      own: Point = [axis.cell_of(setting.domain, axis.value_at(setting.domain, position))]
      clearance = crowding.log_clearance(axes[at..at + 1], own, others, neighborhood)
      (others.count(other => other == own), -(crowding.gumbel(edit rng) + clearance))
    })

    held[at] = draws[ranks.find_min_by(rank => rank) else never]
  }

  Branch { held }
}

pub fn parents_of<C: Owned + Equal>(space: Space<C>) -> Set<Text> {
  Set.of(conditions_of(space).map(condition => condition.parent))
}

pub fn conditions_of<C: Owned + Equal>(space: Space<C>) -> List<read Condition<C>> {
  var conditions = List<read Condition<C>>()
  for setting in space.settings {
    for condition in setting.conditions { conditions.push(condition) }
  }

  for limit in space.limits {
    for condition in limit.conditions { conditions.push(condition) }
  }

  conditions
}

// Moves a candidate's positions onto this branch.
pub fn Branch.hold(self, positions: [Position]) -> List<Position> {
  claim result.size == positions.size

  List.filled_by(positions.size, at => @held.get(at) else positions[at])
}

// Whether the positions are the very ones that `hold` would give.
pub fn Branch.has(self, positions: [Position]) -> Bool {
  @held.all((at, position) => positions.get(at) == position)
}

// The positions with every setting that isn't held at its low end.
pub fn Branch.start<C: Owned + Equal>(self, space: Space<C>) -> List<Position> {
  claim result.size == space.settings.size

  @hold(List.filled(space.settings.size, Position(0.0)))
}

// Holds some suggestions to a branch that's picked at random, so that a few poor results can't
// write one off. A branch is a value for each setting that a condition names, whether that
// condition is on a setting or on a limit.

import random { Rng }
import ./axis { Position }
import ./setting { Condition }
import ./space { Space }

// At a quarter, about three times as many studies end on the wrong branch.
const held_share = 1.0 / 3.0

// The positions that every candidate has to take, by axis.
pub type Branch { held: Map<Int, Position> }

// Leaves every setting to the search.
pub fn Branch.free() -> Branch { Branch { held: Map() } }

// Returns a random branch for a share of the calls, and otherwise a free one. A space with no
// conditions uses no random numbers.
pub fn Branch.pick<C: Owned + Equal>(space: Space<C>, edit rng: Rng) -> Branch {
  parents = Set.of(conditions_of(space).map(condition => condition.parent))
  if parents.is_empty() or not rng.chance(held_share) { return Branch.free() }

  var held = Map<Int, Position>()
  for at, setting in space.settings {
    if parents.has(setting.name) { held[at] = rng.float() }
  }

  Branch { held }
}

fn conditions_of<C: Owned + Equal>(space: Space<C>) -> List<read Condition<C>> {
  var conditions = List<read Condition<C>>()
  for setting in space.settings {
    for condition in setting.conditions { conditions.push(condition) }
  }

  for limit in space.limits {
    for condition in limit.conditions { conditions.push(condition) }
  }

  conditions
}

// Moves a candidate's positions onto this branch.
pub fn Branch.hold(self, positions: [Position]) -> List<Position> {
  claim result.size == positions.size

  List.filled_by(positions.size, at => @held.get(at) else positions[at])
}

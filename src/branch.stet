// A branch is a value for each setting that a condition names, whether that condition is on a
// setting or on a limit. It settles which settings are active, and which limits apply.

import random { Rng }
import ./axis { Position }
import ./setting { Condition }
import ./space { Space }

// The position of each of those settings, by its axis.
pub data Branch { held: Map<Int, Position> }

// Each branch is as likely as random search makes it.
pub fn Branch.any<C: Owned + Equal>(space: Space<C>, edit rng: Rng) -> Branch {
  parents = parents_of(space)
  var held = Map<Int, Position>()
  for at, setting in space.settings {
    if parents.has(setting.name) { held[at] = rng.float() }
  }

  Branch { held }
}

// Moves a candidate's positions onto this branch.
pub fn Branch.hold(self, positions: [Position]) -> List<Position> {
  claim result.size == positions.size

  List.filled_by(positions.size, at => @held.get(at) else positions[at])
}

// Whether the positions are the very ones that `hold` would give.
pub fn Branch.has(self, positions: [Position]) -> Bool {
  @held.all((at, position) => positions.get(at) == position)
}

// The positions with every setting that isn't held at its low end.
pub fn Branch.start<C: Owned + Equal>(self, space: Space<C>) -> List<Position> {
  claim result.size == space.settings.size

  @hold(List.filled(space.settings.size, Position(0.0)))
}

// The names of the settings that make a branch.
pub fn parents_of<C: Owned + Equal>(space: Space<C>) -> Set<Text> {
  Set.of(conditions_of(space).map(condition => condition.parent))
}

pub fn conditions_of<C: Owned + Equal>(space: Space<C>) -> List<read Condition<C>> {
  var conditions = List<read Condition<C>>()
  for setting in space.settings {
    for condition in setting.conditions { conditions.push(condition) }
  }

  for limit in space.limits {
    for condition in limit.conditions { conditions.push(condition) }
  }

  conditions
}

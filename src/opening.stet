// Spreads the opening's trials over the branches.

import random { Rng }
import ./axis { Point, Position }
import ./branch { Branch, parents_of }
import ./crowding
import ./frame { Frame }
import ./history { History }
import ./space { Space }

// Returns a random branch that's away from the pending trials', or none if the space has no
// conditions. Each setting is drawn `count` times by itself, so that a value's chance doesn't
// depend on how much room its branch has for more trials.
pub fn uncrowded_branch<C: Owned + Copy + Equal>(
  space: Space<C>,
  history: History<C>,
  count: Size,
  edit rng: Rng,
) -> Branch? {
  require count >= 1

  parents = parents_of(space)
  if parents.is_empty() { return none }

  (axes, neighborhood) = (Frame.whole().axes(space), history.neighborhood())
  var held = Map<Int, Position>()

  // This loop mustn't become a closure. In one, `stet add` can't see that every setting has values,
  // and refuses the package although `stet prove` passes. test/as_a_user.sh catches that.
  for at, setting in space.settings {
    if not parents.has(setting.name) { continue }
    taken = history.pending.filter_map(
      config => axis.cell_of(setting.domain, try config.values.get(setting.name))
    )
    others: List<Point> = taken.map(cell => [cell])
    draws = List.filled_by(count, _ => Position(rng.float()))
    ranks = draws.map(position => {
      own: Point = [axis.cell_of(setting.domain, axis.value_at(setting.domain, position))]
      clearance = crowding.log_clearance(axes[at..at + 1], own, others, neighborhood)
      (others.count(other => other == own), -(crowding.gumbel(edit rng) + clearance))
    })

    held[at] = draws[ranks.find_min_by(rank => rank) else never]
  }

  Branch { held }
}

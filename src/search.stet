// Chooses the next configuration. It splits the results into the better few and the rest, fits a
// Parzen estimator to each group, and prefers what's likely under the first and not the second.

import random { Rng }
import ./axis { Position }
import ./branch { Branch }
import ./crowding
import ./history { History }
import ./repeats
import ./sampler { Sampler }
import ./space { Space }
import ./trial { Goal, Trial }

pub data Options {
  // Until this many trials have a score, suggestions are random, apart from avoiding failed trials.
  opening_trials: Size = 10,
  // How many configurations are drawn and compared for each suggestion. More is greedier and
  // slower.
  candidates: Size = 24,
} where candidates >= 1

// Returns a position for each setting. Nothing here can make a suggestion invalid, since
// unit_cube.config_at makes a valid one from any positions.
pub fn propose<C: Owned + Copy + Equal>(
  space: Space<C>,
  goal: Goal,
  options: Options,
  trials: [Trial<C>],
  edit rng: Rng,
) -> List<Position> {
  claim result.size == space.settings.size

  history = History.of(goal, trials, options.opening_trials)

  // Candidates that all share a branch can't lose to one on a branch that has better results, or is
  // less crowded. In the opening, only failures are a reason to prefer one branch to another.
  within = if history.stage != :opening {
    Branch.pick(space, edit rng)
  } else if history.poor.is_empty() {
    Branch.clear_of(space, history.pending, history.neighborhood(), options.candidates, edit rng)
  } else {
    Branch.free()
  }

  var sampler = Sampler.new(space, history)
  var candidates = if history.is_random() {
    sampler.draw_anywhere(options.candidates, within, edit rng)
  } else {
    sampler.draw_near_good(options.candidates, within, edit rng)
  }

  if candidates.all(each => each.is_repeat()) {
    candidates.append(repeats.spares(edit sampler, within, edit rng))
  }

  // Something new beats repeating a finished trial, which beats repeating a pending one. After
  // that, the nearest to the branch wins, and then the highest merit.
  ranks = candidates.map(each => {
    luck = if history.is_random() { crowding.gumbel(edit rng) } else { 0.0 }
    (
      each.pending_repeats,
      each.finished_repeats > 0,
      repeats.kin_rank(space, within, each.positions),
      -(luck + each.merit),
    )
  })

  winner = ranks.find_min_by(rank => rank) else never
  candidates[winner].positions
}

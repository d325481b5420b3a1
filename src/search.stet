// Chooses the next configuration. It picks a branch for some suggestions, draws candidates, and
// takes the one that ranks first.

import random { Rng }
import ./axis { Position }
import ./branch { Branch, conditions_of }
import ./crowding
import ./history { History }
import ./opening
import ./repeats
import ./sampler { Sampler }
import ./space { Space }
import ./trial { Goal, Trial }

pub data Options {
  // Until this many trials have a score, suggestions are random, apart from avoiding failed trials.
  opening_trials: Size = 10,
  // How many configurations are drawn and compared for each suggestion. More is greedier and
  // slower.
  candidates: Size = 24,
} where candidates >= 1

// After the opening, this share of suggestions go to a random branch, so that a few poor results
// can't write one off. At a quarter, about three times as many studies end on the wrong branch.
const held_share = 1.0 / 3.0

// The lowest rank wins, and the fields are compared in order. So something new beats repeating a
// finished trial, which beats repeating a pending one. After that, the picked branch's nearest
// relative wins, and then the highest merit.
data Rank { pending_repeats: Size, repeats_finished: Bool, kin_rank: Int, demerit: F64 }

Rank is Ordered

// Returns a position for each setting. Nothing here can make a suggestion invalid, since
// unit_cube.config_at makes a valid one from any positions.
pub fn propose<C: Owned + Copy + Equal>(
  space: Space<C>,
  goal: Goal,
  options: Options,
  trials: [Trial<C>],
  edit rng: Rng,
) -> List<Position> {
  claim result.size == space.settings.size

  history = History.of(goal, trials, options.opening_trials)
  picked = pick_branch(space, history, options, edit rng)
  var sampler = Sampler.new(space, history)
  var candidates = if history.is_random() {
    sampler.draw_anywhere(options.candidates, picked, edit rng)
  } else {
    sampler.draw_near_good(options.candidates, picked, edit rng)
  }

  if candidates.all(each => each.is_repeat()) {
    candidates.append(repeats.spares(edit sampler, picked, edit rng))
  }

  ranks = candidates.map(each => {
    luck = if history.is_random() { crowding.gumbel(edit rng) } else { 0.0 }
    Rank {
      pending_repeats: each.pending_repeats,
      repeats_finished: each.finished_repeats > 0,
      kin_rank: if picked is some(branch) {
        repeats.kin_rank(space, branch, each.positions)
      } else {
        0
      },
      demerit: -(luck + each.merit),
    }
  })

  winner = ranks.find_min_by(rank => rank) else never
  candidates[winner].positions
}

// Returns a branch to hold every candidate to, so that none can lose to one on a branch that has
// better results, or is less crowded. A space with no conditions uses no random numbers.
fn pick_branch<C: Owned + Copy + Equal>(
  space: Space<C>,
  history: History<C>,
  options: Options,
  edit rng: Rng,
) -> Branch? {
  if history.stage == :opening {
    // Only failures are a reason to prefer one branch to another yet.
    if not history.poor.is_empty() { return none }
    return opening.uncrowded_branch(space, history, options.candidates, edit rng)
  }

  if conditions_of(space).is_empty() or not rng.chance(held_share) { return none }
  Branch.any(space, edit rng)
}

// Chooses the next configuration. It splits the results into the better few and the rest, fits a
// Parzen estimator to each group, and prefers what's likely under the first and not the second.

import random { Rng }
import ./axis { Position }
import ./branch { Branch }
import ./crowding
import ./history { History }
import ./sampler { Candidate, Sampler }
import ./unit_cube
import ./space { Space }
import ./trial { Goal, Trial }

pub data Options {
  // Until this many trials have a score, suggestions are random, apart from avoiding failed trials.
  opening_trials: Size = 10,
  // How many configurations are drawn and compared for each suggestion. More is greedier and
  // slower.
  candidates: Size = 24,
} where candidates >= 1

// How many more candidates are drawn at random each time that all of those so far are repeats.
const spare_draws = 100

// Returns a position for each setting. Nothing here can make a suggestion invalid, since
// unit_cube.config_at makes a valid one from any positions.
pub fn propose<C: Owned + Copy + Equal>(
  space: Space<C>,
  goal: Goal,
  options: Options,
  trials: [Trial<C>],
  edit rng: Rng,
) -> List<Position> {
  claim result.size == space.settings.size

  history = History.of(goal, trials, options.opening_trials)

  // Candidates that all share a branch can't lose to one on a branch that has better results, or is
  // less crowded. In the opening, only failures are a reason to prefer one branch to another.
  within = if history.stage != :opening {
    Branch.pick(space, edit rng)
  } else if history.poor.is_empty() {
    Branch.clear_of(space, history.pending, history.neighborhood(), options.candidates, edit rng)
  } else {
    Branch.free()
  }

  var sampler = Sampler.new(space, history)
  var candidates = if history.is_random() {
    sampler.draw_anywhere(options.candidates, within, edit rng)
  } else {
    sampler.draw_near_good(options.candidates, within, edit rng)
  }

  if candidates.all(each => each.is_repeat()) {
    candidates.append(spares(edit sampler, within, edit rng))
  }

  // Something new beats repeating a finished trial, which beats repeating a pending one. After
  // that, the nearest to the branch wins, and then the highest merit.
  ranks = candidates.map(each => {
    luck = if history.is_random() { crowding.gumbel(edit rng) } else { 0.0 }
    (
      each.pending_repeats,
      each.finished_repeats > 0,
      within.distance_to(space, each.positions),
      -(luck + each.merit),
    )
  })

  winner = ranks.find_min_by(rank => rank) else never
  candidates[winner].positions
}

// A branch that was picked keeps its turn for as long as it has anything left to try.
fn spares<C: Owned + Copy + Equal>(
  edit sampler: Sampler<C>,
  within: Branch,
  edit rng: Rng,
) -> List<Candidate> {
  claim result.all(each => each.positions.size == sampler.space.settings.size)

  var found = if within.is_free() {
    List<Candidate>()
  } else {
    spares_on(edit sampler, within, edit rng)
  }

  if found.all(each => each.is_repeat()) {
    found.append(sampler.draw_anywhere(spare_draws, Branch.free(), edit rng))
  }

  found
}

fn spares_on<C: Owned + Copy + Equal>(
  edit sampler: Sampler<C>,
  branch: Branch,
  edit rng: Rng,
) -> List<Candidate> {
  claim result.all(each => each.positions.size == sampler.space.settings.size)

  var drawn = sampler.draw_anywhere(spare_draws, branch, edit rng)
  drawn.retain(each => not each.is_repeat())
  if not drawn.is_empty() { return drawn }

  history = sampler.history
  positions =
    branch.untried(sampler.space, history.good + history.poor + history.pending) else return []
  [sampler.candidate_at(positions, edit rng)]
}

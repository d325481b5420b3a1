// Keeps from repeating an experiment while another is untried. When all of the search's candidates
// are repeats, these steps are taken in turn, until one finds something new:
//
// 1. Draw from anywhere on the branch that was picked, if one was.
// 2. Go through that branch in order (branch_walk.stet).
// 3. Draw from anywhere at all, and prefer that branch's nearest relatives.
// 4. If the space has no real setting, go through all of it in order (grid.stet).
//
// The first three give the search more candidates. The last checks the one that it chose, and the
// proof that nothing is repeated rests on that step alone.

part branch_walk, digits, grid, proofs/grid

import random { Rng }
import ./axis { Position }
import ./branch { Branch, conditions_of, parents_of }
import ./config { Config, Value }
import ./domain { Domain }
import ./frame { Frame }
import ./proofs/equality { equals_meet_the_same, same_place_same_category }
import ./proofs/limits { low_ends_keep_limits, lower_keeps_limits, no_parent_is_limited }
import ./sampler { Candidate, Sampler }
import ./setting { Setting }
import ./space { Space }
import ./trial { Trial }
import ./unit_cube
import ./validity {
  amount_of, has_no_reals, is_right, is_tried, is_used_up, is_valid, is_well_formed, keeps_limits,
  takes,
}

// How many candidates are drawn in step 1, and in step 3.
const spare_draws = 100

// Steps 1 to 3. Returns more candidates, for when all of those so far are repeats.
pub fn spares<C: Owned + Copy + Equal>(
  edit sampler: Sampler<C>,
  picked: Branch?,
  edit rng: Rng,
) -> List<Candidate> {
  claim result.all(each => each.positions.size == sampler.space.settings.size)

  var found = if picked is some(branch) {
    spares_on(edit sampler, branch, edit rng)
  } else {
    List<Candidate>()
  }

  if found.all(each => each.is_repeat()) {
    found.append(sampler.draw_anywhere(spare_draws, none, edit rng))
  }

  found
}

// Steps 1 and 2, by which a branch keeps its turn for as long as it has anything left to try.
fn spares_on<C: Owned + Copy + Equal>(
  edit sampler: Sampler<C>,
  branch: Branch,
  edit rng: Rng,
) -> List<Candidate> {
  claim result.all(each => each.positions.size == sampler.space.settings.size)

  var drawn = sampler.draw_anywhere(spare_draws, branch, edit rng)
  drawn.retain(each => not each.is_repeat())
  if not drawn.is_empty() { return drawn }

  tried = sampler.history.good + sampler.history.poor + sampler.history.pending
  positions = untried_on(sampler.space, branch, tried) else return []
  [sampler.candidate_at(positions, edit rng)]
}

// Ranks a candidate as a relative of the branch, for step 3. It's 0 for one that meets the same
// conditions, and otherwise it's higher the earlier that a setting meets other conditions.
pub fn kin_rank<C: Owned + Copy + Equal>(
  space: Space<C>,
  branch: Branch,
  positions: [Position],
) -> Int {
  require positions.size == space.settings.size

  // Most candidates were held to the branch, and need no closer look.
  if branch.has(positions) { return 0 }

  own = unit_cube.config_at(space, branch.start(space))
  other = unit_cube.config_at(space, positions)
  differing = Set.of(conditions_of(space).filter_map(condition => {
    if condition.holds_for(own) == condition.holds_for(other) { none } else { condition.parent }
  }))

  first = space.settings.find_where(setting => differing.has(setting.name)) else return 0
  space.settings.size - first
}

// Step 4. Returns the proposal, unless it's a repeat and the space is a grid with something left to
// try.
pub fn avoid_repeat<C: Owned + Copy + Equal>(
  space: Space<C>,
  trials: [Trial<C>],
  take proposal: Config<C>,
) -> Config<C> {
  spec are_valid = is_valid(space, old proposal)
    and every each in trials { is_valid(space, each.config) }

  claim if are_valid { is_valid(space, result) }
  claim if are_valid and has_no_reals(space.settings) and is_tried(trials, result) {
    is_used_up(space, trials)
  }

  if space.settings.any(setting => setting.domain is :reals(_)) { return proposal }
  if not trials.any(each => each.status is not :abandoned and each.config == proposal) {
    return proposal
  }

  first_untried(space, trials) else proposal
}

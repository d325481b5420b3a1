// Chooses the next configuration. It splits the results into the better few and the rest, fits a
// Parzen estimator to each group, and prefers what's likely under the first and not the second.

import random { Rng }
import ./axis { Position }
import ./branch { Branch }
import ./crowding
import ./fit
import ./frame { Frame }
import ./history { History }
import ./parzen { Parzen, Sample }
import ./unit_cube
import ./space { Space }
import ./trial { Goal, Trial }
import ./view { View }

pub data Options {
  // Until this many trials have a score, suggestions are random, apart from avoiding failed trials.
  opening_trials: Size = 10,
  // How many configurations are drawn and compared for each suggestion. More is greedier and
  // slower.
  candidates: Size = 24,
} where candidates >= 1

// How many more candidates are drawn at random each time that all of those so far are repeats.
const spare_draws = 100

// The counts say how many trials have this very configuration. The distance is from the branch that
// was picked, if one was.
data Candidate {
  positions: List<Position>,
  merit: F64,
  pending_repeats: Size,
  finished_repeats: Size,
  distance: Int = 0,
}

fn Candidate.is_repeat(self) -> Bool { @pending_repeats + @finished_repeats > 0 }

// Returns a position for each setting. Nothing here can make a suggestion invalid, since
// unit_cube.config_at makes a valid one from any positions.
pub fn propose<C: Owned + Copy + Equal>(
  space: Space<C>,
  goal: Goal,
  options: Options,
  trials: [Trial<C>],
  edit rng: Rng,
) -> List<Position> {
  claim result.size == space.settings.size

  history = History.of(goal, trials, options.opening_trials)

  // Candidates that all share a branch can't lose to one on a branch that has better results, or is
  // less crowded. In the opening, only failures are a reason to prefer one branch to another.
  within = if history.stage != :opening {
    Branch.pick(space, edit rng)
  } else if history.poor.is_empty() {
    Branch.clear_of(space, history.pending, history.neighborhood(), options.candidates, edit rng)
  } else {
    Branch.free()
  }

  candidates = draw(space, history, within, options.candidates, edit rng)

  // Something new beats repeating a finished trial, which beats repeating a pending one. After
  // that, the nearest to the branch wins, and then the highest merit.
  ranks = candidates.map(each => {
    luck = if history.is_random() { crowding.gumbel(edit rng) } else { 0.0 }
    (each.pending_repeats, each.finished_repeats > 0, each.distance, -(luck + each.merit))
  })

  winner = ranks.find_min_by(rank => rank) else never
  candidates[winner].positions
}

fn draw<C: Owned + Copy + Equal>(
  space: Space<C>,
  history: History<C>,
  within: Branch,
  count: Size,
  edit rng: Rng,
) -> List<Candidate> {
  claim result.size >= count
  claim result.all(each => each.positions.size == space.settings.size)

  source = view.source(space, history)
  var views = List<View>(), candidates = List<Candidate>()
  for _ in 0..count {
    candidates.push(draw_one(space, history, source.sample(edit rng), within, edit views, edit rng))
  }

  if not candidates.all(each => each.is_repeat()) { return candidates }

  // A branch that was picked keeps its turn for as long as it has anything left to try.
  anywhere = Parzen.uniform(Frame.whole().axes(space))
  if not within.is_free() {
    for _ in 0..spare_draws {
      spare = draw_one(space, history, anywhere.sample(edit rng), within, edit views, edit rng)
      if not spare.is_repeat() { candidates.push(spare) }
    }

    if candidates.size == count
        and within.untried(space, history.good + history.poor + history.pending) is some(found) {
      sample = Sample { component: 0, is_uniform: found.map(_ => true), positions: found }
      candidates.push(draw_one(space, history, sample, within, edit views, edit rng))
    }

    if not candidates.all(each => each.is_repeat()) { return candidates }
  }

  for _ in 0..spare_draws {
    spare = draw_one(space, history, anywhere.sample(edit rng), Branch.free(), edit views, edit rng)
    candidates.push(Candidate { ..spare, distance: within.distance_to(space, spare.positions) })
  }

  candidates
}

// The branch is settled first, since it decides which limits apply. `views` has one for each frame
// that an earlier candidate was in.
fn draw_one<C: Owned + Copy + Equal>(
  space: Space<C>,
  history: History<C>,
  sample: Sample,
  within: Branch,
  edit views: List<View>,
  edit rng: Rng,
) -> Candidate {
  require sample.positions.size == space.settings.size
  require sample.is_uniform.size == space.settings.size
  require sample.component < view.source_size(history)
  require views.all(view => view.suits(space, history))

  claim result.positions.size == space.settings.size
  claim views.all(view => view.suits(space, history))

  held = within.hold(sample.positions)
  frame = Frame.at(space, held)
  index = views.find_where(view => view.frame == frame) else views.size
  if index == views.size { views.push(View.new(space, history, frame)) }
  view = views[index]

  // The sample is from the settings' whole ranges, and the same value is elsewhere on a cut axis.
  drawn = List.filled_by(held.size, at => if view.frame.cuts.has(at) and not sample.is_uniform[at] {
    view.better.sample_axis(sample.component, at, edit rng)
  } else {
    held[at]
  })

  positions = fit.within_limits(space, drawn, sample.is_uniform, edit rng)
  at = view.frame.nearest_point(space, unit_cube.config_at(space, positions))
  Candidate {
    positions,
    merit: view.merit_of(at),
    pending_repeats: view.pending.count(other => other == at),
    finished_repeats: view.good.count(other => other == at) + view.poor.count(other => other == at),
  }
}

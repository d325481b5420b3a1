// Chooses the next configuration. It splits the results into the better few and the rest, fits a
// Parzen estimator to each group, and prefers what's likely under the first and not the second.

import random { Rng }
import ./axis { Position }
import ./branch { Branch }
import ./config { Config }
import ./crowding { Neighborhood }
import ./fit
import ./frame { Frame }
import ./parzen { Parzen, Sample }
import ./unit_cube
import ./space { Space }
import ./trial { Goal, Trial }
import ./view { Evidence, View }

pub data Options {
  // Until this many trials have a score, suggestions are random, apart from avoiding failed trials.
  opening_trials: Size = 10,
  // How many configurations are drawn and compared for each suggestion. More is greedier and
  // slower.
  candidates: Size = 24,
} where candidates >= 1

// The better group is this percentage of the scored trials, rounded up, but no more than
// max_better of them, so that it goes on narrowing as a long search goes on.
const better_percent = 10
const max_better = 25

// How many more candidates are drawn at random each time that all of those so far are repeats.
const spare_draws = 100

// The trials, apart from the abandoned ones. `better` has the best first, and `worse` has the other
// trials with a score. On a plateau, most finished trials tie for the best score, and `better` has
// all of those.
data History<C: Owned> {
  better: List<read Config<C>>,
  worse: List<read Config<C>>,
  failed: List<read Config<C>>,
  pending: List<read Config<C>>,
  scored_count: Size,
  is_plateau: Bool,
}

// The counts say how many trials have this very configuration. The distance is from the branch that
// was picked, if one was.
data Candidate {
  positions: List<Position>,
  merit: F64,
  pending_repeats: Size,
  finished_repeats: Size,
  distance: Int = 0,
}

fn Candidate.is_repeat(self) -> Bool { @pending_repeats + @finished_repeats > 0 }

// Returns a position for each setting. Nothing here can make a suggestion invalid, since
// unit_cube.config_at makes a valid one from any positions.
pub fn propose<C: Owned + Copy + Equal>(
  space: Space<C>,
  goal: Goal,
  options: Options,
  trials: [Trial<C>],
  edit rng: Rng,
) -> List<Position> {
  claim result.size == space.settings.size

  history = history_of(goal, trials)
  is_opening = history.scored_count < options.opening_trials

  // Staying near trials that all score the same would find less than random search does.
  is_random = is_opening or history.is_plateau
  neighborhood = Neighborhood {
    radius: crowding.radius_after(history.scored_count),
    wraps: is_random,
  }

  evidence = Evidence {
    good: if is_opening { history.better + history.worse } else { history.better },
    poor: if is_opening { history.failed } else { history.failed + history.worse },
    pending: history.pending,
    neighborhood,
    is_random,
  }

  // Candidates that all share a branch can't lose to one on a branch that has better results, or is
  // less crowded. In the opening, only failures are a reason to prefer one branch to another.
  within = if not is_opening {
    Branch.pick(space, edit rng)
  } else if history.failed.is_empty() {
    Branch.clear_of(space, history.pending, neighborhood, options.candidates, edit rng)
  } else {
    Branch.free()
  }

  candidates = draw(space, evidence, within, options.candidates, edit rng)

  // Something new beats repeating a finished trial, which beats repeating a pending one. After
  // that, the nearest to the branch wins, and then the highest merit.
  ranks = candidates.map(each => {
    luck = if is_random { crowding.gumbel(edit rng) } else { 0.0 }
    (each.pending_repeats, each.finished_repeats > 0, each.distance, -(luck + each.merit))
  })

  winner = ranks.find_min_by(rank => rank) else never
  candidates[winner].positions
}

fn draw<C: Owned + Copy + Equal>(
  space: Space<C>,
  evidence: Evidence<C>,
  within: Branch,
  count: Size,
  edit rng: Rng,
) -> List<Candidate> {
  claim result.size >= count
  claim result.all(each => each.positions.size == space.settings.size)

  source = evidence.source(space)
  var views = List<View>(), candidates = List<Candidate>()
  for _ in 0..count {
    candidates.push(
      draw_one(space, evidence, source.sample(edit rng), within, edit views, edit rng)
    )
  }

  if not candidates.all(each => each.is_repeat()) { return candidates }

  // A branch that was picked keeps its turn for as long as it has anything left to try.
  anywhere = Parzen.uniform(Frame.whole().axes(space))
  if not within.is_free() {
    for _ in 0..spare_draws {
      spare = draw_one(space, evidence, anywhere.sample(edit rng), within, edit views, edit rng)
      if not spare.is_repeat() { candidates.push(spare) }
    }

    if candidates.size == count
        and within.untried(space, evidence.good + evidence.poor + evidence.pending) is some(found) {
      sample = Sample { component: 0, is_uniform: found.map(_ => true), positions: found }
      candidates.push(draw_one(space, evidence, sample, within, edit views, edit rng))
    }

    if not candidates.all(each => each.is_repeat()) { return candidates }
  }

  for _ in 0..spare_draws {
    spare =
      draw_one(space, evidence, anywhere.sample(edit rng), Branch.free(), edit views, edit rng)
    candidates.push(Candidate { ..spare, distance: within.distance_to(space, spare.positions) })
  }

  candidates
}

// The branch is settled first, since it decides which limits apply. `views` has one for each frame
// that an earlier candidate was in.
fn draw_one<C: Owned + Copy + Equal>(
  space: Space<C>,
  evidence: Evidence<C>,
  sample: Sample,
  within: Branch,
  edit views: List<View>,
  edit rng: Rng,
) -> Candidate {
  require sample.positions.size == space.settings.size
  require sample.is_uniform.size == space.settings.size
  require sample.component < evidence.source_size()
  require views.all(view => view.suits(space, evidence))

  claim result.positions.size == space.settings.size
  claim views.all(view => view.suits(space, evidence))

  held = within.hold(sample.positions)
  frame = Frame.at(space, held)
  index = views.find_where(view => view.frame == frame) else views.size
  if index == views.size { views.push(View.new(space, evidence, frame)) }
  view = views[index]

  // The sample is from the settings' whole ranges, and the same value is elsewhere on a cut axis.
  drawn = List.filled_by(held.size, at => if view.frame.cuts.has(at) and not sample.is_uniform[at] {
    view.better.sample_axis(sample.component, at, edit rng)
  } else {
    held[at]
  })

  positions = fit.within_limits(space, drawn, sample.is_uniform, edit rng)
  at = view.frame.nearest_point(space, unit_cube.config_at(space, positions))
  Candidate {
    positions,
    merit: view.merit_of(at),
    pending_repeats: view.pending.count(other => other == at),
    finished_repeats: view.good.count(other => other == at) + view.poor.count(other => other == at),
  }
}

fn history_of<C: Owned>(goal: Goal, trials: [Trial<C>]) -> History<C> {
  spec scores = trials.count(trial => trial.status is :scored(_))

  // Only scores count toward the opening. Off a plateau, the better group is at most a tenth of
  // them and at most 25, and it's only empty if there are none.
  claim result.scored_count == scores
  claim result.is_plateau or min(scores, 1) <= result.better.size <= min((scores + 9) / 10, 25)
  claim result.worse.size == scores - result.better.size
  claim result.failed.size == trials.count(trial => trial.status is :failed)
  claim result.pending.size == trials.count(trial => trial.status is :pending)

  // Only equal scores make the group anything but a full tenth.
  claim if scores_differ(trials) {
    not result.is_plateau and result.better.size == min((scores + 9) / 10, 25)
  }

  var scored = List<(F64, read Config<C>)>()
  var failed = List<read Config<C>>(), pending = List<read Config<C>>()
  for id, trial in trials {
    invariant every entry in scored {
      any each in trials[..id] {
        each.status is :scored(score) and identical(entry.0, goal.loss(score))
      }
    }

    invariant if scores_differ(trials) { losses_differ(scored) }

    match trial.status {
      :scored(score) => scored.push((goal.loss(score), trial.config))
      :failed => failed.push(trial.config)
      :pending => pending.push(trial.config)
      :abandoned => {}
    }
  }

  // The sort is stable, so a tie goes to the earlier trial, whichever was reported first.
  scored.sort_by(entry => entry.0)
  prove if scores_differ(trials) { losses_differ(scored) }
  prove if scores_differ(trials) {
    every at in 0..scored.size {
      every before in 0..at { scored[before].0 < scored[at].0 }
    }
  }

  scored_count = scored.size
  Split { better_count, is_plateau } = split_of(scored.map(entry => entry.0), failed.size)
  var better = List<read Config<C>>(), worse = List<read Config<C>>()
  for rank, (_, config) in scored {
    invariant better.size == min(rank, better_count)
    invariant worse.size == rank - better.size

    if better.size < better_count { better.push(config) } else { worse.push(config) }
  }

  History { better, worse, failed, pending, scored_count, is_plateau }
}

// The scores are finite, as all of a tuner's are, and no two are equal.
spec fn scores_differ<C: Owned>(trials: [Trial<C>]) -> Bool {
  every at, each in trials {
    if each.status is :scored(score) {
      score.is_finite() and every before in 0..at {
        if trials[before].status is :scored(other) { other != score }
      }
    }
  }
}

spec fn losses_differ<C: Owned>(scored: [(F64, read Config<C>)]) -> Bool {
  (every entry in scored { entry.0.is_finite() }) and every at in 0..scored.size {
    every other in 0..scored.size { at == other or scored[at].0 != scored[other].0 }
  }
}

data Split { better_count: Size, is_plateau: Bool }

// Says how many of the losses, which are in rising order, go in the better group. Each has to beat
// the middle finished trial, or some would count as better just for having come first.
fn split_of(losses: [F64], failed_count: Size) -> Split {
  spec tenth = min((losses.size + 9) / 10, 25)

  claim result.better_count <= losses.size
  claim result.is_plateau or min(losses.size, 1) <= result.better_count <= tenth

  // Only equal scores make the group anything but a full tenth.
  claim if (every at in 0..losses.size {
    every before in 0..at { losses[before] < losses[at] }
  }) {
    not result.is_plateau and result.better_count == tenth
  }

  most = min((losses.size * better_percent).ceil_div(100), max_better)

  // There's no middle loss if that trial failed, or if there's only one.
  middle = losses.get(max((losses.size + failed_count) / 2, 1))
    else return Split { better_count: most, is_plateau: false }

  match losses[..most].find_where(loss => loss >= middle) {
    some(0) => Split { better_count: losses.count(loss => loss == middle), is_plateau: true }
    first_tied => Split { better_count: first_tied else most, is_plateau: false }
  }
}

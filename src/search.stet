// Chooses the next configuration. It splits the results into the better few and the rest, fits a
// Parzen estimator to each group, and prefers what's likely under the first and not the second.

import random { Rng }
import ./axis { Axis, Point, Position }
import ./branch { Branch }
import ./crowding
import ./fit
import ./parzen { Parzen }
import ./point
import ./space { Space }
import ./trial { Goal, Trial }

pub data Options {
  // Until this many trials have a score, suggestions are random, apart from avoiding failed trials.
  opening_trials: Size = 10,
  // How many configurations are drawn and compared for each suggestion. More is greedier and
  // slower.
  candidates: Size = 24,
} where candidates >= 1

// The better group is this percentage of the scored trials, rounded up, but no more than
// max_better of them, so that it goes on narrowing as a long search goes on.
const better_percent = 10
const max_better = 25

// How many more candidates are drawn at random when all of the first ones are repeats.
const spare_draws = 100

// In the opening and on a plateau, a candidate's chance of doing well is raised to this power. At
// 2, about twice as many of a plateau's trials land among failed ones.
const caution = 4.0

// The trials as points, apart from the abandoned ones. `better` has the best first, and `worse` has
// the other trials with a score. On a plateau, most finished trials tie
// for the best score, and `better` has all of those.
data History {
  better: List<Point>,
  worse: List<Point>,
  failed: List<Point>,
  pending: List<Point>,
  scored_count: Size,
  is_plateau: Bool,
}

fn have_axes(points: [Point], count: Size) -> Bool { points.all(at => at.size == count) }

// With `+` in place of this, the points' sizes would be checked again at run time.
fn joined(axes: [Axis], take first: List<Point>, second: [Point]) -> List<Point> {
  require have_axes(first, axes.size) and have_axes(second, axes.size)

  claim have_axes(result, axes.size)

  var both = first
  for at in second { both.push(at) }
  both
}

// The counts say how many trials have this very configuration.
data Candidate {
  positions: List<Position>,
  point: Point,
  pending_repeats: Size,
  finished_repeats: Size,
}

fn Candidate.has_axes(self, count: Int) -> Bool {
  @positions.size == count and @point.size == count
}

// Returns a position for each setting. Nothing here can make a suggestion invalid, since
// point.config_at makes a valid one from any positions.
pub fn propose<C: Owned + Copy + Equal>(
  space: Space<C>,
  goal: Goal,
  options: Options,
  trials: [Trial<C>],
  edit rng: Rng,
) -> List<Position> {
  claim result.size == space.settings.size

  axes = point.axes_of(space)
  anywhere = Parzen.uniform(axes)
  history = history_of(space, goal, trials)
  if history.scored_count < options.opening_trials {
    candidates = draw(space, history, anywhere, Branch.free(), options.candidates, edit rng)
    scored = joined(axes, history.better, history.worse)
    merits = cautious_merits(axes, scored, history.failed, candidates, edit rng)
    return choose(axes, history, candidates, merits)
  }

  // Candidates that all share a branch can't lose to one on a branch with better results.
  within = Branch.pick(space, edit rng)
  poor = joined(axes, history.failed, history.worse)

  // Staying near trials that all score the same would find less than random search does.
  if history.is_plateau {
    candidates = draw(space, history, anywhere, within, options.candidates, edit rng)
    merits = cautious_merits(axes, history.better, poor, candidates, edit rng)
    return choose(axes, history, candidates, merits)
  }

  // A pending trial counts as a poor result until it's known to be anything else.
  others = joined(axes, poor, history.pending)
  better = Parzen.new(axes, history.better, rank_weights(history.better.size))
  worse = Parzen.new(axes, others, List.filled(others.size, 1.0))
  candidates = draw(space, history, better, within, options.candidates, edit rng)
  merits = candidates.map(each => better.log_density(each.point) - worse.log_density(each.point))
  choose(axes, history, candidates, merits)
}

fn draw<C: Owned + Copy + Equal>(
  space: Space<C>,
  history: History,
  source: Parzen,
  within: Branch,
  count: Size,
  edit rng: Rng,
) -> List<Candidate> {
  require source.axis_count == space.settings.size

  claim result.size >= count
  claim result.all(each => each.has_axes(space.settings.size))

  var candidates = List.filled_by(count, _ => {
    candidate_at(space, history, draw_one(space, source, within, edit rng))
  })

  if candidates.all(each => each.pending_repeats + each.finished_repeats > 0) {
    anywhere = Parzen.uniform(point.axes_of(space))
    for _ in 0..spare_draws {
      candidates.push(
        candidate_at(space, history, draw_one(space, anywhere, Branch.free(), edit rng))
      )
    }
  }

  candidates
}

// The branch is settled first, since it decides which limits apply.
fn draw_one<C: Owned + Copy + Equal>(
  space: Space<C>,
  source: Parzen,
  within: Branch,
  edit rng: Rng,
) -> List<Position> {
  require source.axis_count == space.settings.size

  claim result.size == space.settings.size

  sample = source.sample(edit rng)
  fit.within_limits(space, within.hold(sample.positions), sample.is_uniform, edit rng)
}

fn candidate_at<C: Owned + Copy + Equal>(
  space: Space<C>,
  history: History,
  take positions: List<Position>,
) -> Candidate {
  require positions.size == space.settings.size

  claim result.has_axes(space.settings.size)

  at = point.point_of(space, point.config_at(space, positions))
  Candidate {
    positions,
    point: at,
    pending_repeats: history.pending.count(other => other == at),
    finished_repeats: history.better.count(other => other == at)
      + history.worse.count(other => other == at)
      + history.failed.count(other => other == at),
  }
}

// Something new beats repeating a finished trial, which beats repeating a pending one. After that,
// the highest merit wins, less a penalty for being near pending trials. Their share of the worse
// density isn't enough by itself, since it shrinks as the history grows.
fn choose(
  axes: [Axis],
  history: History,
  candidates: [Candidate],
  merits: [F64],
) -> List<Position> {
  require merits.size == candidates.size and candidates.size >= 1
  require have_axes(history.pending, axes.size) and candidates.all(each => each.has_axes(axes.size))

  claim result.size == axes.size

  radius = crowding.radius_after(history.scored_count)
  ranks = List.filled_by(candidates.size, at => {
    each = candidates[at]
    clearance = crowding.log_clearance(axes, each.point, history.pending, radius)
    (each.pending_repeats, each.finished_repeats > 0, -(merits[at] + clearance))
  })

  winner = ranks.find_min_by(rank => rank) else never
  candidates[winner].positions
}

// With this noise for their merits, each candidate's chance is in proportion to its clearance. Just
// taking the clearest would drive the opening into the corners of the space.
fn gumbel(edit rng: Rng) -> F64 { -(-rng.float().ln()).ln() }

// These are random, less a penalty for being where poor trials are common.
fn cautious_merits(
  axes: [Axis],
  good: [Point],
  poor: [Point],
  candidates: [Candidate],
  edit rng: Rng,
) -> List<F64> {
  require have_axes(good, axes.size) and have_axes(poor, axes.size)
  require candidates.all(each => each.has_axes(axes.size))

  claim result.size == candidates.size

  if poor.is_empty() { return candidates.map(_ => gumbel(edit rng)) }

  better = Parzen.new(axes, good, List.filled(good.size, 1.0))
  worse = Parzen.new(axes, poor, List.filled(poor.size, 1.0))
  candidates.map(each => {
    // How many of each group's trials are near, where its prior counts as one everywhere.
    log_better = better.log_density(each.point) + F64(good.size).log1p()
    log_worse = worse.log_density(each.point) + F64(poor.size).log1p()

    // Without the worse group's prior, there's no penalty for being far from every trial.
    odds_of_worse = (log_worse - log_better).exp() - (-log_better).exp()
    gumbel(edit rng) - caution * odds_of_worse.log1p()
  })
}

fn history_of<C: Owned + Equal>(space: Space<C>, goal: Goal, trials: [Trial<C>]) -> History {
  spec scores = trials.count(trial => trial.status is :scored(_))

  // Only scores count toward the opening. Off a plateau, the better group is at most a tenth of
  // them and at most 25, and it's only empty if there are none.
  claim result.scored_count == scores
  claim result.is_plateau or min(scores, 1) <= result.better.size <= min((scores + 9) / 10, 25)
  claim result.worse.size == scores - result.better.size
  claim result.failed.size == trials.count(trial => trial.status is :failed)
  claim result.pending.size == trials.count(trial => trial.status is :pending)
  claim have_axes(result.better, space.settings.size)
  claim have_axes(result.worse, space.settings.size)
  claim have_axes(result.failed, space.settings.size)
  claim have_axes(result.pending, space.settings.size)

  // Only equal scores make the group anything but a full tenth.
  claim if scores_differ(trials) {
    not result.is_plateau and result.better.size == min((scores + 9) / 10, 25)
  }

  var scored = List<(F64, Point)>(), failed = List<Point>(), pending = List<Point>()
  for id, trial in trials {
    invariant scored.all(entry => entry.1.size == space.settings.size)
    invariant every entry in scored {
      any each in trials[..id] {
        each.status is :scored(score) and identical(entry.0, goal.loss(score))
      }
    }

    invariant if scores_differ(trials) { losses_differ(scored) }

    match trial.status {
      :scored(score) => scored.push((goal.loss(score), point.point_of(space, trial.config)))
      :failed => failed.push(point.point_of(space, trial.config))
      :pending => pending.push(point.point_of(space, trial.config))
      :abandoned => {}
    }
  }

  // The sort is stable, so a tie goes to the earlier trial, whichever was reported first.
  scored.sort_by(entry => entry.0)
  prove if scores_differ(trials) { losses_differ(scored) }
  prove if scores_differ(trials) {
    every at in 0..scored.size {
      every before in 0..at { scored[before].0 < scored[at].0 }
    }
  }

  scored_count = scored.size
  Split { better_count, is_plateau } = split_of(scored.map(entry => entry.0), failed.size)
  var better = List<Point>(), worse = List<Point>()
  for rank, (_, at) in take scored {
    invariant better.size == min(rank, better_count)
    invariant worse.size == rank - better.size

    // `stet check` forgets this in the sort, and would test whole lists for it later.
    if at.size != space.settings.size { never }
    if better.size < better_count { better.push(at) } else { worse.push(at) }
  }

  History { better, worse, failed, pending, scored_count, is_plateau }
}

// The scores are finite, as all of a tuner's are, and no two are equal.
spec fn scores_differ<C: Owned>(trials: [Trial<C>]) -> Bool {
  every at, each in trials {
    if each.status is :scored(score) {
      score.is_finite() and every before in 0..at {
        if trials[before].status is :scored(other) { other != score }
      }
    }
  }
}

spec fn losses_differ(scored: [(F64, Point)]) -> Bool {
  (every entry in scored { entry.0.is_finite() }) and every at in 0..scored.size {
    every other in 0..scored.size { at == other or scored[at].0 != scored[other].0 }
  }
}

data Split { better_count: Size, is_plateau: Bool }

// Says how many of the losses, which are in rising order, go in the better group. Each has to beat
// the middle finished trial, or some would count as better just for having come first.
fn split_of(losses: [F64], failed_count: Size) -> Split {
  spec tenth = min((losses.size + 9) / 10, 25)

  claim result.better_count <= losses.size
  claim result.is_plateau or min(losses.size, 1) <= result.better_count <= tenth

  // Only equal scores make the group anything but a full tenth.
  claim if (every at in 0..losses.size {
    every before in 0..at { losses[before] < losses[at] }
  }) {
    not result.is_plateau and result.better_count == tenth
  }

  most = min((losses.size * better_percent).ceil_div(100), max_better)

  // There's no middle loss if that trial failed, or if there's only one.
  middle = losses.get(max((losses.size + failed_count) / 2, 1))
    else return Split { better_count: most, is_plateau: false }

  match losses[..most].find_where(loss => loss >= middle) {
    some(0) => Split { better_count: losses.count(loss => loss == middle), is_plateau: true }
    first_tied => Split { better_count: first_tied else most, is_plateau: false }
  }
}

// These fall evenly from the best point to the last, and average 1. Only ranks count, so a score's
// scale and its outliers make no difference.
fn rank_weights(count: Size) -> List<F64> {
  claim result.size == count

  List.filled_by(count, rank => 2.0 * F64(count - rank) / F64(count + 1))
}

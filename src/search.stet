// Chooses the next configuration. It splits the results into the better few and the rest, fits a
// Parzen estimator to each group, and prefers what's likely under the first and not the second.

import random { Rng }
import ./axis { Axis, Point, Position }
import ./config { Config }
import ./parzen { Parzen }
import ./point
import ./space { Space }
import ./trial { Goal, Trial }

pub data Options {
  // Suggestions are random until this many trials have a score.
  opening_trials: Size = 10,
  // How many configurations are drawn and compared for each suggestion. More is greedier and
  // slower.
  candidates: Size = 24,
} where candidates >= 1

// The better group is this percentage of the scored trials, rounded up, but no more than
// max_better of them, so that it goes on narrowing as a long search goes on.
const better_percent = 10
const max_better = 25

// The trials as points. `better` has the best first.
data History { better: List<Point>, worse: List<Point>, scored_count: Size }

pub fn suggest<C: Owned + Copy + Equal>(
  space: Space<C>,
  goal: Goal,
  options: Options,
  trials: [Trial<C>],
  edit rng: Rng,
) -> Config<C> {
  history = history_of(space, goal, trials)
  if history.scored_count < options.opening_trials {
    return point.config_at(space, uniform_positions(space.settings.size, edit rng))
  }

  axes = point.axes_of(space)
  better = Parzen.new(axes, history.better, rank_weights(history.better.size))
  worse = Parzen.new(axes, history.worse, List.filled(history.worse.size, 1.0))
  candidates =
    List.filled_by(options.candidates, _ => point.config_at(space, better.sample(edit rng)))
  best = candidates.max_by(config => {
    at = point.point_of(space, config)
    better.log_density(at) - worse.log_density(at)
  })

  best else panic("there's at least one candidate")
}

fn history_of<C: Owned + Equal>(space: Space<C>, goal: Goal, trials: [Trial<C>]) -> History {
  var scored = List<(F64, Point)>(), worse = List<Point>()
  for trial in trials {
    match trial.status {
      :scored(score) => scored.push((goal.loss(score), point.point_of(space, trial.config)))
      :failed => worse.push(point.point_of(space, trial.config))
      :pending | :abandoned => {}
    }
  }

  // The sort is stable, so a tie goes to the earlier trial, whichever was reported first.
  scored.sort_by(entry => entry.0)
  scored_count = scored.size
  better_count = min((scored_count * better_percent).ceil_div(100), max_better)
  var better = List<Point>()
  for (_, at) in take scored {
    if better.size < better_count { better.push(at) } else { worse.push(at) }
  }

  History { better, worse, scored_count }
}

// These fall evenly from the best point to the last, and average 1. Only ranks count, so a score's
// scale and its outliers make no difference.
fn rank_weights(count: Size) -> List<F64> {
  List.filled_by(count, rank => 2.0 * F64(count - rank) / F64(count + 1))
}

fn uniform_positions(count: Size, edit rng: Rng) -> List<Position> {
  List.filled_by(count, _ => rng.float())
}

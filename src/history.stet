// Sorts the trials into those that a suggestion should be like, be unlike, and keep clear of.

import ./config { Config }
import ./crowding { Neighborhood }
import ./trial { Goal, Trial }

// The better group is this percentage of the scored trials, rounded up, but no more than
// max_better of them, so that it goes on narrowing as a long search goes on.
const better_percent = 10
const max_better = 25

// The opening lasts until there are enough scores. After it, the study is on a plateau if most
// finished trials tie for the best score, and is otherwise steered by its better results.
pub type Stage = opening | plateau | steered

// The trials, apart from the abandoned ones. `good` has the best first. It has every score in the
// opening, those that tie for the best on a plateau, and otherwise the better few. `poor` has the
// failed trials, and then the other scores.
pub data History<C: Owned> {
  good: List<read Config<C>>,
  poor: List<read Config<C>>,
  pending: List<read Config<C>>,
  scored_count: Size,
  stage: Stage,
}

// Whether candidates are drawn from anywhere. On a plateau, staying near trials that all score the
// same would find less than random search does.
pub fn History.is_random(self) -> Bool { @stage != :steered }

// The area that each pending trial crowds.
pub fn History.neighborhood(self) -> Neighborhood {
  Neighborhood { radius: crowding.radius_after(@scored_count), wraps: @is_random() }
}

pub fn History.of(goal: Goal, trials: [Trial<C>], opening_trials: Size) -> History<C> {
  spec scores = trials.count(trial => trial.status is :scored(_))
  spec failures = trials.count(trial => trial.status is :failed)
  spec tenth = min((scores + 9) / 10, 25)

  // Only scores count toward the opening.
  claim result.scored_count == scores and (result.stage == :opening) == (scores < opening_trials)
  claim if result.stage == :opening { result.good.size == scores }

  // The better group is at most a tenth of the scores and at most 25, and it's only empty if there
  // are none. Only equal scores make it anything but a full tenth.
  claim if result.stage == :steered { min(scores, 1) <= result.good.size <= tenth }
  claim if scores >= opening_trials and scores_differ(trials) {
    result.stage == :steered and result.good.size == tenth
  }

  claim result.good.size <= scores and result.poor.size == failures + scores - result.good.size
  claim result.pending.size == trials.count(trial => trial.status is :pending)

  var scored = List<(F64, read Config<C>)>()
  var failed = List<read Config<C>>(), pending = List<read Config<C>>()
  for id, trial in trials {
    invariant every entry in scored {
      any each in trials[..id] {
        each.status is :scored(score) and identical(entry.0, goal.loss(score))
      }
    }

    invariant if scores_differ(trials) { losses_differ(scored) }

    match trial.status {
      :scored(score) => scored.push((goal.loss(score), trial.config))
      :failed => failed.push(trial.config)
      :pending => pending.push(trial.config)
      :abandoned => {}
    }
  }

  // The sort is stable, so a tie goes to the earlier trial, whichever was reported first.
  scored.sort_by(entry => entry.0)
  prove if scores_differ(trials) { losses_differ(scored) }
  prove if scores_differ(trials) {
    every at in 0..scored.size {
      every before in 0..at { scored[before].0 < scored[at].0 }
    }
  }

  scored_count = scored.size
  Split { good_count, stage } = if scored_count < opening_trials {
    Split { good_count: scored_count, stage: :opening }
  } else {
    split_of(scored.map(entry => entry.0), failed.size)
  }

  spec failed_count = failed.size
  var good = List<read Config<C>>(), poor = failed
  for rank, (_, config) in scored {
    invariant good.size == min(rank, good_count)
    invariant poor.size == failed_count + rank - good.size

    if good.size < good_count { good.push(config) } else { poor.push(config) }
  }

  History { good, poor, pending, scored_count, stage }
}

// The scores are finite, as all of a tuner's are, and no two are equal.
spec fn scores_differ<C: Owned>(trials: [Trial<C>]) -> Bool {
  every at, each in trials {
    if each.status is :scored(score) {
      score.is_finite() and every before in 0..at {
        if trials[before].status is :scored(other) { other != score }
      }
    }
  }
}

spec fn losses_differ<C: Owned>(scored: [(F64, read Config<C>)]) -> Bool {
  (every entry in scored { entry.0.is_finite() }) and every at in 0..scored.size {
    every other in 0..scored.size { at == other or scored[at].0 != scored[other].0 }
  }
}

data Split { good_count: Size, stage: Stage }

// Says how many of the losses, which are in rising order, go in the better group. Each has to beat
// the middle finished trial, or some would count as better just for having come first.
fn split_of(losses: [F64], failed_count: Size) -> Split {
  spec tenth = min((losses.size + 9) / 10, 25)

  claim result.good_count <= losses.size and result.stage != :opening
  claim result.stage == :plateau or min(losses.size, 1) <= result.good_count <= tenth

  // Only equal scores make the group anything but a full tenth.
  claim if (every at in 0..losses.size {
    every before in 0..at { losses[before] < losses[at] }
  }) {
    result.stage == :steered and result.good_count == tenth
  }

  most = min((losses.size * better_percent).ceil_div(100), max_better)

  // There's no middle loss if that trial failed, or if there's only one.
  middle = losses.get(max((losses.size + failed_count) / 2, 1))
    else return Split { good_count: most, stage: :steered }

  match losses[..most].find_where(loss => loss >= middle) {
    some(0) => Split { good_count: losses.count(loss => loss == middle), stage: :plateau }
    first_tied => Split { good_count: first_tied else most, stage: :steered }
  }
}

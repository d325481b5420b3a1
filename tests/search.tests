// How good the suggestions are, and that they can be reproduced. Seeds are fixed, and the limits
// leave room for a change to the random numbers.

import random
import tuner { Config, Goal, Options, Setting, Space, Status, Tuner }
import ./spaces { Method, bowl, cube, expect_valid_training, training, training_loss }
import ./studies { configs_in, report, run, study_of }

const never_stop_opening = Options { opening_trials: 1000 }

// The median, over nine seeds, of the lowest loss in 70 trials.
fn typical_loss<E>(
  space: Space<Method>,
  options: Options,
  loss_of: fn(Config<Method>) -> F64 fails E,
) -> F64 {
  var losses = List<F64>()
  for seed in 0..9 {
    study = study_of(space, seed, 70, config => loss_of(config), options)
    best = study.best() else panic("every trial has a score")
    losses.push(loss_of(best.config))
  }

  losses.sorted()[4]
}

test "it gets far closer than random search in a bowl" {
  expect typical_loss(cube(4), Options {}, bowl)
    < typical_loss(cube(4), never_stop_opening, bowl) / 5.0
}

test "it gets far closer than random search among conditional settings" {
  at_random = typical_loss(training(), never_stop_opening, training_loss)
  expect typical_loss(training(), Options {}, training_loss) < at_random / 5.0
}

test "only the ranks of the scores matter, whichever the goal is" {
  lowest = study_of(training(), 1, 40, training_loss)
  var highest = Tuner.new(training(), :maximize), rng = random.new(1)
  run(edit highest, 40, edit rng, config => -1e300 * training_loss(config).powi(3))
  expect configs_in(lowest) == configs_in(highest)
}

test "scores make no difference until the opening is over" {
  options = Options { opening_trials: 6 }
  lowest = study_of(cube(2), 1, 7, bowl, options)
  var highest = Tuner.new(cube(2), :maximize, options), rng = random.new(1)
  run(edit highest, 7, edit rng, bowl)
  expect lowest.trials[..6] == highest.trials[..6] and lowest.trials[6] != highest.trials[6]
}

test "by default the opening lasts for 10 scores, and 24 candidates are compared" {
  expect Tuner.new(cube(2), :minimize).options == Options { opening_trials: 10, candidates: 24 }
}

test "only trials with a score count toward the opening" {
  var study = Tuner.new(cube(2), :minimize), rng = random.new(1)
  var still_opening = Tuner.new(cube(2), :minimize, never_stop_opening)
  without_score = each(Status.failed, Status.abandoned, Status.pending)
  for id in 0..22 {
    var same_rng = copy rng
    trial = study.ask(edit rng)
    expect still_opening.ask(edit same_rng) == trial

    status = if id < 12 { without_score } else { Status.scored(bowl(trial.config)) }
    report(edit study, trial, status)
    report(edit still_opening, trial, status)
  }

  var same_rng = copy rng
  expect study.ask(edit rng) != still_opening.ask(edit same_rng)
}

test "more candidates make the search greedier" {
  losses = [1, 4, 24].map(candidates => typical_loss(cube(4), Options { candidates }, bowl))
  expect losses[0] > losses[1] > losses[2]
}

test "it learns to avoid settings that fail" {
  var failures = 0
  for seed in 0..5 {
    var study = Tuner.new(cube(2), :minimize), rng = random.new(seed)
    for _ in 0..60 {
      trial = study.ask(edit rng)
      if trial.config.real("x0") > 0.4 { study.tell_failed(trial) } else { study.tell(trial, 1.0) }
    }

    failures += study.trials[40..].count(trial => trial.status == :failed)
  }

  expect failures < 10  // Of these 100 trials, 60 would fail at random.
}

test "where nine tenths of the space fails, it soon finds the rest" {
  var failures = 0, losses = List<F64>()
  for seed in 0..200 {
    var study = Tuner.new(cube(3), :minimize), rng = random.new(seed)
    for _ in 0..100 {
      trial = study.ask(edit rng)
      (x, y, z) = (trial.config.real("x0"), trial.config.real("x1"), trial.config.real("x2"))
      loss = (x - 0.05).powi(2) + (y - 0.6).powi(2) + (z - 0.3).powi(2)
      if x > 0.1 { study.tell_failed(trial) } else { study.tell(trial, loss) }
    }

    failures += study.trials.count(trial => trial.status == :failed)
    losses.push(if study.best()?.status is some(:scored(least)) { least } else { F64.infinity() })
  }

  expect failures <= 60 * 200
  expect losses.sorted()[100] < 0.002
}

// Twelve trials have failed in one half of a cube, and any scores are in the other half. The best
// may be right at the border, so this counts over many histories.
test "it keeps away from failures at every stage of a study" {
  opening_trials = each(0, 10, 1000)
  score_count = each(0, 1, 5, 9, 10, 30)
  is_flat = each(false, true)
  var rng = random.new(1), among_failures = 0
  for _ in 0..100 {
    name = "x{rng.below(3)}"
    var source = Tuner.new(cube(3), :minimize, Options { candidates: 1 })
    configs = List.filled_by(150, _ => source.ask(edit rng).config)
    var study = Tuner.new(cube(3), :minimize, Options { opening_trials })
    for config in configs.filter(config => config.real(name) > 0.5)[..12] {
      study.tell_failed(study.add(config))
    }

    for config in configs.filter(config => config.real(name) <= 0.5)[..score_count] {
      study.tell(study.add(config), if is_flat { 1.0 } else { bowl(config) })
    }

    if study.ask(edit rng).config.real(name) > 0.5 { among_failures += 1 }
  }

  expect among_failures <= 20  // Half of them would be, at random.
}

// Whether 100 trials find a small basin, where everything else scores the same. A strip along one
// side of the cube has its own result.
fn finds_basin(seed: Int, in_strip: Status) -> Bool {
  var study = Tuner.new(cube(8), :minimize), rng = random.new(seed)
  for _ in 0..100 {
    trial = study.ask(edit rng)
    if bowl(trial.config) < 0.33 { return true }
    report(edit study, trial, if trial.config.real("x0") > 0.9 { in_strip } else { :scored(1.0) })
  }

  false
}

test "on a plateau it finds a basin about as often as random search does" {
  in_strip = each(Status.scored(1.0), Status.scored(2.0), Status.failed)
  found = List.filled_by(300, seed => finds_basin(seed, in_strip)).count(is_found => is_found)
  expect found >= 272  // Random search finds it in about 285 of these 300.
}

// The trials that score 0 outnumber the others. They're added in one order, and then in reverse.
test "when most trials share a score, none of them is favored for coming first" (
  others: List<Outcome>,
  seed: u8,
  goal: Goal,
) {
  var rng = random.new(seed), source = Tuner.new(training(), goal)
  var common = List.filled_by(others.size + 10, _ => source.ask(edit rng).config)
  rest = others.map(other => (source.ask(edit rng).config, other.status()))
  var suggestions = List<Config<Method>>()
  for _ in 0..2 {
    var study = Tuner.new(training(), goal), same_rng = copy rng
    for config in common { study.tell(study.add(config), 0.0) }
    for (config, status) in rest { report(edit study, study.add(config), status) }
    suggestions.push(study.ask(edit same_rng).config)
    common.reverse()
  }

  expect suggestions[0] == suggestions[1]
}

type Outcome = score(i8) | failure | no_report

fn Outcome.status(self) -> Status {
  match self {
    :score(score) => :scored(F64(score))
    :failure => :failed
    :no_report => :pending
  }
}

test "an abandoned trial has no effect on suggestions" {
  var plain = study_of(training(), 1, 15, training_loss), other_rng = random.new(9)
  var interrupted = copy plain
  interrupted.abandon(interrupted.ask(edit other_rng))
  var a = random.new(2), b = random.new(2)
  expect plain.ask(edit a).config == interrupted.ask(edit b).config
}

test "the order of reports has no effect on suggestions, even with ties" (seed: u8, goal: Goal) {
  var first = Tuner.new(training(), goal), rng = random.new(seed)
  var ids = List.filled_by(16, _ => first.ask(edit rng).id), second = copy first
  for id in ids {
    if id % 5 != 0 { first.tell(first.trials[id], F64(id % 3)) }
  }

  rng.shuffle(edit ids)
  for id in ids {
    if id % 5 != 0 { second.tell(second.trials[id], F64(id % 3)) }
  }

  var same_rng = copy rng
  expect first.ask(edit rng) == second.ask(edit same_rng)
}

test "suggestions are valid whatever the scores and options" (
  scores: List<F64>,
  seed: u8,
  opening: Few,
  extra: Few,
) {
  options = Options { opening_trials: opening, candidates: 1 + extra }
  var study = Tuner.new(training(), :minimize, options), rng = random.new(seed)
  for score in scores {
    trial = study.ask(edit rng)
    expect_valid_training(trial.config)
    if score.is_finite() { study.tell(trial, score) } else { study.tell_failed(trial) }
  }
}

type Few = Int where 0 <= it <= 3

test "suggestions are valid in the widest and narrowest spaces" {
  most = F64.max_value()
  extremes = Space<Method>.new([
    Setting.integer("any integer", Int.min_value(), Int.max_value()),
    Setting.integer("any count", 1, Int.max_value(), :log),
    Setting.integer("top two", Int.max_value() - 1, Int.max_value(), :log),
    Setting.integer("one integer", 7, 7),
    Setting.real("any real", -most, most),
    Setting.real("any size", 5e-324, most, :log),
    Setting.real("top reals", most.nextafter(0.0), most, :log),
    Setting.real("tiny reals", 0.0, 5e-324),
    Setting.real("one real", 0.1, 0.1),
    Setting.category("one category", [:sgd]),
  ])

  var scores = random.new(2)
  study = study_of(each(extremes, cube(0)), 1, 60, _ => scores.float())
  expect study.trials.all(trial => study.space.allows(trial.config))
}

// Asks for eight trials of a cube at once, and returns the distance between the closest two.
fn closest_in_batch(edit study: Tuner<Method>, seed: Int) -> F64 {
  var rng = random.new(seed), closest = F64.infinity()
  batch = List.filled_by(8, _ => study.ask(edit rng).config)
  for at, a in batch {
    for b in batch[..at] {
      var distance = 0.0
      for name, _ in a.values { distance = distance.hypot(a.real(name) - b.real(name)) }
      closest = min(closest, distance)
    }
  }

  closest
}

// If pending trials were ignored, these distances would average about 0.085, 0.02, 0.007 and 0.14.
test "pending trials keep new ones at a distance, early and late" {
  (dimensions, finished, least) = each((2, 0, 0.11), (2, 20, 0.05), (2, 60, 0.02), (4, 20, 0.2))
  var total = 0.0
  for seed in 0..20 {
    var study = study_of(cube(dimensions), seed, finished, bowl)
    total += closest_in_batch(edit study, 100 + seed)
  }

  expect total / 20.0 > least
}

test "batches that finish out of order still beat random search" {
  var losses = List<F64>()
  for seed in 0..9 {
    var study = Tuner.new(training(), :minimize), rng = random.new(seed)
    var running = List.filled_by(5, _ => study.ask(edit rng))
    for _ in 0..70 {
      done = running.swap_remove(rng.below(running.size))
      study.tell(done, training_loss(done.config))
      running.push(study.ask(edit rng))
    }

    best = study.best() else panic("most trials have a score")
    losses.push(training_loss(best.config))
  }

  expect losses.sorted()[4] < typical_loss(training(), never_stop_opening, training_loss) / 3.0
}

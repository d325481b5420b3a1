// Runs nine problems from many seeds, and fails if the typical or the unlucky runs get worse. Use
// its table to judge a change to the search. An argument chooses another set of seeds.

import math
import random { Rng }
import tuner { Condition, Config, Scale, Setting, Space, Trial, Tuner, Value }

const runs = 400
const trials = 100

// A loss is the distance from the optimum's value. The limits are for the median run, and for the
// runs that 1 in 10 and 1 in 50 are worse than. Each is about 1.5 times the highest that 25 sets of
// seeds gave, so a change to the random numbers alone shouldn't reach it.
table Problem | at_once: Int | limits: [F64; 3] {
  bowl        | 1            | [0.00044, 0.001, 0.002]
  bowl_of_12  | 1            | [0.082, 0.15, 0.22]
  branin      | 1            | [0.0043, 0.035, 0.19]
  rosenbrock  | 1            | [1.8, 6.2, 7.4]
  ackley      | 1            | [3.7, 4.8, 5.9]
  mixed       | 1            | [0.015, 0.31, 0.75]
  branches    | 1            | [0.00026, 0.0023, 0.018]
  cliff       | 1            | [0.00026, 0.0007, 0.0015]
  batches     | 8            | [0.00078, 0.0029, 0.0086]
}

fn reals(count: Size, low: F64, high: F64) -> List<Setting<Int>> {
  List.filled_by(count, at => Setting<Int>.real("x{at}", low, high))
}

fn Problem.settings(self) -> List<Setting<Int>> {
  match self {
    :bowl | :batches => reals(4, 0.0, 1.0)
    :bowl_of_12 => reals(12, 0.0, 1.0)
    :branin => [Setting.real("x0", -5.0, 10.0), Setting.real("x1", 0.0, 15.0)]
    :rosenbrock => reals(3, -2.0, 2.0)
    :ackley => reals(4, -10.0, 20.0)
    :cliff => reals(3, 0.0, 1.0)
    :mixed => [
      Setting.category("a", [0, 1, 2, 3, 4]),
      Setting.category("b", [0, 1, 2, 3, 4]),
      Setting.integer("count", 1, 1000, :log),
      Setting.integer("layers", 1, 8),
      Setting.real("rate", 1e-5, 1.0, :log),
    ]
    :branches => [
      Setting.category("a", [0, 1, 2]),
      Setting.real("rate", 1e-5, 1.0, :log),
      Setting.category("b", [0, 1], when: [Condition.one_of("a", [2])]),
      Setting.integer("count", 1, 1000, :log, when: [Condition.one_of("b", [1])]),
    ]
  }
}

// Returns none if the experiment fails.
fn Problem.loss(self, config: Config<Int>) -> F64? {
  xs = config.values.filter_map((_, value) => if value is :real(x) { x } else { none })
  bowl = math.sum_of(xs, x => (x - 0.3).powi(2))
  match self {
    :bowl | :bowl_of_12 | :batches => bowl
    :cliff => if xs[0] > 0.35 { none } else { bowl }  // The best settings nearly fail.
    :branin => {
      valley = xs[1] - 5.1 * (xs[0] / math.tau).powi(2) + 5.0 * xs[0] / math.pi - 6.0
      valley.powi(2) + 10.0 * (1.0 - 1.0 / (8.0 * math.pi)) * (xs[0].cos() + 1.0)
    }
    :rosenbrock => math.sum_of([0, 1], at => {
      100.0 * (xs[at + 1] - xs[at].powi(2)).powi(2) + (1.0 - xs[at]).powi(2)
    })
    :ackley => {
      distance = (math.sum_of(xs, x => x * x) / 4.0).sqrt()
      ripples = math.sum_of(xs, x => (math.tau * x).cos()) / 4.0
      20.0 * (1.0 - (-0.2 * distance).exp()) + (1.0).exp() - ripples.exp()
    }
    :mixed => {
      wrong = [config.category("a") != 3, config.category("b") != 1].count(is_wrong => is_wrong)
      layers_off = (config.integer("layers") - 6).abs()
      0.5 * F64(wrong) + 0.1 * F64(layers_off) + count_loss(config) + rate_loss(config)
    }
    // The best is in the deepest branch, which only a sixth of random trials reach.
    :branches => rate_loss(config) + if config.has("count") { count_loss(config) } else { 0.8 }
  }
}

fn rate_loss(config: Config<Int>) -> F64 { (config.real("rate").log10() + 2.0).powi(2) }

fn count_loss(config: Config<Int>) -> F64 {
  0.3 * (F64(config.integer("count")).log10() - 2.0).powi(2)
}

fn tuned(problem: Problem, edit rng: Rng) -> F64 {
  var study = Tuner.new(Space.new(problem.settings()), :minimize), running = List<Trial<Int>>()
  for _ in 0..trials {
    while running.size < problem.at_once and study.trials.size < trials {
      running.push(study.ask(edit rng))
    }

    done = running.swap_remove(rng.below(running.size))
    match problem.loss(done.config) {
      some(loss) => study.tell(done, loss)
      none => study.tell_failed(done)
    }
  }

  if study.best()?.status is some(:scored(least)) { least } else { F64.infinity() }
}

// This draws its own values, so that a fault in the tuner's opening can't make random search look
// worse than it is.
fn at_random(problem: Problem, edit rng: Rng) -> F64 {
  settings = problem.settings()
  var least = F64.infinity()
  for _ in 0..trials {
    var config = Config<Int> { values: Map() }
    for setting in settings {
      if setting.is_active(config) { config.values[setting.name] = any_value(setting, edit rng) }
    }

    if problem.loss(config) is some(loss) { least = min(least, loss) }
  }

  least
}

fn any_value(setting: Setting<Int>, edit rng: Rng) -> Value<Int> {
  match setting.domain {
    :categories(categories) => :category(categories[rng.below(categories.size)])
    :reals(range) => :real(any_between(range.low, range.high, range.scale, edit rng))
    :integers(range) => {
      number = any_between(F64(range.low) - 0.5, F64(range.high) + 0.5, range.scale, edit rng)
      :integer(number.round().to_int_clamped(range.low, range.high))
    }
  }
}

fn any_between(low: F64, high: F64, scale: Scale, edit rng: Rng) -> F64 {
  match scale {
    :linear => low + (high - low) * rng.float()
    :log => low * (high / low).pow(rng.float())
  }
}

fn main() -> u8 {
  seed = match Env.args() {
    [] => 0
    [word, ..] => word.to_int() else panic("the argument is a whole number")
  }

  var has_failed = false
  for problem in Problem.all {
    var rng = random.stream(seed, Int(problem))
    ours = List.filled_by(runs, _ => tuned(problem, edit rng)).sorted()
    theirs = List.filled_by(runs, _ => at_random(problem, edit rng)).sorted()
    for column, one_in in [2, 10, 50] {
      at = runs - 1 - runs / one_in
      is_good = ours[at] <= problem.limits[column] and ours[at] < theirs[at]
      has_failed = has_failed or not is_good
      Console.print(
        "{problem.name.pad_end(10)}  worst 1 in {one_in.text().pad_end(2)}: {ours[at].to_fixed(5)}"
          + "  limit {problem.limits[column].to_fixed(5)}  at random {theirs[at].to_fixed(5)}"
          + if is_good { "" } else { "  TOO HIGH" }
      )
    }
  }

  if has_failed { 1 } else { 0 }
}

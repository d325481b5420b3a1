// Searches mixtures whose settings total at most 100, for 100 trials each. It fails if a suggestion
// is invalid or a repeat, if a study takes 5 seconds, or if the median best score is too high.

import math
import random
import tuner { Config, Limit, Setting, Space, Tuner }

type Kind = reals | log_reals | integers

// Each limit is under what picking evenly among the valid recipes gives.
table Problem   | kind: Kind | seeds: Size | limit: F64 | at_random: F64 {
  on_the_limit  | :reals     | 100         | 80.0       | 264.0
  past_it       | :reals     | 100         | 130.0      | 280.0
  whole_numbers | :integers  | 100         | 130.0      | 274.0
  inside        | :reals     | 100         | 50.0       | 252.0
  in_a_corner   | :reals     | 100         | 250.0      | 1580.0
  thirty        | :reals     | 20          | 90.0       | 127.0
  thirty_inside | :reals     | 20          | 190.0      | 254.0
  thirty_logs   | :log_reals | 20          | 185.0      | 209.0
}

// A recipe's score is its squared distance from this.
fn Problem.target(self) -> List<F64> {
  match self {
    :on_the_limit => [30.0, 20.0, 15.0, 10.0, 10.0, 5.0, 0.0, 0.0]
    :past_it | :whole_numbers => [44.0, 29.0, 19.0, 14.0, 14.0]  // The best valid score is 80.
    :inside => List.filled(8, 4.0)
    :in_a_corner => [80.0, 20.0, 0.0, 0.0, 0.0, 0.0, 0.0, 0.0]
    :thirty_inside => List.filled(30, 1.0)
    :thirty | :thirty_logs => List.filled(30, 3.0)
  }
}

fn Kind.space(self, count: Size) -> Space<Int> {
  settings = List.filled_by(count, at => match self {
    :reals => Setting<Int>.real("x{at}", 0.0, 100.0)
    :log_reals => Setting<Int>.real("x{at}", 0.01, 100.0, :log)
    :integers => Setting<Int>.integer("x{at}", 0, 100)
  })

  Space.with_limits(settings, [
    Limit.at_most("batch", settings.map(each => (each.name, 1.0)), 100.0),
  ])
}

fn Kind.amount(self, config: Config<Int>, at: Int) -> F64 {
  if self == :integers { F64(config.integer("x{at}")) } else { config.real("x{at}") }
}

fn Problem.best_score(self, seed: Int) -> F64 {
  target = @target()
  var study = Tuner.new(@kind.space(target.size), :minimize), rng = random.new(seed)
  var seen = Set<Text>()
  start = Clock.monotonic()
  for _ in 0..100 {
    trial = study.ask(edit rng)
    recipe = List.filled_by(target.size, at => @kind.amount(trial.config, at))
    if math.sum(recipe) > 100.0 + 100e-12 or not study.space.allows(trial.config) {
      panic("a suggestion is valid")
    }

    seen.add(trial.config.summary())
    study.tell(
      trial,
      math.sum(List.filled_by(target.size, at => (recipe[at] - target[at]).powi(2))),
    )
  }

  if seen.size < 100 { panic("the suggestions all differ") }
  if Clock.monotonic() - start >= 5s { panic("a study takes under 5 seconds") }
  if study.best()?.status is some(:scored(least)) { least } else { F64.infinity() }
}

fn main() -> u8 {
  var has_failed = false
  for problem in Problem.all {
    scores = List.filled_by(problem.seeds, seed => problem.best_score(seed)).sorted()
    median = scores[scores.size / 2]
    has_failed = has_failed or median >= problem.limit
    Console.print(
      "{problem.name.pad_end(13)}  median {median.to_fixed(1)}  limit {problem.limit}  at random {problem.at_random}"
    )
  }

  if has_failed { 1 } else { 0 }
}

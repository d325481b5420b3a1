// Runs a history far longer than costly experiments ever give: 10,000 trials of 30 settings, of
// which 1,000 are pending. It prints how long a suggestion takes as the history grows.

import random
import tuner { Condition, Options, Setting, Space, Tuner }

fn wide_space() -> Space<Int> {
  var settings = List<Setting<Int>>()
  for group in 0..10 {
    settings.push(Setting.category("kind{group}", [0, 1, 2]))
    settings.push(Setting.integer("count{group}", 1, 1000, :log))
    settings.push(Setting.real("share{group}", 0.0, 1.0, when: [
      Condition.one_of("kind{group}", [1, 2]),
    ]))
  }

  Space.new(settings)
}

fn main() {
  space = wide_space()
  var study = Tuner.new(space, :minimize), rng = random.new(1)
  for size in [100, 1000, 10_000] {
    while study.trials.size < size {
      var fresh = Tuner.new(space, :minimize, Options { candidates: 1 })
      trial = study.add(fresh.ask(edit rng).config)
      if trial.id % 10 != 0 { study.tell(trial, rng.float()) }
    }

    start = Clock.monotonic()
    for _ in 0..5 {
      if not space.allows(study.ask(edit rng).config) { panic("a suggestion is valid") }
    }

    Console.print("{size} trials: {(Clock.monotonic() - start) / 5} for a suggestion")
  }

  // Keep a call of `best` here. `stet prove` reports its loop's invariant as not proved for any
  // program that doesn't call it, even though another program's proof covers it.
  scores = study.trials.filter_map(trial => {
    if trial.status is :scored(score) { score } else { none }
  })

  if not (study.best()?.status is some(:scored(least)) and least == scores.min()) {
    panic("the best trial has the lowest score")
  }
}

// Runs a history far longer than costly experiments ever give: 10,000 trials of 30 settings, of
// which 1,000 are pending. It prints how long a suggestion takes as the history grows, and then
// in the spaces where limits, or looking for an untried configuration or a clash of conditions,
// cost most.

import random
import tuner { Condition, Config, Limit, Options, Setting, Space, Tuner, Value }

fn wide_space() -> Space<Int> {
  var settings = List<Setting<Int>>()
  for group in 0..10 {
    settings.push(Setting.category("kind{group}", [0, 1, 2]))
    settings.push(Setting.integer("count{group}", 1, 1000, :log))
    settings.push(Setting.real("share{group}", 0.0, 1.0, when: [
      Condition.one_of("kind{group}", [1, 2]),
    ]))
  }

  Space.new(settings)
}

fn integers(count: Size, high: Int) -> Space<Int> {
  Space.new(List.filled_by(count, at => Setting<Int>.integer("n{at}", 1, high)))
}

fn run_huge_grid() {
  var study = Tuner.new(integers(30, 1_000_000), :minimize), rng = random.new(1)
  start = Clock.monotonic()
  for _ in 0..200 { study.tell(study.ask(edit rng), rng.float()) }
  Console.print(
    "30 integers of a million values: {(Clock.monotonic() - start) / 200} for a suggestion"
  )
}

fn pair(first: Int, second: Int) -> Config<Int> {
  Config {
    values: Map.of_pairs([("n0", Value<Int>.integer(first)), ("n1", Value<Int>.integer(second))]),
  }
}

fn run_full_grid() {
  var study = Tuner.new(integers(2, 100), :minimize), rng = random.new(1)
  for id in 0..9999 {
    study.tell(study.add(pair(1 + id / 100, 1 + id % 100)), rng.float())
  }

  start = Clock.monotonic()
  if study.ask(edit rng).config != pair(100, 100) { panic("the last configuration is suggested") }
  Console.print("the last of 10,000 configurations: {Clock.monotonic() - start}")
}

// The steps are so wide that a walk through the numbers between them would never end.
fn run_full_stepped_grid() {
  step = Int.max_value() / 99
  settings =
    List.filled_by(2, at => Setting<Int>.integer("n{at}", 1, Int.max_value(), :log, step: step))
  var study = Tuner.new(Space.new(settings), :minimize), rng = random.new(1)
  for id in 0..9999 {
    study.tell(study.add(pair(1 + id / 100 * step, 1 + id % 100 * step)), rng.float())
  }

  last = 1 + 99 * step
  start = Clock.monotonic()
  if study.ask(edit rng).config != pair(last, last) { panic("the last configuration is suggested") }
  Console.print("the last of 10,000 in the widest steps: {Clock.monotonic() - start}")
}

// Each setting has a condition on the one before it, and on the first.
fn run_long_chain() {
  var chain = List<Setting<Int>>(), when = List<Condition<Int>>()
  for at in 0..1000 {
    chain.push(Setting.integer("n{at}", 1, 2, when: when))
    when = [Condition.between("n{at}", 2, 2), Condition.between("n0", 2, 2)]
  }

  start = Clock.monotonic()
  _ = Space.new(chain)
  Console.print("a chain of 1,000 settings: {Clock.monotonic() - start} to check")
}

fn sum_of(name: Str, settings: [Setting<Int>], maximum: F64) -> Limit<Int> {
  Limit.at_most(name, settings.map(setting => (setting.name, 1.0)), maximum)
}

fn run_few_left() {
  settings = List.filled_by(3, at => Setting<Int>.integer("n{at}", 0, 1_000_000))
  var study = Tuner.new(Space.with_limits(settings, [sum_of("all", settings, 5.0)]), :minimize)
  var rng = random.new(1)
  start = Clock.monotonic()
  for _ in 0..57 { study.tell(study.ask(edit rng), rng.float()) }
  took = Clock.monotonic() - start
  if took >= 1s { panic("a study of 56 configurations takes under a second") }
  Console.print("the 56 valid configurations among 10^18: {took} for a study")
}

fn run_full_limited_grid() {
  settings = integers(2, Int.max_value()).settings
  var study = Tuner.new(Space.with_limits(settings, [sum_of("both", settings, 142.0)]), :minimize)
  var rng = random.new(1)
  for first in 1..=140 {
    for second in 1..=142 - first { study.tell(study.add(pair(first, second)), rng.float()) }
  }

  start = Clock.monotonic()
  if study.ask(edit rng).config != pair(141, 1) { panic("the last configuration is suggested") }
  Console.print("the last of 10,011 within a limit: {Clock.monotonic() - start}")
}

// One limit has all of the settings, and each of the others has a hundred.
fn run_many_limits() {
  settings = List.filled_by(1000, at => Setting<Int>.real("x{at}", 0.0, 100.0))
  var limits = List.filled_by(99, at => sum_of("some{at}", settings[9 * at..9 * at + 100], 10.0))
  limits.push(sum_of("all", settings, 100.0))
  start = Clock.monotonic()
  var study = Tuner.new(Space.with_limits(settings, limits), :minimize), rng = random.new(1)
  checked = Clock.monotonic()
  for _ in 0..20 { study.tell(study.ask(edit rng), rng.float()) }
  if study.trials.any(trial => trial.config.real("x0") == 0.0) { panic("none is at the low ends") }
  Console.print(
    "1,000 settings in 100 limits: {checked - start} to check,"
      + " and {(Clock.monotonic() - checked) / 20} for a suggestion"
  )
}

// Nearly every candidate has other additives, and so sees the history in another frame.
fn run_many_frames() {
  var settings = List<Setting<Int>>(), shares = List<Setting<Int>>()
  for at in 0..15 {
    settings.push(Setting.category("has{at}", [0, 1]))
    shares.push(Setting.real("x{at}", 1.0, 100.0, when: [Condition.one_of("has{at}", [1])]))
  }

  space = Space.with_limits(settings + shares, [sum_of("all", shares, 100.0)])
  var study = Tuner.new(space, :minimize), rng = random.new(1)
  for size in [100, 10_000] {
    while study.trials.size < size {
      var fresh = Tuner.new(space, :minimize, Options { candidates: 1 })
      study.tell(study.add(fresh.ask(edit rng).config), rng.float())
    }

    start = Clock.monotonic()
    for _ in 0..5 { _ = study.ask(edit rng) }
    Console.print(
      "15 optional settings in a limit, {size} trials: {(Clock.monotonic() - start) / 5} for a suggestion"
    )
  }
}

// The other branch has a real, so it never runs out.
fn run_full_branch() {
  space = Space<Int>.new([
    Setting.integer("n0", 0, 1),
    Setting.integer("n1", 1, 10_000, :log),
    Setting.real("x", 0.0, 1.0, when: [Condition.between("n0", 1, 1)]),
  ])

  var study = Tuner.new(space, :minimize), rng = random.new(1)
  for number in 1..10_000 { study.tell(study.add(pair(0, number)), rng.float()) }

  start = Clock.monotonic()
  found = List.filled_by(50, _ => study.ask(edit rng).config).filter(config => not config.has("x"))
  if found != [pair(0, 10_000)] { panic("the branch's last configuration is suggested, once") }
  Console.print(
    "the last of 10,000 on a branch: {(Clock.monotonic() - start) / 50} for a suggestion"
  )
}

fn main() {
  space = wide_space()
  var study = Tuner.new(space, :minimize), rng = random.new(1)
  for size in [100, 1000, 10_000] {
    while study.trials.size < size {
      var fresh = Tuner.new(space, :minimize, Options { candidates: 1 })
      trial = study.add(fresh.ask(edit rng).config)
      if trial.id % 10 != 0 { study.tell(trial, rng.float()) }
    }

    start = Clock.monotonic()
    for _ in 0..5 {
      if not space.allows(study.ask(edit rng).config) { panic("a suggestion is valid") }
    }

    Console.print("{size} trials: {(Clock.monotonic() - start) / 5} for a suggestion")
  }

  // Keep a call of `best` here. `stet prove` reports its loop's invariant as not proved for any
  // program that doesn't call it, even though another program's proof covers it.
  scores = study.trials.filter_map(trial => {
    if trial.status is :scored(score) { score } else { none }
  })

  if not (study.best()?.status is some(:scored(least)) and least == scores.min()) {
    panic("the best trial has the lowest score")
  }

  run_huge_grid()
  run_full_grid()
  run_full_stepped_grid()
  run_long_chain()
  run_few_left()
  run_full_limited_grid()
  run_many_limits()
  run_many_frames()
  run_full_branch()
}

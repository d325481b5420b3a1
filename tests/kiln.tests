// Whole studies of a kiln that can't get as hot in air as it can in argon.

import random
import tuner { Condition, Config, Limit, Setting, Space, Tuner }
import ./glazes { Process, amounts, sum_of }
import ./studies { configs_in, study_of }

fn two_atmospheres() -> Space<Process> {
  Space.with_limits(
    [Setting.category("atmosphere", [:air, :argon]), Setting.real("celsius", 900.0, 1500.0)],
    [sum_of("kiln", ["celsius"], 1200.0, when: [Condition.one_of("atmosphere", [:air])])],
  )
}

fn is_argon(config: Config<Process>) -> Bool { config.category("atmosphere") == :argon }

// How many of 1,000 studies of 100 trials never score under the mark.
fn misses<E>(
  space: Space<Process>,
  mark: F64,
  score_of: fn(Config<Process>) -> F64 fails E,
) -> Int {
  var count = 0
  for seed in 0..1000 {
    configs = configs_in(study_of(space, seed, 100, config => score_of(config)))
    if configs.all(config => score_of(config) >= mark) { count += 1 }
  }

  count
}

test "argon is found to be better, whether or not air can reach the best temperature" {
  set_time_limit(300s)
  best = each(1150.0, 1400.0)
  missed = misses(two_atmospheres(), 20.0, config => {
    (config.real("celsius") - best).abs() + if is_argon(config) { 0.0 } else { 20.0 }
  })

  expect missed <= 30
}

test "no binder is found to be better, though wax leaves less room for clay" {
  set_time_limit(300s)
  settings: List<Setting<Process>> = [
    Setting.category("binder", [:plain, :wax]),
    Setting.real("clay", 0.0, 100.0),
    Setting.real("wax", 50.0, 60.0, when: [Condition.one_of("binder", [:wax])]),
  ]

  space = Space.with_limits(settings, [sum_of("batch", ["clay", "wax"], 100.0)])
  missed = misses(space, 3.0, config => {
    (config.real("clay") - 40.0).abs() + if config.has("wax") { 3.0 } else { 0.0 }
  })

  expect missed <= 30
}

test "argon keeps its share after poor results, though only a limit's condition names it" {
  set_time_limit(300s)
  var in_argon = 0
  for seed in 0..1000 {
    study = study_of(two_atmospheres(), seed, 100, config => {
      (config.real("celsius") - 1150.0).abs() + if is_argon(config) { 1000.0 } else { 0.0 }
    })

    in_argon += study.trials[10..].count(trial => is_argon(trial.config))
  }

  expect in_argon >= 14_500  // A third of what random search gives is 15 in each study.
}

// For each of 2,000 seeds, the temperatures of eight samples that are loaded at once.
fn opening_batches(celsius: Setting<Process>) -> List<List<F64>> {
  List.filled_by(2000, seed => {
    var study = Tuner.new(Space.new([celsius]), :minimize), rng = random.new(seed)
    List.filled_by(8, _ => amounts(study.ask(edit rng).config)[0])
  })
}

test "an opening batch favors none of 25 temperatures" {
  all = opening_batches(Setting.integer("celsius", 900, 1500, step: 25)).flat_map(batch => batch)
  for step in 0..25 {
    expect 540 <= all.count(celsius => celsius == 900.0 + 25.0 * F64(step)) <= 740
  }
}

test "an opening batch favors no band of a real temperature, and is well spread out" {
  batches = opening_batches(Setting.real("celsius", 900.0, 1500.0))
  all = batches.flat_map(batch => batch)
  for band in 0..25 {
    expect 540 <= all.count(celsius => ((celsius - 900.0) / 24.0).floor() == F64(band)) <= 740
  }

  closest = batches.filter_map(batch => {
    rising = batch.sorted()
    List.filled_by(7, at => rising[at + 1] - rising[at]).min()
  })

  expect closest.sorted()[999] >= 25.0
}

// Whole studies end on the best branch, even where the limits leave the branches different room.

import tuner { Condition, Config, Setting, Space }
import ./glazes { Process, is_argon, sum_of, two_atmospheres }
import ./studies { configs_in, study_of }

type Model = linear | forest | net

fn models() -> Space<Model> {
  Space.new([
    Setting.category("model", Model.all),
    Setting.real("alpha", 1e-6, 10.0, :log, when: [Condition.one_of("model", [:linear])]),
    Setting.integer("trees", 10, 1000, :log, when: [Condition.one_of("model", [:forest])]),
    Setting.integer("depth", 1, 20, when: [Condition.one_of("model", [:forest])]),
    Setting.real("rate", 1e-5, 1.0, :log, when: [Condition.one_of("model", [:net])]),
    Setting.real("drop", 0.0, 0.8, when: [Condition.one_of("model", [:net])]),
  ])
}

// Only the net can get under 0.1, but most nets are worse than most forests.
fn model_loss(config: Config<Model>) -> F64 {
  match config.category("model") {
    :linear => 0.2 + 0.01 * (config.real("alpha").log10() + 2.0).powi(2)
    :forest => {
      depth_off = F64(config.integer("depth") - 12)
      0.1 + 0.3 / F64(config.integer("trees")).sqrt() + 0.002 * depth_off.powi(2)
    }
    :net => 0.1 * (config.real("rate").log10() + 3.0).powi(2) + (config.real("drop") - 0.2).powi(2)
  }
}

test "it seldom settles on the wrong model, and still refines the right one" {
  set_time_limit(120s)
  var losses = List<F64>()
  for seed in 0..400 {
    best = study_of(models(), seed, 100, model_loss).best() else panic("every trial has a score")
    losses.push(model_loss(best.config))
  }

  expect losses.count(loss => loss >= 0.1) <= 20
  expect losses.sorted()[200] < 0.0001
}

// How many of 1,000 studies of 100 trials never score under the mark.
fn misses<E>(
  space: Space<Process>,
  mark: F64,
  score_of: fn(Config<Process>) -> F64 fails E,
) -> Int {
  var count = 0
  for seed in 0..1000 {
    configs = configs_in(study_of(space, seed, 100, config => score_of(config)))
    if configs.all(config => score_of(config) >= mark) { count += 1 }
  }

  count
}

test "argon is found to be better, whether or not air can reach the best temperature" {
  set_time_limit(300s)
  best = each(1150.0, 1400.0)
  missed = misses(two_atmospheres(), 20.0, config => {
    (config.real("celsius") - best).abs() + if is_argon(config) { 0.0 } else { 20.0 }
  })

  expect missed <= 30
}

test "no binder is found to be better, though wax leaves less room for clay" {
  set_time_limit(300s)
  settings: List<Setting<Process>> = [
    Setting.category("binder", [:plain, :wax]),
    Setting.real("clay", 0.0, 100.0),
    Setting.real("wax", 50.0, 60.0, when: [Condition.one_of("binder", [:wax])]),
  ]

  space = Space.with_limits(settings, [sum_of("batch", ["clay", "wax"], 100.0)])
  missed = misses(space, 3.0, config => {
    (config.real("clay") - 40.0).abs() + if config.has("wax") { 3.0 } else { 0.0 }
  })

  expect missed <= 30
}

// Spaces with conditions, where the search has to choose among branches.

import random
import tuner { Condition, Config, Setting, Space, Tuner }

type Model = linear | forest | net

fn models() -> Space<Model> {
  Space.new([
    Setting.category("model", Model.all),
    Setting.real("alpha", 1e-6, 10.0, :log, when: [Condition.one_of("model", [:linear])]),
    Setting.integer("trees", 10, 1000, :log, when: [Condition.one_of("model", [:forest])]),
    Setting.integer("depth", 1, 20, when: [Condition.one_of("model", [:forest])]),
    Setting.real("rate", 1e-5, 1.0, :log, when: [Condition.one_of("model", [:net])]),
    Setting.real("drop", 0.0, 0.8, when: [Condition.one_of("model", [:net])]),
  ])
}

// Only the net can get under 0.1, but most nets are worse than most forests.
fn model_loss(config: Config<Model>) -> F64 {
  match config.category("model") {
    :linear => 0.2 + 0.01 * (config.real("alpha").log10() + 2.0).powi(2)
    :forest => {
      depth_off = F64(config.integer("depth") - 12)
      0.1 + 0.3 / F64(config.integer("trees")).sqrt() + 0.002 * depth_off.powi(2)
    }
    :net => 0.1 * (config.real("rate").log10() + 3.0).powi(2) + (config.real("drop") - 0.2).powi(2)
  }
}

test "it seldom settles on the wrong model, and still refines the right one" {
  set_time_limit(120s)
  var losses = List<F64>()
  for seed in 0..400 {
    var study = Tuner.new(models(), :minimize), rng = random.new(seed)
    for _ in 0..100 {
      trial = study.ask(edit rng)
      study.tell(trial, model_loss(trial.config))
    }

    best = study.best() else panic("every trial has a score")
    losses.push(model_loss(best.config))
  }

  expect losses.count(loss => loss >= 0.1) <= 20
  expect losses.sorted()[200] < 0.0001
}

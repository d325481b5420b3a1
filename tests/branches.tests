// Spaces with conditions, where the search has to choose among branches.

import random
import tuner { Condition, Config, Setting, Space, Status, Tuner }
import ./spaces { Method, training }
import ./studies { next_ones, report, study_of }

type Model = linear | forest | net

fn models() -> Space<Model> {
  Space.new([
    Setting.category("model", Model.all),
    Setting.real("alpha", 1e-6, 10.0, :log, when: [Condition.one_of("model", [:linear])]),
    Setting.integer("trees", 10, 1000, :log, when: [Condition.one_of("model", [:forest])]),
    Setting.integer("depth", 1, 20, when: [Condition.one_of("model", [:forest])]),
    Setting.real("rate", 1e-5, 1.0, :log, when: [Condition.one_of("model", [:net])]),
    Setting.real("drop", 0.0, 0.8, when: [Condition.one_of("model", [:net])]),
  ])
}

// Only the net can get under 0.1, but most nets are worse than most forests.
fn model_loss(config: Config<Model>) -> F64 {
  match config.category("model") {
    :linear => 0.2 + 0.01 * (config.real("alpha").log10() + 2.0).powi(2)
    :forest => {
      depth_off = F64(config.integer("depth") - 12)
      0.1 + 0.3 / F64(config.integer("trees")).sqrt() + 0.002 * depth_off.powi(2)
    }
    :net => 0.1 * (config.real("rate").log10() + 3.0).powi(2) + (config.real("drop") - 0.2).powi(2)
  }
}

test "it seldom settles on the wrong model, and still refines the right one" {
  set_time_limit(120s)
  var losses = List<F64>()
  for seed in 0..400 {
    best = study_of(models(), seed, 100, model_loss).best() else panic("every trial has a score")
    losses.push(model_loss(best.config))
  }

  expect losses.count(loss => loss >= 0.1) <= 20
  expect losses.sorted()[200] < 0.0001
}

// The branches of the training space, and how many of 480 random trials each would get.
table Branch   | at_random: Int {
  sgd_constant | 120
  sgd_cosine   | 120
  adam_shallow | 60
  adam_deep    | 180
}

fn branch_of(config: Config<Method>) -> Branch {
  if config.has("schedule") {
    return if config.has("period") { :sgd_cosine } else { :sgd_constant }
  }

  if config.has("dropout") { :adam_deep } else { :adam_shallow }
}

test "every branch is still suggested after poor scores or failures, on a plateau or not" {
  set_time_limit(120s)
  branch = each(Branch.all)
  poor = each(Status.scored(9.0), Status.failed)
  is_plateau = each(false, true)
  var study = Tuner.new(training(), :minimize), rng = random.new(each(0..3))
  for trial in List.filled_by(40, _ => study.ask(edit rng)) {
    good = Status.scored(if is_plateau { 1.0 } else { rng.float() })
    report(edit study, trial, if branch_of(trial.config) == branch { poor } else { good })
  }

  visits = next_ones(edit study, 480, edit rng).count(config => branch_of(config) == branch)
  expect visits >= branch.at_random / 6
}

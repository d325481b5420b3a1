// The exact suggestions that a seed gives, which show whether a change has moved any.

import random
import tuner { Condition, Setting, Space, Tuner }
import ./glazes { Process, is_argon, sum_of }

// These come from an earlier version of the package.
test "with no conditions, limits or pending trials, a seed gives the suggestions that it always has" {
  space = Space<Text>.new([
    Setting.category("optimizer", ["sgd", "adam"]),
    Setting.real("rate", 1e-5, 1.0, :log),
    Setting.integer("period", 1, 1000, :log),
  ])

  var study = Tuner.new(space, :minimize), rng = random.new(1)
  for id in 0..30 {
    trial = study.ask(edit rng)
    (rate, period) = (trial.config.real("rate"), trial.config.integer("period"))
    loss = (rate.log10() + 2.0).abs() + F64((period - 100).abs()) / 100.0
    if id % 7 == 3 { study.tell_failed(trial) } else { study.tell(trial, loss) }
  }

  periods = study.trials.map(trial => trial.config.integer("period"))
  expect periods[..15] == [3, 146, 1, 585, 3, 1, 1, 94, 39, 2, 793, 9, 260, 63, 115]
  expect periods[15..] == [88, 98, 50, 111, 86, 84, 97, 5, 268, 54, 71, 70, 101, 91, 107]
}

// Users aren't promised these, so a change that's meant to alter the search may replace them.
test "with conditions, limits and pending trials, a seed gives the suggestions that it did" {
  settings: List<Setting<Process>> = [
    Setting.category("atmosphere", [:air, :argon]),
    Setting.integer("celsius", 900, 1500, step: 25),
    Setting.category("binder", [:plain, :wax]),
    Setting.integer("wax", 2, 10, when: [Condition.one_of("binder", [:wax])]),
    Setting.integer("clay", 0, 100, step: 5),
  ]

  space = Space.with_limits(settings, [
    sum_of("kiln", ["celsius"], 1200.0, when: [Condition.one_of("atmosphere", [:air])]),
    sum_of("batch", ["clay", "wax"], 50.0),
  ])

  var study = Tuner.new(space, :minimize), rng = random.new(1)
  for _ in 0..6 {
    for trial in List.filled_by(4, _ => study.ask(edit rng)) {
      config = trial.config
      off = (config.integer("celsius") - 1150).abs() + (config.integer("clay") - 45).abs()
      study.tell(trial, F64(off) + if is_argon(config) { 0.0 } else { 20.0 })
    }
  }

  celsius = study.trials.map(trial => trial.config.integer("celsius"))
  expect celsius[..12] == [1175, 1075, 1300, 975, 1350, 1175, 1025, 1150, 1275, 925, 1175, 925]
  expect celsius[12..] == [1200, 1200, 1075, 1050, 1150, 1175, 1000, 1075, 1175, 1125, 1200, 1150]

  best = study.best() else panic("every trial has a score")
  expect best.id == 16 and best.status == :scored(20.0)
  expect not is_argon(best.config) and best.config.category("binder") == :plain
}

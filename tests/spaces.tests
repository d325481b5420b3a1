// Spaces with no limits, that several files of tests use.

import tuner { Condition, Config, Setting, Space }

// The categories for training a model.
pub type Method = sgd | adam | constant | cosine

// Has every kind of setting, a condition within a condition, and a setting with two conditions.
pub fn training() -> Space<Method> {
  Space.new([
    Setting.category("optimizer", [:sgd, :adam]),
    Setting.real("rate", 1e-5, 1.0, :log),
    Setting.integer("layers", 1, 4),
    Setting.category("schedule", [:constant, :cosine], when: [
      Condition.one_of("optimizer", [:sgd]),
    ]),
    Setting.integer("period", 1, 1000, :log, when: [Condition.one_of("schedule", [:cosine])]),
    Setting.real("dropout", 0.0, 0.5, when: [
      Condition.between("layers", 2, 4),
      Condition.one_of("optimizer", [:adam]),
    ]),
  ])
}

// Says in its own words what a configuration of that space has to be.
pub fn expect_valid_training(config: Config<Method>) {
  optimizer = config.category("optimizer")
  layers = config.integer("layers")
  expect optimizer is :sgd | :adam
  expect 1e-5 <= config.real("rate") <= 1.0 and 1 <= layers <= 4

  var count = 3
  if optimizer == :sgd {
    expect config.category("schedule") is :constant | :cosine
    count += 1
    if config.category("schedule") == :cosine {
      expect 1 <= config.integer("period") <= 1000
      count += 1
    }
  } else if layers >= 2 {
    expect 0.0 <= config.real("dropout") <= 0.5
    count += 1
  }

  expect config.values.size == count
}

// This is 0 at its best, which is in the deepest branch.
pub fn training_loss(config: Config<Method>) -> F64 {
  rate_error = config.real("rate").log10() + 2.0
  common = rate_error.powi(2) + 0.2 * F64(config.integer("layers") - 3).abs()
  if config.category("optimizer") == :adam { return common + 1.0 }
  if config.category("schedule") == :constant { return common + 0.8 }
  common + 0.3 * (F64(config.integer("period")).log10() - 2.0).powi(2)
}

// The reals x0, x1 and so on, each from 0 to 1.
pub fn cube(dimensions: Size) -> Space<Method> {
  Space.new(List.filled_by(dimensions, at => Setting<Method>.real("x{at}", 0.0, 1.0)))
}

// The squared distance from 0.3 on every axis of a cube.
pub fn bowl(config: Config<Method>) -> F64 {
  var total = 0.0
  for name, _ in config.values { total += (config.real(name) - 0.3).powi(2) }
  total
}

// Three dials that each go up in steps.
pub fn dials() -> Space<Text> {
  Space.new([
    Setting.integer("celsius", 900, 1500, step: 25),
    Setting.integer("minutes", 30, 240, step: 30),
    Setting.integer("binder", 5, 50, step: 5),
  ])
}

// This is 0 at 1275 degrees, 120 minutes and 20 of binder.
pub fn dials_loss(config: Config<Text>) -> F64 {
  (F64(config.integer("celsius") - 1275) / 250.0).powi(2)
    + (F64(config.integer("minutes") - 120) / 200.0).powi(2)
    + (F64(config.integer("binder") - 20) / 40.0).powi(2)
}

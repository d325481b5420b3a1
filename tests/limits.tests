// No trial breaks a limit, whether it's added or suggested.

import json { Json }
import random { Rng }
import tuner { BadConfig, Config, Fault, Limit, Options, Setting, Space, Trial, Tuner, Value }
import ./glazes { Choice, coating_settings, kiln, sum_of }

type Recipe = List<(Text, Value<Choice>)>

// Adds the recipe, or says why it was refused.
fn refusal(edit study: Tuner<Choice>, recipe: Recipe) -> (Fault, Text)? {
  before = copy study.trials
  config = Config { values: Map.of_pairs(recipe) }
  _ = study.add(config) catch e {
    expect study.trials == before and not study.space.allows(config)
    return (e.fault, e.name)
  }

  expect study.space.allows(config)
  none
}

fn body(clay: Int, silica: Int) -> Recipe {
  [("clay", :integer(clay)), ("silica", :integer(silica))]
}

test "adding a configuration names a setting at fault, or else the first broken limit" {
  space = Space<Choice>.with_limits(
    [Setting.integer("clay", 0, 100), Setting.integer("silica", 0, 100)],
    [
      sum_of("batch", ["clay", "silica"], 100.0),
      Limit.at_most("cost", [("clay", 2.0), ("silica", 0.5)], 120.0),
    ],
  )

  var study = Tuner.new(space, :minimize)
  expect refusal(edit study, body(40, 60)) is none
  expect refusal(edit study, body(60, 0)) is none
  expect refusal(edit study, body(41, 60)) == (:limit, "batch")
  expect refusal(edit study, body(70, 70)) == (:limit, "batch")
  expect refusal(edit study, body(60, 1)) == (:limit, "cost")
  expect refusal(edit study, body(101, 0)) == (:setting, "clay")
  expect study.trials.size == 2
}

test "a total that only rounding takes past its limit is accepted" {
  space = Space<Choice>.with_limits(
    [Setting.real("a", 0.0, 1.0), Setting.real("b", 0.0, 1.0)],
    [sum_of("both", ["a", "b"], 0.3)],
  )

  var study = Tuner.new(space, :minimize)
  expect refusal(edit study, [("a", :real(0.1)), ("b", :real(0.2))]) is none
  expect refusal(edit study, [("a", :real(0.1)), ("b", :real(0.2000001))]) == (:limit, "both")
}

fn firing(atmosphere: Choice, celsius: F64, dose: F64?, filler: Int) -> Recipe {
  var recipe: Recipe = [
    ("atmosphere", :category(atmosphere)),
    ("celsius", :real(celsius)),
    ("binder", :category(if dose is none { :plain } else { :wax })),
    ("filler", :integer(filler)),
  ]

  if dose is some(amount) { recipe.push(("dose", :real(amount))) }
  recipe
}

test "a limit only counts what's active, and only where it applies" {
  var study = Tuner.new(kiln(), :minimize)
  expect refusal(edit study, firing(:argon, 1400.0, none, 50)) is none
  expect refusal(edit study, firing(:air, 1400.0, none, 50)) == (:limit, "oxidation")
  expect refusal(edit study, firing(:air, 1200.0, 2.0, 48)) is none
  expect refusal(edit study, firing(:air, 1200.0, 2.0, 49)) == (:limit, "solids")
}

test "the refusal's words name the limit" {
  bad = BadConfig { name: "cost", fault: :limit }
  expect "{bad}" == "the limit cost is broken"
}

type Report = no_report | failure | same_score | hot_and_full

fn Report.send(self, edit study: Tuner<Choice>, trial: Trial<Choice>) {
  match self {
    :no_report => {}
    :failure => study.tell_failed(trial)
    :same_score => study.tell(trial, 1.0)
    :hot_and_full =>
      study.tell(trial, -trial.config.real("celsius") - 10.0 * F64(trial.config.integer("filler")))
  }
}

// Says in its own words what the kiln's two limits are.
fn expect_safe_firing(config: Config<Choice>) {
  dose = if config.has("dose") { config.real("dose") } else { 0.0 }
  expect config.category("atmosphere") == :argon or config.real("celsius") <= 1200.0 + 1200e-12
  expect F64(config.integer("filler")) + dose <= 50.0 + 50e-12
  expect kiln().allows(config)
}

test "suggestions keep the limits at every stage, whatever is reported" {
  set_time_limit(120s)
  (report, candidates) = (each(Report.all), each(1, 24))
  for seed in 0..50 {
    var study = Tuner.new(kiln(), :minimize, Options { candidates }), rng = random.new(seed)
    for id in 0..100 {
      trial = study.ask(edit rng)
      expect_safe_firing(trial.config)
      expect study.trials.size == id + 1
      report.send(edit study, trial)
    }
  }
}

data Saved { trials: List<Trial<Choice>>, rng: Rng }

Saved is Json

test "a study that presses against its limits resumes from its saved history" {
  set_time_limit(120s)
  options = Options { candidates: each(1, 24) }
  for seed in 0..50 {
    var study = Tuner.new(kiln(), :minimize, options), resumed = copy study, rng = random.new(seed)
    for _ in 0..100 {
      trial = study.ask(edit rng)
      Report.hot_and_full.send(edit study, trial)
    }

    var saved = json.decode<Saved>(json.encode(Saved { trials: study.trials, rng }))
    for trial in saved.trials {
      _ = resumed.add(trial.config)
      Report.hot_and_full.send(edit resumed, trial)
    }

    expect resumed.ask(edit saved.rng) == study.ask(edit rng)
  }
}

test "a limit with no room to spare leaves the other settings free" {
  space = Space.with_limits(coating_settings(), [sum_of("tight", ["celsius", "filler"], 900.0)])
  var study = Tuner.new(space, :minimize), rng = random.new(1)
  report = each(Report.all)
  for _ in 0..100 {
    trial = study.ask(edit rng)
    expect trial.config.integer("filler") == 0
      and (trial.config.real("celsius") - 900.0).abs() <= 1e-6
    report.send(edit study, trial)
  }

  expect 20 <= study.trials.count(trial => trial.config.category("atmosphere") == :air) <= 80
}

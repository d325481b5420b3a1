// Trials with the user's own configurations, and carrying on from a saved history.

import json { Json }
import random { Rng }
import tuner { BadConfig, Config, Options, Trial, Tuner, Value }
import ./glazes { hot_and_full_loss, kiln }
import ./spaces { Method, dials, dials_loss, training, training_loss }
import ./studies { report, run }

fn known_recipe() -> Config<Method> {
  var values = Map<Text, Value<Method>>()
  values["layers"] = :integer(1)
  values["rate"] = :real(0.01)
  values["optimizer"] = :category(:adam)
  Config { values }
}

test "a known recipe becomes a trial like any other" {
  var study = Tuner.new(training(), :minimize)
  expect study.add(known_recipe()) == Trial { id: 0, config: known_recipe(), status: :pending }
  study.tell(study.trials[0], 1.4)
  expect study.best()?.id == 0
}

test "an invalid configuration is refused, with the setting that's at fault" {
  changes: List<(Text, Value<Method>, Text)> = [
    ("rate", :real(2.0), "rate"),
    ("rate", :real(F64.nan()), "rate"),
    ("rate", :integer(1), "rate"),
    ("optimizer", :category(:cosine), "optimizer"),
    ("dropout", :real(0.1), "dropout"),
    ("layers", :integer(2), "dropout"),
    ("width", :integer(2), "width"),
  ]

  for (name, value, at_fault) in changes {
    var study = Tuner.new(training(), :minimize), config = known_recipe()
    config.values[name] = value
    expect study.add(config) fails BadConfig(e) and e.name == at_fault
    expect study.trials.is_empty()
  }
}

test "the refusal's words name the setting" {
  bad = BadConfig { name: "rate" }
  expect "{bad}" == "the setting rate is unknown, inactive, missing or out of range"
}

data Saved<C: Owned> { trials: List<Trial<C>>, rng: Rng }

Saved<C: Owned + Json> is Json

// Saves a study as JSON, and adds and reports its trials to a new one. Expects the two to make the
// same suggestion, and returns the new one.
fn expect_to_resume<C: Owned + Copy + Equal + Json>(
  edit study: Tuner<C>,
  edit rng: Rng,
) -> Tuner<C> {
  var saved = json.decode<Saved<C>>(json.encode(Saved { trials: study.trials, rng }))
  var resumed = Tuner.new(study.space, study.goal, study.options)
  for trial in saved.trials {
    _ = resumed.add(trial.config)
    report(edit resumed, trial, trial.status)
  }

  expect resumed.ask(edit saved.rng) == study.ask(edit rng)
  resumed
}

test "a history that's saved and added again gives the same suggestion" (seed: u8) {
  var original = Tuner.new(training(), :minimize), rng = random.new(seed)
  for id in 0..24 {
    trial = original.ask(edit rng)
    report(edit original, trial, match id % 8 {
      1 => :failed
      3 => :abandoned
      5 => :pending
      else => :scored(training_loss(trial.config))
    })
  }

  var resumed = expect_to_resume(edit original, edit rng)

  // An experiment that was running all along can still be reported.
  expect resumed.tell(original.trials[5], 1.0) succeeds
}

test "a study that presses against its limits resumes from its saved history" {
  set_time_limit(120s)
  options = Options { candidates: each(1, 24) }
  for seed in 0..50 {
    var study = Tuner.new(kiln(), :minimize, options), rng = random.new(seed)
    run(edit study, 100, edit rng, hot_and_full_loss)
    _ = expect_to_resume(edit study, edit rng)
  }
}

test "a study with steps resumes from its saved history" {
  var study = Tuner.new(dials(), :minimize), rng = random.new(each(0..10))
  run(edit study, 60, edit rng, dials_loss)
  _ = expect_to_resume(edit study, edit rng)
}

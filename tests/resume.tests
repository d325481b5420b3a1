// Trials with the user's own configurations, and carrying on from a saved history.

import json { Json }
import random { Rng }
import tuner { BadConfig, Config, Trial, Tuner, Value }
import ./spaces { Choice, training, training_loss }

fn known_recipe() -> Config<Choice> {
  var values = Map<Text, Value<Choice>>()
  values["layers"] = :integer(1)
  values["rate"] = :real(0.01)
  values["optimizer"] = :category(:adam)
  Config { values }
}

test "a known recipe becomes a trial like any other" {
  var study = Tuner.new(training(), :minimize)
  expect study.add(known_recipe()) == Trial { id: 0, config: known_recipe(), status: :pending }
  study.tell(study.trials[0], 1.4)
  expect study.best()?.id == 0
}

test "an invalid configuration is refused, with the setting that's at fault" {
  changes: List<(Text, Value<Choice>, Text)> = [
    ("rate", :real(2.0), "rate"),
    ("rate", :real(F64.nan()), "rate"),
    ("rate", :integer(1), "rate"),
    ("optimizer", :category(:cosine), "optimizer"),
    ("dropout", :real(0.1), "dropout"),
    ("layers", :integer(2), "dropout"),
    ("width", :integer(2), "width"),
  ]

  for (name, value, at_fault) in changes {
    var study = Tuner.new(training(), :minimize), config = known_recipe()
    config.values[name] = value
    expect study.add(config) fails BadConfig(e) and e.name == at_fault
    expect study.trials.is_empty()
  }
}

test "the refusal's words name the setting" {
  bad = BadConfig { name: "rate" }
  expect "{bad}" == "the setting rate is unknown, inactive, missing or out of range"
}

data Saved { trials: List<Trial<Choice>>, rng: Rng }

Saved is Json

test "a history that's saved and added again gives the same suggestion" (seed: u8) {
  var original = Tuner.new(training(), :minimize), rng = random.new(seed)
  for id in 0..24 {
    trial = original.ask(edit rng)
    match id % 8 {
      1 => original.tell_failed(trial)
      3 => original.abandon(trial)
      5 => {}
      else => original.tell(trial, training_loss(trial.config))
    }
  }

  saved = json.decode<Saved>(json.encode(Saved { trials: original.trials, rng }))
  var resumed = Tuner.new(training(), :minimize)
  for trial in saved.trials {
    _ = resumed.add(trial.config)
    match trial.status {
      :scored(score) => resumed.tell(trial, score)
      :failed => resumed.tell_failed(trial)
      :abandoned => resumed.abandon(trial)
      :pending => {}
    }
  }

  var saved_rng = copy saved.rng
  expect resumed.ask(edit saved_rng) == original.ask(edit rng)

  // An experiment that was running all along can still be reported.
  expect resumed.tell(original.trials[5], 1.0) succeeds
}

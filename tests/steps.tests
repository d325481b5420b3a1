// Integer settings that go up in steps are added and searched as any others are.

import random
import tuner { BadConfig, Config, Limit, Setting, Space, Tuner, Value }
import ./spaces { dials, dials_loss }
import ./studies { configs_in, study_of }

fn lasting(minutes: Int) -> Config<Text> {
  Config { values: Map.of_pairs([("minutes", Value<Text>.integer(minutes))]) }
}

test "adding a value between two steps is refused, as one out of range is" {
  var study = Tuner.new(Space<Text>.new([Setting.integer("minutes", 10, 110, step: 30)]), :minimize)
  for minutes in [10, 100] { expect study.add(lasting(minutes)) succeeds }
  for minutes in [30, 110, 130, -20, Int.min_value(), Int.max_value()] {
    expect study.add(lasting(minutes)) fails BadConfig { name: "minutes", fault: :setting }
  }

  expect study.trials.map(trial => trial.config) == [lasting(10), lasting(100)]
}

fn train(layers: Setting<Text>, seed: Int) -> List<Config<Text>> {
  space = Space<Text>.new([layers, Setting.real("rate", 0.00001, 1.0, :log)])
  study =
    study_of(space, seed, 60, config => config.real("rate") + 1.0 / F64(config.integer("layers")))
  configs_in(study)
}

test "a step of 1 gives the same suggestions as no step" {
  seed = each(0..20)
  expect train(Setting.integer("layers", 1, 8, step: 1), seed)
    == train(Setting.integer("layers", 1, 8), seed)
}

// Searches five additives of up to 4 scoops each, with 9 scoops between them, for a target that's
// past that limit. Returns the scoops in each trial.
fn scoops_tried(low: Int, scoop: Int, seed: Int) -> List<List<Int>> {
  names: List<Text> = ["a", "b", "c", "d", "e"]
  settings = names.map(name => Setting<Text>.integer(name, low, low + 5 * scoop - 1, step: scoop))
  batch = Limit<Text>.at_most("batch", names.map(name => (name, 1.0)), F64(5 * low + 9 * scoop))
  var study = Tuner.new(Space.with_limits(settings, [batch]), :minimize), rng = random.new(seed)
  List.filled_by(40, _ => {
    trial = study.ask(edit rng)
    scoops = names.map(name => (trial.config.integer(name) - low) / scoop)
    study.tell(trial, F64(scoops.sum(count => (count - 3).pow(2))))
    scoops
  })
}

test "against a limit, steps are searched just as their counts would be" {
  (low, scoop) = each((0, 25), (7, 30))
  seed = each(0..10)
  expect scoops_tried(low, scoop, seed) == scoops_tried(0, 1, seed)
}

test "the search closes in on the best steps, and repeats no firing" {
  set_time_limit(120s)
  var found = 0
  for seed in 0..100 {
    study = study_of(dials(), seed, 60, dials_loss)
    expect Set.of(study.trials.map(trial => trial.config.summary())).size == 60
    if study.best()?.config.summary() == "celsius=1275 minutes=120 binder=20" { found += 1 }
  }

  expect found >= 90
}

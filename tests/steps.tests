// Integer settings that go up in steps.

import random
import tuner { BadConfig, Config, Limit, Setting, Space, Tuner, Value }
import ./spaces { dials, dials_loss }
import ./studies { configs_in, first_suggestions, study_of }

// The setting's value in the first suggestion from each of 2,000 seeds.
fn first_values(setting: Setting<Text>) -> List<Int> {
  first_suggestions(Space.new([setting]), 2000).map(config => config.integer(setting.name))
}

test "the opening favors no step on a linear scale, not even the ends" {
  (low, high, step, values) = each((10, 110, 30, [10, 40, 70, 100]), (-7, 8, 5, [-7, -2, 3, 8]))
  firsts = first_values(Setting.integer("minutes", low, high, step: step))
  expect firsts.all(first => values.has(first))
  for value in values { expect 420 <= firsts.count(first => first == value) <= 580 }
}

test "the opening favors the lower steps on a log scale" {
  firsts = first_values(Setting.integer("width", 16, 1024, :log, step: 16))
  expect firsts.all(width => 16 <= width <= 1024 and width % 16 == 0)
  expect 900 <= firsts.count(width => width <= 128) <= 1300
  expect Set.of(firsts).size == 64
}

test "a step that's wider than the range leaves only the low end" {
  minutes = Setting<Text>.integer("minutes", 10, 110, each(:linear, :log), step: 500)
  expect first_values(minutes).all(first => first == 10)
}

fn lasting(minutes: Int) -> Config<Text> {
  Config { values: Map.of_pairs([("minutes", Value<Text>.integer(minutes))]) }
}

test "adding a value between two steps is refused, as one out of range is" {
  var study = Tuner.new(Space<Text>.new([Setting.integer("minutes", 10, 110, step: 30)]), :minimize)
  for minutes in [10, 100] { expect study.add(lasting(minutes)) succeeds }
  for minutes in [30, 110, 130, -20, Int.min_value(), Int.max_value()] {
    expect study.add(lasting(minutes)) fails BadConfig { name: "minutes", fault: :setting }
  }

  expect study.trials.map(trial => trial.config) == [lasting(10), lasting(100)]
}

fn train(layers: Setting<Text>, seed: Int) -> List<Config<Text>> {
  space = Space<Text>.new([layers, Setting.real("rate", 0.00001, 1.0, :log)])
  study =
    study_of(space, seed, 60, config => config.real("rate") + 1.0 / F64(config.integer("layers")))
  configs_in(study)
}

test "a step of 1 gives the same suggestions as no step" {
  seed = each(0..20)
  expect train(Setting.integer("layers", 1, 8, step: 1), seed)
    == train(Setting.integer("layers", 1, 8), seed)
}

// Searches five additives of up to 4 scoops each, with 9 scoops between them, for a target that's
// past that limit. Returns the scoops in each trial.
fn scoops_tried(low: Int, scoop: Int, seed: Int) -> List<List<Int>> {
  names: List<Text> = ["a", "b", "c", "d", "e"]
  settings = names.map(name => Setting<Text>.integer(name, low, low + 5 * scoop - 1, step: scoop))
  batch = Limit<Text>.at_most("batch", names.map(name => (name, 1.0)), F64(5 * low + 9 * scoop))
  var study = Tuner.new(Space.with_limits(settings, [batch]), :minimize), rng = random.new(seed)
  List.filled_by(40, _ => {
    trial = study.ask(edit rng)
    scoops = names.map(name => (trial.config.integer(name) - low) / scoop)
    study.tell(trial, F64(scoops.sum(count => (count - 3).pow(2))))
    scoops
  })
}

test "against a limit, steps are searched just as their counts would be" {
  (low, scoop) = each((0, 25), (7, 30))
  seed = each(0..10)
  expect scoops_tried(low, scoop, seed) == scoops_tried(0, 1, seed)
}

test "the search closes in on the best steps, and repeats no firing" {
  set_time_limit(120s)
  var found = 0
  for seed in 0..100 {
    study = study_of(dials(), seed, 60, dials_loss)
    expect Set.of(study.trials.map(trial => trial.config.summary())).size == 60
    if study.best()?.config.summary() == "celsius=1275 minutes=120 binder=20" { found += 1 }
  }

  expect found >= 90
}

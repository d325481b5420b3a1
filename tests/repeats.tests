// Spaces with no real setting, which are used up before anything is repeated.

import random { Rng }
import tuner { Condition, Config, Limit, Options, Setting, Space, Status, Trial, Tuner, Value }
import /src/axis { Position }
import /src/branch { Branch }
import /src/repeats
import /src/unit_cube
import ./small { any_limit, any_settings, configs_of, keeps }
import ./spaces { Method }
import ./studies { report, study_of }

type Ending = no_report | score | failure | abandonment

fn Ending.status(self, edit rng: Rng) -> Status {
  match self {
    :no_report => :pending
    :score => :scored(rng.float())
    :failure => :failed
    :abandonment => :abandoned
  }
}

// Asks for this many trials, and reports each in turn. Expects them all to differ.
fn expect_no_repeats(edit study: Tuner<Int>, count: Int, ending: Ending, edit rng: Rng) {
  var seen = Set<Text>()
  for _ in 0..count {
    trial = study.ask(edit rng)
    seen.add(trial.config.summary())
    report(edit study, trial, ending.status(edit rng))
  }

  expect seen.size == count
}

fn grid() -> Space<Int> {
  Space.new([
    Setting.integer("rows", 1, 4),
    Setting.integer("columns", 1, 4),
    Setting.category("kind", [1, 2, 3, 4, 5, 6]),
  ])
}

test "a grid's 96 configurations are all suggested before a 97th" {
  set_time_limit(300s)
  options = Options { candidates: each(1, 24) }
  ending = each(Ending.no_report, Ending.score, Ending.failure)
  for seed in 0..400 {
    var study = Tuner.new(grid(), :minimize, options), rng = random.new(seed)
    expect_no_repeats(edit study, 96, ending, edit rng)
    var exhausted = copy study
    expect grid().allows(exhausted.ask(edit rng).config)
    if ending == :no_report {
      lost = study.trials[rng.below(96)]
      study.abandon(lost)
      expect study.ask(edit rng).config == lost.config
    }
  }
}

fn with_count(number: Int) -> Config<Int> {
  Config { values: Map.of_pairs([("count", Value<Int>.integer(number))]) }
}

test "the rare end of a log scale is suggested before any repeat" {
  set_time_limit(120s)
  space = Space<Int>.new([Setting.integer("count", 1, 100, :log)])
  ending = each(Ending.no_report, Ending.score)
  for seed in 0..200 {
    var study = Tuner.new(space, :minimize), rng = random.new(seed)
    expect_no_repeats(edit study, 100, ending, edit rng)
  }
}

test "configurations that were added count as tried" {
  var study = Tuner.new(Space<Int>.new([Setting.integer("count", 1, 100, :log)]), :minimize)
  var rng = random.new(each(0..200))
  for number in 1..=100 {
    if number != 97 { _ = study.add(with_count(number)) }
  }

  expect study.ask(edit rng).config == with_count(97)
}

test "a branch with no settings of its own is one configuration" {
  set_time_limit(120s)
  (a, b) = (1, 2)
  space = Space<Int>.new([
    Setting.category("method", [a, b]),
    Setting.integer("rows", 1, 8, when: [Condition.one_of("method", [b])]),
    Setting.integer("columns", 1, 8, when: [Condition.one_of("method", [b])]),
  ])

  ending = each(Ending.no_report, Ending.score)
  for seed in 0..200 {
    var study = Tuner.new(space, :minimize), rng = random.new(seed)
    expect_no_repeats(edit study, 65, ending, edit rng)
    expect study.trials.count(trial => trial.config.category("method") == a) == 1
  }
}

fn is_accepted(settings: List<Setting<Int>>) -> Bool {
  _ = Space.new(settings) catch _ { return false }
  true
}

test "whatever the space and its history, the untried configurations come first" (seed: u32) {
  set_time_limit(120s)
  var rng = random.new(seed), settings = any_settings(9, edit rng)

  // The time goes up with the square of the size, and a rare seed gives thousands of
  // configurations.
  while not is_accepted(settings) or configs_of(settings).size > 1000 {
    settings = any_settings(9, edit rng)
  }

  expect_untried_first(Space.new(settings), configs_of(settings), edit rng)
}

test "whatever the limits, the untried configurations that keep them come first" (seed: u32) {
  set_time_limit(120s)
  var rng = random.new(seed), settings = any_settings(4, edit rng)
  while not is_accepted(settings) { settings = any_settings(4, edit rng) }

  // A limit's condition can name a later setting than those that it lists.
  settings.insert(0, Setting.integer("first", 0, 3))
  settings.insert(1 + rng.below(5), Setting.integer("other", 1, 3, :log))
  var space = Space.new(settings)
  for at in 0..10 {
    limit = any_limit("limit{at}", settings, edit rng)
    space = Space.with_limits(settings, space.limits + [limit]) catch _ { continue }
  }

  valid = configs_of(settings).filter(config => space.limits.all(limit => keeps(config, limit)))
  expect configs_of(settings).filter(config => space.allows(config)) == valid
  expect settings.all(setting => valid.any(config => config.has(setting.name)))
  expect_untried_first(space, valid, edit rng)
}

// Adds some of the valid configurations, and expects the rest to be suggested before any repeat.
fn expect_untried_first(space: Space<Int>, take valid: List<Config<Int>>, edit rng: Rng) {
  options = Options { opening_trials: rng.below(12), candidates: 1 + rng.below(24) }
  var study = Tuner.new(space, :minimize, options), untried = valid
  for config in List.filled_by(2 * untried.size, _ => untried[rng.below(untried.size)]) {
    ending = Ending.all[rng.below(4)]
    trial = study.add(config)
    report(edit study, trial, ending.status(edit rng))
    if ending != :abandonment { untried.retain(other => other != config) }
  }

  while not untried.is_empty() {
    ending = Ending.all[rng.below(4)]
    trial = study.ask(edit rng)
    expect untried.has(trial.config)
    report(edit study, trial, ending.status(edit rng))
    if ending != :abandonment { untried.retain(other => other != trial.config) }
  }

  expect study.space.allows(study.ask(edit rng).config)
}

test "the walk through a branch finds each of its untried configurations" (seed: u32) {
  var rng = random.new(seed), settings = any_settings(5, edit rng)
  while not is_accepted(settings) { settings = any_settings(5, edit rng) }

  settings.insert(0, Setting.integer("first", 0, 3))
  var space = Space.new(settings)
  for at in 0..10 {
    limit = any_limit("limit{at}", settings, edit rng)
    space = Space.with_limits(settings, space.limits + [limit]) catch _ { continue }
  }

  conditions =
    settings.flat_map(each => each.conditions) + space.limits.flat_map(each => each.conditions)
  branch = Branch.any(space, edit rng)
  start = unit_cube.config_at(space, branch.hold(settings.map(_ => Position(0.0))))
  var tried = List<Config<Int>>(), untried = List<Config<Int>>()
  for config in configs_of(settings).filter(config => space.allows(config)) {
    is_on_branch =
      conditions.all(each => config.values.get(each.parent) == start.values.get(each.parent))
    if rng.chance(0.5) { tried.push(config) } else if is_on_branch { untried.push(config) }
  }

  loop {
    var borrowed = List<read Config<Int>>()
    for config in tried { borrowed.push(config) }
    found = unit_cube.config_at(space, repeats.untried_on(space, branch, borrowed) else break)
    expect untried.has(found)
    untried.retain(config => config != found)
    tried.push(found)
  }

  expect untried.is_empty()
}

// Random draws would reach the last of these settings once in 2^39 tries.
test "a deep chain of conditions is used up, even at the ends of the integers" {
  low = each(Int.min_value(), 0, Int.max_value() - 1)
  var chain = List<Setting<Int>>(), when = List<Condition<Int>>()
  for at in 0..40 {
    chain.push(Setting.integer("s{at}", low, low + 1, when: when))
    when = [Condition.between("s{at}", low + at % 2, low + at % 2)]
  }

  var study = Tuner.new(Space.new(chain), :minimize), rng = random.new(1)
  expect_no_repeats(edit study, 41, :score, edit rng)
  expect study.space.allows(study.ask(edit rng).config)
}

test "huge ranges are used up when their limits leave few configurations" {
  set_time_limit(120s)
  settings = ["a", "b", "c"].map(name => Setting<Int>.integer(name, 0, 1_000_000))
  limits: List<Limit<Int>> = [
    Limit.at_most("total", [("a", 1.0), ("b", 1.0), ("c", 1.0)], 5.0),
    Limit.at_most("cost", [("a", 2.0), ("b", 1.0)], 4.0),
  ]

  (limit_count, valid_count) = each((1, 56), (2, 36))
  space = Space.with_limits(settings, copy limits[..limit_count])
  ending = each(Ending.no_report, Ending.score)
  for seed in 0..50 {
    var study = Tuner.new(space, :minimize), rng = random.new(seed)
    expect_no_repeats(edit study, valid_count, ending, edit rng)
    _ = study.ask(edit rng)
    expect study.trials.all(trial => space.allows(trial.config))
  }
}

test "steps are used up before any repeat, even at the ends of the integers" {
  (least, most) = (Int.min_value(), Int.max_value())
  (setting, count) = each(
    (Setting<Int>.integer("n", 1, 1000, :log, step: 10), 100),
    (Setting<Int>.integer("n", most - 100, most, step: 30), 4),
    (Setting<Int>.integer("n", least, most, step: most), 3),
  )

  var study = Tuner.new(Space.new([setting]), :minimize), rng = random.new(each(0..10))
  expect_no_repeats(edit study, count, :score, edit rng)
  _ = study.ask(edit rng)
  expect study.trials.all(trial => study.space.allows(trial.config))
}

fn six_ways() -> Space<Method> {
  Space.new([Setting.category("optimizer", [:sgd, :adam]), Setting.integer("layers", 1, 3)])
}

fn times_tried(trials: [Trial<Method>]) -> List<Int> {
  trials.map(trial => trials.count(other => other.config == trial.config))
}

test "a small space is used up before anything is repeated" {
  options = Options { opening_trials: each(0, 2, 10) }
  var study = study_of(six_ways(), each(0..10), 6, config => F64(config.integer("layers")), options)
  expect times_tried(study.trials) == List.filled(6, 1)

  // After that, trials that run at the same time are shared out evenly.
  var rng = random.new(1)
  for rounds in 1..=2 {
    for _ in 0..6 { _ = study.ask(edit rng) }
    expect times_tried(study.trials[6..]) == List.filled(6 * rounds, rounds)
  }
}

// No trial breaks a limit, whether it's added or suggested.

import math
import random { Rng }
import tuner {
  BadConfig, Config, Fault, Limit, Options, Scale, Setting, Space, Status, Tuner, Value,
}
import ./glazes { Process, amounts, coating_settings, hot_and_full_loss, kiln, mixture, sum_of }
import ./studies { report }

type Recipe = List<(Text, Value<Process>)>

// Adds the recipe, or says why it was refused.
fn refusal(edit study: Tuner<Process>, recipe: Recipe) -> (Fault, Text)? {
  before = copy study.trials
  config = Config { values: Map.of_pairs(recipe) }
  _ = study.add(config) catch e {
    expect study.trials == before and not study.space.allows(config)
    return (e.fault, e.name)
  }

  expect study.space.allows(config)
  none
}

fn body(clay: Int, silica: Int) -> Recipe {
  [("clay", :integer(clay)), ("silica", :integer(silica))]
}

test "adding a configuration names a setting at fault, or else the first broken limit" {
  space = Space<Process>.with_limits(
    [Setting.integer("clay", 0, 100), Setting.integer("silica", 0, 100)],
    [
      sum_of("batch", ["clay", "silica"], 100.0),
      Limit.at_most("cost", [("clay", 2.0), ("silica", 0.5)], 120.0),
    ],
  )

  var study = Tuner.new(space, :minimize)
  expect refusal(edit study, body(40, 60)) is none
  expect refusal(edit study, body(60, 0)) is none
  expect refusal(edit study, body(41, 60)) == (:limit, "batch")
  expect refusal(edit study, body(70, 70)) == (:limit, "batch")
  expect refusal(edit study, body(60, 1)) == (:limit, "cost")
  expect refusal(edit study, body(101, 0)) == (:setting, "clay")
  expect study.trials.size == 2
}

test "a total that only rounding takes past its limit is accepted" {
  space = Space<Process>.with_limits(
    [Setting.real("a", 0.0, 1.0), Setting.real("b", 0.0, 1.0)],
    [sum_of("both", ["a", "b"], 0.3)],
  )

  var study = Tuner.new(space, :minimize)
  expect refusal(edit study, [("a", :real(0.1)), ("b", :real(0.2))]) is none
  expect refusal(edit study, [("a", :real(0.1)), ("b", :real(0.2000001))]) == (:limit, "both")
}

fn firing(atmosphere: Process, celsius: F64, dose: F64?, filler: Int) -> Recipe {
  var recipe: Recipe = [
    ("atmosphere", :category(atmosphere)),
    ("celsius", :real(celsius)),
    ("binder", :category(if dose is none { :plain } else { :wax })),
    ("filler", :integer(filler)),
  ]

  if dose is some(amount) { recipe.push(("dose", :real(amount))) }
  recipe
}

test "a limit only counts what's active, and only where it applies" {
  var study = Tuner.new(kiln(), :minimize)
  expect refusal(edit study, firing(:argon, 1400.0, none, 50)) is none
  expect refusal(edit study, firing(:air, 1400.0, none, 50)) == (:limit, "oxidation")
  expect refusal(edit study, firing(:air, 1200.0, 2.0, 48)) is none
  expect refusal(edit study, firing(:air, 1200.0, 2.0, 49)) == (:limit, "solids")
}

test "the refusal's words name the limit" {
  bad = BadConfig { name: "cost", fault: :limit }
  expect "{bad}" == "the limit cost is broken"
}

type Feedback = no_report | failure | same_score | hot_and_full

fn Feedback.status(self, config: Config<Process>) -> Status {
  match self {
    :no_report => :pending
    :failure => :failed
    :same_score => :scored(1.0)
    :hot_and_full => :scored(hot_and_full_loss(config))
  }
}

// Says in its own words what the kiln's two limits are.
fn expect_safe_firing(config: Config<Process>) {
  dose = if config.has("dose") { config.real("dose") } else { 0.0 }
  expect config.category("atmosphere") == :argon or config.real("celsius") <= 1200.0 + 1200e-12
  expect F64(config.integer("filler")) + dose <= 50.0 + 50e-12
  expect kiln().allows(config)
}

test "suggestions keep the limits at every stage, whatever is reported" {
  set_time_limit(120s)
  (feedback, candidates) = (each(Feedback.all), each(1, 24))
  for seed in 0..50 {
    var study = Tuner.new(kiln(), :minimize, Options { candidates }), rng = random.new(seed)
    for id in 0..100 {
      trial = study.ask(edit rng)
      expect_safe_firing(trial.config)
      expect study.trials.size == id + 1
      report(edit study, trial, feedback.status(trial.config))
    }
  }
}

test "a limit with no room to spare leaves the other settings free" {
  space = Space.with_limits(coating_settings(), [sum_of("tight", ["celsius", "filler"], 900.0)])
  var study = Tuner.new(space, :minimize), rng = random.new(1)
  feedback = each(Feedback.all)
  for _ in 0..100 {
    trial = study.ask(edit rng)
    expect trial.config.integer("filler") == 0
      and (trial.config.real("celsius") - 900.0).abs() <= 1e-6
    report(edit study, trial, feedback.status(trial.config))
  }

  expect 20 <= study.trials.count(trial => trial.config.category("atmosphere") == :air) <= 80
}

fn any_size(edit rng: Rng) -> F64 {
  sizes = [5e-324, 1e-300, 1e-9, 0.1, 1.0, 7.0, 1e16, 1e300, F64.max_value()]
  sizes[rng.below(sizes.size)]
}

fn extreme_setting(name: Str, edit rng: Rng) -> Setting<Process> {
  (a, b, scale) = (any_size(edit rng), any_size(edit rng), Scale.all[rng.below(2)])
  match rng.below(4) {
    0 => Setting.real(name, 0.0, a)
    1 => Setting.real(name, min(a, b), max(a, b), scale)
    2 => Setting.integer(name, 0, a.to_int_clamped())
    else => Setting.integer(name, a.to_int_clamped(1, Int.max_value() - 1), Int.max_value(), scale)
  }
}

test "limits hold with the largest and smallest ranges, weights and maximums" (seed: u32) {
  var rng = random.new(seed)
  settings = List.filled_by(3, at => extreme_setting("x{at}", edit rng))
  var space = Space.new(settings)
  for at in 0..8 {
    weights = rng.sample(settings, 1 + rng.below(3)).map(each => (each.name, any_size(edit rng)))
    limit = Limit<Process>.at_most("limit{at}", weights, any_size(edit rng))
    space = Space.with_limits(settings, space.limits + [limit]) catch _ { continue }
  }

  options = Options { opening_trials: rng.below(6), candidates: 1 + rng.below(4) }
  var study = Tuner.new(space, :maximize, options)
  for _ in 0..15 {
    trial = study.ask(edit rng)
    expect space.allows(trial.config)
    study.tell(trial, amounts(trial.config)[0])
  }
}

// The low ends are always valid, so they would hide arithmetic that had gone wrong.
test "the search doesn't fall back on the low ends, at any magnitude" {
  (weight, maximum) = (each(1e-100, 0.1, 1e100), each(1e-200, 0.3, 1e200))
  (low, scale) = (maximum / weight / 100.0, each(Scale.all))
  settings = List.filled_by(5, at => Setting<Process>.real("x{at}", low, F64.max_value(), scale))
  limit = Limit<Process>.at_most("all", settings.map(each => (each.name, weight)), maximum)
  var study = Tuner.new(Space.with_limits(settings, [limit]), :maximize, Options { candidates: 1 })
  var rng = random.new(1)
  for _ in 0..200 {
    trial = study.ask(edit rng)
    expect amounts(trial.config).all(amount => amount > low)
    study.tell(trial, limit.total(trial.config))
  }

  expect study.best()?.status is some(:scored(total)) and (total / maximum).is_near(1.0, 1e-12)
}

test "a draw that's pulled back within a limit isn't always rounded down" {
  space = mixture(["a", "b", "c", "d"].map(name => Setting<Process>.integer(name, 0, 1)), 2.0)
  known: Recipe = [("a", :integer(1)), ("b", :integer(1)), ("c", :integer(0)), ("d", :integer(0))]
  totals = List.filled_by(2000, seed => {
    var study = Tuner.new(space, :minimize, Options { opening_trials: 1, candidates: 1 })
    var rng = random.new(seed)
    study.tell(study.add(Config { values: Map.of_pairs(known) }), 1.0)
    math.sum(amounts(study.ask(edit rng).config))
  })

  // Rounding down would give 373 and 549.
  expect totals.count(total => total == 0.0) <= 200
  expect totals.count(total => total == 2.0) >= 600
}

// No trial breaks a limit, whether it's added or suggested.

import tuner { BadConfig, Config, Fault, Limit, Setting, Space, Tuner, Value }
import ./glazes { Choice, kiln, sum_of }

type Recipe = List<(Text, Value<Choice>)>

// Adds the recipe, or says why it was refused.
fn refusal(edit study: Tuner<Choice>, recipe: Recipe) -> (Fault, Text)? {
  before = copy study.trials
  config = Config { values: Map.of_pairs(recipe) }
  _ = study.add(config) catch e {
    expect study.trials == before and not study.space.allows(config)
    return (e.fault, e.name)
  }

  expect study.space.allows(config)
  none
}

fn body(clay: Int, silica: Int) -> Recipe {
  [("clay", :integer(clay)), ("silica", :integer(silica))]
}

test "adding a configuration names a setting at fault, or else the first broken limit" {
  space = Space<Choice>.with_limits(
    [Setting.integer("clay", 0, 100), Setting.integer("silica", 0, 100)],
    [
      sum_of("batch", ["clay", "silica"], 100.0),
      Limit.at_most("cost", [("clay", 2.0), ("silica", 0.5)], 120.0),
    ],
  )

  var study = Tuner.new(space, :minimize)
  expect refusal(edit study, body(40, 60)) is none
  expect refusal(edit study, body(60, 0)) is none
  expect refusal(edit study, body(41, 60)) == (:limit, "batch")
  expect refusal(edit study, body(70, 70)) == (:limit, "batch")
  expect refusal(edit study, body(60, 1)) == (:limit, "cost")
  expect refusal(edit study, body(101, 0)) == (:setting, "clay")
  expect study.trials.size == 2
}

test "a total that only rounding takes past its limit is accepted" {
  space = Space<Choice>.with_limits(
    [Setting.real("a", 0.0, 1.0), Setting.real("b", 0.0, 1.0)],
    [sum_of("both", ["a", "b"], 0.3)],
  )

  var study = Tuner.new(space, :minimize)
  expect refusal(edit study, [("a", :real(0.1)), ("b", :real(0.2))]) is none
  expect refusal(edit study, [("a", :real(0.1)), ("b", :real(0.2000001))]) == (:limit, "both")
}

fn firing(atmosphere: Choice, celsius: F64, dose: F64?, filler: Int) -> Recipe {
  var recipe: Recipe = [
    ("atmosphere", :category(atmosphere)),
    ("celsius", :real(celsius)),
    ("binder", :category(if dose is none { :plain } else { :wax })),
    ("filler", :integer(filler)),
  ]

  if dose is some(amount) { recipe.push(("dose", :real(amount))) }
  recipe
}

test "a limit only counts what's active, and only where it applies" {
  var study = Tuner.new(kiln(), :minimize)
  expect refusal(edit study, firing(:argon, 1400.0, none, 50)) is none
  expect refusal(edit study, firing(:air, 1400.0, none, 50)) == (:limit, "oxidation")
  expect refusal(edit study, firing(:air, 1200.0, 2.0, 48)) is none
  expect refusal(edit study, firing(:air, 1200.0, 2.0, 49)) == (:limit, "solids")
}

test "the refusal's words name the limit" {
  bad = BadConfig { name: "cost", fault: :limit }
  expect "{bad}" == "the limit cost is broken"
}

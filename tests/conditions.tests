// Conditions that can't all hold, and so would leave a setting untuned.

import random
import tuner { BadLimit, BadSetting, Condition, Config, Limit, Setting, Space, Tuner }
import ./small { any_settings, configs_of }

type Optimizer = sgd | rms | adam

fn with_momentum(choices: [List<Optimizer>]) -> Space<Optimizer> {
  when = choices.map(optimizers => Condition.one_of("optimizer", optimizers))
  Space.new([
    Setting.category("optimizer", Optimizer.all),
    Setting.real("momentum", 0.0, 0.99, when: when),
  ])
}

fn suggestions(space: Space<Optimizer>) -> List<Config<Optimizer>> {
  var study = Tuner.new(space, :minimize), rng = random.new(1)
  List.filled_by(100, _ => study.ask(edit rng).config)
}

test "a setting whose conditions on a category clash is refused" {
  refusal = BadSetting { name: "momentum", flaw: :never_active }
  expect with_momentum([[:sgd], [:rms]]) fails BadSetting(e) and e == refusal
  expect with_momentum([[:sgd, :rms], [:rms, :adam], [:sgd, :adam]]) fails BadSetting(e)
    and e == refusal
  expect "{refusal}"
    == "the setting momentum can never be active, since its conditions can't all hold at once"

  configs = suggestions(with_momentum([[:sgd, :rms], [:rms, :adam]]))
  expect configs.any(config => config.has("momentum"))
  expect configs.all(config => config.has("momentum") == (config.category("optimizer") == :rms))
}

fn after_warmup(name: Str, when: List<Condition<Optimizer>>) -> Space<Optimizer> {
  Space.new([
    Setting.category("optimizer", [:sgd, :adam]),
    Setting.integer("layers", 1, 8),
    Setting.integer("warmup", 0, 5, when: [Condition.one_of("optimizer", [:sgd])]),
    Setting.real(name, 0.0, 1.0, when: when),
  ])
}

test "a setting whose conditions clash with its parent's is refused" {
  expect after_warmup("beta", [
    Condition.between("warmup", 1, 5),
    Condition.one_of("optimizer", [:adam]),
  ]) fails BadSetting { name: "beta", flaw: :never_active }
}

test "a setting's ranges on one integer have to share a value" {
  shallow = Condition<Optimizer>.between("layers", 1, 3)
  expect after_warmup("dropout", [shallow, Condition.between("layers", 4, 8)]) fails BadSetting {
    name: "dropout",
    flaw: :never_active,
  }

  configs = suggestions(after_warmup("dropout", [shallow, Condition.between("layers", 3, 8)]))
  expect configs.any(config => config.has("dropout"))
  expect configs.all(config => config.has("dropout") == (config.integer("layers") == 3))
}

// The minutes are 10, 40, 70 or 100.
fn timer() -> Setting<Optimizer> { Setting.integer("minutes", 10, 110, step: 30) }

fn during(ranges: [(Int, Int)]) -> List<Condition<Optimizer>> {
  ranges.map(((low, high)) => Condition.between("minutes", low, high))
}

fn with_rest(ranges: [(Int, Int)]) -> Space<Optimizer> {
  Space.new([timer(), Setting.real("rest", 0.0, 1.0, when: during(ranges))])
}

test "a condition has to include one of its parent's steps" {
  missed = each((11, 39), (101, 110), (-20, 9))
  expect with_rest([missed]) fails BadSetting { name: "rest", flaw: :bad_condition }
  expect with_rest([(10, 39), (11, 40)]) fails BadSetting { name: "rest", flaw: :never_active }

  configs = suggestions(with_rest([(0, 45), (35, 99)]))
  expect configs.any(config => config.has("rest"))
  expect configs.all(config => config.has("rest") == (config.integer("minutes") == 40))
}

test "so does a limit's condition" {
  when = each(during([(11, 39)]), during([(10, 39), (11, 40)]))
  limit = Limit.at_most("short", [("rest", 1.0)], 0.5, when)
  expect Space.with_limits(with_rest([]).settings, [limit]) fails BadLimit {
    name: "short",
    flaw: :bad_condition,
  }
}

test "the setting that's refused is the first that no configuration has" (seed: u32) {
  var rng = random.new(seed)
  for count in 2..=8 {
    settings = any_settings(count, edit rng)
    configs = configs_of(settings)
    match settings.first_where(setting => not configs.any(config => config.has(setting.name))) {
      some(idle) => expect Space.new(settings) fails BadSetting(e)
        and e == BadSetting { name: idle.name, flaw: :never_active }
      none => expect Space.new(settings) succeeds
    }
  }
}

// Conditions that can't all hold, and so would leave a setting untuned.

import random
import tuner { BadSetting, Condition, Config, Setting, Space, Tuner }
import ./small { any_settings, configs_of }

type Optimizer = sgd | rms | adam

fn with_momentum(choices: [List<Optimizer>]) -> Space<Optimizer> {
  when = choices.map(optimizers => Condition.one_of("optimizer", optimizers))
  Space.new([
    Setting.category("optimizer", Optimizer.all),
    Setting.real("momentum", 0.0, 0.99, when: when),
  ])
}

fn suggestions(space: Space<Optimizer>) -> List<Config<Optimizer>> {
  var study = Tuner.new(space, :minimize), rng = random.new(1)
  List.filled_by(100, _ => study.ask(edit rng).config)
}

test "a setting whose conditions on a category clash is refused" {
  refusal = BadSetting { name: "momentum", flaw: :never_active }
  expect with_momentum([[:sgd], [:rms]]) fails BadSetting(e) and e == refusal
  expect with_momentum([[:sgd, :rms], [:rms, :adam], [:sgd, :adam]]) fails BadSetting(e)
    and e == refusal
  expect "{refusal}"
    == "the setting momentum can never be active, since its conditions can't all hold at once"

  configs = suggestions(with_momentum([[:sgd, :rms], [:rms, :adam]]))
  expect configs.any(config => config.has("momentum"))
  expect configs.all(config => config.has("momentum") == (config.category("optimizer") == :rms))
}

fn after_warmup(name: Str, when: List<Condition<Optimizer>>) -> Space<Optimizer> {
  Space.new([
    Setting.category("optimizer", [:sgd, :adam]),
    Setting.integer("layers", 1, 8),
    Setting.integer("warmup", 0, 5, when: [Condition.one_of("optimizer", [:sgd])]),
    Setting.real(name, 0.0, 1.0, when: when),
  ])
}

test "a setting whose conditions clash with its parent's is refused" {
  expect after_warmup("beta", [
    Condition.between("warmup", 1, 5),
    Condition.one_of("optimizer", [:adam]),
  ]) fails BadSetting { name: "beta", flaw: :never_active }
}

test "a setting's ranges on one integer have to share a value" {
  shallow = Condition<Optimizer>.between("layers", 1, 3)
  expect after_warmup("dropout", [shallow, Condition.between("layers", 4, 8)]) fails BadSetting {
    name: "dropout",
    flaw: :never_active,
  }

  configs = suggestions(after_warmup("dropout", [shallow, Condition.between("layers", 3, 8)]))
  expect configs.any(config => config.has("dropout"))
  expect configs.all(config => config.has("dropout") == (config.integer("layers") == 3))
}

test "the setting that's refused is the first that no configuration has" (seed: u32) {
  var rng = random.new(seed)
  for count in 2..=8 {
    settings = any_settings(count, edit rng)
    configs = configs_of(settings)
    match settings.first_where(setting => not configs.any(config => config.has(setting.name))) {
      some(idle) => expect Space.new(settings) fails BadSetting(e)
        and e == BadSetting { name: idle.name, flaw: :never_active }
      none => expect Space.new(settings) succeeds
    }
  }
}

// Spaces with limits, that several files of tests use.

import tuner { Condition, Config, Limit, Setting, Space }

// The categories for mixing and firing a glaze.
pub type Process = air | argon | plain | wax | pure | blend

// A limit whose weights are all 1.
pub fn sum_of(
  name: Str,
  settings: [Text],
  maximum: F64,
  when: List<Condition<Process>> = [],
) -> Limit<Process> {
  Limit.at_most(name, settings.map(setting => (setting, 1.0)), maximum, when)
}

fn kiln_settings() -> List<Setting<Process>> {
  [
    Setting.category("atmosphere", [:air, :argon]),
    Setting.real("celsius", 900.0, 1500.0),
    Setting.category("binder", [:plain, :wax]),
    Setting.real("dose", 2.0, 10.0, when: [Condition.one_of("binder", [:wax])]),
    Setting.integer("filler", 0, 100),
  ]
}

pub fn kiln() -> Space<Process> {
  Space.with_limits(kiln_settings(), [
    sum_of("oxidation", ["celsius"], 1200.0, when: [Condition.one_of("atmosphere", [:air])]),
    sum_of("solids", ["filler", "dose"], 50.0),
  ])
}

// This drives a study of the kiln against both of its limits.
pub fn hot_and_full_loss(config: Config<Process>) -> F64 {
  -config.real("celsius") - 10.0 * F64(config.integer("filler"))
}

// The kiln's settings, with one that reaches below 0 and an integer that a condition names.
pub fn coating_settings() -> List<Setting<Process>> {
  var settings = kiln_settings()
  settings.push(Setting.integer("offset", -5, 5))
  settings.push(Setting.integer("coats", 1, 4))
  settings.push(Setting.real("rest", 0.0, 60.0, when: [Condition.between("coats", 2, 4)]))
  settings
}

// The reals x0, x1 and so on, each from 0 to 100.
pub fn additives(count: Size, when: List<Condition<Process>> = []) -> List<Setting<Process>> {
  List.filled_by(count, at => Setting.real("x{at}", 0.0, 100.0, when: when))
}

// These settings, with one limit on the sum of them all.
pub fn mixture(settings: List<Setting<Process>>, maximum: F64 = 100.0) -> Space<Process> {
  Space.with_limits(settings, [sum_of("batch", settings.map(setting => setting.name), maximum)])
}

// The integers and reals, in the order of their settings.
pub fn amounts(config: Config<Process>) -> List<F64> {
  config.values.filter_map((_, value) => match value {
    :integer(number) => some(F64(number))
    :real(number) => some(number)
    :category(_) => none
  })
}

// Only the atmosphere and the temperature, which can't get as high in air as it can in argon.
pub fn two_atmospheres() -> Space<Process> {
  Space.with_limits(
    [Setting.category("atmosphere", [:air, :argon]), Setting.real("celsius", 900.0, 1500.0)],
    [sum_of("kiln", ["celsius"], 1200.0, when: [Condition.one_of("atmosphere", [:air])])],
  )
}

pub fn is_argon(config: Config<Process>) -> Bool { config.category("atmosphere") == :argon }

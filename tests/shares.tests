// Every branch gets a third of the trials that random search would give it, however poor it looks.

import random
import tuner { Condition, Config, Limit, Options, Setting, Space, Status, Tuner, Value }
import ./glazes { Process, additives, is_argon, mixture, two_atmospheres }
import ./spaces { Method, training }
import ./studies { configs_in, first_suggestions, next_ones, report, study_of }

// What has the condition that makes a branch of the first of `kind`'s values.
type Holder = a_setting | a_limit
type Count = Int where 2 <= it <= 4

data Fork { holder: Holder, is_integer: Bool, count: Count }

fn Fork.space(self) -> Space<Method> {
  (kind, first) = if @is_integer {
    (Setting<Method>.integer("kind", 1, @count), Condition<Method>.between("kind", 1, 1))
  } else {
    (Setting.category("kind", copy Method.all[..@count]), Condition.one_of("kind", [Method.sgd]))
  }

  x = Setting<Method>.real("x", 0.0, 1.0)
  match @holder {
    :a_setting => Space.new([kind, x, Setting.real("y", 0.0, 1.0, when: [first])])
    :a_limit =>
      Space.with_limits([x, kind], [Limit.at_most("most", [("x", 1.0)], 0.5, when: [first])])
  }
}

// Counts from 0.
fn kind_of(config: Config<Method>) -> Int {
  match config.values["kind"] {
    :integer(number) => number - 1
    :category(category) => Int(category)
    :real(_) => panic("no condition is on a real")
  }
}

// Whether a count is within five standard deviations of what's expected, or above that.
fn reaches(count: Int, expected: F64) -> Bool { F64(count) >= expected - 5.0 * expected.sqrt() }

test "a branch gets its share whatever has the condition" {
  set_time_limit(120s)
  fork = Fork { holder: each(Holder.all), is_integer: each(false, true), count: each(2, 3, 4) }
  (poor_kind, poor) = (each(0, 1), each(Status.scored(9.0), Status.failed))
  var study = Tuner.new(fork.space(), :minimize, Options { opening_trials: 1 }), rng = random.new(1)
  for trial in List.filled_by(40, _ => study.ask(edit rng)) {
    status = if kind_of(trial.config) == poor_kind { poor } else { Status.scored(rng.float()) }
    report(edit study, trial, status)
  }

  visits = next_ones(edit study, 1500, edit rng).count(config => kind_of(config) == poor_kind)
  expect reaches(visits, 1500.0 / F64(fork.count) / 3.0)
}

// What there is to try on the branch where `kind` is :sgd. The other branch has a real.
type Stock = steps | rare_end | limited_pair | pinned_real | inner_branches | named_integer

fn Stock.space(self) -> Space<Method> {
  when: List<Condition<Method>> = [Condition.one_of("kind", [:sgd])]
  own: List<Setting<Method>> = match self {
    :steps => [Setting.integer("a", 900, 1500, when: when, step: 10)]
    :rare_end => [Setting.integer("a", 1, 150, :log, when)]
    :limited_pair => [
      Setting.integer("a", 1, 999, :log, when),
      Setting.integer("b", 1, 99, :log, when),
    ]
    :pinned_real => [
      Setting.real("b", 0.5, 0.5, when: when),
      Setting.integer("a", 1, 150, :log, when),
    ]
    :inner_branches => [
      Setting.category("b", [:constant, :cosine], when),
      Setting.integer("a", 1, 8, when: [Condition.one_of("b", [:cosine])]),
    ]
    :named_integer => [
      Setting.integer("a", 1, 8, when: when),
      Setting.integer("b", 1, 1, when: [Condition.between("a", 5, 8)]),
    ]
  }

  common: List<Setting<Method>> = [
    Setting.category("kind", [:sgd, :adam]),
    Setting.real("x", 0.0, 1.0, when: [Condition.one_of("kind", [:adam])]),
  ]

  pair = Limit<Method>.at_most("pair", [("a", 1.0), ("b", 2.0)], 24.0)
  Space.with_limits(common + own, if self == :limited_pair { [pair] } else { [] })
}

// Every valid configuration on that branch.
fn Stock.configs(self) -> List<Config<Method>> {
  space = @space()
  var bs: List<Value<Method>?> = [none, :real(0.5), :category(:constant), :category(:cosine)]
  for b in 1..=12 { bs.push(:integer(b)) }

  var configs = List<Config<Method>>()
  for a in 0..=1500 {
    for b in bs {
      var config = Config<Method> { values: Map.of_pairs([("kind", Value<Method>.category(:sgd))]) }
      if a > 0 { config.values["a"] = :integer(a) }
      if b is some(value) { config.values["b"] = value }
      if space.allows(config) { configs.push(config) }
    }
  }

  configs
}

test "a branch's last untried configuration gets its whole share, and then nothing is repeated" {
  set_time_limit(120s)
  (stock, is_plateau) = (each(Stock.all), each(false, true))
  var rng = random.new(each(0..2)), tried = stock.configs()
  last = tried.swap_remove(tried.size - 1 - rng.below(tried.size / 2))
  var study = Tuner.new(stock.space(), :minimize)
  for config in tried { study.tell(study.add(config), 9.0) }
  for _ in 0..tried.size + 10 {
    x = rng.float()
    values: Map<Text, Value<Method>> =
      Map.of_pairs([("kind", Value<Method>.category(:adam)), ("x", Value<Method>.real(x))])
    study.tell(study.add(Config { values }), if is_plateau { 1.0 } else { x })
  }

  visits = next_ones(edit study, 900, edit rng).filter(config => kind_of(config) == 0)
  expect reaches(visits.size, 900.0 / 2.0 / 3.0) and visits.all(config => config == last)

  _ = study.add(last)
  expect next_ones(edit study, 50, edit rng).all(config => kind_of(config) == 1)
}

// The branches of the training space, and how many of 480 random trials each would get.
table Branch   | at_random: Int {
  sgd_constant | 120
  sgd_cosine   | 120
  adam_shallow | 60
  adam_deep    | 180
}

fn branch_of(config: Config<Method>) -> Branch {
  if config.has("schedule") {
    return if config.has("period") { :sgd_cosine } else { :sgd_constant }
  }

  if config.has("dropout") { :adam_deep } else { :adam_shallow }
}

test "every branch is still suggested after poor scores or failures, on a plateau or not" {
  set_time_limit(120s)
  branch = each(Branch.all)
  poor = each(Status.scored(9.0), Status.failed)
  is_plateau = each(false, true)
  var study = Tuner.new(training(), :minimize), rng = random.new(each(0..3))
  for trial in List.filled_by(40, _ => study.ask(edit rng)) {
    good = Status.scored(if is_plateau { 1.0 } else { rng.float() })
    report(edit study, trial, if branch_of(trial.config) == branch { poor } else { good })
  }

  visits = next_ones(edit study, 480, edit rng).count(config => branch_of(config) == branch)
  expect visits >= branch.at_random / 6
}

test "argon keeps its share after poor results, though only a limit's condition names it" {
  set_time_limit(300s)
  var in_argon = 0
  for seed in 0..1000 {
    study = study_of(two_atmospheres(), seed, 100, config => {
      (config.real("celsius") - 1150.0).abs() + if is_argon(config) { 1000.0 } else { 0.0 }
    })

    in_argon += study.trials[10..].count(trial => is_argon(trial.config))
  }

  expect in_argon >= 14_500  // A third of what random search gives is 15 in each study.
}

test "a branch with a tight limit gets its share of the opening" {
  set_time_limit(120s)
  blended = additives(8, [Condition.one_of("method", [:blend])])
  method: List<Setting<Process>> = [Setting.category("method", [:pure, :blend])]
  space = Space.with_limits(method + blended, mixture(additives(8)).limits)
  expect 800 <= first_suggestions(space, 2000).count(config => config.has("x0")) <= 1200
}

// Argon with wax has three configurations, and is soon used up. Returns the trials after the
// opening, from 500 studies in which argon does poorly.
fn after_wax_runs_out(is_binder_first: Bool) -> List<Config<Process>> {
  var settings: List<Setting<Process>> = [
    Setting.category("atmosphere", [:air, :argon]),
    Setting.category("binder", [:plain, :wax]),
    Setting.real("flow", 0.0, 1.0, when: [Condition.one_of("atmosphere", [:air])]),
    Setting.integer("dose", 1, 3, when: [Condition.one_of("binder", [:wax])]),
    Setting.real("hold", 0.0, 1.0, when: [Condition.one_of("binder", [:plain])]),
  ]

  if is_binder_first { settings.swap(0, 1) }
  space = Space.new(settings)
  var configs = List<Config<Process>>()
  for seed in 0..500 {
    study =
      study_of(space, seed, 100, config => if is_argon(config) { 9.0 } else { config.real("flow") })
    configs.extend(configs_in(study)[10..])
  }

  configs
}

test "when a branch is used up, the setting that's listed first keeps the turn" {
  set_time_limit(300s)
  expect after_wax_runs_out(false).count(is_argon) >= 7250  // That's 14.5 in each study.
}

test "a branch keeps its own share when a used-up relative's turn goes elsewhere" {
  set_time_limit(300s)
  in_argon = after_wax_runs_out(true).filter(is_argon)
  expect in_argon.count(config => config.category("binder") == :plain) >= 3600  // That's 7.2.
}

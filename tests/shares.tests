// Every branch gets a third of the trials that random search would give it, however poor it looks.

import random { Rng }
import tuner { Condition, Config, Limit, Options, Setting, Space, Status, Tuner, Value }
import ./spaces { Choice, set_status }

// What has the condition that makes a branch of the first of `kind`'s values.
type Holder = a_setting | a_limit
type Count = Int where 2 <= it <= 4

data Fork { holder: Holder, is_integer: Bool, count: Count }

fn Fork.space(self) -> Space<Choice> {
  (kind, first) = if @is_integer {
    (Setting<Choice>.integer("kind", 1, @count), Condition<Choice>.between("kind", 1, 1))
  } else {
    (Setting.category("kind", copy Choice.all[..@count]), Condition.one_of("kind", [Choice.sgd]))
  }

  x = Setting<Choice>.real("x", 0.0, 1.0)
  match @holder {
    :a_setting => Space.new([kind, x, Setting.real("y", 0.0, 1.0, when: [first])])
    :a_limit =>
      Space.with_limits([x, kind], [Limit.at_most("most", [("x", 1.0)], 0.5, when: [first])])
  }
}

// Counts from 0.
fn kind_of(config: Config<Choice>) -> Int {
  match config.values["kind"] {
    :integer(number) => number - 1
    :category(category) => Int(category)
    :real(_) => panic("no condition is on a real")
  }
}

// Asks this many times what to try next, without changing the history.
fn next_ones(edit study: Tuner<Choice>, count: Size, edit rng: Rng) -> List<Config<Choice>> {
  List.filled_by(count, _ => {
    trial = study.ask(edit rng)
    study.abandon(trial)
    trial.config
  })
}

// Whether a count is within five standard deviations of what's expected, or above that.
fn reaches(count: Int, expected: F64) -> Bool { F64(count) >= expected - 5.0 * expected.sqrt() }

test "a branch gets its share whatever has the condition" {
  set_time_limit(120s)
  fork = Fork { holder: each(Holder.all), is_integer: each(false, true), count: each(2, 3, 4) }
  (poor_kind, poor) = (each(0, 1), each(Status.scored(9.0), Status.failed))
  var study = Tuner.new(fork.space(), :minimize, Options { opening_trials: 1 }), rng = random.new(1)
  for trial in List.filled_by(40, _ => study.ask(edit rng)) {
    status = if kind_of(trial.config) == poor_kind { poor } else { Status.scored(rng.float()) }
    set_status(edit study, trial.id, status)
  }

  visits = next_ones(edit study, 1500, edit rng).count(config => kind_of(config) == poor_kind)
  expect reaches(visits, 1500.0 / F64(fork.count) / 3.0)
}

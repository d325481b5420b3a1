// What results on one branch say about the values to try on another, where the limits differ.

import random { Rng }
import tuner { Condition, Config, Limit, Options, Scale, Setting, Space, Tuner, Value }
import ./glazes { Process, sum_of }

// The ways in which x can have less room in air than in argon.
type Cause = limit_in_air | setting_in_air | limit_in_each

// x goes from 100 to 1,000, and only to `most` in air.
data Lab { cause: Cause, scale: Scale, is_real: Bool, most: Most }
type Most = Int where 300 <= it <= 600

fn only(atmosphere: Process) -> List<Condition<Process>> {
  [Condition.one_of("atmosphere", [atmosphere])]
}

fn Lab.space(self) -> Space<Process> {
  var settings: List<Setting<Process>> = [
    if @is_real {
      Setting.real("x", 100.0, 1000.0, @scale)
    } else {
      Setting.integer("x", 100, 1000, @scale)
    },
    Setting.category("atmosphere", [:air, :argon]),
    Setting.integer("filler", 1000 - @most, 1000 - @most, when: only(:air)),
    Setting.real("hours", 0.0, 1.0),  // With this, no draw is a repeat.
  ]

  in_air = sum_of("air", ["x"], F64(@most), only(:air))
  Space.with_limits(settings, match @cause {
    :limit_in_air => [in_air]
    :setting_in_air => [sum_of("both", ["x", "filler"], 1000.0)]
    :limit_in_each => [in_air, sum_of("argon", ["x"], 900.0, only(:argon))]
  })
}

fn Lab.config(self, atmosphere: Process, x: Int) -> Config<Process> {
  var values = Map<Text, Value<Process>>()
  values["x"] = if @is_real { :real(F64(x)) } else { :integer(x) }
  values["atmosphere"] = :category(atmosphere)
  values["hours"] = :real(0.5)
  if atmosphere == :air { values["filler"] = :integer(1000 - @most) }
  Config { values }
}

// Has 25 good results at `best`, and 225 poor ones that are spread over what one atmosphere allows.
// With one candidate, a suggestion only shows where it was drawn to, and not what's unexplored.
fn Lab.study(self, space: Space<Process>, atmosphere: Process, best: Int) -> Tuner<Process> {
  top = if atmosphere == :air { @most } else { 900 }
  var study = Tuner.new(space, :minimize, Options { candidates: 1 })
  for _ in 0..25 { study.tell(study.add(@config(atmosphere, best)), 0.0) }
  for step in 0..225 {
    study.tell(study.add(@config(atmosphere, 100 + (top - 100) * step / 224)), 1.0)
  }

  study
}

// The median x of 31 suggestions in one atmosphere, any of which could come next.
fn Lab.usual_x(self, take study: Tuner<Process>, atmosphere: Process, edit rng: Rng) -> F64 {
  var own = study, xs = List<F64>()
  while xs.size < 31 {
    trial = own.ask(edit rng)
    own.abandon(trial)
    config = trial.config
    if config.category("atmosphere") == atmosphere {
      xs.push(if @is_real { config.real("x") } else { F64(config.integer("x")) })
    }
  }

  xs.sorted()[xs.size / 2]
}

type Best = Int where 150 <= it <= 280

test "a good result draws every branch that allows its value toward it" (
  lab: Lab,
  best: Best,
  is_from_air: Bool,
  seed: u8,
) {
  set_time_limit(120s)
  (from, to) = if is_from_air { (Process.air, Process.argon) } else { (Process.argon, Process.air) }
  var rng = random.new(seed)
  usual = lab.usual_x(lab.study(lab.space(), from, best), to, edit rng)
  expect (usual - F64(best)).abs() < 40.0
}

test "a limit in air makes no difference to what's suggested in argon" (
  lab: Lab,
  best: Best,
  seed: u8,
) {
  limited = Lab { ..lab, cause: :limit_in_air }.space()
  studies = [limited, Space.new(limited.settings)].map(space => { lab.study(space, :air, best) })

  for draw in 0..20 {
    configs = studies.map(study => {
      var next = copy study, rng = random.stream(seed, draw)
      next.ask(edit rng).config
    })

    if configs.any(config => config.category("atmosphere") == :argon) {
      expect configs[0] == configs[1]
    }
  }
}

test "a good result beyond a branch's reach draws it to the nearest value that it allows" {
  lab = Lab { cause: :limit_in_air, scale: each(Scale.all), is_real: each(false, true), most: 400 }
  var rng = random.new(1)
  expect lab.usual_x(lab.study(lab.space(), :argon, 500), :air, edit rng) > 380.0
}

// Runs 1,000 long studies in which argon does poorly, and has only 61 temperatures to try. It fails
// if argon misses its share of the trials, or repeats a temperature while another is untried.

import random
import tuner { Condition, Setting, Space, Tuner }

const studies = 1000

fn main() -> u8 {
  space = Space<Text>.new([
    Setting.category("atmosphere", ["air", "argon"]),
    Setting.real("flow", 0.0, 1.0, when: [Condition.one_of("atmosphere", ["air"])]),
    Setting.integer("celsius", 900, 1500, step: 10),
  ])

  var by_200 = 0, by_300 = 0
  for seed in 0..studies {
    var study = Tuner.new(space, :minimize), rng = random.new(seed), tried = Set<Int>()
    for number in 1..=300 {
      trial = study.ask(edit rng)
      celsius = trial.config.integer("celsius")
      off = (F64(celsius) - 1275.0).abs()
      if trial.config.category("atmosphere") == "air" {
        study.tell(trial, off + trial.config.real("flow"))
        continue
      }

      study.tell(trial, off + 1000.0)
      if not tried.add(celsius) and tried.size < 61 {
        panic("argon's temperatures are used up first")
      }

      if 10 < number <= 200 { by_200 += 1 }
      if 10 < number { by_300 += 1 }
    }

    if not (study.best() is some(best) and best.config.has("flow")) { panic("the best is in air") }
  }

  Console.print(
    "argon averages {F64(by_200) / F64(studies)} of trials 11 to 200,"
      + " and {F64(by_300) / F64(studies)} of trials 11 to 300"
  )

  if by_200 >= 31 * studies and by_300 >= 46 * studies { 0 } else { 1 }
}

// Refines a ceramic recipe, with four kilns that run at the same time.

import random
import tuner { Condition, Config, Setting, Space, Trial, Tuner }

// One type covers the categories of every setting.
type Choice = air | argon | no_binder | wax | resin

const kilns = 4
const firings = 80

fn recipes() -> Space<Choice> {
  Space.new([
    Setting.real("celsius", 900.0, 1500.0),
    Setting.integer("minutes", 10, 600, :log),
    Setting.category("atmosphere", [:air, :argon]),
    Setting.category("binder", [:no_binder, :wax, :resin]),
    Setting.real("binder_percent", 0.1, 10.0, :log, when: [
      Condition.one_of("binder", [:wax, :resin]),
    ]),
  ])
}

// Stands in for the costly experiment. It returns the sample's strength in MPa, which is 400 at
// best, or none if the sample melted.
fn fire(recipe: Config<Choice>) -> F64? {
  celsius = recipe.real("celsius")
  if celsius > 1420.0 { return none }

  var flaws = ((celsius - 1280.0) / 250.0).powi(2)
  flaws += (F64(recipe.integer("minutes")) / 120.0).log10().powi(2)
  if recipe.category("atmosphere") == :air { flaws += 0.15 }
  if recipe.category("binder") != :resin { flaws += 0.2 }
  flaws += if recipe.has("binder_percent") {
    (recipe.real("binder_percent") / 2.0).log10().powi(2)
  } else {
    0.3
  }

  400.0 * (-flaws).exp()
}

fn main() {
  var study = Tuner.new(recipes(), :maximize), running = List<Trial<Choice>>()
  var rng = random.new(2027), lab = random.new(1)
  for finished in 1..=firings {
    while running.size < kilns and study.trials.size < firings { running.push(study.ask(edit rng)) }

    // Any of the kilns may be the next to finish.
    trial = running.swap_remove(lab.below(running.size))
    match fire(trial.config) {
      some(strength) => study.tell(trial, strength)
      none => study.tell_failed(trial)
    }

    if study.best() is some(best) and best.id == trial.id and best.status is :scored(strength) {
      Console.print("firing {finished}: {strength.to_fixed(0)} MPa with {best.config.summary()}")
    }
  }

  melted = study.trials.count(trial => trial.status == :failed)
  Console.print("{melted} of {firings} samples melted")
}

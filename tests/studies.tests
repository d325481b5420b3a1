// Ways to run a study, which several files of tests use.

import random { Rng }
import tuner { Config, Options, Space, Status, Trial, Tuner }

// Gives a pending trial this status.
pub fn report<C: Owned + Copy + Equal>(edit study: Tuner<C>, trial: Trial<C>, status: Status) {
  match status {
    :scored(score) => study.tell(trial, score)
    :failed => study.tell_failed(trial)
    :abandoned => study.abandon(trial)
    :pending => {}
  }
}

// Asks for this many trials, and tells each its score before the next.
pub fn run<C: Owned + Copy + Equal, E>(
  edit study: Tuner<C>,
  count: Size,
  edit rng: Rng,
  score_of: fn(Config<C>) -> F64 fails E,
) {
  for _ in 0..count {
    trial = study.ask(edit rng)
    study.tell(trial, score_of(trial.config))
  }
}

// A new study that minimizes, once it has run this many trials.
pub fn study_of<C: Owned + Copy + Equal, E>(
  space: Space<C>,
  seed: Int,
  count: Size,
  score_of: fn(Config<C>) -> F64 fails E,
  options: Options = Options {},
) -> Tuner<C> {
  var study = Tuner.new(space, :minimize, options), rng = random.new(seed)
  run(edit study, count, edit rng, config => score_of(config))
  study
}

pub fn configs_in<C: Owned + Copy + Equal>(study: Tuner<C>) -> List<Config<C>> {
  study.trials.map(trial => trial.config)
}

// The first suggestion from each of this many seeds.
pub fn first_suggestions<C: Owned + Copy + Equal>(
  space: Space<C>,
  count: Size,
  options: Options = Options {},
) -> List<Config<C>> {
  List.filled_by(count, seed => {
    var study = Tuner.new(space, :minimize, options), rng = random.new(seed)
    study.ask(edit rng).config
  })
}

// Asks this many times what to try next, and abandons each trial so that it changes nothing.
pub fn next_ones<C: Owned + Copy + Equal>(
  edit study: Tuner<C>,
  count: Size,
  edit rng: Rng,
) -> List<Config<C>> {
  List.filled_by(count, _ => {
    trial = study.ask(edit rng)
    study.abandon(trial)
    trial.config
  })
}

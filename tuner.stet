// Suggests which settings to try next, when each experiment is slow or costly.

pub module

// A panic would end a costly study midway. Give no `pub` function in src/ a `proved require`: each
// user's build would have to prove it again, and with this line their release failed.
must not panic

import random { Rng }
import ./src/config
import ./src/domain
import ./src/limit
import ./src/proofs/equality { equals_itself }
import ./src/repeats
import ./src/search
import ./src/setting
import ./src/space
import ./src/trial
import ./src/unit_cube
import ./src/validity {
  breaks, has_no_reals, is_tried, is_used_up, is_valid, is_well_formed, keeps_limits,
}

// Describing the settings.
pub type Setting<C: Owned> = setting.Setting<C>
pub type Condition<C: Owned> = setting.Condition<C>
pub type Scale = domain.Scale
pub type Domain<C: Owned> = domain.Domain<C>
pub type Integers = domain.Integers
pub type Reals = domain.Reals
pub type Limit<C: Owned> = limit.Limit<C>
pub type Term = limit.Term
pub type Space<C: Owned + Equal> = space.Space<C>
pub type BadSetting = space.BadSetting
pub type Flaw = space.Flaw
pub type BadLimit = space.BadLimit
pub type LimitFlaw = space.LimitFlaw

// Running trials.
pub type Goal = trial.Goal
pub type Options = search.Options
pub type Trial<C: Owned> = trial.Trial<C>
pub type Status = trial.Status
pub type Config<C: Owned> = config.Config<C>
pub type Value<C: Owned> = config.Value<C>
pub type LookupError = config.LookupError

// C is the user's own type of category. A trial's id is its position in `trials`.
pub type Tuner<C: Owned + Copy + Equal> {
  pub readonly space: Space<C>,
  pub readonly goal: Goal,
  pub readonly options: Options,
  pub readonly trials: List<Trial<C>>,
}
  claim every id, each in @trials { each.id == id and is_valid(@space, each.config) }
  claim every each in @trials {
    if each.status is :scored(score) { score.is_finite() }
  }
  // Only a pending trial ever changes, and only in its status.
  claim every pub method {
    identical(self, Tuner { ..old self, trials: @trials })
      and @trials.size >= old @trials.size
      and every id, before in old @trials {
        identical(@trials[id].config, before.config)
          and (before.status is :pending or identical(@trials[id].status, before.status))
      }
  }

// Why a report was refused. Each case holds the id of the trial that was reported.
pub type Refusal = unknown_trial(Int) | already_finished(Int) | score_not_finite(Int)

pub Refusal is Shown {
  fn text(self) -> Text {
    match self {
      :unknown_trial(id) => "there's no trial {id}"
      :already_finished(id) => "trial {id} has already finished"
      :score_not_finite(id) => "the score for trial {id} isn't a finite number"
    }
  }
}

// Names a setting or a limit that keeps a configuration from being valid.
pub data BadConfig { name: Text, fault: Fault = :setting }
pub type Fault = setting | limit

pub BadConfig is Shown {
  fn text(self) -> Text {
    match @fault {
      :setting => "the setting {@name} is unknown, inactive, missing or out of range"
      :limit => "the limit {@name} is broken"
    }
  }
}

pub fn Tuner.new(take space: Space<C>, goal: Goal, options: Options = Options {}) -> Tuner<C> {
  claim identical(result.space, old space) and result.goal == goal and result.options == options
  claim result.trials.is_empty()

  Tuner { space, goal, options, trials: [] }
}

// Starts a trial, and returns it. It's pending until it's reported, and any number may be pending.
pub fn Tuner.ask(edit self, edit rng: Rng) -> Trial<C> uses nothing {
  claim never panics
  claim terminates
  claim is_valid(@space, result.config)
  claim result.status is :pending and identical(@trials, old @trials + [result])
  claim @is_pending(result)

  // With no real setting, nothing is repeated while another valid configuration is untried.
  claim if has_no_reals(@space.settings) and is_tried(old @trials, result.config) {
    is_used_up(@space, old @trials)
  }

  positions = search.propose(@space, @goal, @options, @trials, edit rng)
  @start(repeats.avoid_repeat(@space, @trials, unit_cube.config_at(@space, positions)))
}

// Starts a trial with a configuration of the caller's own, such as a known recipe. Adding and
// reporting the trials of a saved history, in order, carries on from where it stopped.
pub fn Tuner.add(edit self, take config: Config<C>) -> Trial<C> fails BadConfig {
  claim succeeds == is_valid(@space, old config)
  claim if succeeds {
    identical(result.config, old config)
      and result.status is :pending
      and @is_pending(result)
      and identical(@trials, old @trials + [result])
  } else {
    identical(self, old self)
  }

  // A fault in a setting comes first. Failing that, the first broken limit is named.
  claim if fails BadConfig(bad) {
    (bad.fault == :limit) == is_well_formed(@space.settings, old config)
  }

  claim if fails BadConfig(bad) and bad.fault == :limit {
    any at, each in @space.limits {
      each.name == bad.name
        and breaks(old config, each)
        and keeps_limits(@space.limits[..at], old config)
    }
  }

  if @space.misfit(config) is some(name) { fail BadConfig { name, fault: :setting } }
  if @space.broken_limit(config) is some(name) { fail BadConfig { name, fault: :limit } }
  @start(config)
}

fn Tuner.start(edit self, take config: Config<C>) -> Trial<C> {
  proved require is_valid(@space, config)

  claim @is_pending(result)

  proof equals_itself(@space.settings, config)
  started = Trial { id: @trials.size, config, status: :pending }
  @trials.push(started)
  started
}

// Reports a pending trial's score. If the score is NaN or infinite, the trial stays pending.
pub fn Tuner.tell(edit self, ran: Trial<C>, score: F64) fails Refusal {
  claim succeeds == ((old self).is_pending(ran) and score.is_finite())
  claim if succeeds {
    @differs_by(old self, ran, :scored(score))
  } else {
    identical(self, old self)
  }

  @finish(ran, :scored(score))
}

// Reports that a pending trial's settings gave no score, as when training diverges or a sample
// cracks. Later suggestions treat it as one of the worse results.
pub fn Tuner.tell_failed(edit self, ran: Trial<C>) fails Refusal {
  claim succeeds == (old self).is_pending(ran)
  claim if succeeds { @differs_by(old self, ran, :failed) } else { identical(self, old self) }

  @finish(ran, :failed)
}

// Gives up a pending trial for a reason that has nothing to do with its settings, such as a power
// cut.
pub fn Tuner.abandon(edit self, ran: Trial<C>) fails Refusal {
  claim succeeds == (old self).is_pending(ran)
  claim if succeeds { @differs_by(old self, ran, :abandoned) } else { identical(self, old self) }

  @finish(ran, :abandoned)
}

// An id isn't enough to know a trial by, since every tuner counts from 0, even one that was resumed
// from before this trial was started.
fn Tuner.finish(edit self, ran: Trial<C>, status: Status) fails Refusal {
  id = ran.id
  if not (0 <= id < @trials.size and @trials[id].config == ran.config) { fail :unknown_trial(id) }
  if @trials[id].status is not :pending { fail :already_finished(id) }
  if status is :scored(score) and not score.is_finite() { fail :score_not_finite(id) }
  @trials[id].status = status
}

// Returns the trial with the best score, or the earliest of those that tie for it.
pub fn Tuner.best(self) -> Trial<C>? {
  claim (result is none) == @trials.all(each => each.status is not :scored(_))
  claim if result is some(winner) {
    0 <= winner.id < @trials.size
      and identical(winner, @trials[winner.id])
      and every other in @trials { @is_no_worse(winner, other) }
  }

  var best: (Int, F64)? = none
  for id, each in @trials {
    invariant match best {
      none => every other in @trials[..id] { other.status is not :scored(_) }
      some((winner, least)) => 0 <= winner < id
        and @trials[winner].status is :scored(top)
        and least == @goal.loss(top)
        and every other in @trials[..id] { @is_no_worse(@trials[winner], other) }
    }

    :scored(score) = each.status else continue
    loss = @goal.loss(score)
    if best is some((_, least)) and least <= loss { continue }
    best = (id, loss)
  }

  @trials[(try best).0]
}

// The claims above are written in terms of these definitions, which are never compiled.

// The tuner has a pending trial with this one's id and configuration.
pub spec fn Tuner.is_pending(self, ran: Trial<C>) -> Bool {
  0 <= ran.id < @trials.size
    and @trials[ran.id].config == ran.config
    and @trials[ran.id].status is :pending
}

// The trial with this id has the new status, and the settings that were run. Every other trial is
// as it was.
pub spec fn Tuner.differs_by(self, before: Tuner<C>, ran: Trial<C>, status: Status) -> Bool {
  @trials.size == before.trials.size and every at, each in before.trials {
    if at == ran.id {
      identical(@trials[at], Trial { ..each, status }) and each.config == ran.config
    } else {
      identical(@trials[at], each)
    }
  }
}

// The winner has a score. If the other has one too, it's worse, or it's equal and no earlier.
spec fn Tuner.is_no_worse(self, winner: Trial<C>, other: Trial<C>) -> Bool {
  :scored(best) = winner.status else return false
  :scored(score) = other.status else return true
  if score == best {
    winner.id <= other.id
  } else if @goal == :minimize {
    best < score
  } else {
    best > score
  }
}

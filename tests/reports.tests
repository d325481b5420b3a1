// Asking and telling, as a user sees them.

import random
import tuner { Config, Goal, Refusal, Setting, Space, Status, Trial, Tuner, Value }
import ./spaces { Method, expect_valid_training, training }
import ./studies { report }

fn with_pending(count: Int, goal: Goal = :minimize) -> Tuner<Method> {
  var study = Tuner.new(training(), goal), rng = random.new(1)
  for _ in 0..count { _ = study.ask(edit rng) }
  study
}

test "results arrive in any order, and the earliest of the best wins" {
  (goal, winner) = each((Goal.minimize, 1), (Goal.maximize, 2))
  var study = with_pending(6, goal)
  study.tell_failed(study.trials[0])
  expect study.best() is none
  for (id, score) in [(4, 9.0), (3, -2.0), (1, -2.0), (2, 9.0)] {
    study.tell(study.trials[id], score)
  }

  expect study.best()?.id == winner
  expect study.trials[5].status == :pending
}

test "a space with no settings gives empty trials, which are told apart by their ids" {
  var study = Tuner.new(Space<Text>.new([]), :minimize), rng = random.new(0)
  trials = List.filled_by(3, _ => study.ask(edit rng))
  expect trials.map(trial => trial.id) == [0, 1, 2]
  expect trials.all(trial => trial.config.values.is_empty() and trial.config.summary() == "")
  for (id, score) in [(2, 1.0), (0, 2.0), (1, 1.0)] { study.tell(trials[id], score) }
  expect study.best()?.id == 1
}

test "a refused report changes nothing" {
  var study = with_pending(2)
  study.tell(study.trials[0], 1.0)
  before = study.trials
  unknown = each(Int.min_value(), -1, 2, Int.max_value())
  expect study.tell(Trial { ..before[1], id: unknown }, 1.0) fails :unknown_trial(unknown)
  expect study.tell(before[0], 0.5) fails :already_finished(0)
  expect study.tell_failed(before[0]) fails :already_finished(0)
  expect study.abandon(before[0]) fails :already_finished(0)
  not_finite = each(F64.nan(), F64.infinity(), -F64.infinity())
  expect study.tell(before[1], not_finite) fails :score_not_finite(1)
  expect study.trials == before
}

fn with_temps(temps: [Int]) -> Tuner<Method> {
  var study = Tuner.new(Space<Method>.new([Setting.integer("temp", 900, 1300)]), :minimize)
  for temp in temps {
    _ = study.add(Config { values: Map.of_pairs([("temp", Value<Method>.integer(temp))]) })
  }

  study
}

test "a trial is known only if its id and its configuration both match" {
  theirs = with_temps([1000, 1100]).trials
  var study = with_temps([1000, 1250])
  before = study.trials
  expect study.tell(theirs[1], each(0.2, F64.nan())) fails :unknown_trial(1)
  expect study.tell_failed(theirs[1]) fails :unknown_trial(1)
  expect study.abandon(theirs[1]) fails :unknown_trial(1)
  expect study.trials == before

  study.tell(theirs[0], 1.0)
  expect study.tell(theirs[0], 1.0) fails :already_finished(0)
  study.tell(before[1], 3.0)
  expect study.tell(theirs[1], 0.2) fails :unknown_trial(1)
  expect study.best()?.id == 0
}

test "the status in my copy of a trial, and the order of its values, are ignored" {
  var study = with_pending(1)
  values = study.trials[0].config.values.map((name, value) => (name, value)).reversed()
  status = each(Status.pending, Status.scored(F64.nan()), Status.failed, Status.abandoned)
  mine = Trial { id: 0, config: Config { values: Map.of_pairs(values) }, status }
  study.tell(mine, 2.0)
  expect study.trials[0].status == :scored(2.0)
  expect study.tell(mine, 1.0) fails :already_finished(0)
}

test "a refusal says why, and for which trial" {
  expect "{Refusal.unknown_trial(7)}" == "there's no trial 7"
  expect "{Refusal.already_finished(7)}" == "trial 7 has already finished"
  expect "{Refusal.score_not_finite(7)}" == "the score for trial 7 isn't a finite number"
}

type Id = Int where -1 <= it <= 12

// A stranger has the id of one trial, and the configuration of another.
type Copied = own(Id) | stranger(Id, Id)
type Step = ask | ask_three | tell(Copied, F64) | tell_failed(Copied) | abandon(Copied)

fn Copied.trial(self, trials: [Trial<Method>]) -> Trial<Method> {
  (id, source) = match self {
    :own(id) => (id, id)
    :stranger(id, source) => (id, source)
  }

  Trial { id, config: trials.get(source)?.config else Config { values: Map() }, status: :pending }
}

fn refusal(edit study: Tuner<Method>, ran: Trial<Method>, status: Status) -> Refusal? {
  report(edit study, ran, status) catch e { return e }
  none
}

test "the history agrees with a plain list" (steps: List<Step>, seed: u8, goal: Goal) {
  var study = Tuner.new(training(), goal), rng = random.new(seed), model = List<Trial<Method>>()
  for step in steps {
    (copied, status) = match step {
      :tell(copied, score) => (copied, Status.scored(score))
      :tell_failed(copied) => (copied, Status.failed)
      :abandon(copied) => (copied, Status.abandoned)
      :ask | :ask_three => {
        for _ in 0..(if step is :ask { 1 } else { 3 }) {
          trial = study.ask(edit rng)
          expect_valid_training(trial.config)
          expect trial.id == model.size and trial.status == :pending
          model.push(trial)
        }

        continue
      }
    }

    ran = copied.trial(model)
    id = ran.id
    known = model.first_where(trial => trial.id == id and trial.config == ran.config)
    expected: Refusal? = match (known?.status, status) {
      (none, _) => :unknown_trial(id)
      (some(:pending), :scored(score)) if not score.is_finite() => :score_not_finite(id)
      (some(:pending), _) => none
      else => :already_finished(id)
    }

    expect refusal(edit study, ran, status) == expected
    if expected is none { model[id].status = status }
    expect study.trials == model
  }

  scores = model.filter_map(trial => if trial.status is :scored(score) { score } else { none })
  winning = if goal == :minimize { scores.min() } else { scores.max() }
  winner = model.first_where(trial => trial.status is :scored(score) and score == winning)
  expect study.best()?.id == winner?.id
}

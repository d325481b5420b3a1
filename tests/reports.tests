// Asking and telling, as a user sees them.

import random
import tuner { Config, Goal, Refusal, Setting, Space, Status, Trial, Tuner, Value }
import ./spaces { Choice, expect_valid_training, training }

fn with_pending(count: Int, goal: Goal = :minimize) -> Tuner<Choice> {
  var study = Tuner.new(training(), goal), rng = random.new(1)
  for _ in 0..count { _ = study.ask(edit rng) }
  study
}

test "results arrive in any order, and the earliest of the best wins" {
  (goal, winner) = each((Goal.minimize, 1), (Goal.maximize, 2))
  var study = with_pending(6, goal)
  study.tell_failed(0)
  expect study.best() is none
  for (id, score) in [(4, 9.0), (3, -2.0), (1, -2.0), (2, 9.0)] { study.tell(id, score) }
  expect study.best()?.id == winner
  expect study.trials[5].status == :pending
}

test "a refused report changes nothing" {
  var study = with_pending(2)
  study.tell(0, 1.0)
  before = study.trials
  unknown = each(Int.min_value(), -1, 2, Int.max_value())
  expect study.tell(unknown, 1.0) fails :unknown_trial(unknown)
  expect study.tell(0, 0.5) fails :already_finished(0)
  expect study.tell_failed(0) fails :already_finished(0)
  expect study.abandon(0) fails :already_finished(0)
  expect study.tell(1, each(F64.nan(), F64.infinity(), -F64.infinity())) fails :score_not_finite(1)
  expect study.trials == before
}

fn with_temps(temps: [Int]) -> Tuner<Choice> {
  var study = Tuner.new(Space<Choice>.new([Setting.integer("temp", 900, 1300)]), :minimize)
  for temp in temps {
    _ = study.add(Config { values: Map.of_pairs([("temp", Value<Choice>.integer(temp))]) })
  }

  study
}

test "a trial is known only if its id and its configuration both match" {
  theirs = with_temps([1000, 1100]).trials
  var study = with_temps([1000, 1250])
  before = study.trials
  expect study.tell(theirs[1].id, each(0.2, F64.nan())) fails :unknown_trial(1)
  expect study.tell_failed(theirs[1].id) fails :unknown_trial(1)
  expect study.abandon(theirs[1].id) fails :unknown_trial(1)
  expect study.trials == before

  study.tell(theirs[0].id, 1.0)
  expect study.tell(theirs[0].id, 1.0) fails :already_finished(0)
  study.tell(before[1].id, 3.0)
  expect study.tell(theirs[1].id, 0.2) fails :unknown_trial(1)
  expect study.best()?.id == 0
}

test "a refusal says why, and for which trial" {
  expect "{Refusal.unknown_trial(7)}" == "there's no trial 7"
  expect "{Refusal.already_finished(7)}" == "trial 7 has already finished"
  expect "{Refusal.score_not_finite(7)}" == "the score for trial 7 isn't a finite number"
}

type Id = Int where -1 <= it <= 12
type Step = ask | ask_three | tell(Id, F64) | tell_failed(Id) | abandon(Id)

fn report(edit study: Tuner<Choice>, id: Int, status: Status) -> Refusal? {
  {
    match status {
      :scored(score) => study.tell(id, score)
      :failed => study.tell_failed(id)
      :abandoned => study.abandon(id)
      :pending => panic("a trial isn't reported as pending")
    }
  } catch e {
    return e
  }

  none
}

test "the history agrees with a plain list" (steps: List<Step>, seed: u8, goal: Goal) {
  var study = Tuner.new(training(), goal), rng = random.new(seed), model = List<Trial<Choice>>()
  for step in steps {
    (id, status) = match step {
      :tell(id, score) => (id, Status.scored(score))
      :tell_failed(id) => (id, Status.failed)
      :abandon(id) => (id, Status.abandoned)
      :ask | :ask_three => {
        for _ in 0..(if step is :ask { 1 } else { 3 }) {
          trial = study.ask(edit rng)
          expect_valid_training(trial.config)
          expect trial.id == model.size and trial.status == :pending
          model.push(trial)
        }

        continue
      }
    }

    expected: Refusal? = match (model.get(id)?.status, status) {
      (none, _) => :unknown_trial(id)
      (some(:pending), :scored(score)) if not score.is_finite() => :score_not_finite(id)
      (some(:pending), _) => none
      else => :already_finished(id)
    }

    expect report(edit study, id, status) == expected
    if expected is none { model[id].status = status }
    expect study.trials == model
  }

  scores = model.filter_map(trial => if trial.status is :scored(score) { score } else { none })
  winning = if goal == :minimize { scores.min() } else { scores.max() }
  winner = model.first_where(trial => trial.status is :scored(score) and score == winning)
  expect study.best()?.id == winner?.id
}

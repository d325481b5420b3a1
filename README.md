# tuner

A Stet package that suggests which settings to try next when each experiment is slow or costly. You
describe the settings, ask for trials, and tell it their scores, in any order and with any number
still running. It uses tree-structured Parzen estimators, which favor settings that resemble your
better results. It can't guarantee to find the optimum.

Add it with `stet add PATH_TO_THIS_FOLDER lab/tuner`, and then:

```stet
import random
import lab/tuner { Condition, Config, Setting, Space, Tuner }

type Optimizer = sgd | adam  // Your own type. If several settings are categorical, one type covers them all.

// Stands in for your experiment.
fn train(config: Config<Optimizer>) -> F64 {
  loss = (config.real("rate").log10() + 2.0).powi(2) + 1.0 / F64(config.integer("layers"))
  match config.category("optimizer") {
    :sgd => loss + (config.real("momentum") - 0.9).abs()
    :adam => loss + 0.5
  }
}

fn main() {
  space = Space<Optimizer>.new([
    Setting.category("optimizer", [:sgd, :adam]),
    Setting.real("rate", 1e-5, 1.0, :log),
    Setting.integer("layers", 1, 8),
    Setting.real("momentum", 0.0, 0.99, when: [Condition.one_of("optimizer", [:sgd])]),
  ])

  var study = Tuner.new(space, :minimize), rng = random.new(42)
  for _ in 0..60 {
    trial = study.ask(edit rng)
    study.tell(trial, train(trial.config))
  }

  if study.best() is some(best) { Console.print(best.config.summary()) }
}
```

demo/main.stet refines a ceramic recipe with four trials running at once, some of which fail.

## Limits on several settings together

A limit keeps a weighted sum of integer or real settings to a maximum, always or under conditions. No
suggestion breaks one, and `add` refuses a configuration that does.

```stet
import random
import lab/tuner { Condition, Limit, Setting, Space, Tuner }

type Atmosphere = air | argon

fn main() {
  settings: List<Setting<Atmosphere>> = [
    Setting.real("clay", 0.0, 100.0),
    Setting.real("silica", 0.0, 100.0),
    Setting.category("atmosphere", [:air, :argon]),
    Setting.real("celsius", 900.0, 1500.0),
  ]

  space = Space.with_limits(settings, [
    Limit.at_most("batch", [("clay", 1.0), ("silica", 1.0)], 100.0),
    Limit.at_most("cost", [("clay", 2.0), ("silica", 0.5)], 120.0),
    Limit.at_most("kiln", [("celsius", 1.0)], 1200.0, when: [Condition.one_of("atmosphere", [:air])]),
  ])

  var study = Tuner.new(space, :minimize), rng = random.new(42)
  for _ in 0..60 {
    trial = study.ask(edit rng)
    (clay, silica) = (trial.config.real("clay"), trial.config.real("silica"))
    feldspar = max(100.0 - clay - silica, 0.0)  // The remainder.

    // Stands in for your experiment.
    flaws = (clay - 30.0).abs() + (feldspar - 25.0).abs()
    study.tell(trial, flaws + (trial.config.real("celsius") - 1280.0).abs() / 10.0)
  }

  if study.best() is some(best) { Console.print(best.config.summary()) }
}
```

**For shares that add up to exactly 100,** leave one out as the remainder, like the feldspar here, and
limit the others to 100. A total may pass its maximum by a trillionth of it, which forgives rounding, so
the remainder can come out a hair under 0.

An inactive setting counts as 0. A limited setting can't reach below 0 or be named by a condition, and a
limit has to have room for the low ends of all its settings. NOTES.md lists the seven reasons for a refusal.

## Steps

An integer setting can go up in steps. Its values are the low end, the low end plus one step, and so on,
as far as they stay in its range. You read and write them as they are, such as 1275, and `add` refuses one
that's between two steps.

```stet
import random
import lab/tuner { Setting, Space, Tuner }

fn main() {
  space = Space<Text>.new([
    Setting.integer("celsius", 900, 1500, step: 25),
    Setting.integer("minutes", 10, 110, step: 30),  // That's 10, 40, 70 or 100.
    Setting.integer("binder", 5, 50, step: 5),  // In tenths of a gram.
  ])

  var study = Tuner.new(space, :minimize), rng = random.new(42)
  for _ in 0..60 {
    trial = study.ask(edit rng)
    (celsius, minutes) = (trial.config.integer("celsius"), trial.config.integer("minutes"))
    grams = F64(trial.config.integer("binder")) / 10.0

    // Stands in for your experiment.
    flaws = (F64(celsius - 1275) / 250.0).powi(2) + (F64(minutes - 70) / 100.0).powi(2)
    study.tell(trial, flaws + ((grams - 2.5) / 4.0).powi(2))
  }

  if study.best() is some(best) { Console.print(best.config.summary()) }
}
```

A step is a whole number, and real settings have none. **For a step such as half a gram, count in smaller
units,** like the binder here. The values are the same on a `:log` scale, which favors the lower ones. A
condition on a setting with a step has to include at least one of its values.

## Types of category

A category can be, or hold, numbers, texts, records, variants, lists, arrays, a `Set` or a `Map`, so a firing
curve can be a `List<F64>`. Your release proves the package's claims again for your type, and we know of
three kinds for which it can't. A program with one of these builds and runs, but isn't released:

- a type that holds itself and also a float, a `Set`, a `Map` or a `Deque`, such as
  `type Ramp = hold(F64) | both(Ramp, Ramp)`
- one that holds a `SortedMap` or a `SortedSet`
- one that holds a function

For those, keep the values in a list of your own, and use their positions or names as the categories, as in
`Setting.category("ramp", [0, 1, 2])`. Then look up `ramps[trial.config.category("ramp")]`.

## Calls

| Call | What it does |
|-|-|
| `Setting.integer`, `Setting.real` | A range that includes both ends, on a `:linear` or a `:log` scale. |
| `step: 25` | Makes a `Setting.integer` go up in steps from its low end, so it may miss the high end. A step under 1 is refused as `:bad_step`. |
| `Setting.category` | One of a list of your own values. With no such setting, use `Space<Text>`. |
| `when: [Condition.one_of(…), Condition.between(…)]` | Makes a setting active only while all of these hold. Each names an earlier categorical or integer setting, which has to be active itself. For "or", list several categories in one `one_of`. |
| `Space.new(settings)` | Checks the description, and fails with the first setting that's at fault. One whose conditions clash, with each other or with those of the settings that it depends on, is refused as `:never_active`. |
| `Limit.at_most(name, weights, maximum)` | A limit on the sum of weight times value. It takes `when:` too, whose conditions may name any categorical or integer setting that no limit lists. |
| `Space.with_limits(settings, limits)` | Checks the settings as `Space.new` does, failing with a `BadSetting`. It then fails with a `BadLimit` for the first limit that's at fault. Each has a `name` and a `flaw`. |
| `Tuner.new(space, goal, options)` | The goal is `:minimize` or `:maximize`. `Options` has `opening_trials` (10) and `candidates` (24). |
| `ask(edit rng)` | Starts a pending trial, and returns its `id` and `config`. |
| `tell(trial, score)` | Reports a score. NaN and infinity are refused, and the trial stays pending. |
| `tell_failed(trial)` | Reports that the settings gave no score, so that ones like them are avoided, even before any score. |
| `abandon(trial)` | Drops a trial that was lost for some other reason. It no longer affects suggestions. |
| `add(config)` | Starts a pending trial with a configuration of your own, if it's valid. Otherwise it fails with a `BadConfig`, which has a `name` and a `fault` of `:setting` or, if the settings are right, `:limit`. |
| `best()`, `trials` | The trial with the best score, and the whole history. |
| `config.integer(name)`, `real`, `category`, `has` | Read a value. The first three fail if it's absent or of another kind. |

The package saves nothing. `trials` is plain data, so save it as you like, along with the random
generator. To resume, `add` each trial to a new tuner in order, and report it again, as
tests/resume.tests does. Save after each `ask` and before its experiment starts. Otherwise a resumed
tuner won't know that trial, and you'll have to `add` its configuration to report its result.

A report takes the trial that you ran. It's known only if the tuner has a trial with that id and an equal
configuration, wherever your copy came from. The status in your copy is ignored.

## How it chooses

- **Integers.** Each value covers a stretch of its scale that's one step wide, and starts half a step below
  it. A log scale can't reach 0, so there each starts half the low end below its value, if that's less.
- **Opening.** `opening_trials` is how many scores it takes before their values steer the search. Failed
  trials don't count toward it, but they're avoided from the start. The opening's suggestions are random,
  weighted by the fourth power of the share of nearby finished trials that have a score, with the prior
  counting as one of those. With no failures, that share is 1 everywhere, and the branch is settled
  first. Each setting that a condition names is drawn `candidates` times by itself. Of the values that the
  fewest pending trials have, one is picked at random, with the penalty below on that one axis. Every
  candidate then has those values. So on a linear scale with no limits and no failures, the opening
  favors no value, except that it doesn't repeat a configuration to keep that up.
- **Better and worse.** The best tenth of the scores (rounded up, and at most 25) make one density,
  weighted by rank. The rest make another, with the failed and the pending trials. Candidates are
  drawn from the first, and compared by the ratio of the two. Both include a uniform prior.
- **Equal scores.** A score is only among the better ones if it beats at least half of the finished
  trials, counting the failed ones as worst, or if it's the only score. When none does, most trials tie
  for the best, and the study is on a plateau. Suggestions are then random again, weighted by the fourth
  power of the share of nearby trials that tie for the best, with the prior counting as one of those.
- **Branches.** In a space with conditions, each suggestion after the opening has one chance in three of
  going to a random branch. The settings that a setting's or a limit's conditions name are then drawn
  once, whatever the results so far, and every candidate has those values. The other settings are chosen
  as usual. So a branch with anything left to try gets, on average, at least a third of the trials that
  random search would give it. That's also the rule's limit. A branch that random search seldom reaches,
  or that needs many trials before it looks good, can still be missed. One that always fails still gets
  its share. Each combination of those settings' values is a branch, so a group such as "argon with any
  binder" has no share of its own. When a branch is used up, the setting that's listed first usually keeps
  the turn.
- **Bandwidths.** With a range scaled to 1, and n of a group's trials having the setting, the bandwidth
  is their standard deviation times n^-0.2. It's at least s × 0.5 / (n + 1), s × 0.01, and half an
  integer's step, where s is the setting's squeeze on the candidate's branch, which is 1 without limits.
  A kernel over k categories is uniform with probability k / (k + n).
- **Limits.** A candidate's branch is drawn first and never changed, so tight limits don't starve one.
  - On each branch, a limited setting's range is cut to what it can reach with the others at their low
    ends. That's the range that's scaled to 1.
  - A candidate is drawn and judged with every trial laid along its own branch's ranges, so a result at
    1150 counts at 1150 whichever branch it came from. A value beyond such a range counts as its top end if
    the trial is one to resemble, and otherwise as if the setting were inactive.
  - A draw that still breaks a limit is shrunk toward the low ends until it fits, which puts it right
    against the limit. That's how the search reaches a best result there.
  - Those of its limited settings that were drawn from anywhere, as all are in the opening, are then drawn
    again ten times each, in random order, within the room that the others leave. That comes close to an
    even spread, on each setting's scale, over all that's allowed.
  - If a limit's settings, each halfway along its range, would fill its room more than twice over, those
    on a linear scale have a squeeze of 2 over that multiple. A setting's fullest limit counts.
  - Last, the limits are checked exactly. Should rounding have broken one, the limited settings go to
    their low ends, which always fit.
- **Pending trials.** A candidate is also penalized for being near one, within a radius of
  0.1 / sqrt(scores + 1). In the opening and on a plateau, distances wrap around from one end of a range
  to the other, so the ends are as crowded as the middle. With `candidates: 1` there's nothing to compare,
  so it only avoids exact repeats, and not settings near a pending or a failed trial.
- **Repeats.** Abandoned trials don't count as tried. For as long as every candidate has been tried:
  1. If a branch was picked, 100 more are drawn from anywhere on it.
  2. It goes through that branch's configurations in order for an untried one, with any real at its low end.
  3. 100 more are drawn from anywhere. Of the new ones, those that meet the same conditions as that branch
     come first, or else those that do so furthest down the list of settings. So when argon with wax is
     used up, its turn usually stays in argon, if the atmosphere is listed first.
  4. If the space has no real setting, it goes through all of its configurations in order, skipping whole
     runs that break a limit. Failing that, it repeats one.

A suggestion takes time in proportion to trials × settings × candidates. With 30 settings, that was
about 1 ms at 100 trials, and 100 ms at 10,000. `Space.new` compares each pair of a setting's
categories, which took 0.1 s for 10,000 of them, and 11 s for 100,000. It also follows each setting's
conditions back, which took 0.7 s for settings nested 1,000 deep. Limits add time in proportion to
their combined length × (trials + candidates). With 1,000 settings in 100 limits of 100 or more each, a
suggestion took 0.1 s. Where the limits leave candidates on different branches different room, the history
is laid out once for each. With 15 optional settings in one limit, a suggestion took 5 ms at 100 trials, and
0.5 s and 500 MB at 10,000.

## What's proved

- No call panics or loops forever, unless memory runs out, as it can with a huge `candidates`.
- `Space.new` accepts exactly the descriptions that NOTES.md allows, keeps them as you wrote them, and
  otherwise names the first setting at fault. So a space's ranges are non-empty, finite, and positive on
  a log scale, and its steps are at least 1. Each setting's conditions can be met by some values of the
  settings that it depends on.
- `Space.with_limits` refuses a setting just when `Space.new` would. Otherwise it accepts exactly the
  limits that NOTES.md allows, keeps them as you wrote them, or names the first one at fault.
- Every suggestion, and every trial in the history, has exactly the active settings, each within its
  range and on one of its steps, and breaks no limit. A total is added up in floating point, and may pass
  its maximum by a trillionth of it, even for integers: that's 10 over a maximum of 10^13.
- `add` accepts every such configuration, and no other. It blames a limit just when the settings are
  right, and then names the first broken one.
- Reading a value gives the one that's held, and fails only if it's absent or of another kind.
- In a space with no real setting, `ask` only repeats a configuration once every one that keeps the limits
  has a pending, scored or failed trial. Any real setting ends this guarantee, even one with a single value.
- A tuner keeps the space, goal and options that it was given.
- The same space, goal, options, history and random generator give the same suggestion. `ask` reads
  no clock and no other source of chance.
- A report is accepted exactly when the tuner has a pending trial with its id and an equal configuration,
  and the score, if it gives one, is finite. It then sets that trial's status and nothing else. A refused
  report changes nothing. `ask` and `add` return a pending trial that you can report.
- Two reports with different ids leave the same tuner in either order.
- No trial is ever removed, no configuration changes, and a finished trial keeps its result.
- `best` returns the trial with the best score, the earliest in a tie, and none only if there's no score.
- If the scores all differ, a tenth of them (rounded up, and at most 25) count as the better ones. With
  ties it's from one to that many, except on a plateau. Only that count is proved. Which trials are
  picked, what's done with them and when ties make a plateau are only tested.

The proofs don't cover every type of category. Each is checked for one or more of those that this project
uses: Int, Text, the demo's variant, a variant that holds a float, and one that holds lists, arrays, sets
and maps. The two rules that compare calls, on the same suggestion and on the order of reports, are checked
for Text. The proofs assume the claims of Stet's own libraries.

`candidates` has to be at least 1. Making an `Options` with 0 panics, in your own code.

## What's only tested

- **How it chooses.** tests/model.tests compares suggestions with a plain version of that section.
  Other tests cover the scales, drawing from a density, avoiding failures, searching a plateau,
  returning to a branch after poor results, and keeping away from pending trials.
- **That it's fair to branches and values.** tests/across.tests checks that results carry over between
  branches with different limits, tests/shares.tests that each branch gets its share down to its last
  configuration, and tests/batches.tests that the opening favors no value. tests/kiln.tests and
  slow/last_steps.stet, which you build and run yourself, measure those in whole studies. The walk
  through one branch isn't proved, and tests/repeats.tests compares it with a list of every
  configuration.
- **That it beats random search.** test/benchmarks.stet runs nine problems for 100 trials, from 400 seeds
  each. The median run, and the unlucky runs that only 1 in 10 and 1 in 50 are worse than, each have to
  beat random search's and stay under a limit. Rarer runs and other problems may do worse. To see the
  table, build that file and run it.
- **How well it searches within limits.** The proofs would allow every suggestion to sit at the low ends.
  tests/spread.tests compares the opening with an even spread, and test/mixtures.stet checks the median
  result on eight mixtures of up to 30 settings, with the best inside the limit, on it and past it.
  test/large.stet times finding the last untried configuration.
- **How well it searches in steps.** tests/steps.tests checks the opening on both scales, that the search
  closes in on the best steps, and that against a limit it treats steps just as it would their counts.
- **That the arithmetic makes sense.** The prover can't follow `ln` or `exp`. A NaN would give the low end
  of a range, and unusable weights a random draw, so the suggestion would be valid but poor. Tests on
  generated and extreme inputs find neither.
- **That a setting can be active just if some whole configuration has it.** The proof only gives values
  to the settings that it depends on. Tests compare `Space.new` with a list of every configuration, for
  random small spaces, and check that accepted limits leave each setting one.
- Which reason a refusal gives, which setting `add` or `Space.with_limits` names, the default options,
  `summary`, resuming from a saved history, and that a study with no conditions, limits or pending trials
  gets the suggestions that it always has.

Seeds repeat exactly with one release of Stet, but another may round the last digits of its math
differently, and so suggest something else. With conditions, limits or pending trials, a seed's suggestions
may also change from one version of the package to the next.

Values are drawn with a float's precision. So in a range of over 2^53 integers some are never drawn, and a
log range whose ends agree to about 15 digits gives only a few values. Only exactly equal scores make a
plateau, so noise on one is taken for a signal.

# tuner

This Stet package suggests which settings to try next when each experiment is slow or costly, as when
you train a model or refine a recipe in a lab. You describe the settings, ask for trials, and tell it their
scores. Scores can arrive in any order, and any number of trials can be running at once. It favors settings
that resemble your better results, by a method called tree-structured Parzen estimators.

This page first shows how to run a study. It then says [what's proved](#whats-proved),
[what's only tested](#whats-only-tested) and what the [known limits](#known-limits) are. The arithmetic of
[how it chooses](#how-it-chooses) comes last, and you don't need it to use the package.

## Your first study

Make a project, and add this package to it:

```sh
stet new my_study tool empty
cd my_study
stet add PATH_TO_THIS_FOLDER lab/tuner
```

Put this in src/main.stet, and run it with `stet run`:

```stet
import random
import lab/tuner { Condition, Config, Setting, Space, Tuner }

type Optimizer = sgd | adam  // Your own type. If several settings are categorical, one type covers them all.

// Stands in for your experiment.
fn train(config: Config<Optimizer>) -> F64 {
  loss = (config.real("rate").log10() + 2.0).powi(2) + 1.0 / F64(config.integer("layers"))
  match config.category("optimizer") {
    :sgd => loss + (config.real("momentum") - 0.9).abs()
    :adam => loss + 0.5
  }
}

fn main() {
  space = Space<Optimizer>.new([
    Setting.category("optimizer", [:sgd, :adam]),
    Setting.real("rate", 1e-5, 1.0, :log),
    Setting.integer("layers", 1, 8),
    Setting.real("momentum", 0.0, 0.99, when: [Condition.one_of("optimizer", [:sgd])]),
  ])

  var study = Tuner.new(space, :minimize), rng = random.new(42)
  for _ in 0..60 {
    trial = study.ask(edit rng)
    study.tell(trial, train(trial.config))
  }

  if study.best() is some(best) { Console.print(best.config.summary()) }
}
```

It prints the best of its 60 trials, which is close to the ideal rate of 0.01 and momentum of 0.9:

```text
optimizer=sgd rate=0.009772735207408961 layers=7 momentum=0.8969249064059441
```

A *space* lists the settings. Here `momentum` has a condition, so it's only *active* with one optimizer, and
is otherwise left out. Each `ask` starts a *trial*, whose *configuration* has a value for every active setting.
The trial is *pending* until you report it, in one of three ways:

- Call `tell` with its score.
- Call `tell_failed` if its settings gave no score, as when training diverges. Settings like them are then avoided.
- Call `abandon` if it was lost for some other reason, such as a power cut.

Suggestions are random until ten trials have a score, which is called the *opening*. After that, your results
steer them. A *branch* is one combination of values for the settings that conditions name, so this space has
one for each optimizer. Some trials go to a random branch, so that a few poor results can't write one off.

To run several experiments at once, ask several times before you report. demo/main.stet does that, to refine
a ceramic recipe in four kilns.

## Limits on several settings together

A limit keeps a weighted sum of integer or real settings to a maximum, always or under conditions. No
suggestion breaks one, and `add` refuses a configuration that does.

```stet
import random
import lab/tuner { Condition, Limit, Setting, Space, Tuner }

type Atmosphere = air | argon

fn main() {
  settings: List<Setting<Atmosphere>> = [
    Setting.real("clay", 0.0, 100.0),
    Setting.real("silica", 0.0, 100.0),
    Setting.category("atmosphere", [:air, :argon]),
    Setting.real("celsius", 900.0, 1500.0),
  ]

  space = Space.with_limits(settings, [
    Limit.at_most("batch", [("clay", 1.0), ("silica", 1.0)], 100.0),
    Limit.at_most("cost", [("clay", 2.0), ("silica", 0.5)], 120.0),
    Limit.at_most("kiln", [("celsius", 1.0)], 1200.0, when: [Condition.one_of("atmosphere", [:air])]),
  ])

  var study = Tuner.new(space, :minimize), rng = random.new(42)
  for _ in 0..60 {
    trial = study.ask(edit rng)
    (clay, silica) = (trial.config.real("clay"), trial.config.real("silica"))
    feldspar = max(100.0 - clay - silica, 0.0)  // The remainder.

    // Stands in for your experiment.
    flaws = (clay - 30.0).abs() + (feldspar - 25.0).abs()
    study.tell(trial, flaws + (trial.config.real("celsius") - 1280.0).abs() / 10.0)
  }

  if study.best() is some(best) { Console.print(best.config.summary()) }
}
```

**For shares that add up to exactly 100,** leave one out as the remainder, like the feldspar here, and
limit the others to 100. The `max` is there since rounding can leave the remainder a hair under 0.

An inactive setting counts as 0. A limited setting can't reach below 0 or be named by a condition, and a
limit has to have room for the low ends of all its settings. NOTES.md lists the seven reasons for a refusal.

## Steps

An integer setting can go up in steps. Its values are the low end, the low end plus one step, and so on,
as far as they stay in its range. You read and write them as they are, such as 1275, and `add` refuses one
that's between two steps.

```stet
import random
import lab/tuner { Setting, Space, Tuner }

fn main() {
  space = Space<Text>.new([
    Setting.integer("celsius", 900, 1500, step: 25),
    Setting.integer("minutes", 10, 110, step: 30),  // That's 10, 40, 70 or 100.
    Setting.integer("binder", 5, 50, step: 5),  // In tenths of a gram.
  ])

  var study = Tuner.new(space, :minimize), rng = random.new(42)
  for _ in 0..60 {
    trial = study.ask(edit rng)
    (celsius, minutes) = (trial.config.integer("celsius"), trial.config.integer("minutes"))
    grams = F64(trial.config.integer("binder")) / 10.0

    // Stands in for your experiment.
    flaws = (F64(celsius - 1275) / 250.0).powi(2) + (F64(minutes - 70) / 100.0).powi(2)
    study.tell(trial, flaws + ((grams - 2.5) / 4.0).powi(2))
  }

  if study.best() is some(best) { Console.print(best.config.summary()) }
}
```

A step is a whole number, which is 1 unless you give another, and real settings have none. **For a step such
as half a gram, count in smaller units,** like the binder here. The values are the same on a `:log` scale, which
favors the lower ones. A condition on a setting with a step has to include at least one of its values.

## Saving and resuming

The package saves nothing. `trials` is plain data, so save it as you like, along with the random
generator. To resume, `add` each trial to a new tuner in order, and report it again, as
tests/resume.tests does. Save after each `ask` and before its experiment starts. Otherwise a resumed
tuner won't know that trial, and you'll have to `add` its configuration to report its result.

## Calls

| Call | What it does |
|-|-|
| `Setting.integer`, `Setting.real` | These describe a range that includes both ends, on a `:linear` or a `:log` scale. |
| `step: 25` | This makes a `Setting.integer` go up in steps from its low end, so it may miss the high end. A step under 1 is refused as `:bad_step`. |
| `Setting.category` | This describes a choice among your own values. They can be, or hold, numbers, texts, records, variants, lists, arrays, a `Set` or a `Map`. With no such setting, use `Space<Text>`. |
| `when: [Condition.one_of(…), Condition.between(…)]` | This makes a setting active only while all of these hold. Each names an earlier categorical or integer setting, which has to be active itself. For "or", list several categories in one `one_of`. |
| `Space.new(settings)` | This checks the description, and fails with the first setting that's at fault. One whose conditions clash, with each other or with those of the settings that it depends on, is refused as `:never_active`. |
| `Limit.at_most(name, weights, maximum)` | This limits the sum of weight times value. It takes `when:` too, whose conditions may name any categorical or integer setting that no limit lists. |
| `Space.with_limits(settings, limits)` | This checks the settings as `Space.new` does, failing with a `BadSetting`. It then fails with a `BadLimit` for the first limit that's at fault. Each has a `name` and a `flaw`. |
| `Tuner.new(space, goal, options)` | The goal is `:minimize` or `:maximize`. In `Options`, `opening_trials` (10) is how many scores end the opening, and `candidates` (24) is how many configurations are compared for each suggestion. |
| `ask(edit rng)` | This starts a pending trial, and returns its `id` and `config`. |
| `tell(trial, score)` | This reports a score. NaN and infinity are refused, and the trial stays pending. |
| `tell_failed(trial)` | This reports that the settings gave no score, so that ones like them are avoided, even before any score. |
| `abandon(trial)` | This drops a trial that was lost for some other reason. It no longer affects suggestions. |
| `add(config)` | This starts a pending trial with a configuration of your own, if it's valid. Otherwise it fails with a `BadConfig`, which has a `name` and a `fault` of `:setting` or, if the settings are right, `:limit`. |
| `best()`, `trials` | These give the trial with the best score, and the whole history. |
| `config.integer(name)`, `real`, `category`, `has` | These read a value. The first three fail if it's absent or of another kind. |

A report takes the trial that you ran. It's known only if the tuner has a trial with that id and an equal
configuration, wherever your copy came from. The status in your copy is ignored.

## What's proved

Stet's prover checks that these hold for every input.

- No call panics or loops forever, unless memory runs out, as it can with a huge `candidates`. That
  option has to be at least 1, and making an `Options` with 0 panics in your own code.
- `Space.new` accepts exactly the descriptions that NOTES.md allows, keeps them as you wrote them, and
  otherwise names the first setting at fault. So a space's ranges are non-empty, finite, and positive on
  a log scale, and its steps are at least 1. Each setting's conditions can be met by some values of the
  settings that it depends on.
- `Space.with_limits` refuses a setting just when `Space.new` would. Otherwise it accepts exactly the
  limits that NOTES.md allows, keeps them as you wrote them, or names the first one at fault.
- Every suggestion, and every trial in the history, has exactly the active settings, each within its
  range and on one of its steps, and breaks no limit. A total is added up in floating point, and may pass
  its maximum by a trillionth of it.
- `add` accepts every such configuration, and no other. It blames a limit just when the settings are
  right, and then names the first broken one.
- Reading a value gives the one that's held, and fails only if it's absent or of another kind.
- In a space with no real setting, `ask` only repeats a configuration once every one that keeps the limits
  has a pending, scored or failed trial. Any real setting ends this guarantee, even one with a single value.
- A tuner keeps the space, goal and options that it was given.
- The same space, goal, options, history and random generator give the same suggestion. `ask` reads
  no clock and no other source of chance.
- A report is accepted exactly when the tuner has a pending trial with its id and an equal configuration,
  and the score, if it gives one, is finite. It then sets that trial's status and nothing else. A refused
  report changes nothing. `ask` and `add` return a pending trial that you can report.
- Two reports with different ids leave the same tuner in either order.
- No trial is ever removed, no configuration changes, and a finished trial keeps its result.
- `best` returns the trial with the best score, the earliest in a tie, and none only if there's no score.
- After the opening, if the scores all differ, a tenth of them (rounded up, and at most 25) count as the
  better ones. With ties it's from one to that many, except on a *plateau*, where most trials tie for the best
  score. Only that count is proved. Which trials are picked, what's done with them and when ties make a
  plateau are only tested.

The proofs don't cover every type of category. Each is checked for one or more of those that this project
uses: Int, Text, the demo's variant, a variant that holds a float, and one that holds lists, arrays, sets
and maps. The two rules that compare calls, on the same suggestion and on the order of reports, are checked
for Text. The proofs assume the claims of Stet's own libraries.

## What's only tested

The proofs say that suggestions are valid, and not that they're good. These things are checked by tests.

- **It follows the rules in "How it chooses".** tests/model.tests compares suggestions with a plain version of
  that section. Other tests cover the scales, drawing from a density, avoiding failures, searching a plateau
  and keeping away from pending trials.
- **It beats random search.** test/benchmarks.stet runs nine problems for 100 trials, from 400 seeds
  each. The median run, and the unlucky runs that only 1 in 10 and 1 in 50 are worse than, each have to
  beat random search's and stay under a limit. To see the table, build that file and run it.
- **It's fair to branches.** tests/shares.tests checks that each branch gets its share down to its last
  configuration, and slow/last_steps.stet, which you build and run yourself, measures that in long studies.
  tests/across.tests checks that results carry over between branches with different limits, and
  tests/branches.tests that studies end on the best one. tests/repeats.tests compares the walk through one
  branch with a list of every configuration.
- **The opening is even.** tests/opening.tests checks that it favors no value on a linear scale, and the lower
  ones on a log scale. tests/opening_in_limits.tests compares it with an even spread over what limits allow.
- **It searches well within limits.** The proofs would allow every suggestion to sit at the low ends.
  test/mixtures.stet checks the median result on eight mixtures of up to 30 settings, with the best inside
  the limit, on it and past it. test/large.stet times finding the last untried configuration.
- **It searches well in steps.** tests/steps.tests checks that the search closes in on the best steps, and
  that against a limit it treats steps just as it would their counts.
- **The arithmetic makes sense.** The prover can't follow `ln` or `exp`. A NaN would give the low end
  of a range, and unusable weights a random draw, so the suggestion would be valid but poor. Tests on
  generated and extreme inputs find neither.
- **A setting can be active just if some whole configuration has it.** The proof only gives values
  to the settings that it depends on. Tests compare `Space.new` with a list of every configuration, for
  random small spaces, and check that accepted limits leave each setting one.
- **The details are as described.** Tests cover which reason a refusal gives, which setting `add` or
  `Space.with_limits` names, the default options, `summary` and resuming from a saved history.
  tests/seeds.tests checks that a seed gives the suggestions that it did in earlier versions.

## Known limits

Finding the optimum is never guaranteed, and an unlucky study, or a problem unlike those that are tested, can
do worse than random search. The counts below come from simulated studies.

### Where the search does poorly

- **Categories whose best values differ can hide the better one.** Take a kiln that does best at 1000 degrees
  in air, and better still at 1400 in argon. Good results in air draw argon's trials toward 1000 too. After 100
  trials, 218 of 1,000 studies had missed that argon is better, against about 30 at random. If you expect such
  a difference, run a study for each category.
- **Chance failures spoil the search of a plateau, if you report them as failed.** Where most trials score
  the same and one in five failed by chance, 135 of 1,000 studies missed a small better region, against 27 at
  random. `abandon` is meant for those, so keep `tell_failed` for failures that the settings caused.
- **Noise on a plateau is taken for a signal,** since only exactly equal scores make one. Round your scores to
  the precision that you trust.
- **A small additive can get stuck when it shares a limit with many large settings.** With a dopant from 0 to 1
  beside 30 settings from 0 to 100, 55 of 1,000 studies never took it past 0.9, though more was better. Leave
  the additive out of the limit, and lower the maximum by as much as it could add.
- **On a log scale, a low end that's far under one step takes most of the opening.** With the values 1, 101
  and so on up to 1001, the first suggestion was 1 for 1,383 of 2,000 seeds. Start the range at about one
  step, or use a linear scale.
- **A branch is only promised a third of the trials that random search would give it.** So one that random
  search seldom reaches, or that needs many trials before it looks good, can be missed. You can `add` some
  trials on it, or give it a study of its own.
- **A group of branches has no share of its own.** Each combination is a branch, so argon with wax and argon
  with no binder each have a share, but "argon with any binder" doesn't. When a branch is used up, the setting
  that's listed first usually keeps the turn. So list first the setting whose values you most want compared.
- **A branch that always fails still gets its share.** Once you're sure of it, describe a space without it, and
  `add` your other trials to a new tuner.
- **With `candidates: 1` there's nothing to compare.** It then only avoids exact repeats, and not settings near
  a pending or a failed trial. Keep the default if you run trials at once.

### Repeats and rounding

- **Any real setting allows a repeat while something else is untried,** even a real that has a single value or
  is seldom active. Leave out a setting that's fixed, or count it in steps as an integer.
- **A total may pass its maximum by a trillionth of it,** which forgives rounding. That goes for integers too,
  so a maximum of 10^13 may be passed by 10. For a hard cap, lower the maximum by that much. Keep a remainder
  from going under 0 with `max`, as the example of limits does.
- **Values are drawn with a float's precision.** In a range of over 2^53 integers some are never drawn, and a log
  range whose ends agree to about 15 digits gives only a few values. Use a step for the first, and tune an offset
  from the low end for the second.
- **A seed's suggestions can change when you upgrade.** With conditions, limits or pending trials, they may differ
  in the next version of this package. Another release of Stet may round its math differently, in any study.
  To repeat a study exactly, keep both versions.

### Categories that can't be released

Your release proves the package's claims again for your type of category, and we know of three kinds for which
it can't. A program with one of these builds and runs, but isn't released:

- a type that holds itself and also a float, a `Set`, a `Map` or a `Deque`, such as
  `type Ramp = hold(F64) | both(Ramp, Ramp)`
- one that holds a `SortedMap` or a `SortedSet`
- one that holds a function

For those, keep the values in a list of your own, and use their positions or names as the categories, as in
`Setting.category("ramp", [0, 1, 2])`. Then look up `ramps[trial.config.category("ramp")]`.

### Time and memory

- **Suggestions slow down as the history grows.** One takes time in proportion to trials × settings ×
  candidates. With 30 settings, that was about 1 ms at 100 trials, and 100 ms at 10,000. Fewer `candidates`
  make it quicker.
- **Limits add time,** in proportion to their combined length × (trials + candidates). With 1,000 settings in
  100 limits of 100 or more each, a suggestion took 0.1 s. Where the limits leave different branches different
  room, the history is laid out once for each branch that a candidate is on. With 15 optional settings in one
  limit, a suggestion took 5 ms at 100 trials, and 0.5 s and 500 MB at 10,000. Fewer `candidates` help here too.
- **A huge description is slow to check.** `Space.new` compares each pair of a setting's categories, which took
  0.1 s for 10,000 of them, and 11 s for 100,000. It also follows each setting's conditions back, which took
  0.7 s for settings nested 1,000 deep. Make the space once, and use it for all of your studies.

## How it chooses

For each suggestion, the tuner draws several candidates, and takes the one that ranks first by these rules.

- **Integers.** Each value covers a stretch of its scale that's one step wide, and starts half a step below
  it. A log scale can't reach 0, so there each starts half the low end below its value, if that's less.
- **Opening.** `opening_trials` is how many scores it takes before their values steer the search. Failed
  trials don't count toward it, but they're avoided from the start. The opening's suggestions are random,
  weighted by the fourth power of the share of nearby finished trials that have a score, with the prior
  counting as one of those. With no failures, that share is 1 everywhere, and the branch is settled
  first. Each setting that a condition names is drawn `candidates` times by itself. Of the values that the
  fewest pending trials have, one is picked at random, with the penalty below on that one axis. Every
  candidate then has those values. So on a linear scale with no limits and no failures, the opening
  favors no value, except that it doesn't repeat a configuration to keep that up.
- **Better and worse.** The best tenth of the scores (rounded up, and at most 25) make one density,
  weighted by rank. The rest make another, with the failed and the pending trials. Candidates are
  drawn from the first, and compared by the ratio of the two. Both include a uniform prior.
- **Equal scores.** A score is only among the better ones if it beats at least half of the finished
  trials, counting the failed ones as worst, or if it's the only score. When none does, most trials tie
  for the best, and the study is on a plateau. Suggestions are then random again, weighted by the fourth
  power of the share of nearby trials that tie for the best, with the prior counting as one of those.
- **Branches.** In a space with conditions, each suggestion after the opening has one chance in three of
  going to a random branch. The settings that a setting's or a limit's conditions name are then drawn
  once, whatever the results so far, and every candidate has those values. The other settings are chosen
  as usual. So a branch with anything left to try gets, on average, at least a third of the trials that
  random search would give it.
- **Bandwidths.** With a range scaled to 1, and n of a group's trials having the setting, the bandwidth
  is their standard deviation times n^-0.2. It's at least s × 0.5 / (n + 1), s × 0.01, and half an
  integer's step, where s is the setting's squeeze on the candidate's branch, which is 1 without limits.
  A kernel over k categories is uniform with probability k / (k + n).
- **Limits.** A candidate's branch is drawn first and never changed, so tight limits don't starve one.
  - On each branch, a limited setting's range is cut to what it can reach with the others at their low
    ends. That's the range that's scaled to 1.
  - A candidate is drawn and judged with every trial laid along its own branch's ranges, so a result at
    1150 counts at 1150 whichever branch it came from. A value beyond such a range counts as its top end if
    the trial is one to resemble, and otherwise as if the setting were inactive.
  - A draw that still breaks a limit is shrunk toward the low ends until it fits, which puts it right
    against the limit. That's how the search reaches a best result there.
  - Those of its limited settings that were drawn from anywhere, as all are in the opening, are then drawn
    again ten times each, in random order, within the room that the others leave. That comes close to an
    even spread, on each setting's scale, over all that's allowed.
  - If a limit's settings, each halfway along its range, would fill its room more than twice over, those
    on a linear scale have a squeeze of 2 over that multiple. A setting's fullest limit counts.
  - Last, the limits are checked exactly. Should rounding have broken one, the limited settings go to
    their low ends, which always fit.
- **Pending trials.** A candidate is also penalized for being near one, within a radius of
  0.1 / sqrt(scores + 1). In the opening and on a plateau, distances wrap around from one end of a range
  to the other, so the ends are as crowded as the middle.
- **Repeats.** Abandoned trials don't count as tried. For as long as every candidate has been tried:
  1. If a branch was picked, 100 more are drawn from anywhere on it.
  2. It goes through that branch's configurations in order for an untried one, with any real at its low end.
  3. 100 more are drawn from anywhere. Of the new ones, those that meet the same conditions as that branch
     come first, or else those that do so furthest down the list of settings. So when argon with wax is
     used up, its turn usually stays in argon, if the atmosphere is listed first.
  4. If the space has no real setting, it goes through all of its configurations in order, skipping whole
     runs that break a limit. Failing that, it repeats one.

# Reviews

## 2027-01-07, at 3afa9c4

I tried the package from a separate project that imports it. These were all right:
- 23 problems against random search, one at a time and ten at a time, with steps, log scales, limits,
  conditions, failures and coarse scores. The median always beat random search's. One of them led to bug 1.
- Using up a stepped, conditional space with optionals, Bools, floats, lists, tuples and records as
  categories, and picking 1 of 300 or 2 of 30 under a limit (at worst 1 s for a suggestion).
- Resuming through JSON with extreme ranges, scores and names, and reporting a lost or finished trial.

### Bugs

Both use README.md's kiln, with the default options and `:minimize`. Each study has its own
`random.new(seed)` for seeds 0 to 999, and tells each score before the next ask.

```stet
Space<Text>.with_limits(
  [Setting.category("atmosphere", ["air", "argon"]), Setting.real("celsius", 900.0, 1500.0)],
  [Limit.at_most("kiln", [("celsius", 1.0)], 1200.0, when: [Condition.one_of("atmosphere", ["air"])])],
)
```

**1. A limit on one branch sends the other's trials to the wrong values, and studies end on the worse
branch far more often than random search does.**

- Input: the score is |celsius − 1150|, plus 20 in air. So 1150 is best in either atmosphere, the limit
  allows it in both, and argon is better at every temperature.
- Right answer: the best trial is in argon at least as often as with random picks, and argon's trials
  gather near 1150. NOTES.md's rule 6 says that suggestions resemble the better results and beat picking
  at random, and that a few poor early results don't write off a branch.
- What it did: this many of the 1,000 studies never scored under 20, which is the best that air can do.

  | Trials | The tuner | Picking at random | The tuner with no limit |
  |-|-|-|-|
  | 60 | 433 | 130 | 7 |
  | 100 | 388 | 34 | 0 |
  | 300 | 263 | 0 | 0 |

  In those studies about 80% of argon's trials after the opening were above 1300, and they gather at 1400,
  which scores 250. With seed 3 and 300 trials they were 903, 1198, 1346, 1386, 1393, 1398, 1399, 1399,
  1401, 1402 and 1404, and the best score was 20.004. The median over all seeds still beats random search's.
  With 5 in place of 20 it doesn't: 5.00 against 1.19, over 200 seeds of 300 trials.
- It's separate from bug 2. With the `flow` setting from there, 284 studies of 100 trials still miss.

**2. A branch that only a limit's condition names doesn't get its promised share of trials.**

- Input: the score is |celsius − 1150|, plus 1000 in argon, for 100 trials.
- Right answer: argon averages at least 15 of the 90 trials after the opening. README.md's "Branches" says
  that in a space with conditions, a branch gets at least a third of what random search would give it,
  which is 45. Its "Limits" counts what a limit's condition names as a branch too.
- What it did: argon averaged 7.3. It averages 16.1 after adding a setting that changes nothing,
  `Setting.integer("flow", 1, 1, when: [Condition.one_of("atmosphere", ["argon"])])`.

### Documented gaps that could hurt, for the owner to decide

- **A real that's pinned to one value allows repeats.** With 1 to 1001 in steps of 10 on a log scale, and a
  real from 0.5 to 0.5, 20 studies of 101 trials had 79 repeats while others were untried. Without the
  real they had none.
- **The forgiven trillionth is used up by large integers.** With a + b at most 10^13, maximizing the sum,
  69 of 100 suggestions were over, by up to 5. That would matter for a hard cap such as bytes.
- **The remainder goes under 0.** With two reals that total at most 100 and the best on that limit,
  100 − a − b was negative in 55 of 2,000 suggestions. README.md warns of it, and its example clamps it.
- **A branch that always fails keeps costing experiments.** One of two took 22% of 100 trials.
- **A narrow branch is reached less often than at random.** One value of 0 to 1000, far from the other good
  results, was reached in 9 of 200 studies of 100 trials, against 16.
- **A log scale whose low end is far under its step mostly opens there.** With 1, 101, … 1001, the first
  suggestion was 1 for 1,383 of 2,000 seeds.
- **`candidates: 1` doesn't keep pending trials apart.** Two of four were within 1% of the range for 63 of
  500 seeds, against none by default.

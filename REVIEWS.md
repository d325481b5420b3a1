# Reviews

## 2027-01-07, at 3afa9c4

I tried the package from a separate project that imports it. These were all right:
- 23 problems against random search, one at a time and ten at a time, with steps, log scales, limits,
  conditions, failures and coarse scores. The median always beat random search's. One of them led to bug 1.
- Using up a stepped, conditional space with optionals, Bools, floats, lists, tuples and records as
  categories, and picking 1 of 300 or 2 of 30 under a limit (at worst 1 s for a suggestion).
- Resuming through JSON with extreme ranges, scores and names, and reporting a lost or finished trial.

### Bugs

Both use README.md's kiln, with the default options and `:minimize`. Each study has its own
`random.new(seed)` for seeds 0 to 999, and tells each score before the next ask.

```stet
Space<Text>.with_limits(
  [Setting.category("atmosphere", ["air", "argon"]), Setting.real("celsius", 900.0, 1500.0)],
  [Limit.at_most("kiln", [("celsius", 1.0)], 1200.0, when: [Condition.one_of("atmosphere", ["air"])])],
)
```

**1. A limit on one branch sends the other's trials to the wrong values, and studies end on the worse
branch far more often than random search does.**

- Input: the score is |celsius − 1150|, plus 20 in air. So 1150 is best in either atmosphere, the limit
  allows it in both, and argon is better at every temperature.
- Right answer: the best trial is in argon at least as often as with random picks, and argon's trials
  gather near 1150. NOTES.md's rule 6 says that suggestions resemble the better results and beat picking
  at random, and that a few poor early results don't write off a branch.
- What it did: this many of the 1,000 studies never scored under 20, which is the best that air can do.

  | Trials | The tuner | Picking at random | The tuner with no limit |
  |-|-|-|-|
  | 60 | 433 | 130 | 7 |
  | 100 | 388 | 34 | 0 |
  | 300 | 263 | 0 | 0 |

  In those studies about 80% of argon's trials after the opening were above 1300, and they gather at 1400,
  which scores 250. With seed 3 and 300 trials they were 903, 1198, 1346, 1386, 1393, 1398, 1399, 1399,
  1401, 1402 and 1404, and the best score was 20.004. The median over all seeds still beats random search's.
  With 5 in place of 20 it doesn't: 5.00 against 1.19, over 200 seeds of 300 trials.
- It's separate from bug 2. With the `flow` setting from there, 284 studies of 100 trials still miss.

**2. A branch that only a limit's condition names doesn't get its promised share of trials.**

- Input: the score is |celsius − 1150|, plus 1000 in argon, for 100 trials.
- Right answer: argon averages at least 15 of the 90 trials after the opening. README.md's "Branches" says
  that in a space with conditions, a branch gets at least a third of what random search would give it,
  which is 45. Its "Limits" counts what a limit's condition names as a branch too.
- What it did: argon averaged 7.3. It averages 16.1 after adding a setting that changes nothing,
  `Setting.integer("flow", 1, 1, when: [Condition.one_of("atmosphere", ["argon"])])`.

### Documented gaps that could hurt, for the owner to decide

- **A real that's pinned to one value allows repeats.** With 1 to 1001 in steps of 10 on a log scale, and a
  real from 0.5 to 0.5, 20 studies of 101 trials had 79 repeats while others were untried. Without the
  real they had none.
- **The forgiven trillionth is used up by large integers.** With a + b at most 10^13, maximizing the sum,
  69 of 100 suggestions were over, by up to 5. That would matter for a hard cap such as bytes.
- **The remainder goes under 0.** With two reals that total at most 100 and the best on that limit,
  100 − a − b was negative in 55 of 2,000 suggestions. README.md warns of it, and its example clamps it.
- **A branch that always fails keeps costing experiments.** One of two took 22% of 100 trials.
- **A narrow branch is reached less often than at random.** One value of 0 to 1000, far from the other good
  results, was reached in 9 of 200 studies of 100 trials, against 16.
- **A log scale whose low end is far under its step mostly opens there.** With 1, 101, … 1001, the first
  suggestion was 1 for 1,383 of 2,000 seeds.
- **`candidates: 1` doesn't keep pending trials apart.** Two of four were within 1% of the range for 63 of
  500 seeds, against none by default.

## 2027-01-07, at d700b5d

A second review of the same code, from a separate project that imports it. I looked where the first didn't:
releasing a user's program, large batches, long studies, and scores that mislead. These were all right:
- `stet release` with F64, Bool, `Int?`, `List<Int>`, a record or a recursive variant as the category type,
  and with a case that holds F32, `F64?`, two F64s or `List<Text>`.
- The median beat random search's where only one of up to 30 settings matters, with 30 categories, and in
  batches of 24 and 96.
- With the best on a limit shared by integers and reals, or where two limits cross, no two of a study's
  100 trials came within a millionth of each other.

Studies below use the default options and `:minimize`. Each has its own `random.new(seed)`, for seeds from 0,
and tells each score before the next ask unless it says otherwise.

### Bugs

**1. A program can't be released if its category type holds a list of floats, a Set or a Map.**

- Input: in a new project, `stet add` the package and copy README.md's first example. Change `:adam =>` to
  `else =>`, give the type one more case, and run `stet release`. The case needn't be used.

  ```stet
  type Optimizer = sgd | adam | custom(List<F64>)
  ```
- Right answer: it's released, as it is with `custom(List<Int>)` or `custom(F64, F64)`. SPEC.md says that
  categories can be the user's own type, and a firing curve or a list of rates is an ordinary one. README.md
  says that the proofs don't cover every type, but not that a program with another may be refused.
- What it did: `stet build` worked and the program ran, but the release built nothing:

  ```
  release: FAILED: the claim at deps/lab.tuner/src/proofs/grid.stet:129 isn't proved.
  ```

  It also fails with `custom([F64; 3])`, `custom(Set<Text>)` and `custom(Map<Text, Int>)`, the last at line 77
  too. So do programs whose category type is plain `List<F64>` or `Set<Text>`.

**2. A branch with no real setting loses its promised share while it still has values to try.**

- Input: 1,000 studies of this space, where the score is |celsius − 1275|, plus the flow in air, or plus 1000
  in argon.

  ```stet
  Space<Text>.new([
    Setting.category("atmosphere", ["air", "argon"]),
    Setting.real("flow", 0.0, 1.0, when: [Condition.one_of("atmosphere", ["air"])]),
    Setting.integer("celsius", 900, 1500, step: 10),
  ])
  ```
- Right answer: argon averages at least a sixth of the trials after the opening. README.md's "Branches" promises
  "a branch with anything left to try" a third of what random search would give it. No study tried more than
  53 of argon's 61 temperatures, so it always had some left.
- What it did: argon averaged this many trials after the opening.

  | Trials | Promised | The tuner | The tuner with a real celsius |
  |-|-|-|-|
  | 100 | 15.0 | 15.2 | 15.5 |
  | 200 | 31.7 | 25.5 | 32.1 |
  | 300 | 48.3 | 31.5 | 48.8 |
  | 400 | 65.0 | 36.3 | 65.6 |

  There's no limit here, so it's separate from the first review's bug 2.

**3. The opening favors the ends of a stepped setting when trials are asked for in a batch.**

- Input: celsius from 900 to 1500 in steps of 25. For each of 2,000 seeds, ask for 8 trials and report none.
- Right answer: each of the 25 values turns up about 640 times. TICKET.md says that the opening "favors none of
  them on a linear scale, not even the ends". With each score told before the next ask, all got 606 to 681.
- What it did: 900 turned up 923 times and 1500 turned up 946 times, against 578 to 708 for the others.
  With minutes from 30 to 240 in steps of 30 as well, and 96 trials at once, each end of celsius got about
  13,190, against 6,920 to 8,125. The ends of a real setting are favored too.

### Another input for the first review's bug 1

It needs no `when:` on the limit. Take binder as none or wax, clay as a real from 0 to 100, and wax as a real
from 50 to 60 that's only active with that binder. Limit clay + wax to 100, and score |clay − 40|, plus 3 with
wax. Of 1,000 studies of 100 trials, 387 never scored under 3, against 46 at random and 0 with no limit. Their
trials with no binder had a median clay of 80.

### Documented gaps that could hurt, for the owner to decide

README.md allows that other problems may do worse than random search. These do, though NOTES.md's rule 6 makes
no exception. Each count is of 1,000 studies.

- **Categories whose best values differ can hide the better one.** With a real celsius from 900 to 1500, score
  |celsius − 1000| + 20 in air and |celsius − 1400| in argon. After 100 trials 218 studies hadn't beaten air,
  against 33 at random, and after 300 it was 119 against 0. With a condition on the atmosphere, which makes
  argon a branch, it was 161 and 52.
- **Chance failures spoil the search of a plateau.** With two reals from 0 to 1, score 0 within 0.1 of
  (0.8, 0.7) and 1 elsewhere. If any trial has one chance in five of a `tell_failed`, 135 studies of 150 trials
  never scored 0, against 27 at random. With no failures it was 11 against 10. `abandon` is meant for these,
  but a user may not know why a sample cracked.
- **A small additive gets stuck when it shares a limit with many large ones.** Limit 30 reals from 0 to 100 and
  a dopant from 0 to 1 to a total of 100, and score 1 − dopant. In 55 studies of 100 trials the dopant never
  passed 0.9, against 0 at random and 0 with the dopant left out of the limit.

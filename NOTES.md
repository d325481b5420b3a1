# Notes

## Open questions about the spec
None of these blocks anything. Each has the answer that the package gives today.
- Can "another takes a certain value" be about a real setting? No. A real almost never takes one
  exact value, so a condition is on a categorical or an integer setting.
- Is the order in which results arrived part of "the same history"? No. The history is each trial's
  configuration and status, in the order that the trials were started.

## Rules that must always hold
1. I'm never told to run an experiment that I can't: a suggestion has exactly the active settings,
   and each is within its range.
2. The same history and the same random numbers give me the same suggestion.
3. It doesn't matter in what order I report my results.
4. Reporting an unknown or finished trial is refused, and changes nothing.
5. A result that I reported is never lost, altered or credited to another trial.
6. Suggestions come to resemble my better results, and beat picking at random.
7. Trials that I run at the same time are steered away from each other.
8. The tuner never ends my study by a panic or a hang.
9. A description is refused only for one of the reasons below.

## Other rules that a user would notice
- A description is refused for a repeated name or category, a category that doesn't equal itself (such
  as NaN), an empty range or list, a bound that isn't finite, or a log scale that reaches 0. It's also
  refused for a condition that names no earlier setting, has no values, or has values that its parent
  can't take.
- An integer condition only has to overlap its parent's range. Conditions that contradict each other
  aren't noticed, and their setting is never active.
- A setting may have a single value, and a space may have no settings.
- Ids count up from 0 in each tuner, so an id from another tuner can't be told from one of its own.
- Failed trials don't count toward the opening, so while every trial fails, suggestions stay random.
- Only the ranks of scores matter. Of two equal scores that both count as better, the earlier trial
  ranks higher. Only exactly equal scores make a plateau, so noise on one is taken for a signal.
- `ask` never refuses. Once a small space is used up it repeats, and prefers configurations with the
  fewest pending trials.
- `add` accepts a configuration that has been tried before, as for measuring noise.

# Notes

## Rules that must always hold
1. I'm never told to run an experiment that I can't: a suggestion has exactly the active settings,
   each is within its range and on one of its steps, and it breaks no limit. The same goes for every
   trial in my history.
2. The same history and the same random numbers give me the same suggestion. The history is each trial's
   configuration and status, in the order that the trials were started, so it doesn't matter in what order
   I report my results.
3. A result that I reported is never lost or altered, and is only ever credited to a trial with the
   settings that I ran. Reporting an unknown or finished trial is refused, and changes nothing.
4. The tuner never ends my study by a panic or a hang. Once my description is accepted, I always get a
   suggestion, however little room its limits leave.
5. A description is refused only for one of the reasons below, and every setting of an accepted one can
   be active.
6. Suggestions come to resemble my better results, and beat picking at random.
7. Trials that I run at the same time are steered away from each other.
8. With no real setting, I'm never told to repeat an experiment while another that keeps the limits is
   untried. A configuration is tried if a pending, scored or failed trial has it, added ones included.
9. Poor results don't write off a branch. Every branch with anything left to try gets, on average, at
   least a third of the trials that random search would give it after the opening, and not by repeating
   one. A branch is a value for each setting that a condition names, whether that condition is a setting's
   or a limit's.
10. A limit on one branch doesn't change what its results say about the values to try on another.
11. On a linear scale with no limits and no failures, the opening favors no value, however many trials are
    pending. Where a branch runs out of configurations, not repeating one comes first.

## Other rules that a user would notice
- A description is refused for the first setting that has any of these faults, with the first that fits:
  1. An earlier setting has its name.
  2. Its range or list is empty, a bound isn't finite, its log scale reaches 0, or it has a category that's
     repeated or that doesn't equal itself, such as NaN.
  3. Its step is under 1.
  4. A condition names no earlier setting, has no values, or has values that its parent can't take. A range
     of integers only has to include one of its parent's values, and its ends needn't be on steps.
  5. No valid configuration has it active, as when its conditions only overlap between two steps.
- Limits are checked after the settings. The first limit at fault is named, with the first of these
  reasons that fits:
  1. An earlier limit has its name. A setting may have it.
  2. It lists no setting, one twice, or one that's unknown or categorical.
  3. A weight isn't finite and above 0, or the maximum isn't finite.
  4. It lists a setting whose range reaches below 0.
  5. It lists a setting that any setting's or limit's condition names, even a later limit's.
  6. Its conditions would be refused on a setting listed last.
  7. Its total is too high even with every listed setting at its low end, counting them all as active.
     Rounding is forgiven here too.
- A setting may have a single value, and a space may have no settings.
- A limit's total is added up in the order that its settings are listed, and one that overflows is too high.
- `add` refuses a value between two steps in the same words as one that's out of range. It accepts a
  configuration that has been tried before, as for measuring noise.
- A report is refused as unknown ahead of "already finished", and as that ahead of "not finite".
- Only the ranks of scores matter. Of two equal scores that both count as better, the earlier trial
  ranks higher.
- When `ask` has to repeat a configuration, it prefers those with the fewest pending trials.

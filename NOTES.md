# Notes

## Open questions about the spec
Is argon one branch, if it has branches of its own for each binder? Rule 13 takes each combination as a branch.
One that's used up passes its turn to its nearest relatives, but only random draws look for those, and where
two unrelated settings have conditions, the one that's listed first keeps the turn.

## Rules that must always hold
1. I'm never told to run an experiment that I can't: a suggestion has exactly the active settings,
   each is within its range and on one of its steps, and it breaks no limit. The same goes for every
   trial in my history.
2. The same history and the same random numbers give me the same suggestion.
3. It doesn't matter in what order I report my results.
4. Reporting an unknown or finished trial is refused, and changes nothing.
5. A result that I reported is never lost or altered, and is only ever credited to a trial with the
   settings that I ran.
6. Suggestions come to resemble my better results, and beat picking at random. A few poor early results
   don't write off a branch.
7. Trials that I run at the same time are steered away from each other.
8. The tuner never ends my study by a panic or a hang. Once my description is accepted, I always get a
   suggestion, however little room its limits leave.
9. A description is refused only for one of the reasons below.
10. Every setting of an accepted space can be active.
11. With no real setting, I'm never told to repeat an experiment while another that keeps the limits is
    untried. A configuration is tried if a pending, scored or failed trial has it, added ones included.
12. A limit on one branch doesn't change what its results say about the values to try on another.
13. Every branch with anything left to try gets, on average, at least a third of the trials that random
    search would give it after the opening, and not by repeating one. A branch is a value for each setting
    that a condition names, whether that condition is a setting's or a limit's.
14. On a linear scale with no limits and no failures, the opening favors no value, however many trials are
    pending. Where a branch runs out of configurations, not repeating one comes first.

## Other rules that a user would notice
- A description is refused for a repeated name or category, a category that doesn't equal itself (such
  as NaN), an empty range or list, a bound that isn't finite, a log scale that reaches 0, or a step
  under 1. It's also refused for a condition that names no earlier setting, has no values, or has values
  that its parent can't take. Failing those, a setting is refused if no valid configuration has it
  active. The refusal names the first setting that has any of these faults. Within one setting, a fault
  in the step comes after one in the name or the range, and ahead of one in the conditions.
- A limit applies while its conditions all hold. Its total is the sum of weight times value, in floating
  point and in the order listed, and an inactive setting counts as 0. It's broken if it applies and its
  total overflows, or passes the maximum by over a trillionth of the maximum.
- Limits are checked after the settings. The first limit at fault is named, with the first of these
  reasons that fits:
  1. An earlier limit has its name. A setting may have it.
  2. It lists no setting, one twice, or one that's unknown or categorical.
  3. A weight isn't finite and above 0, or the maximum isn't finite.
  4. It lists a setting whose range reaches below 0.
  5. It lists a setting that any setting's or limit's condition names, even a later limit's.
  6. Its conditions would be refused on a setting listed last.
  7. Its total is too high even with every listed setting at its low end, counting them all as active.
     Rounding is forgiven here too.
- `add` names a setting that's at fault ahead of a broken limit, and otherwise the first broken limit.
  A value between two steps gets the same refusal as one that's out of range, in the same words.
- A study with no conditions, limits or pending trials gives the suggestions that it always has. In any
  other, a seed's suggestions may change from one version of the package to the next.
- A step of 1 gives the same answers as no step.
- A condition is never on a real setting.
- The history is each trial's configuration and status, in the order that the trials were started. The
  order in which results arrived is no part of it.
- A report is refused as unknown ahead of "already finished", and as that ahead of "not finite".
- An integer condition only has to include one of its parent's values, and its ends needn't be on steps.
  One that lies wholly between two steps is refused, and so are several that only overlap there.
- A setting may have a single value, and a space may have no settings.
- Values are drawn with a float's precision. So in a range of over 2^53 integers some are never
  drawn, and a log range whose ends agree to about 15 digits gives only a few values.
- Only the ranks of scores matter. Of two equal scores that both count as better, the earlier trial
  ranks higher. Only exactly equal scores make a plateau, so noise on one is taken for a signal.
- `ask` never refuses. When it finds nothing new it repeats, and prefers configurations with the fewest
  pending trials. With any real setting, even one that's seldom active, only random draws look for
  something new, except on a branch that was picked for the suggestion.
- `add` accepts a configuration that has been tried before, as for measuring noise.

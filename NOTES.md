# Notes

## Open questions about the spec
None.

## Rules that must always hold
1. The beam never holds more than its width, or more of one group than the group's limit.
2. The beam never holds two states with the same key.
3. Within a group, a candidate is never dropped in favor of a worse one. For one that's unfinished, worse means a worse outlook, which is its score plus its last extension's estimate.
4. Each result's score is exactly the sum of its steps. Estimates never get into a score.
5. Results come best first, and a finished sequence is never lost, except to one with its key that is at least as good, or to a limit that I put on the results.
6. If I'm told that nothing was dropped, nothing was.
7. A step that fails leaves the beam as it was, and remembers nothing.
8. A step calls `expand` once for each live sequence, best outlook first.
9. Sequences share their common prefixes, and a branch that dies or is cut is freed. A search never copies a state or a label, and remembers only keys and scores.
10. No scores, estimates, limits or extensions make the package panic, short of a count that passes 2^56. Giving `advance_with` the wrong number of lists does.
11. The results never exceed the limits that I gave, or hold a key twice, and no step cuts one while keeping a worse one of its group.
12. Every cut is counted. If nothing was cut, the outcome is just what it would be without limits on the results.
13. Limits on the results never affect the live sequences, or which states are expanded.
14. The best result is always the first of the ranked results, and the time to read it doesn't grow with their number.
15. When the beam remembers, no key is live again unless its score is higher than it ever was there before.
16. If I'm told that nothing was dropped, and states with one key are interchangeable at any step, the finished results are the best that there are in the steps that were taken. That's so however bad my estimates are, and whether or not the beam remembers.
17. On average, a step's time doesn't grow with how much is remembered. A rare slow step is fine. A search that doesn't use estimates, remembering or `enough` isn't slowed by them.
18. Given a number of results that's enough, a search stops after the first step by which that many different keys have finished. It takes that step in full, and expands nothing more. A result that was cut counts, once for each key.
19. A search that stops early gives exactly the outcome that it would have given without `enough`, had its limit on steps been the number that it took.
20. On average, a step's time doesn't grow in proportion to the results that it leaves alone, whatever their limits. Searches with small limits on the results, or none, aren't slowed for that.
21. With limits on the results, their memory doesn't grow with the number of keys or groups that have been cut. Only the count for `enough` keeps such keys.
22. No sequence of a search has more than `max_steps` steps, and I can prove that whatever my moves edit or reach.

## Other rules
- A candidate merges only into one that's kept. Two states may have one key and different groups, so if the best candidate for a key is in a full group, the next best can take the key.
- Finished sequences merge by key, even if they finished at different steps.
- A merge isn't a drop. But a candidate that meets a full group counts as dropped even if its equal then survives in another group. So a search can report a drop that lost nothing, though never the reverse.
- Of two candidates that tie, the one whose parent ranks higher wins, and then the one that was listed first.
- A finished sequence that only ties with an earlier one of its key doesn't replace it, unless that one is cut. Results that tie are in the order in which their keys first finished.
- A key keeps its place in that order for as long as it has a result after each step, even if the sequence that first finished with it was merged or cut.
- The start has a score of 0 and is never finished. If it's already a goal, give it an extension that finishes and scores 0.
- A state with no extensions leaves the beam. It isn't a result, and doesn't count as dropped.
- A duplicate of a dropped candidate counts as dropped too, unless it survives in another group. The same goes for a cut.
- A score or an outlook that overflows fails the step even if that candidate would have been merged, dropped, cut or taken out as a repeat.
- An outlook that overflows fails with the same `ScoreOverflow` as a score. Its `sequence_score` is then the candidate's score, and its `step_score` is the estimate.
- A finishing extension's estimate is ignored, so it can't overflow, and a result's outlook is its score.
- A candidate that meets a survivor with its key and a lower score is dropped by estimate, even if the beam or its group is full too.
- Only the start and survivors are remembered, so a key that was dropped can come again with any score. A candidate that finishes is never a repeat, and isn't remembered.
- Repeats are taken out first, so two with one key are two repeats and no merge. They aren't drops.
- Once `expand` has failed, that step doesn't call it again.
- The package's records may gain fields, so long as programs that build, compare or read them still compile. A pattern that takes one apart needs a `..`.

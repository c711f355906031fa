# Notes

## Open questions about the spec
None.

## Rules that must always hold
1. The beam never holds more than its width, more of one group than the group's limit, or two states with the same key.
2. Within a group, no step drops a candidate or cuts a result in favor of a worse one. For one that's unfinished, worse means a worse outlook, which is its score plus its last extension's estimate.
3. Each result's score is exactly the sum of its steps. Estimates never get into a score.
4. Results come best first, and `best()` is the first of them. They never hold a key twice, or exceed the limits that I gave.
5. A finished sequence is never lost, except to one with its key that is at least as good, or to a limit that I put on the results.
6. Every drop and cut is counted, so if I'm told that nothing was dropped, nothing was. If states with one key are also interchangeable at any step, the results are then the best that there are in the steps that were taken, however bad my estimates are, and whether or not the beam remembers.
7. Limits on the results never affect the live sequences, or which states are expanded. If nothing was cut, the outcome is just what it would be without them.
8. When the beam remembers, no key is live again unless its score is higher than it ever was there before.
9. Given a number of results that's enough, a search stops after the first step by which that many different keys have finished, cut or not. It expands nothing more, and gives exactly the outcome that it would have without `enough`, had its steps run out there.
10. No sequence of a search has more than `max_steps` steps, and I can prove that whatever my moves edit or reach.
11. A step calls `expand` once for each live sequence, best outlook first, and not again once it has failed.
12. A step that fails leaves the beam as it was, and remembers nothing.
13. No scores, estimates, limits or extensions make the package panic, short of a count that passes 2^56. Giving `advance_with` the wrong number of lists does.
14. Sequences share their common prefixes, and a search never copies a state or a label. A branch that dies or is cut is freed, along with its key and its group. Only remembering and the count for `enough` keep anything of it, and they keep just keys and scores.
15. The time to read the best result doesn't grow with the number of results. On average, a step's time doesn't grow with how much is remembered, or in proportion to the results that it leaves alone, though a rare slow step is fine. No search is slowed by an option that it doesn't use.

## Other rules
- The start has a score of 0 and is never finished. If it's already a goal, give it an extension that finishes and scores 0.
- A state with no extensions leaves the beam. It isn't a result, and doesn't count as dropped.
- A candidate merges only into one that's already kept. So a duplicate of one that was dropped or cut counts as dropped or cut too, unless there's room for it in another group. The first loss still counts then, so a search can report a drop that lost nothing.
- Among results that tie, a key keeps its place for as long as it has a result after each step, even if the sequence that first finished with it was merged or cut.
- A score or an outlook that overflows fails the step even if that candidate would have been merged, dropped, cut or taken out as a repeat. If it's the outlook, the `ScoreOverflow` has the candidate's score as its `sequence_score`, and the estimate as its `step_score`.
- The package's records may gain fields, so long as programs that build, compare or read them still compile. A pattern that takes one apart needs a `..`.

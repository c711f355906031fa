# Notes

## Open questions about the spec
- **Are scores whole numbers?** The spec asks for a score that is *exactly* the sum of its steps, which floats can't give, so scores are Ints and higher is better.
- **Can two states have the same key and different groups?** They can here. A candidate is merged only into one that survives. If the best candidate for a key is in a full group, the next best can take the key. Merging first would lose both, and could leave a worse candidate in the second one's group.
- **What applies to finished sequences?** They are merged by key, even if they finished at different steps, so the results have no duplicates. Neither the width nor the limit per group applies to them. So they pile up for as long as new keys finish, and one group can fill the top of the results. The alternative is a limit of their own, with what it cuts counted as dropped.
- **Is a merged duplicate "dropped"?** No, since an interchangeable state that scores at least as well is kept. It has a count of its own. But a candidate that meets a full group counts as dropped even if a later one with its key and its score survives in another group. So a search can report a drop that lost nothing, though never the reverse. The alternative is to count that one as merged.

## Rules that must always hold
1. The beam never holds more than its width, or more of one group than the group's limit.
2. The beam never holds two states with the same key.
3. Within a group, a candidate is never dropped in favor of a worse one.
4. Each result's score is exactly the sum of its steps.
5. Results come best first, and a finished sequence is never lost, except to one with its key that is at least as good.
6. If I'm told that nothing was dropped, nothing was.
7. A step that fails leaves the beam as it was.
8. A step calls `expand` once for each live sequence, best first.
9. Sequences share their common prefixes, and a branch that dies is freed. A search never copies a state or a label.
10. No scores, limits or extensions make the package panic, short of a count that passes 2^56. Giving `advance_with` the wrong number of lists does.

## Other rules
- Of two candidates that tie, the one whose parent ranks higher wins, and then the one that was listed first.
- A finished sequence that only ties with an earlier one of its key doesn't replace it. Results that tie are in the order in which their keys first finished.
- The start has a score of 0 and is never finished. If it's already a goal, give it an extension that finishes and scores 0.
- A state with no extensions leaves the beam. It isn't a result, and doesn't count as dropped.
- A duplicate of a dropped candidate counts as dropped too, unless it survives in another group.
- A score that overflows fails the step even if that candidate would have been dropped.
- Once `expand` has failed, that step doesn't call it again.

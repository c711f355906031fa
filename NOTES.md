# Notes

## Open questions about the spec
- **Are scores whole numbers?** The spec asks for a score that is *exactly* the sum of its steps, which floats can't give, so scores are Ints and higher is better.
- **Can two states have the same key and different groups?** They can here. A candidate is merged only into one that survives. If the best candidate for a key is in a full group, the next best can take the key. Merging first would lose both, and could leave a worse candidate in the second one's group.
- **What applies to finished sequences?** They are merged by key, even if they finished at different steps, so the results have no duplicates. Neither the width nor the limit per group applies to them.
- **Is a merged duplicate "dropped"?** No, since an interchangeable state that scores at least as well is kept. It has a count of its own.

## Rules that must always hold
1. The beam never holds more than its width, or more of one group than the group's limit.
2. The beam never holds two states with the same key.
3. Within a group, a candidate is never dropped in favor of a worse one.
4. Each result's score is exactly the sum of its steps.
5. Results come best first, and a finished sequence is never lost, except to one with its key that is at least as good.
6. If I'm told that nothing was dropped, nothing was.
7. A step that fails leaves the beam as it was.

# Reviews

## 2027-01-07, at e58d63f
**No bug was found.** Everything was tried from a separate project that imports the package.

### What was tried
- 60,000 random searches against a model written for this review, comparing the results, steps, counts, failures and calls of `expand`. They mixed all the options, with many ties, keys in several groups, limits of 1 and of the largest Int, scores at both ends of an Int, and an `expand` that fails. All agreed. The 19,228 that dropped nothing and had a key for each state also had the best scores there are.
- A million candidates in one step, with tied, sorted and extreme scores, and keys that differ only in their high bits. Each search took 0.2 to 0.4 s.
- A sequence of 10 million steps, 3 million results along one chain, and a million-step beam copied into four tasks that each went on with it. None crashed or took over 3 s.
- Releasing a user's program whose `expand` logs, reads the clock, draws random numbers or edits a variable. Four programs written for the package before `enough` were released against both versions.
- The demo.

### For the owner to decide
README.md or NOTES.md names each of these, so none is counted as a bug. "F! -1" finishes with key F and a step score of -1. S is the start.

1. **Large result limits turn milliseconds into minutes.** Take case 7 of the ticket on `enough`, with 160,000 as enough. It takes 0.05 s. Add `ResultLimits { total: 160_000, per_group: 160_000 }`, which cuts nothing, and it takes 237 s. The time is quadratic: 2.5 s at 20,000, 11 s at 40,000 and 50 s at 80,000. The README says not to make the limits huge, but setting `total` to `enough` is the natural way to get no more than that many, and a huge `total` is the only way to limit just the groups. Should a step's time depend on the results that it leaves alone?
2. **With result limits, `enough` can stop a search that has too few results.** This is the open question in NOTES.md. 3 is enough, and the results are limited to 3, with 1 for each group. S offers F! -1, G! -2 and H! -3, all of one group, and a 0. a offers J! -1 and K! -1, each in a group of its own. The search stops after 1 step with only F, and 2 cuts. One more step would have given three results from three groups, which is probably what that user wanted.
3. **Over several steps, a result can be cut while a worse one of its group ends up kept.** The limits are as in 2, without `enough`. S offers F! -1 and G! -2 in group x, and a 0. a offers F! 0 in group y, and H! -9 in group x. The results are F, with 0, and H, with -9. G, with -2, was cut before F left its group, and the cut is reported. SPEC.md's "never dropped in favor of a worse one" holds for each step, but not for the whole search. It takes a key that finishes in two groups.
4. **Remembering can lose the only route, and report no drop.** S offers S -1 in steps 1 and 2, and G! 0 in step 3. Without `remembers` the result is G, with -2. With it there's no result, 1 repeat, and `has_dropped()` is false. The key leaves out the step, as "When remembering is wrong" warns.
5. **A user can prove less if `expand` keeps a cache or uses a port.** A claim that the best result has at most `max_steps` steps is proved for the README's first example. It isn't once `moves` reads the clock or is cached in a Map, and so that program can't be released with the claim. A claim about the width is still proved with an `expand` that edits or uses a port.

## 2027-01-07, at 91b5899
**No bug was found.** This second review looked where the one above didn't, from separate projects that import the package. The code is the same, so items 1 to 5 still stand.

### What was tried
- **Known answers.** Tours of 18 cities, against dynamic programming, and routes across grids of up to 1,000 by 1,000 with free moves and meaningless estimates, against Dijkstra's algorithm. Each search dropped nothing and had the best score, and following its labels gave that score.
- **Other targets.** A user's library was built as JavaScript, as Wasm and for Python. All three gave the same text for 20,000 random searches that mixed every option, with scores near 2^31, 2^53 and both ends of an Int. Each also built and read a sequence of a million steps.
- **Kinds of key.** Up to 200,000 keys and as many groups in a step: pairs, texts that differ only in the middle or in their length, nested lists, optionals, i128s and trees. The counts of results, merges and drops were right.
- **One search inside another.** For 300,000 steps, a state held a Beam, a label was a Sequence, and `expand` ran a search of its own.
- **Stopping and retrying.** Searches in `tasks.isolated` that returned a million results, or were stopped by its limits on time and memory. A beam whose step failed 200,000 times, and went on after each. One step of 2 million candidates didn't slow the 200,000 small ones after it.
- **Speed, against the versions before result limits, estimates and `enough`.** Narrow, small and wide searches without those options have the same counts, and the same times within the noise. Remembering 1.6 million keys takes the README's 55 MB.
- **A user's proofs.** slow/user_types.sh, which the gate doesn't run, passes in 10 minutes on a busy machine. So does `stet prove deps`, in 3. A user's claims about `advance`, `advance_with`, `best()`, `outcome()` and a search with `remembers` and `enough` were proved, with Text or tuple keys.

### For the owner to decide
Each of these follows a rule in README.md or NOTES.md, so none is counted as a bug. The notation and the numbering go on from above.

6. **Merging can remove a whole family, and report no drop.** The key is the last word and the group is the first, as in the demo. S offers "the" -1 and "a" -2. Each of those offers "cat" -1 and "dog" -2, which then finish. The width is 8 with 2 per group, and the results are limited to 4 with 2 per group. They are "the cat" and "the dog", with 2 merges, nothing dropped and nothing that begins with "a". Someone who set those limits to get variety has to put the group in the key too, and the README doesn't say so.
7. **A wide search that remembers can expand each state dozens of times.** Take a 1,000 by 1,000 grid in which entering a cell costs 0, 1 or 2 at random, with the cell as the key, no estimates, and a width and `max_steps` that are never reached. A longer way to a cell is often cheaper, so the cell is live again. The answer is right, but takes 54 million calls of `expand` and 60 s, where Dijkstra's algorithm takes 0.2 s. "What remembering costs" doesn't mention this.
8. **With one goal key, an `enough` of 2 or more never stops a search.** Every state offers a -1 and G! -1, 2 is enough, and there are up to a million steps. It takes them all, and returns one result. The README warns of this, but the first two of its examples each have one goal key, so asking them for a handful of routes does nothing.
9. **`enough` can undo the memory that result limits save.** In each of a million steps, 8 new keys finish, and the results are limited to 10. The peak is 48 MB. With an `enough` that's never reached it's 241 MB, since every key that was cut is still held. Settling item 2 the other way would end this too.

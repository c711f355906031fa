# Reviews

## 2027-01-07, at e58d63f
**No bug was found.** Everything was tried from a separate project that imports the package.

### What was tried
- 60,000 random searches against a model written for this review, comparing the results, steps, counts, failures and calls of `expand`. They mixed all the options, with many ties, keys in several groups, limits of 1 and of the largest Int, scores at both ends of an Int, and an `expand` that fails. All agreed. The 19,228 that dropped nothing and had a key for each state also had the best scores there are.
- A million candidates in one step, with tied, sorted and extreme scores, and keys that differ only in their high bits. Each search took 0.2 to 0.4 s.
- A sequence of 10 million steps, 3 million results along one chain, and a million-step beam copied into four tasks that each went on with it. None crashed or took over 3 s.
- Releasing a user's program whose `expand` logs, reads the clock, draws random numbers or edits a variable. Four programs written for the package before `enough` were released against both versions.
- The demo.

### For the owner to decide
README.md or NOTES.md names each of these, so none is counted as a bug. "F! -1" finishes with key F and a step score of -1. S is the start.

1. **Large result limits turn milliseconds into minutes.** Take case 7 of the ticket on `enough`, with 160,000 as enough. It takes 0.05 s. Add `ResultLimits { total: 160_000, per_group: 160_000 }`, which cuts nothing, and it takes 237 s. The time is quadratic: 2.5 s at 20,000, 11 s at 40,000 and 50 s at 80,000. The README says not to make the limits huge, but setting `total` to `enough` is the natural way to get no more than that many, and a huge `total` is the only way to limit just the groups. Should a step's time depend on the results that it leaves alone?
2. **With result limits, `enough` can stop a search that has too few results.** This is the open question in NOTES.md. 3 is enough, and the results are limited to 3, with 1 for each group. S offers F! -1, G! -2 and H! -3, all of one group, and a 0. a offers J! -1 and K! -1, each in a group of its own. The search stops after 1 step with only F, and 2 cuts. One more step would have given three results from three groups, which is probably what that user wanted.
3. **Over several steps, a result can be cut while a worse one of its group ends up kept.** The limits are as in 2, without `enough`. S offers F! -1 and G! -2 in group x, and a 0. a offers F! 0 in group y, and H! -9 in group x. The results are F, with 0, and H, with -9. G, with -2, was cut before F left its group, and the cut is reported. SPEC.md's "never dropped in favor of a worse one" holds for each step, but not for the whole search. It takes a key that finishes in two groups.
4. **Remembering can lose the only route, and report no drop.** S offers S -1 in steps 1 and 2, and G! 0 in step 3. Without `remembers` the result is G, with -2. With it there's no result, 1 repeat, and `has_dropped()` is false. The key leaves out the step, as "When remembering is wrong" warns.
5. **A user can prove less if `expand` keeps a cache or uses a port.** A claim that the best result has at most `max_steps` steps is proved for the README's first example. It isn't once `moves` reads the clock or is cached in a Map, and so that program can't be released with the claim. A claim about the width is still proved with an `expand` that edits or uses a port.

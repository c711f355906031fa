# beam
Diverse beam search, as a Stet package. When there are too many sequences to try, it extends only the best few at each step. It merges states that are interchangeable, limits how many of one group survive, and sets finished sequences aside. You get ranked results, and are told whether anything was dropped.

Add it with `stet add DIR local/beam`, where DIR is this folder. This program looks for the cheapest way from 1 to 22, by adding one (which costs 2) or doubling (which costs 3):

```stet
import local/beam { Extension, Limits, State }

data Number { value: Int }

Number is State {
  Label = Text                                // What a step is called.
  fn key(self) -> Int { @value }              // States with one key are interchangeable.
  fn group(self) -> Bool { @value % 2 == 0 }  // Only so many of each group survive a step.
}

fn move(label: Str, cost: Int, value: Int) -> Extension<Number> {
  Extension { label, score: -cost, state: Number { value }, is_finished: value == 22 }
}

fn moves(from: Number) -> List<Extension<Number>> {
  all = [move("+1", 2, from.value + 1), move("*2", 3, from.value * 2)]
  all.filter(next => next.state.value <= 22)
}

fn main() {
  limits = Limits { width: 12, per_group: 8 }
  outcome = beam.search(Number { value: 1 }, limits, max_steps: 30, expand: moves)
  for found in outcome.finished {
    Console.print("{found.labels().join(" ")} costs {-found.score}")
  }

  if outcome.has_dropped() { Console.print("A wider search might do better.") }
}
```
```text
+1 *2 +1 *2 +1 *2 costs 15
A wider search might do better.
```

demo/main.stet writes sentences, and shows what a limit per group changes. Build it with `stet build demo/main.stet -o tmp/demo`, and run `tmp/demo`.

## Calls
| Call | What it does |
|-|-|
| `search(start, limits, max_steps, expand, result_limits, remembers, enough)` | Takes steps until nothing can go on, `max_steps` are taken or it has found `enough` results, and returns an Outcome. The last three are optional. |
| `Beam.new(start, limits, result_limits, remembers)` | Starts a search that you take forward yourself, as when you have your own rule for stopping. The last two are optional. |
| `beam.advance(expand)` | Takes one step, for which it calls `expand` once for each live sequence, best outlook first. |
| `beam.advance_with(lists)` | The same, given one list of extensions for each of `beam.live`, so that you can score them in a batch. The wrong number of lists is a panic. |
| `beam.live`, `beam.finished()`, `beam.outcome()` | What's in the beam, what has finished, and the Outcome so far. |
| `beam.best()` | A copy of the first of `beam.finished()`, or none if nothing has finished. Its time doesn't depend on the number of results. |

An **Outcome** has `finished`, best score first, and `unfinished` (what was left in the beam), best outlook first. It counts what was `merged`, the `repeats`, and what was dropped because the beam was full (`dropped.by_width`) or else its group was (`dropped.by_group`), was dropped by estimate (`dropped.by_estimate`), or was cut from the results (`dropped.cut`). A Beam has those counts too. Each result is a **Sequence**, with a `state`, a `score`, an `outlook`, a `size`, `steps()` and `labels()`. The outlook is just the score, unless you give estimates ("Finding routes").

## How it chooses
If the beam remembers, a step first takes out the repeats. It then goes through the other unfinished candidates from best outlook to worst. If a survivor has its key, one is merged if that survivor has at least its score, and is otherwise dropped by estimate. If none has, it's dropped if the beam or its group is full, and otherwise survives.

- **Scores are Ints, and higher is better.** Negate a cost, and scale a log-probability as the demo does. Leave out a forbidden move, and don't give it a huge penalty, since a sum that doesn't fit fails with `ScoreOverflow`. `expand` may fail too. A step that fails changes nothing.
- **The key has to cover all that affects what can follow.** If it does, and nothing was dropped, the results are the best that there are in the steps that were taken.
- **States with one key merge even if they're in different groups,** and a merge is no drop. So a whole family can vanish, whatever the limits per group, while `has_dropped()` is false. If each family is to keep its own sequences, put the group in the key, as the demo does.
- **Finished sequences are merged by key too,** so there's one result for each. To get several ways to one goal, put what tells them apart in the key. They take no room in the beam, and are unlimited unless you give them limits of their own.
- **Unfinished states are only merged within a step.** Unless it remembers, a search can come back to a state, and `max_steps` is what ends a cycle.
- **For a plain beam search,** set `per_group` to the width. With fewer groups than `width / per_group`, the beam stays partly empty.

A step holds all its candidates at once, and takes about 50 to 250 ns for each if states are small. Sequences share their common prefixes, so extending one doesn't copy its steps, and a branch that dies is freed. `beam.finished()` and `beam.outcome()` copy and sort all that has finished, so if that's thousands of sequences, don't call them after every step. A stopping rule can call `beam.best()` instead.

## Finding routes
Left alone, a beam prefers what's cheap so far, however far that is from the goal, and keeps returning to states that it has had. There are two remedies, which work separately or together. This program uses both to cross a maze, and finds nothing without `remembers`:

```stet
import local/beam { Extension, Limits, State }

const maze = [
  "....#...",
  ".##.#.#.",
  "...##.#.",
  "#.....#.",
]

data Cell { x: Int, y: Int }

Cell is State {
  Label = Text
  fn key(self) -> (Int, Int) { (@x, @y) }
  fn group(self) -> Bool { true }
}

fn is_open(cell: Cell) -> Bool { maze.get(cell.y) is some(row) and row.get(cell.x) == '.' }

fn move(label: Str, x: Int, y: Int) -> Extension<Cell> {
  to_go = (7 - x) + (3 - y)  // The moves to the far corner, if there were no walls.
  Extension { label, score: -1, state: Cell { x, y }, is_finished: to_go == 0, estimate: -to_go }
}

fn moves(from: Cell) -> List<Extension<Cell>> {
  Cell { x, y } = from
  all = [move("E", x + 1, y), move("S", x, y + 1), move("W", x - 1, y), move("N", x, y - 1)]
  all.filter(next => is_open(next.state))
}

fn main() {
  start = Cell { x: 0, y: 0 }
  limits = Limits { width: 3, per_group: 3 }
  outcome = beam.search(start, limits, max_steps: 50, expand: moves, remembers: true)
  for found in outcome.finished {
    Console.print("{found.labels().join(" ")} costs {-found.score}")
  }

  if not outcome.has_dropped() { Console.print("No route is shorter.") }
}
```
```text
S S E E S E E E N N N E E S S S costs 16
No route is shorter.
```

**Estimates.** An extension's `estimate` is your guess at the score that's still to come after it, and is 0 unless you give one. A candidate's **outlook** is its score plus that estimate. Earlier steps' estimates don't count, and the start's outlook is 0.
- Outlooks only rank what's unfinished. An estimate never gets into a score, and a finishing extension's is ignored.
- A bad estimate can cost you a good route, but only by a drop that's reported.
- Give states with one key the same estimate. Otherwise a lower score can take the key from a higher one, which is then **dropped by estimate**. A wider beam doesn't prevent that.
- An outlook that doesn't fit in an Int fails the step with `ScoreOverflow`, as a score does.

**Remembering.** With `remembers: true`, a search or a beam keeps the highest score with which each key has been live, starting with the start's 0. An unfinished candidate is a **repeat** if its key was live before this step with at least its score, in any group.
- Repeats take no room, and are neither merges nor drops.
- A higher score competes as usual, so it's still `max_steps` that ends a cycle that gains.
- Only survivors are remembered, so a key that was dropped can come again with any score. A candidate that finishes is never a repeat, and isn't remembered.

**When remembering is wrong.** Don't use it if what can follow a state depends on the step at which it's reached, and the key leaves that out. Say that a door only opens at step 10. A sequence that waits beside it, or comes back to it then, is taken for a repeat of the one that got there early. The way through is lost, and no drop is reported. Put the step in the key, or as much of it as matters, or else don't remember.

**What remembering costs.** The beam keeps a key and a score for every key that has ever been live, so its memory grows by up to `width` entries a step, and never shrinks. For Int keys that's 30 to 40 bytes each, or about 55 MB for 1.6 million. It keeps no states or steps, so a branch that dies is still freed. Copying a beam copies all that it remembers.

Each unfinished candidate is looked up in a hash table, and each survivor is put in it, which together add about 100 ns with Int keys. A step doesn't go through what's remembered, apart from the rare one in which the table has to grow. The slowest such step took 16 ms on the way to 1.6 million keys.

A key is expanded again each time that its score improves, and a longer way to it is often cheaper. So a very wide search is no substitute for a shortest-path algorithm. On a grid of 1,000 by 1,000 cells that cost 0, 1 or 2 to enter, one whose width was never reached made 62 million expansions.

## Limiting the results
Results pile up for as long as new keys finish, and one group can fill the top of them. To keep at most 12, and 3 of any group, pass `result_limits: beam.ResultLimits { total: 12, per_group: 3 }` to `search` or `Beam.new`. Each is at least 1, and to limit only the groups, make the total `Int.max_value()`. They're independent of the beam's limits, and never affect what's live or which states are expanded, even if a search stops at `enough`. Results with one key merge across groups too, so for variety, the group belongs in the key.

Each step then chooses as if it went through the results so far and its candidates that finish, from best to worst. One is merged if one that's already kept in that pass has its key, **cut** if the results or its group's share of them are full, and otherwise kept. A tie goes to the key that first finished, and then to the earlier sequence. What's cut is freed, and doesn't come back even if room opens up. A key that has no result after a step is forgotten, and counts as new if it finishes again.

A cut is a drop, so it's in `dropped.total()` and makes `has_dropped()` true. To tell whether a wider beam might help, look at the counts:

| Count | What was full | To avoid it, raise |
|-|-|-|
| `dropped.by_width` | The beam | The beam's `width` |
| `dropped.by_group` | A group in the beam | The beam's `per_group` |
| `dropped.cut` | The results, or a group's share of them | The `result_limits`. A wider beam gives the results no more room. |

**What they cost.** A step pays for the candidates that finish in it, and for the results that those replace or push out. On average, each of them takes time that grows with the logarithm of the number of results, whether there's room, a group's share is full or the total is. If nothing finishes, the results cost the step nothing. With small states, each candidate that finishes takes about:

| Results held | Time |
|-|-|
| 10 | 0.1 to 0.4 µs |
| 160,000 | 0.3 to 1 µs |
| 1 million | 0.7 to 3 µs |
| 10 million | 2 to 5 µs |

The results are indexed in blocks of up to 512, and adding a block shifts the list of them. That doesn't show below millions of results, but is up to half of the time at 10 million. A rare step is slower because a table has to grow.

Between steps, at most `total` results are held, with their steps, and nothing is kept of a key or a group that's cut, apart from the keys that `enough` counts. Limits add about 80 bytes for each result, and 120 for each group that has one. For no limit at all, leave them out, which takes about 0.2 µs for each candidate even with a million results.

## Stopping once there are enough results
If you only want a handful of results, give `search` the number that's `enough`, which is at least 1. This program looks for a way to stop 3, first with `enough` and then without:

```stet
import local/beam { Extension, Limit, Limits, State }

data Stop { number: Int }

Stop is State {
  Label = Text
  fn key(self) -> Int { @number }
  fn group(self) -> Bool { true }
}

fn ride(label: Str, fare: Int, number: Int) -> Extension<Stop> {
  Extension { label, score: -fare, state: Stop { number }, is_finished: number == 3 }
}

fn rides(from: Stop) -> List<Extension<Stop>> {
  [ride("bus", 1, from.number + 1), ride("taxi", 9, 3)]
}

fn travel(enough: Limit?) {
  limits = Limits { width: 2, per_group: 2 }
  outcome = beam.search(Stop { number: 0 }, limits, max_steps: 40, expand: rides, enough: enough)
  dropped = outcome.dropped.total()
  for found in outcome.finished {
    Console.print("{found.labels().join(" ")} costs {-found.score}, with {dropped} dropped")
  }
}

fn main() {
  travel(enough: 1)
  travel(enough: none)
}
```
```text
taxi costs 9, with 0 dropped
bus bus bus costs 3, with 0 dropped
```

**The first results to finish needn't be the best, even when nothing was dropped.** Stopping isn't a drop, so `has_dropped()` only speaks for the steps that were taken. If `outcome.unfinished` isn't empty, one of those sequences might have led to something better.

- The search stops after the first step by which that many different keys have finished, and expands nothing more. Sequences that finish with one key count once, so a search with one goal key never finds a second result.
- That step is taken in full, so you may get more results than you asked for. If it fails, so does the search.
- The outcome is exactly what you'd get without `enough`, had `max_steps` been the number of steps taken. What's still live is in `unfinished`.
- The search still ends sooner if nothing can go on or the steps run out. Having too few results is no failure.
- **A result that's cut still counts as found,** so `result_limits` don't change where a search stops. With them you may get fewer than `enough`, and `dropped.cut` then says why.

To count them, the search keeps each key that has finished until it stops, even if its result was cut. It keeps no states or steps for that.

## What's proved
Of a beam and each of its steps, at any size:
- The beam never holds more than its width, more of a group than its limit, or two states with the same key.
- Within a group, no unfinished candidate is dropped in favor of one with a worse outlook. Unless it's a repeat, one is lost only if the beam or its group is full of ones with at least its outlook, or one with its key and at least its outlook survives.
- When a beam remembers, no key is live again unless its score is higher than it ever was there before. It remembers the highest score of each key that has been live, and no other key. A beam that doesn't remember has no repeats.
- `advance_with`, which takes every step, keeps exactly the candidates that "How it chooses" says, and counts each repeat, merge and drop exactly. A tie goes to the better parent, and then to the extension that was listed first.
- Each sequence's score is exactly the sum of its steps, and each that a step produces is an earlier one plus an extension that you gave for it. So no estimate gets into a score. A live sequence's outlook is its score plus its last extension's estimate.
- Results come best first, with no key twice. Those that tie are in the order in which their keys first finished. A key that was cut, and was left with no result, counts as new if it finishes again.
- Without result limits, nothing is cut. In a step that cuts nothing, a finished sequence gives way only to one with its key that's better, or as good and earlier.
- With result limits, a step keeps exactly the results that "Limiting the results" says, and counts each merge and cut exactly. The results never exceed either limit. A step only loses a finished sequence if it fills the results or that group's share with ones that are at least as good, or keeps one with its key and at least its score. If room opens up in a later step, a worse one can take it.
- A beam with result limits has the same live sequences as one without that's given the same extensions. Until something is cut, it has the same results and counts too.
- `best()` is the first of `finished()`, and is none only if that's empty.
- If a beam's outcome says that nothing was dropped, then every candidate was kept, merged or a repeat.
- `advance` calls `expand` once for each live sequence, best outlook first, unless a failure cuts that short. It then takes just the step that `advance_with` would, given those lists.
- Each live sequence has as many steps as the beam has taken, and no result has more, whatever `expand` does.
- A step fails exactly when `expand` fails or a score or an unfinished candidate's outlook overflows. It then leaves the beam as it was, and so remembers nothing.

Of a whole `search`, whatever `expand` does:
- The outcome is within the beam's limits and any result limits. Its results and its unfinished sequences are each in ranked order, with no key twice.
- No sequence, finished or not, has more than `max_steps` steps. An unfinished one has exactly that many, unless the search stopped early because of `enough`.

Of a whole `search` whose `expand` edits nothing and uses no ports:
- It gives just the outcome or the failure that stepping a new beam would, so it keeps, merges, drops, cuts, remembers and ranks by the rules above.
- Each result is a route that `expand` offers from the start, and so is each unfinished sequence.
- A search that stops early gives exactly the outcome that it would without `enough`, had `max_steps` been the number of steps that it took.
- A search that succeeds never took a step when it already held `enough` results. If it stops early, it has at least that many, unless something was cut.
- If nothing was dropped, the results are the best that there are, whatever the estimates. That is, every route that finishes within `max_steps` (or within the steps taken, if it stopped early) has a result with its key and at least its score. This needs states with one key to match each other's moves: those reached in the same number of steps, or if the search remembers, in any number.
- It only fails if a route leads to a state where `expand` fails, or a score or an outlook overflows.

Of panics: searching, stepping and reading the results always end, and no index or sum in the package can fail. It panics only if `advance_with` gets the wrong number of lists, or if a count of merges, drops, repeats, finished sequences or steps passes 2^56. Both are checked at run time.

### Where the proofs stop
- They are checked for sample types of state, with any scores and extensions (proved.stet). To have one checked for your own types, put a claim on your function that calls the package, as test/user.sh does. The prover then starts afresh. test/user_recursive.sh and test/user_ungrouped.sh check that it succeeds for a recursive state and an ungrouped one, and slow/user_types.sh for twelve more kinds. That last takes several minutes, so it's run by hand.
- They take your `key`, `group` and `expand` as given, and say nothing of a call in which one of those panics or never ends, or in which memory runs out. If your `key` or `group` could panic, as by overflowing, a claim of your own about a search may not be proved.
- Less is proved if your `expand` edits something, such as a cache, or uses a port, such as the clock or the network. The rules for `advance_with` still apply, and so do those that hold whatever it does. So you can claim that a result has at most `max_steps` steps, as slow/user_effects.sh does with a cache and with the clock. But nothing is then proved of the routes that `expand` offers, of when the call fails, or that `advance` and `search` take the same steps as `advance_with`. A claim of your own that needs one of those won't be proved.

## What's only tested
- **That a branch that dies or is cut is freed, along with its key and its group, and that prefixes are shared.** tests/allocation.tests runs searches, including one that remembers, under a memory limit that's far below what they handle.
- **That a search moves the states and labels that you give it,** and never copies them (tests/allocation.tests).
- **That `search` makes the same calls of `expand` as stepping a beam would,** and none once it has found enough. tests/model.tests compares it with a plain model, and with trying every sequence. It also compares steps of up to thousands of candidates with that model.
- **That result limits don't change the step at which a search has found enough** (tests/model.tests and tests/enough.tests).
- **That a `ScoreOverflow` holds the two numbers that didn't add up** (beam.tests and tests/estimates.tests).
- **That large searches work in a built program.** test/large.stet runs a width of 100,000, 50,000 extensions for each state, and a million steps. It prints their times, and nothing checks those.
- **That `best()` stays quick.** test/large.stet calls it after each of 200,000 steps in which 1.6 million sequences finish, with and without result limits. Each run takes under a second, and fails at 30.
- **That steps stay quick under large limits on the results.** test/many_results.stet runs searches in which 160,000 sequences finish, and test/step_time.stet steps a beam that holds 100,000 results, under each mix of full and roomy limits. Each run takes under a second, and fails at 10.
- **That steps stay quick however much is remembered.** test/large.stet takes 200,000 steps that remember 1.6 million keys. That takes under a second, and fails at 30.
- **That stopping at `enough` stays quick.** test/large.stet stops at 800,000 results, after 100,001 steps. That takes under a second, and fails at 30.
- **That the three examples above print what they say,** from a project of their own (test/user.sh).

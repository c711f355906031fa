# beam
This Stet package does diverse beam search. It's for building a good sequence, such as a route, a schedule or a sentence, when there are too many to try them all. At each step it extends only the best few, which are called the **beam**. It merges states that are interchangeable, and keeps one family of them from crowding out the rest. You get ranked results, and are told whether anything was dropped.

## Running a search
Add the package with `stet add DIR local/beam`, where DIR is this folder. This program looks for the cheapest way from 1 to 22, by adding one (which costs 2) or doubling (which costs 3):

```stet
import local/beam { Extension, Limits, State }

data Number { value: Int }

Number is State {
  Label = Text                                // What a step is called.
  fn key(self) -> Int { @value }              // States with one key are interchangeable.
  fn group(self) -> Bool { @value % 2 == 0 }  // Only so many of each group survive a step.
}

fn move(label: Str, cost: Int, value: Int) -> Extension<Number> {
  Extension { label, score: -cost, state: Number { value }, is_finished: value == 22 }
}

fn moves(from: Number) -> List<Extension<Number>> {
  all = [move("+1", 2, from.value + 1), move("*2", 3, from.value * 2)]
  all.filter(next => next.state.value <= 22)
}

fn main() {
  limits = Limits { width: 12, per_group: 8 }
  outcome = beam.search(Number { value: 1 }, limits, max_steps: 30, expand: moves)
  for found in outcome.finished {
    Console.print("{found.labels().join(" ")} costs {-found.score}")
  }

  if outcome.has_dropped() { Console.print("A wider search might do better.") }
}
```
```text
+1 *2 +1 *2 +1 *2 costs 15
A wider search might do better.
```

You give `search` a starting state, the beam's limits, the most steps to take, and a function `expand` that lists a state's **extensions**. It takes steps until nothing can go on or the steps run out. After each, the beam holds at most `width` sequences, and at most `per_group` of any group. A sequence that finishes becomes a result, and takes no room in the beam.

`search` returns an Outcome. Its `finished` has the results, best first, and its `unfinished` has what was left in the beam. Each of those is a Sequence, with a `state`, a `score`, a `size`, `steps()` and `labels()`.

There are five things to get right:
- **Scores are Ints, and higher is better.** Negate a cost, and scale a log-probability. Leave out a forbidden move, and don't give it a huge penalty, since a sum that doesn't fit fails with `ScoreOverflow`. A failure of `expand` ends the search too.
- **The key has to cover all that affects what can follow,** or a merge may lose the better route.
- **There's one result for each key,** even if its sequences finish at different steps. To get several ways to one goal, put what tells them apart in the key.
- **States with one key merge even across groups,** in the beam and in the results, and a merge is no drop. So a whole family can vanish, whatever the limits, while `has_dropped()` is false. If each family is to keep its own sequences, put the group in the key.
- **For a plain beam search, set `per_group` to the width.** With fewer groups than `width / per_group`, the beam stays partly empty.

demo/main.stet writes sentences, and shows log-probabilities, a group in the key, and what a limit per group changes. Build it with `stet build demo/main.stet -o tmp/demo`, and run `tmp/demo`.

## How a step chooses
Each extension of each sequence in the beam is a **candidate**. A step goes through the unfinished ones from the best `outlook` to the worst, where the outlook is just the score unless you give estimates. A tie goes to the better parent, and then to the extension that was listed first.

If a survivor already has a candidate's key, the candidate is **merged** if that survivor has at least its score, and is otherwise dropped by estimate. If none has, it's **dropped** if the beam or its group is full, and otherwise survives.

The Outcome counts the merges in `merged`, and the drops in `dropped`. Each of these counts is part of `dropped.total()`, and makes `has_dropped()` true:

| Count | What happened | What avoids it |
|-|-|-|
| `by_width` | The beam was full. | Raise the `width`. |
| `by_group` | The beam had room, but the group was full. | Raise `per_group`. |
| `by_estimate` | A lower score took the key, because of its estimate. | Give states with one key the same estimate. A wider beam won't help. |
| `cut` | The results, or a group's share of them, were full. | Raise the `result_limits`. A wider beam won't help. |

Unless you limit the results, one is replaced by any sequence that finishes with its key and a better score, but not by one that only ties. Results that tie are in the order in which their keys first finished.

## Taking the steps yourself
If you have your own rule for stopping, start with `Beam.new(start, limits)`, which can take `result_limits` and `remembers` as `search` does. A Beam has the same counts as an Outcome, and a step that fails leaves it as it was.

| Call | What it does |
|-|-|
| `beam.live` | It lists the sequences in the beam, best outlook first. |
| `beam.advance(expand)` | It takes one step, and calls `expand` once for each of `beam.live`, in order. |
| `beam.advance_with(lists)` | It takes one step, given a list of extensions for each of `beam.live`, so that you can score them in a batch. The wrong number of lists is a panic. |
| `beam.finished()`, `beam.outcome()` | They return the results, or the Outcome so far. Both copy and sort all the results, so if there are thousands, don't call them after every step. |
| `beam.best()` | It returns a copy of the best result, or none. Its time doesn't depend on how many there are. |

## Options
### Estimates and remembering
Left alone, a beam prefers what's cheap so far, however far that is from the goal. It also keeps returning to states that it has had, since it only merges unfinished ones within a step, and then it's `max_steps` that ends a cycle. There's a remedy for each, and they work separately or together. This program uses both to cross a maze, and finds nothing without `remembers`:

```stet
import local/beam { Extension, Limits, State }

const maze = [
  "....#...",
  ".##.#.#.",
  "...##.#.",
  "#.....#.",
]

data Cell { x: Int, y: Int }

Cell is State {
  Label = Text
  fn key(self) -> (Int, Int) { (@x, @y) }
  fn group(self) -> Bool { true }
}

fn is_open(cell: Cell) -> Bool { maze.get(cell.y) is some(row) and row.get(cell.x) == '.' }

fn move(label: Str, x: Int, y: Int) -> Extension<Cell> {
  to_go = (7 - x) + (3 - y)  // The moves to the far corner, if there were no walls.
  Extension { label, score: -1, state: Cell { x, y }, is_finished: to_go == 0, estimate: -to_go }
}

fn moves(from: Cell) -> List<Extension<Cell>> {
  Cell { x, y } = from
  all = [move("E", x + 1, y), move("S", x, y + 1), move("W", x - 1, y), move("N", x, y - 1)]
  all.filter(next => is_open(next.state))
}

fn main() {
  start = Cell { x: 0, y: 0 }
  limits = Limits { width: 3, per_group: 3 }
  outcome = beam.search(start, limits, max_steps: 50, expand: moves, remembers: true)
  for found in outcome.finished {
    Console.print("{found.labels().join(" ")} costs {-found.score}")
  }

  if not outcome.has_dropped() { Console.print("No route is shorter.") }
}
```
```text
S S E E S E E E N N N E E S S S costs 16
No route is shorter.
```

An extension's **estimate** is your guess at the score that's still to come after it, and is 0 unless you give one. A sequence's outlook is its score plus its last extension's estimate, and that sum has to fit in an Int too. The start has no estimate, and a finishing extension's is ignored. A bad estimate can cost you a good route, but only by a drop that's reported.

With `remembers: true`, a search keeps the highest score with which each key has been in the beam, starting with the start's 0. An unfinished candidate is a **repeat** if its key has been there with at least its score, in any group. A step takes out the repeats first, and counts them in `repeats`, and not as merges or drops. A key that only finished or was dropped isn't remembered. A higher score competes as usual, so remembering doesn't end a cycle that gains.

**Don't remember if what can follow a state depends on the step at which it's reached,** and the key leaves that out. Say that a door only opens at step 10. A sequence that waits beside it is taken for a repeat of the one that got there early, so the way through is lost, and no drop is reported. Put the step in the key, or as much of it as matters.

**A very wide search that remembers is no substitute for a shortest-path algorithm,** because a key is expanded again each time that its score improves. On a grid of 1,000 by 1,000 cells that cost 0, 1 or 2 to enter, one whose width was never reached made 62 million expansions.

### Limiting the results
Results pile up for as long as new keys finish, and one group can fill the top of them. To keep at most 12, and 3 of any group, pass `result_limits: beam.ResultLimits { total: 12, per_group: 3 }`. Each limit is at least 1, and to limit only the groups, make the total `Int.max_value()`. They never affect what's in the beam, or which states are expanded.

Each step then chooses as if it went through the results so far and its candidates that finish, from best to worst. One is merged if one that's already kept in that pass has its key, **cut** if the results or its group's share of them are full, and otherwise kept. A tie goes to the key that first finished, and then to the earlier sequence.

What's cut doesn't come back, so if room opens up in a later step, a worse sequence can take it. A key that has no result after a step is forgotten, and counts as new if it finishes again.

### Stopping once there are enough results
If you only want a handful of results, give `search` the number that's `enough`, which is at least 1. It stops after the first step by which that many different keys have finished, with the outcome that it would have if its steps had run out there. This program looks for a way to stop 3, first with `enough` and then without:

```stet
import local/beam { Extension, Limit, Limits, State }

data Stop { number: Int }

Stop is State {
  Label = Text
  fn key(self) -> Int { @number }
  fn group(self) -> Bool { true }
}

fn ride(label: Str, fare: Int, number: Int) -> Extension<Stop> {
  Extension { label, score: -fare, state: Stop { number }, is_finished: number == 3 }
}

fn rides(from: Stop) -> List<Extension<Stop>> {
  [ride("bus", 1, from.number + 1), ride("taxi", 9, 3)]
}

fn travel(enough: Limit?) {
  limits = Limits { width: 2, per_group: 2 }
  outcome = beam.search(Stop { number: 0 }, limits, max_steps: 40, expand: rides, enough: enough)
  dropped = outcome.dropped.total()
  for found in outcome.finished {
    Console.print("{found.labels().join(" ")} costs {-found.score}, with {dropped} dropped")
  }
}

fn main() {
  travel(enough: 1)
  travel(enough: none)
}
```
```text
taxi costs 9, with 0 dropped
bus bus bus costs 3, with 0 dropped
```

**The first results to finish needn't be the best, even when nothing was dropped.** Stopping isn't a drop, so if `unfinished` isn't empty, one of those sequences might have led to something better.

You may get more results than you asked for, since the last step is taken in full, and if that step fails, so does the search. You may get fewer, which is no failure, if the search ends sooner or if `result_limits` cut some, since **a result that's cut still counts as found.** Each key counts once, so a search with one goal key never finds a second result.

## What it costs
These figures are for small states and Int keys. A rare step is slower because a table has to grow, and the slowest took 16 ms on the way to remembering 1.6 million keys.

**A step** holds all its candidates at once, and takes about 50 to 250 ns for each. Sequences share their common prefixes, so extending one doesn't copy its steps. A branch that dies or is cut is freed.

**Remembering** adds about 100 ns to each candidate, however much is remembered. It keeps a key and a score for every key that has been in the beam, which is 30 to 40 bytes each, or about 55 MB for 1.6 million. That grows by up to `width` entries a step and never shrinks, and copying a beam copies it all.

**Results** cost a step only for the candidates that finish in it, and for the results that those replace or push out. Without limits, each takes about 0.2 µs even with a million results, so leave the limits out if you don't need them. Limits add about 80 bytes for each result, and 120 for each group that has one. With them, the average time grows with the logarithm of the number of results, plus a small linear cost that only shows in the millions:

| Results held | Time for each candidate that finishes |
|-|-|
| 10 | 0.1 to 0.4 µs |
| 160,000 | 0.3 to 1 µs |
| 1 million | 0.7 to 3 µs |
| 10 million | 2 to 5 µs |

**`enough`** keeps each key that has finished until the search stops, even if its result was cut. Nothing else keeps the key or the group of a result that's cut.

## What's proved
Most users need just these, which hold at any size:
- The beam never holds more than its width, more of a group than its limit, or two states with the same key.
- Within a group, no step drops a candidate in favor of one with a worse outlook, or cuts a result in favor of one with a worse score.
- Each score is exactly the sum of its sequence's steps, and no estimate gets into it.
- The results come best first, have no key twice, and never exceed their limits.
- If the outcome says that nothing was dropped, then every candidate was kept, merged or a repeat.
- No sequence has more than `max_steps` steps.

**Every step is taken by `advance_with`,** which is proved to choose, count, remember and break ties exactly as this page says. Each sequence that it makes is an earlier one plus an extension that you gave for it. It fails exactly when a score or an outlook overflows, and then changes nothing. Given the same extensions, a beam with result limits has the same live sequences as one without, and the same results and counts until something is cut.

It's also proved that `advance` calls `expand` once for each live sequence, in order, unless a call fails, and that `best()` is the first of `finished()`.

**More is proved if your `expand` edits nothing and uses no ports:**
- If nothing was dropped, the results are the best that there are, whatever the estimates. Every route that finishes within the steps taken has a result with its key and at least its score. This needs states with one key to match each other's moves, if they're reached in the same number of steps, or in any number if the search remembers.
- Each sequence in the outcome is a route that `expand` offers from the start. A search only fails if such a route leads to a failure of `expand` or an overflow.
- `advance` takes the step that `advance_with` would, unless `expand` fails. `search` gives the outcome or the failure that stepping a new beam would.
- With `enough`, a search that succeeds never took a step while it held that many results. If it stops early, it has that many unless some were cut, and has the outcome of running out of steps there.

**Searching, stepping and reading the results always end,** and no index or sum in the package can fail. It panics only if `advance_with` gets the wrong number of lists, or if one of its counts passes 2^56. Both are checked at run time.

### Proving claims of your own
The proofs are checked for sample types of state, with any scores and extensions (proved.stet). To have one checked for your own types, put a claim on your function that calls the package, as test/user.sh does. The prover then starts afresh, which can take a minute. The other scripts whose names begin with `user_`, in test/ and slow/, check that it succeeds for many more kinds of state, and for moves that keep a cache or read the clock.

If your `expand` edits something or uses a port, as it would for a cache or the clock, you can't prove a claim that needs the second list above. You can still prove that an outcome is within its limits, is ranked and has no sequence of more than `max_steps` steps, and that what's unfinished has exactly that many unless you gave `enough`.

The proofs say nothing of a call in which your `key`, `group` or `expand` panics or never ends, or in which memory runs out. If your `key` or `group` could panic, as by overflowing, a claim of your own may not be proved.

## What's only tested
- tests/model.tests checks that `search` makes the same calls of `expand` as a plain model, and none once it has enough. It and tests/enough.tests check that result limits don't change where a search stops.
- tests/allocation.tests checks that prefixes are shared, that what dies or is cut is freed, and that a search never copies your states or labels.
- beam.tests and tests/estimates.tests check that a `ScoreOverflow` holds the two numbers that didn't add up.
- test/large.stet, test/many_results.stet and test/step_time.stet check that steps and `best()` stay quick with up to 1.6 million results or remembered keys. Each of those runs takes about a second, and fails at 10 or 30. The first also runs a width of 100,000, 50,000 extensions for each state, and a million steps, with no limit on their times. Nothing checks the figures in "What it costs".
- test/user.sh checks that the three examples above print what they say, from a project of their own.

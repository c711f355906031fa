// Scored sequences of steps. Those that begin alike share one copy of their common prefix, and a
// step is freed along with the last sequence that has it.

import ./count { add_count }
import ./state { State }

pub data Step<Label: Owned> { label: Label, score: Int }

type Link<Label: Owned> { earlier: Frozen<Link<Label>>?, step: Step<Label> }

// Some steps, and the state that they lead to. A copy shares the steps.
pub type Sequence<S: State> {
  pub readonly state: S,
  pub readonly score: Int,
  // The score plus its last extension's estimate of what's still to come. For the start, and for a
  // sequence that has finished, it's just the score.
  pub readonly outlook: Int,
  // The number of steps.
  pub readonly size: Size,
  last: Frozen<Link<S.Label>>?,
}
  claim @score == steps_up_to(@last).sum(step => step.score)
  claim @size == steps_up_to(@last).size

// Returns the steps from first to last, in time that's proportional to their number.
pub fn Sequence.steps(self) -> List<Step<S.Label>> {
  claim identical(result, @history())
  claim result.sum(step => step.score) == @score and result.size == @size

  var steps = List<Step<S.Label>>(), rest = @last
  while rest is some(link) {
    invariant identical(steps_up_to(rest) + steps.reversed(), @history())
    decreases steps_up_to(rest).size

    steps.push(link.step)
    rest = link.earlier
  }

  steps.reverse()
  steps
}

// Returns the steps' labels, from first to last.
pub fn Sequence.labels(self) -> List<S.Label> {
  claim identical(result, @history().map(step => step.label))

  var labels = List<S.Label>()
  for step in take @steps() { labels.push(step.label) }
  labels
}

internal fn starting_at<S: State>(take state: S) -> Sequence<S> {
  claim identical(result.state, old state) and result.score == 0 and result.size == 0
  claim result.outlook == 0

  Sequence { state, score: 0, outlook: 0, size: 0, last: none }
}

// Returns a sequence that has one more step.
internal fn Sequence.followed_by(
  self,
  take step: Step<S.Label>,
  take state: S,
  outlook: Int,
) -> Sequence<S> {
  proved require Int.min_value() <= @score + step.score <= Int.max_value()
  claim identical(result.history(), @history() + [old step])
  claim identical(result.state, old state) and result.outlook == outlook
  claim result.score == @score + old step.score and result.size == @size + 1

  score = @score + step.score
  size = add_count(@size, 1)
  Sequence { state, score, outlook, size, last: Frozen.of(Link { earlier: @last, step }) }
}

// The steps from first to last, for claims.
pub spec fn Sequence.history(self) -> [Step<S.Label>] { steps_up_to(@last) }

spec fn steps_up_to<Label: Owned>(last: Frozen<Link<Label>>?) -> [Step<Label>] {
  link = last else return []
  steps_up_to(link.earlier) + [link.step]
}

// There's no more to a sequence than its state, its steps and its outlook.
internal proof fn is_its_history<S: State>(one: Sequence<S>, other: Sequence<S>) {
  claim if identical(one.state, other.state) and identical(one.history(), other.history()) {
    identical(one, other) == (one.outlook == other.outlook)
  }

  links_agree(one.last, other.last)
}

proof fn links_agree<Label: Owned>(one: Frozen<Link<Label>>?, other: Frozen<Link<Label>>?) {
  decreases steps_up_to(one).size
  claim if identical(steps_up_to(one), steps_up_to(other)) { identical(one, other) }

  if one is some(a) and other is some(b) and identical(steps_up_to(one), steps_up_to(other)) {
    links_agree(a.earlier, b.earlier)
  }
}

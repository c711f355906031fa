// Lets a search stop once it has found enough results.

part of beam

// The keys that have finished in a search. It's kept apart from the results, since those forget a
// key that's cut, and their limits mustn't decide which states are expanded.
type Tally<S: State> { enough: Limit?, keys: Set<S.Identity> }

fn Tally.has_enough(self) -> Bool { @enough is some(wanted) and @keys.size >= wanted }

// If no number is enough, there's nothing to count.
fn Tally.note(edit self, extensions: [List<Extension<S>>]) {
  if @enough is none { return }
  for offered in extensions {
    for extension in offered {
      if extension.is_finished { @keys.add(extension.state.key()) }
    }
  }
}

// Takes the step that `advance` would, and notes the keys that finish in it.
fn Beam.advance_noting<S: State, E>(
  edit self,
  expand: fn(S) -> List<Extension<S>> fails E,
  edit tally: Tally<S>,
) fails ScoreOverflow | E {
  // These are the claims of `advance` that `search` relies on.
  claim fails == any parent in old @live { fails_at(parent, expand) }
  claim @limits == old @limits and @result_limits == old @result_limits
  claim @remembers == old @remembers and if succeeds { @has_remembered_since(old self) }
  claim if succeeds { @steps == old @steps + 1 }
  claim if succeeds {
    every child in @live {
      any parent in old @live { is_child(child, parent, false, expand) }
    }
  }

  claim every found in @results() {
    (any earlier in (old self).results() { identical(found, earlier) })
      or any parent in old @live { is_child(found, parent, true, expand) }
  }

  claim @dropped.total() >= (old @dropped).total()
  claim if succeeds and @dropped.total() == (old @dropped).total() {
    has_lost_nothing(old self, self, expand)
  }

  extensions = @live.map(parent => expand(parent.state))
  tally.note(extensions)
  @advance_with(extensions)
}

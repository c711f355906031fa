// Lets a search stop once it has found enough results.

part of beam

// The keys that have finished in a search. It's kept apart from the results, since those forget a
// key that's cut, and their limits mustn't decide which states are expanded.
type Tally<S: State> { enough: Limit?, keys: Set<S.Identity> }

fn Tally.has_enough(self) -> Bool { @enough is some(wanted) and @keys.size >= wanted }

// If no number is enough, there's nothing to count.
fn Tally.note(edit self, extensions: [List<Extension<S>>]) {
  if @enough is none { return }
  for offered in extensions {
    for extension in offered {
      if extension.is_finished { @keys.add(extension.state.key()) }
    }
  }
}

// The states and moves for which proved.stet has the package's claims proved.

part of proved

// Generic code is proved for the types that it's given. This one's key and group are unrelated, and
// neither says all that there is to say about it.
pub data Sample { id: Int, family: Int, rest: Int }

Sample is State {
  Label = Int
  fn key(self) -> Int { @id }
  fn group(self) -> Int { @family }
}

pub data Unknown {}

// Any extensions, or a failure, for any state.
pub type Moves = Map<Sample, List<Extension<Sample>>>

fn moves_from(moves: Moves, sample: Sample) -> List<Extension<Sample>> {
  moves.get(sample) else fail Unknown {}
}

// It may give any extensions for a state, or none, and needn't give the same ones twice.
pub port Scorer {
  score(sample: Sample) -> List<Extension<Sample>>?
}

fn cached_moves(edit cache: Moves, sample: Sample) -> List<Extension<Sample>> {
  cache.get_or_insert_by(sample, () => Scorer.score(sample) else fail Unknown {})
}

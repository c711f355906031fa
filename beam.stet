// Diverse beam search: builds sequences step by step, and keeps only the most promising few.

pub module

import ./sequence
import ./state

pub trait State = state.State
pub type Sequence<S: State> = sequence.Sequence<S>
pub type Step<Label: Owned> = sequence.Step<Label>

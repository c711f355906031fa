// What the search needs to know about its user's type.

// Where a sequence has got to. It has to hold all that decides how the sequence can go on.
pub trait State: Owned + Copy {
  // What a step is called in the results, such as a word or a city.
  type Label: Owned + Copy
  type Identity: Key + Owned + Copy
  type Group: Key + Owned + Copy

  // Two states with equal keys are interchangeable, so only the better one is kept.
  key(self) -> Self.Identity uses nothing

  // The family that the state belongs to. Only so many of each survive a step.
  group(self) -> Self.Group uses nothing
}

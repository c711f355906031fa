// Adds to a count of candidates or of steps. Only time limits how far those can grow.

// Passing 2^56 would take over a century, at 50 ns for each candidate. This is the package's only
// `panic`, and it has a function to itself so that claims can name it.
internal fn add_count(count: Size, more: Size) -> Size {
  claim result == count + more

  Size.of(count + more) else panic("a search has counted more than 2^56 candidates or steps")
}

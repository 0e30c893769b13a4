// The prover can't follow std's `pow`, `atan` and the like, so it knows no range for their answers.

// Holds such an answer between two bounds that mathematics gives for it. The exact answer is always
// between them, so this can only take off rounding. It's not for hiding a value that's really out
// of range: test each use against the bare formula.
pub fn known_between(answer: F64, low: F64, high: F64) -> F64 {
  proved require low <= high
  claim low <= result <= high
  claim if low <= answer <= high { result == answer }

  answer.max_ignoring_nan(low).min_ignoring_nan(high)
}

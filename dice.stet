// Choices that are left to chance. A steady beat of cuts can fall in step with any fixed rule, so
// that the same step is cut every time, or the same block gets it.
//
// The dice are seeded by the next sequence number, which moves on with each program and outlasts a
// cut. So the device needs no source of randomness, and the same calls and cuts always end alike.

import random

pub type Choice = leveling_first | first_candidate | second_candidate | leveling_by_age

pub fn roll(sequence: u64, choice: Choice, sides: Int) -> Int {
  require sides >= 1
  claim 0 <= result < sides

  var rng = random.stream(sequence, Int(choice))
  rng.below(sides)
}

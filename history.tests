fn estimated(known: [(u32, u64)?]) -> List<u32> {
  var survey = Survey(known.size)
  for block, history in known {
    match history {
      some((erases, last_sequence)) => survey.add(block, erases, last_sequence)
      none => survey.add_untagged(block)
    }
  }

  survey.with_estimates().erases
}

// On a device that's still being filled, a block with no tag is new.
expect estimated([none, none]) == [0, 0]
expect estimated([(1, 3), (1, 7), none]) == [1, 1, 0]

// After that, it's as worn as the block that was written last.
expect estimated([(2, 10), none, (9, 80), (12, 50)]) == [2, 9, 9, 12]

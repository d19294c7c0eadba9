fn estimated(known: [(u32, u64)?], free_blocks: [u32] = []) -> List<u32> {
  var survey = Survey(known.size)
  for block, history in known {
    if history is some((erases, last_sequence)) { survey.add(block, erases, last_sequence) }
  }

  histories = survey.with_estimate(free_blocks)
  List.filled_by(known.size, block => histories.estimated_erases(block))
}

// On a device that's still being filled, a block with no count is new.
expect estimated([none, none]) == [0, 0]
expect estimated([(1, 3), (1, 7), none]) == [1, 1, 0]

// After that, it's as worn as the block that was written last.
expect estimated([(2, 10), none, (9, 80), (12, 50)]) == [2, 9, 9, 12]
expect estimated([(2, 10), none, (9, 80), (12, 50)], [1, 3]) == [2, 9, 9, 12]

// But it's at most one erase ahead of the other free blocks' mean.
expect estimated([(2, 10), none, (9, 80), (12, 50)], [0, 1]) == [2, 3, 9, 12]
expect estimated([(2, 10), none, (9, 80), (12, 50)], [0, 1, 3]) == [2, 8, 9, 12]

fn estimated(known: [(u32, u64)?]) -> List<u32> {
  histories =
    known.map(block => block.map(((erases, last_sequence)) => History { erases, last_sequence }))
  with_estimates(histories).map(history => history.erases)
}

// On a device that's still being filled, a block with no tag is new.
expect estimated([none, none]) == [0, 0]
expect estimated([(1, 3), (1, 7), none]) == [1, 1, 0]

// After that, it's as worn as the block that was written last.
expect estimated([(2, 10), none, (9, 80), (12, 50)]) == [2, 9, 9, 12]

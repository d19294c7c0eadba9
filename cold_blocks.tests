import random

test "it finds the block that a search of them all would" (seed: Int) {
  var rng = random.new(seed), cold = ColdBlocks {}
  blocks = 1 + rng.below(12)
  var histories = Histories {
    erases: List.filled_by(blocks, _ => u32(rng.below(4))),
    last_sequences: List.filled_by(blocks, _ => u64(rng.below(8))),
  }

  var live = List.filled_by(blocks, _ => u32(rng.below(3))), is_open = List.filled(blocks, false)
  for _ in 0..200 {
    // A block is erased, filled, closed and emptied in turn.
    changed = rng.below(blocks)
    if is_open[changed] {
      histories.last_sequences[changed] = u64(rng.below(100))
      is_open[changed] = false
      cold.add(changed, histories)
    } else if live[changed] > 0 {
      live[changed] -= 1
    } else {
      histories.erases[changed] += 1
      live[changed] = u32(rng.below(3))
      is_open[changed] = true
    }

    if rng.chance(0.5) { continue }
    limit = Int(histories.erases[rng.below(blocks)]) - rng.below(3)
    expected = List
      .filled_by(blocks, block => block)
      .filter(block => live[block] > 0 and not is_open[block] and histories.erases[block] <= limit)
      .min_by(block => (histories.last_sequences[block], block))
    expect cold.oldest(limit, histories, live, block => is_open[block]) == expected
  }
}

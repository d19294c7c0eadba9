import random

type Block = Int where 0 <= it < 4
type BlockSize = Int where 1 <= it <= 5

test "the blocks stay sorted by their live pages" (steps: List<(Block, Bool)>) {
  var ranking = Ranking(4, 3), counts = [0; 4]
  for (block, is_added) in steps {
    if is_added and counts[block] < 3 {
      ranking.add_page(block)
      counts[block] += 1
    } else if not is_added and counts[block] > 0 {
      ranking.remove_page(block)
      counts[block] -= 1
    }

    expect every each_block in 0..4 { ranking.live[each_block] == counts[each_block] }
    expect (ranking.empty() + ranking.occupied()).sorted() == [0, 1, 2, 3]
    expect ranking.empty().all(empty => counts[empty] == 0)
    expect ranking.occupied().map(occupied => counts[occupied])
      == counts.filter(count => count > 0).sorted()
  }
}

test "handovers leave the blocks in the order that single steps do" (
  pages_per_block: BlockSize,
  seed: Int,
) {
  var rng = random.new(seed), live = List<u32>(), handovers = List<Handover>()
  var stepped = Ranking(6, pages_per_block)
  for page in 0..6 * pages_per_block {
    if rng.chance(0.2) { continue }
    replaced = if live.size > 0 and rng.chance(0.4) { live.remove(rng.below(live.size)) } else { 0 }
    if replaced > 0 { stepped.remove_page((Int(replaced) - 1) / pages_per_block) }
    stepped.add_page(page / pages_per_block)
    live.push(u32(page + 1))
    handovers.push(Handover(replaced, u32(page + 1)))
  }

  var ranking = Ranking(6, pages_per_block)
  split = rng.below(handovers.size + 1)
  ranking.hand_over(handovers[..split])
  ranking.hand_over(handovers[split..])
  expect ranking == stepped
}

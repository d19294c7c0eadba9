type Block = Int where 0 <= it < 4

test "the blocks stay sorted by their live pages" (steps: List<(Block, Bool)>) {
  var ranking = Ranking(4, 3), counts = [0; 4]
  for (block, is_added) in steps {
    if is_added and counts[block] < 3 {
      ranking.add_page(block)
      counts[block] += 1
    } else if not is_added and counts[block] > 0 {
      ranking.remove_page(block)
      counts[block] -= 1
    }

    expect every each_block in 0..4 { ranking.live[each_block] == counts[each_block] }
    expect (ranking.empty() + ranking.occupied()).sorted() == [0, 1, 2, 3]
    expect ranking.empty().all(empty => counts[empty] == 0)
    expect ranking.occupied().map(occupied => counts[occupied])
      == counts.filter(count => count > 0).sorted()
  }
}

// Counts each block's live pages, and keeps the blocks sorted by that count.
//
// A count only ever changes by one. So a block is put back in order by a single swap, to the edge
// of the run of blocks that had the same count, and finding the emptiest block needs no search.

pub type Ranking {
  // For each block, how many of its pages are live.
  pub readonly live: List<Size>,

  // The blocks, from the fewest live pages to the most.
  pub readonly order: List<Size>,

  // For each block, where it is in `order`.
  pub readonly places: List<Size>,

  // For each count, how many blocks have no more live pages than that.
  run_ends: List<Size>,
}
  claim @order.size == @live.size and @places.size == @live.size and @run_ends.size > 0
  claim every place, block in @order { block < @live.size and @places[block] == place }
  claim every block, place in @places { place < @live.size and @order[place] == block }
  claim every count in @live { count < @run_ends.size }
  claim every end in @run_ends { end <= @live.size }
  claim every block, place in @places {
    every count, end in @run_ends { (place < end) == (@live[block] <= count) }
  }

pub fn Ranking.new(blocks: Size, pages_per_block: Size) -> Ranking {
  claim result.live == List.filled(blocks, 0)

  Ranking {
    live: List.filled(blocks, 0),
    order: List.filled_by(blocks, block => block),
    places: List.filled_by(blocks, block => block),
    run_ends: List.filled(pages_per_block + 1, blocks),
  }
}

pub fn Ranking.add_page(edit self, block: Size) {
  require @live[block] + 1 < @run_ends.size
  claim @live == (old @live).with_item_at(block, (old @live)[block] + 1)

  count = @live[block]
  @run_ends[count] -= 1
  move(edit @order, edit @places, block, @run_ends[count])
  @live[block] = count + 1
}

pub fn Ranking.remove_page(edit self, block: Size) {
  claim @live == (old @live).with_item_at(block, (old @live)[block] - 1)

  count = @live[block] - 1
  move(edit @order, edit @places, block, @run_ends[count])
  @run_ends[count] += 1
  @live[block] = count
}

// Returns the blocks that have no live pages.
pub fn Ranking.empty(self) -> [Size] {
  claim every block in result { block < @live.size and @live[block] == 0 }
  claim every block, count in @live { count > 0 or result.has(block) }

  @order[..@run_ends[0]]
}

// Returns the other blocks, emptiest first.
pub fn Ranking.occupied(self) -> [Size] {
  claim every block in result { block < @live.size and @live[block] > 0 }
  claim result.size == @live.size - @empty().size
  claim every at in 1..result.size { @live[result[at - 1]] <= @live[result[at]] } by {
    prove @places[result[at]] < @run_ends[@live[result[at]]]
  }

  @order[@run_ends[0]..]
}

fn move(edit order: [Size], edit places: [Size], block: Size, place: Size) {
  displaced = order[place]
  order.swap(place, places[block])
  places.swap(block, displaced)
}

// Counts each block's live pages, and keeps the blocks sorted by that count.
//
// A count only ever changes by one. So a block is put back in order by a single swap, to the edge
// of the run of blocks that had the same count, and finding the emptiest block needs no search.

pub type Ranking {
  // For each block, how many of its pages are live.
  pub readonly live: List<Size>,

  // The blocks, from the fewest live pages to the most.
  pub readonly order: List<Size>,

  // For each block, where it is in `order`.
  places: List<Size>,

  // For each count, how many blocks have no more live pages than that.
  run_ends: List<Size>,
}

pub fn Ranking.new(blocks: Size, pages_per_block: Size) -> Ranking {
  Ranking {
    live: List.filled(blocks, 0),
    order: List.filled_by(blocks, block => block),
    places: List.filled_by(blocks, block => block),
    run_ends: List.filled(pages_per_block + 1, blocks),
  }
}

pub fn Ranking.add_page(edit self, block: Size) {
  count = @live[block]
  @run_ends[count] -= 1
  @move(block, @run_ends[count])
  @live[block] = count + 1
}

pub fn Ranking.remove_page(edit self, block: Size) {
  count = @live[block] - 1
  @move(block, @run_ends[count])
  @run_ends[count] += 1
  @live[block] = count
}

// Returns the blocks that have no live pages.
pub fn Ranking.empty(self) -> [Size] { @order[..@run_ends[0]] }

// Returns the other blocks, emptiest first.
pub fn Ranking.occupied(self) -> [Size] { @order[@run_ends[0]..] }

fn Ranking.move(edit self, block: Size, place: Size) {
  displaced = @order[place]
  @order.swap(place, @places[block])
  @places.swap(block, displaced)
}

// Counts each block's live pages, and keeps the blocks sorted by that count.
//
// A count only ever changes by one. So a block is put back in order by a single swap, to the edge
// of the run of blocks that had the same count, and finding the emptiest block needs no search.

pub type Ranking {
  // For each block, how many of its pages are live.
  pub readonly live: List<u32>,

  // The blocks, from the fewest live pages to the most.
  pub readonly order: List<u32>,

  // For each block, where it is in `order`.
  pub readonly places: List<u32>,

  // For each count, how many blocks have no more live pages than that.
  run_ends: List<u32>,
}
  claim @order.size == @live.size and @places.size == @live.size and @run_ends.size > 0
  claim every place, block in @order { block < @live.size and @places[block] == place }
  claim every block, place in @places { place < @live.size and @order[place] == block }
  claim every count in @live { count < @run_ends.size }
  claim every end in @run_ends { end <= @live.size }
  claim every block, place in @places {
    every count, end in @run_ends { (place < end) == (@live[block] <= count) }
  }

pub spec fn Ranking.pages_per_block(self) -> Int { @run_ends.size - 1 }

pub fn Ranking.new(blocks: Size, pages_per_block: Size) -> Ranking {
  claim result.live == List.filled(blocks, 0) and result.pages_per_block() == pages_per_block

  Ranking {
    live: List.filled(blocks, 0),
    order: List.filled_by(blocks, block => u32(block)),
    places: List.filled_by(blocks, block => u32(block)),
    run_ends: List.filled(pages_per_block + 1, u32(blocks)),
  }
}

pub inline fn Ranking.add_page(edit self, block: Size) {
  require @live[block] + 1 < @run_ends.size
  claim @live == (old @live).with_item_at(block, (old @live)[block] + 1)
  claim @pages_per_block() == (old self).pages_per_block()

  count = @live[block]
  @run_ends[count] -= 1
  move(edit @order, edit @places, block, @run_ends[count])
  @live[block] = count + 1
}

pub inline fn Ranking.remove_page(edit self, block: Size) {
  claim @live == (old @live).with_item_at(block, (old @live)[block] - 1)
  claim @pages_per_block() == (old self).pages_per_block()

  count = @live[block] - 1
  move(edit @order, edit @places, block, @run_ends[count])
  @run_ends[count] += 1
  @live[block] = count
}

// A page becomes live, in place of another or of none.
pub type Handover { word: u64 }

// The pages are numbered from 1 here, so that 0 can stand for none.
pub inline fn Handover.new(from: u32, to: u32) -> Handover {
  claim result.from() == from and result.to() == to

  Handover { word: (u64(from) << 32) | u64(to) }
}

pub spec fn Handover.from(self) -> Int { @word / (1 << 32) }

pub spec fn Handover.to(self) -> Int { @word % (1 << 32) }

// Returns whether the page with this number, counting from 1, is in the block.
pub spec fn is_number_in(number: Int, block: Int, per_block: Int) -> Bool {
  opaque

  number > 0 and per_block > 0 and (number - 1) / per_block == block
}

// Returns how many live pages the block gains by these handovers.
pub spec fn gain(handovers: [Handover], block: Int, per_block: Int) -> Int {
  handovers.sum(each => {
    Int(is_number_in(each.to(), block, per_block))
      - Int(is_number_in(each.from(), block, per_block))
  })
}

pub spec fn are_in_order(handovers: [Handover]) -> Bool {
  every at, each in handovers {
    each.to() > if at == 0 { 0 } else { handovers[at - 1].to() }
  }
}

// Does `remove_page` and `add_page` for each handover, which have to be in the order of their new
// pages. While a block is only gaining pages, its count and its place stay in registers.
pub simd fn Ranking.hand_over(edit self, handovers: [Handover]) {
  require @order.size == @live.size, @places.size == @live.size, 2 <= @run_ends.size <= 1 << 32
  proved require are_in_order(handovers)
  claim @live.size == old @live.size and @pages_per_block() == (old self).pages_per_block()
  claim every block, count in @live {
    count == (old @live)[block] + gain(handovers, block, @pages_per_block())
  }

  per_block = u64(@run_ends.size - 1)

  // For numbers of 32 bits, `reciprocal.mul_high(n)` is `(n - 1) / per_block`.
  reciprocal = u64.max_value() / per_block
  var at = 0
  while at < handovers.size {
    invariant every each, total in @live {
      total == (old @live)[each] + gain(handovers[..at], each, per_block)
    }

    word = handovers[at].word
    proof if word >> 32 != 0 { dividing(word >> 32, per_block) }
    if word >> 32 != 0 { @remove_page(u32(reciprocal.mul_high(word >> 32))) }
    block = u32(reciprocal.mul_high(word & 0xffff_ffff))
    last_page = (u64(block) + 1) * per_block
    var count = Int(@live[block]), place = @places[block]
    loop {
      // The block hasn't been written into its latest place yet.
      spec order = @order.with_item_at(place, block)
      spec places = @places.with_item_at(block, place)
      spec live = @live.with_item_at(block, u32.wrap(count))

      invariant every spot, other in order { other < live.size and places[other] == spot }
      invariant every other, spot in places { spot < live.size and order[spot] == other }
      invariant every bound in @run_ends { bound <= live.size }
      invariant every other, spot in places {
        every most, bound in @run_ends { (spot < bound) == (live[other] <= most) }
      }

      // Of the handover at hand, only the old page has been seen to.
      invariant at < handovers.size and (handovers[at].to() - 1) / per_block == block
      invariant every each, total in live {
        total + Int(is_number_in(handovers[at].from(), each, per_block))
          == (old @live)[each] + gain(handovers[..at], each, per_block)
      }

      proof one_more_handover(handovers, at, per_block)
      if count + 1 >= @run_ends.size { panic("a block has more live pages than pages") }
      end = @run_ends[count] - 1
      @run_ends[count] = end
      if end != place {
        displaced = @order[end]
        @order[place] = displaced
        @places[displaced] = place
        place = end
      }

      count += 1
      at += 1

      // The word is higher for a page in a later block, and for one that replaces another.
      if at >= handovers.size or handovers[at].word > last_page { break }
      proof same_block(handovers[at - 1].to(), handovers[at].to(), block, per_block)
    }

    @order[place] = block
    @places[block] = place
    @live[block] = u32(count)
  }
}

// Returns the blocks that have no live pages.
pub fn Ranking.empty(self) -> [u32] {
  claim every block in result { block < @live.size and @live[block] == 0 }
  claim every block, count in @live { count > 0 or result.has(block) }

  @order[..@run_ends[0]]
}

// Returns the other blocks, emptiest first.
pub fn Ranking.occupied(self) -> [u32] {
  claim every block in result { block < @live.size and @live[block] > 0 }
  claim result.size == @live.size - @empty().size
  claim every block, count in @live {
    count == 0 or result.get(@places[block] - @empty().size) == u32(block)
  }

  claim every later in 0..result.size {
    every at in 0..later { @live[result[at]] <= @live[result[later]] }
  } by {
    prove @places[result[later]] < @run_ends[@live[result[later]]]
  }

  @order[@run_ends[0]..]
}

inline fn move(edit order: [u32], edit places: [u32], block: Size, place: u32) {
  displaced = order[place]
  vacated = places[block]
  order[vacated] = displaced
  places[displaced] = vacated
  order[place] = u32(block)
  places[block] = place
}

proof fn dividing(number: u64, per_block: u64) {
  require 1 <= number < 1 << 32, 1 <= per_block < 1 << 32
  claim (u64.max_value() / per_block).mul_high(number) == (number - 1) / per_block

  spec reciprocal = u64.max_value() / per_block
  spec rest = u64.max_value() % per_block
  spec block = (number - 1) / per_block
  prove reciprocal * number * per_block == number * (1 << 64) - number * (rest + 1)
  prove 0 < number * (rest + 1) < 1 << 64
  prove block * per_block < number <= (block + 1) * per_block
  prove block * (1 << 64) * per_block <= reciprocal * number * per_block
  prove reciprocal * number * per_block < (block + 1) * (1 << 64) * per_block
}

proof fn same_block(earlier: Int, later: Int, block: Int, per_block: Int) {
  require per_block > 0, 0 < earlier < later <= (block + 1) * per_block
  require (earlier - 1) / per_block == block
  claim (later - 1) / per_block == block
}

pub proof fn one_more_handover(handovers: [Handover], at: Int, per_block: Int) {
  require 0 <= at < handovers.size
  claim every block: Size {
    gain(handovers[..at + 1], block, per_block)
      == gain(handovers[..at], block, per_block)
        + Int(is_number_in(handovers[at].to(), block, per_block))
        - Int(is_number_in(handovers[at].from(), block, per_block))
  }
}

// How the wear is spread: which free block is erased next, and when cold data moves.

part of ftl

// A lost count may hide any number of erases. Leveling takes it for this many, so it moves data
// after every loss unless the gap is wider.
const hidden_erases = 16

pub fn Disk.wear(self) -> Wear {
  erases = List.filled_by(@geometry.blocks, block => @histories.estimated_erases(block))
  Wear {
    erase_counts: erases.map(count => Size(count)),
    least: erases.min() else panic("a device has blocks"),
    most: erases.max() else panic("a device has blocks"),
    mean: F64(erases.sum(count => Int(count))) / F64(erases.size),
  }
}

// Always taking the least worn block would give each the same place in every run of power, such as
// the one that's cut or soon reclaimed. And a count that cuts keep too low would bring its block
// every erase. Taking the less worn of two drawn blocks can only double a block's share.
fn Disk.next_free_block(self) -> Size {
  claim if succeeds { @may_erase_next(result) }
  claim if fails {
    every block in 0..@geometry.blocks { not @is_free(block) }
  }

  if @first_uncounted_block() is some(block) { return block }
  least = @least_worn_free_block()
  if @has_run_long() or not @histories.has_count(least) { return least }
  first = @draw_free_block(:first_candidate) else return least
  second = @draw_free_block(:second_candidate) else return least
  if @histories.erases[second] < @histories.erases[first] { second } else { first }
}

// It has to be the least worn free block, unless the Disk is drawing among blocks with known
// counts.
spec fn Disk.may_erase_next(self, block: Int) -> Bool {
  @is_least_worn_free(block) or (@is_free(block) and not @has_run_long() and @knows_free_counts())
}

spec fn Disk.is_least_worn_free(self, block: Int) -> Bool {
  @is_free(block) and every other, erases in @histories.erases {
    not @is_free(other) or @histories.erases[block] <= erases
  }
}

spec fn Disk.knows_free_counts(self) -> Bool {
  every block in 0..@geometry.blocks { not @is_free(block) or @histories.has_count(block) }
}

// Only another writer could leave live pages in a block with no count.
fn Disk.first_uncounted_block(self) -> Size? {
  claim if result is some(block) { @is_least_worn_free(block) }

  block = @histories.first_uncounted
  if block >= @geometry.blocks or @histories.has_count(block) { return none }
  if @map.ranking.live[block] == 0 and not is_open(@open, block) { block } else { none }
}

// Cuts that are this far apart can do little to the wear.
fn Disk.has_run_long(self) -> Bool { @activity.pages() >= @geometry.pages() }

// Leaves out the block with the newest tag. Erasing that could take the sequence number back, and
// then the dice would repeat themselves.
fn Disk.draw_free_block(self, choice: dice.Choice) -> Size? {
  require not @map.empty_blocks().is_empty()
  claim if result is some(block) { @is_free(block) }

  empty = @map.empty_blocks()
  start = dice.roll(@next_sequence, choice, empty.size)
  for step in 0..empty.size {
    block = empty[(start + step) % empty.size]
    is_newest = @histories.last_sequences[block] + 1 == @next_sequence
    if not is_newest and not is_open(@open, block) { return block }
  }

  none
}

fn Disk.least_worn_free_block(self) -> Size {
  claim if succeeds { @is_least_worn_free(result) }
  claim if fails {
    every block in 0..@geometry.blocks { not @is_free(block) }
  }

  prove every block in 0..@geometry.blocks {
    if @is_free(block) {
      @free_wear.score(@map.ranking.places[block]) == Int(@histories.erases[block])
    }
  }

  @map.empty_blocks()[@free_wear.winner() else fail Error.no_free_block]
}

// Rests the next free block under cold data, if that frees a block that's far less worn. Picking
// the most worn free block would let regular cuts have that one block erased again and again.
fn Disk.level_wear(edit self) {
  proved require not @device.is_interrupted, not @is_tracked() or free_blocks(@map, @open) >= 2
  claim @still_holds(old @contents)
  claim succeeds or @was_cut()
  claim fails or @open[Int(Stream.fresh)] == old @open[Int(Stream.fresh)]

  proof a_block_is_free(@map, @open)
  var limit = Int(@histories.erases[@next_free_block()]) - @wear_gap

  // While nothing needs reclaiming, the block that's open for it would never be erased.
  if @open[Int(Stream.reclaimed)] is some(open) and @histories.erases[open.block] <= limit {
    @close(:reclaimed)
  }

  // Counts that keep being lost may never show a gap, so the oldest data moves whatever they say.
  if @doubts_counts and dice.roll(@next_sequence, :leveling_by_age, @wear_gap) < hidden_erases {
    limit = Int.max_value()
  }

  @doubts_counts = false
  if @coldest_block(limit) is some(cold) { @fill_with_cold_data(cold, limit) }
}

// If the worn block were left part empty, it would soon be reclaimed and worn some more. So once
// the little worn blocks run out, any block's data will do.
fn Disk.fill_with_cold_data(edit self, coldest: Size, limit: Int) {
  proved require not @device.is_interrupted, @may_copy_to(:leveled)
  claim @still_holds(old @contents)
  claim succeeds or @was_cut()
  claim fails or @open[Int(Stream.fresh)] == old @open[Int(Stream.fresh)]

  var scratch = List.filled(@sector_size(), u8(0)), cold = coldest
  loop {
    invariant not @device.is_interrupted and @may_copy_to(:leveled) and @still_holds(old @contents)
    invariant (old self).is_tracked() or not @is_tracked()

    for page in @geometry.first_page(cold)..@geometry.first_page(cold + 1) {
      invariant not @device.is_interrupted
        and @may_copy_to(:leveled)
        and @still_holds(old @contents)
      invariant @open[Int(Stream.fresh)] == old @open[Int(Stream.fresh)]

      if not @copy_if_live(page, :leveled, edit scratch) { continue }
      @activity.leveling_copies += 1
      if @open[Int(Stream.leveled)] is none { return }
    }

    cold = (@coldest_block(limit) else @coldest_block(Int.max_value())) else break
  }

  @close(:leveled)
}

// Returns the block with the oldest data, of those that have had at most `limit` erases. The least
// worn block won't do, since it may have just been freed and given hot data.
fn Disk.coldest_block(edit self, limit: Int) -> Size? {
  @cold.oldest(limit, @histories, @map.ranking.live, block => is_open(@open, block))
}

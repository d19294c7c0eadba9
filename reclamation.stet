// Freeing blocks, by copying their live pages elsewhere.

part of ftl

// Reclamation runs until this many blocks are free. One is for new writes and one is for leveling.
// The third is left for the next reclamation, so that it has somewhere to copy to.
const free_goal = 3

fn Disk.make_room(edit self) {
  proved require not @device.is_interrupted, @open[Int(Stream.fresh)] is none
  claim @still_holds(old @contents)
  claim if succeeds {
    @open[Int(Stream.fresh)] is none and free_blocks(@map, @open) >= free_goal
  }

  while @free_count() < free_goal { @reclaim() }
}

// Frees the block with the fewest live pages. The reserve makes sure that it isn't full, so each
// call gains at least a page.
fn Disk.reclaim(edit self) {
  proved require not @device.is_interrupted, @open[Int(Stream.fresh)] is none
  claim @still_holds(old @contents) and (fails or @open[Int(Stream.fresh)] is none)

  victim = @emptiest_block() else panic("at most two blocks are free, and one is open")
  var scratch = List.filled(@sector_size(), u8(0))
  for page in @geometry.first_page(victim)..@geometry.first_page(victim + 1) {
    invariant not @device.is_interrupted
      and @open[Int(Stream.fresh)] is none
      and @still_holds(old @contents)
    invariant (old self).is_tracked() or not @is_tracked()

    if @copy_if_live(page, :reclaimed, edit scratch) { @activity.reclaim_copies += 1 }
  }
}

// Only considers blocks that have live pages and aren't being filled.
fn Disk.emptiest_block(self) -> Size? {
  spec live = @map.ranking.live

  claim if result is some(block) {
    block < live.size and live[block] > 0 and not is_filling(@open, block)
  }

  claim every other, count in live {
    count == 0 or is_filling(@open, other) or (result is some(block) and live[block] <= count)
  }

  try @map.ranking.occupied().first_where(block => not is_open(@open, block))
}

// A block is free if it has no live pages and isn't being filled.
fn Disk.free_count(self) -> Int {
  claim result == free_blocks(@map, @open)

  @map.empty_blocks().size
    - @open.count(slot => slot is some(open) and @map.ranking.live[open.block] == 0)
}

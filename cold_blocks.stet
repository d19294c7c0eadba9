// Finds the oldest data in the little worn blocks, without looking at every block.
//
// The blocks are grouped by erase count, of which there are few, and each group is a heap by age.
// A block that has been emptied or erased isn't taken out until it comes to the top.

import ./history { Histories }

data AgedBlock { last_sequence: u64, block: Size }

// Only another writer could leave a tie.
fn is_older(a: AgedBlock, b: AgedBlock) -> Bool {
  (a.last_sequence, a.block) < (b.last_sequence, b.block)
}

pub type ColdBlocks {
  // No block has had fewer erases than this. While wear is even, it saves making the groups.
  erases_floor: u32 = 0,
  groups: Map<u32, Heap<AgedBlock>> = Map(),

  // The groups are made when they're needed, and dropped after this many more blocks, so that those
  // that have been emptied can't pile up. It's 0 while there are no groups.
  room: Size = 0,
}

pub fn ColdBlocks.new() -> ColdBlocks { ColdBlocks {} }

// This has to be called for each block that stops being filled.
pub fn ColdBlocks.add(edit self, block: Size, histories: Histories) {
  if @room == 0 { return }
  @room -= 1
  if @room == 0 { @groups.clear() } else { @insert(block, histories) }
}

// Returns the block with the oldest data, of those that have live pages, aren't being filled and
// have had at most `limit` erases.
pub fn ColdBlocks.oldest(
  edit self,
  limit: Int,
  histories: Histories,
  live: [u32],
  is_open: fn(Size) -> Bool,
) -> Size? {
  if limit < @erases_floor { return none }
  if @room == 0 {
    @erases_floor = histories.erases.min() else panic("a device has blocks")
    if limit < @erases_floor { return none }
    @room = live.size
    for block, count in live {
      if count > 0 and not is_open(block) { @insert(block, histories) }
    }
  }

  var oldest: AgedBlock? = none
  for erases, edit group in @groups {
    if erases > limit { continue }
    while group.peek() is some(top)
        and (live[top.block] == 0 or histories.erases[top.block] != erases) {
      group.pop(is_older)
    }

    top = group.peek() else continue
    if oldest is some(other) and is_older(other, top) { continue }
    oldest = top
  }

  oldest?.block
}

fn ColdBlocks.insert(edit self, block: Size, histories: Histories) {
  aged = AgedBlock { last_sequence: histories.last_sequences[block], block }
  @groups.get_or_insert(histories.erases[block], Heap()).push(aged, is_older)
}

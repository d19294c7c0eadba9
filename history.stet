// What's known of each block's past. Every tag carries its block's erase count, and a block isn't
// erased until it's about to be filled, so a count is off the flash only from the start of an erase
// to the end of the next program.

// This stands for the erases of a block that's either new or lost its count in a cut. It's the
// lowest there is, so the block is used first and gets a count again. If it waited its turn by its
// estimate, each startup would raise that along with the other blocks' counts, and its turn might
// never come.
const no_count: u32 = 0

pub data Histories {
  // For each block, how often it has been erased, or `no_count`.
  erases: List<u32>,

  // For each block, the sequence number of its latest page, which says how old its data is.
  last_sequences: List<u64>,

  // How often a block with no count is taken to have been erased.
  estimate: u32 = 0,

  // The first block with no count, or the number of blocks. They're used in order, so one that a
  // cut has erased comes before those that are still new.
  first_uncounted: Size = 0,
}

pub fn Histories.has_count(self, block: Size) -> Bool { @erases[block] != no_count }

// A block with no count is the next to be used, so cuts leave at most one. If there are more, the
// device still has new blocks to take the wear. The last new block can't be told from a lost count.
pub fn Histories.may_have_lost_count(self) -> Bool {
  @erases.count(erases => erases == no_count) == 1
}

pub fn Histories.estimated_erases(self, block: Size) -> u32 {
  if @has_count(block) { @erases[block] } else { @estimate }
}

pub fn Histories.count_erase(edit self, block: Size) {
  claim @erases == (old @erases).with_item_at(block, @erases[block])

  @erases[block] = @estimated_erases(block) + 1
  @skip_counted()
}

fn Histories.skip_counted(edit self) {
  while @first_uncounted < @erases.size and @has_count(@first_uncounted) { @first_uncounted += 1 }
}

// Collects the blocks' histories at startup.
pub type Survey { histories: Histories, most_erases: u32 = 0, written_last: Size? = none }

pub spec fn Survey.blocks(self) -> Int { @histories.erases.size }

pub fn Survey.new(blocks: Size) -> Survey {
  claim result.blocks() == blocks

  Survey {
    histories: Histories {
      erases: List.filled(blocks, no_count),
      last_sequences: List.filled(blocks, 0),
    },
  }
}

pub inline fn Survey.add(edit self, block: Size, erases: u32, last_sequence: u64) {
  claim @has_tags()

  @histories.erases[block] = erases
  @histories.last_sequences[block] = last_sequence
  @most_erases = max(@most_erases, erases)
  if @written_last is some(last) and @histories.last_sequences[last] >= last_sequence { return }
  @written_last = block
}

pub fn Survey.has_count(self, block: Size) -> Bool { @histories.has_count(block) }

pub fn Survey.has_tags(self) -> Bool { @written_last is not none }

pub fn Survey.with_estimate(take self, free_blocks: [u32]) -> Histories {
  claim result.erases.size == @blocks()

  @histories.estimate = @estimate(free_blocks)
  @histories.skip_counted()
  take @histories
}

fn Survey.estimate(self, free_blocks: [u32]) -> u32 {
  // A block with no count is always used first, so until one is erased twice the rest are new.
  if @most_erases <= 1 { return 0 }

  // The block was in use, so it's likely to be as worn as the one that was written last. The mean
  // would count idle blocks too, and frequent cuts would then hide the wear of the busy ones.
  erases = @histories.erases[@written_last else panic("some block was erased twice")]

  // But it was drawn from the free blocks, and has been erased once since. Without this limit, each
  // estimate could build on the last.
  others = free_blocks.count(block => @has_count(block))
  if others == 0 { return erases }
  mean = free_blocks.sum(block => Int(@histories.erases[block])) / others
  min(erases, u32(mean + 1))
}

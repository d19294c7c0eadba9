// What's known of each block's past. Every tag carries its block's erase count, and a block isn't
// erased until it's about to be filled, so a count is off the flash only from the start of an erase
// to the end of the next program.

pub data Histories {
  // For each block, how often it has been erased.
  erases: List<u32>,

  // For each block, the sequence number of its latest page, which says how old its data is.
  last_sequences: List<u64>,
}

// Collects the blocks' histories at startup.
pub type Survey {
  histories: Histories,

  // The blocks that have no tag, which are either new or lost their count in a cut.
  untagged: List<u32> = [],
  most_erases: u32 = 0,
  written_last: Size? = none,
}

pub spec fn Survey.blocks(self) -> Int { @histories.erases.size }

pub fn Survey.new(blocks: Size) -> Survey {
  claim result.blocks() == blocks

  Survey {
    histories: Histories { erases: List.filled(blocks, 0), last_sequences: List.filled(blocks, 0) },
  }
}

pub inline fn Survey.add(edit self, block: Size, erases: u32, last_sequence: u64) {
  claim @has_tags()

  @histories.erases[block] = erases
  @histories.last_sequences[block] = last_sequence
  @most_erases = max(@most_erases, erases)
  if @written_last is some(last) and @histories.last_sequences[last] >= last_sequence { return }
  @written_last = block
}

pub fn Survey.add_untagged(edit self, block: Size) { @untagged.push(u32(block)) }

pub fn Survey.has_tags(self) -> Bool { @written_last is not none }

pub fn Survey.with_estimates(take self) -> Histories {
  claim result.erases.size == @blocks()

  erases = @estimate()
  for block in @untagged { @histories.erases[block] = erases }
  take @histories
}

fn Survey.estimate(self) -> u32 {
  // The least worn free block is always used first, so until one is erased twice the rest are new.
  if @most_erases <= 1 { return 0 }

  // The block was in use, so it's likely to be as worn as the one that was written last. The mean
  // would count idle blocks too, and frequent cuts would then hide the wear of the busy ones.
  @histories.erases[@written_last else panic("some block was erased twice")]
}

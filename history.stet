// What's known of each block's past. Every tag carries its block's erase count, and a block isn't
// erased until it's about to be filled, so a count is off the flash only from the start of an erase
// to the end of the next program.

pub data History {
  erases: u32,
  last_sequence: u64,  // The sequence number of its latest page, which says how old its data is.
}

// Fills in the blocks that have no tag, which are either new or lost their count in a cut.
pub fn with_estimates(known: [History?]) -> List<History> {
  erases = estimate(known.filter_map(history => history))
  known.map(history => history else History { erases, last_sequence: 0 })
}

fn estimate(known: [History]) -> u32 {
  // The least worn free block is always used first, so until one is erased twice the rest are new.
  if known.all(history => history.erases <= 1) { return 0 }

  // The block was in use, so it's likely to be as worn as the one that was written last. The mean
  // would count idle blocks too, and frequent cuts would then hide the wear of the busy ones.
  known.max_by(history => history.last_sequence)?.erases else panic("some block was erased twice")
}

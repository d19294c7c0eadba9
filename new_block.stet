// Starting a block for new writes. That's the only time that a Disk reclaims or levels.

part of ftl

// What the block is started for. A write and a group are saves.
type Occasion = write(sector: Size, data: [u8]) | group(entries: [Entry]) | getting_ready

// Gives up the block that new writes were filling, makes room, programs the first pages of another
// and levels the wear. Only the leveling depends on whether it's for a save.
inline fn Disk.start_block(edit self, occasion: Occasion) {
  proved require not @device.is_interrupted, @may_start_block(occasion)
  claim match occasion {
    :write(sector, data) => @has_written(old @contents, sector, data, succeeds)
    :group(entries) => @has_become(old @contents, (old @contents).after_group(entries), succeeds)
    :getting_ready => @still_holds(old @contents)
  }

  claim if occasion is :write(sector, data) and succeeds { Disk.store(_, sector, data) returned _ }
  claim if occasion is :group(_) and fails and not @device.is_interrupted {
    @still_holds(old @contents)
  }

  claim if occasion is :getting_ready and succeeds {
    @fresh_pages_left() >= @geometry.pages_per_block - 1 and not @device.is_interrupted
  }

  // This only repeats the requirement, but `write_checked_group` isn't proved without it.
  claim before Flash.erase(_) { (old self).may_start_block(occasion) }

  is_save = occasion is not :getting_ready
  @close(:fresh)
  @make_room()

  // Getting ready needs no such turn, since all of it comes before the save.
  if is_save and @levels_first() {
    @level_wear()
    @make_room()
  }

  // This has to be asked now, before the activity counts the block's first pages.
  is_late = @is_late()
  match occasion {
    :write(sector, data) => @store(sector, data)
    :group(entries) => {
      @open_block(:fresh)
      @store_group(entries)
    }
    :getting_ready => @start_with_filler()
  }

  if is_save {
    // The save is already safe, so a cut here is left for the next call to report.
    if not is_late {
      @level_wear() catch PowerLost(_) {}
    }
  } else if not is_late or @levels_first() {
    // The save is still to come, so the dice may put leveling ahead of it even when it's late.
    @level_wear()
  }
}

// A save has to be valid, and not fit in the block that's being filled.
spec fn Disk.may_start_block(self, occasion: Occasion) -> Bool {
  match occasion {
    :write(sector, _) => sector < @sector_count and @open[Int(Stream.fresh)] is none
    :group(entries) =>
      @is_valid_group(entries) and not entries.is_empty() and @fresh_pages_left() < entries.size
    :getting_ready => @geometry.pages_per_block >= 2
  }
}

// The power may not last for both a Disk's first save and its leveling. If either always came
// first, the other might never be done.
fn Disk.levels_first(self) -> Bool {
  @activity.writes == 0 and dice.roll(@next_sequence, :leveling_first, 2) == 0
}

// Returns whether reclamation has used the power that's promised for a first save. Leveling would
// then risk being cut, which wastes an erase and leaves more for the next startup to reclaim. It's
// never true once a write has been counted.
fn Disk.is_late(self) -> Bool {
  @activity.writes == 0 and @activity.reclaim_copies >= @geometry.pages_per_block
}

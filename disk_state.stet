// What's true of a Disk between its steps. proofs/disk.stet shows that each step keeps it so.

part of ftl

// The condition of the claims about data: the flash held `contents` at startup, and has since kept
// what was programmed.
spec fn Disk.is_tracked(self) -> Bool { @began_sound and @device.is_as_recorded }

// Returns whether the flash holds one of these contents, however a cut has left it.
spec fn Disk.holds_either(self, before: Contents, after: Contents) -> Bool {
  if @device.is_interrupted {
    cuts.survives(@device.image, @device.cut, before, after)
  } else {
    cuts.holds(@device.image, before) or cuts.holds(@device.image, after)
  }
}

// Returns whether no sector has changed, even if there was a cut.
spec fn Disk.still_holds(self, contents: Contents) -> Bool {
  not @is_tracked() or (identical(@contents, contents) and @holds_either(contents, contents))
}

// Returns whether a write has ended as it should. If it failed, it's wholly made or not at all.
spec fn Disk.has_written(self, before: Contents, sector: Int, data: [u8], succeeded: Bool) -> Bool {
  @has_become(before, before.after_write(u32.wrap(sector), data), succeeded)
}

spec fn Disk.has_become(self, before: Contents, after: Contents, succeeded: Bool) -> Bool {
  if succeeded { @still_holds(after) } else { not @is_tracked() or @holds_either(before, after) }
}

spec fn Disk.is_free(self, block: Int) -> Bool {
  0 <= block < @geometry.blocks and @map.has_no_sector_in(block) and not is_filling(@open, block)
}

// The flash holds the contents, the map is right about it, and the Disk can safely go on.
spec fn is_sound(
  image: Image,
  map: SectorMap,
  slots: Slots,
  next_sequence: Int,
  contents: Contents,
) -> Bool {
  opaque

  cuts.holds(image, contents)
    and image.is_older_than(next_sequence)
    and (cuts.is_settled(image, map.pages, contents)
      or (cuts.awaits_erase(image, map.pages, contents) and every slot in slots { slot is none }))
    and (every slot in slots {
      if slot is some(open) { cuts.is_filled_to(image, open.next_page) }
    })
    // Only reclamation takes the last free block, and then startup could undo its copies.
    and (free_blocks(map, slots) > 0
      or (slots[Int(Stream.fresh)] is none
        and if slots[Int(Stream.reclaimed)] is some(open) {
          cuts.can_undo(image, open.block, contents)
        }))
}

spec fn free_blocks(map: SectorMap, slots: Slots) -> Int {
  opaque

  map.empty_blocks().size
    - Int(is_idle(map, slots[0]))
    - Int(is_idle(map, slots[1]))
    - Int(is_idle(map, slots[2]))
}

spec fn is_idle(map: SectorMap, slot: OpenBlock?) -> Bool {
  slot is some(open) and map.ranking.live.get(open.block) == 0
}

// How many blocks will be free once the stream has one.
spec fn Disk.left_free(self, stream: Stream) -> Int {
  free_blocks(@map, @open) - Int(@open[Int(stream)] is none)
}

// Reclamation may use up the last free block, though only while no new writes are coming in.
spec fn Disk.may_copy_to(self, stream: Stream) -> Bool {
  not @is_tracked()
    or @left_free(stream) > 0
    or (stream is :reclaimed and @open[Int(Stream.fresh)] is none)
}

// Only reclamation can find no block free, so any other step fails only for this reason.
spec fn Disk.was_cut(self) -> Bool { not @is_tracked() or @device.is_interrupted }

// Anything but a copy has to leave a block free.
spec fn Disk.may_append(self, stream: Stream, sector: Int, data: [u8], checksum: Int) -> Bool {
  not @is_tracked()
    or (checksum == tag.checksum_of(data)
      and @may_copy_to(stream)
      and (@left_free(stream) > 0 or @contents.get(u32.wrap(sector)) == data))
}

// Returns whether only this stream has been added to, and it has taken no block but its own.
spec fn Disk.has_added_to(self, stream: Stream, before: Disk) -> Bool {
  free_blocks(@map, @open) >= before.left_free(stream)
    and (stream is :fresh or @open[Int(Stream.fresh)] == before.open[Int(Stream.fresh)])
}

// Returns whether this many sectors took one program each and nothing else, or the power failed.
spec fn Disk.took_just_programs(self, before: Disk, sectors: Int, succeeded: Bool) -> Bool {
  Flash.erase never called
    and if succeeded {
      Flash.program.calls.size == sectors
        and @fresh_pages_left() == before.fresh_pages_left() - sectors
        and not @device.is_interrupted
    } else {
      @device.is_interrupted
    }
}

// Each stream has a block of its own, whose next page is ready to be programmed.
spec fn are_being_filled(slots: Slots, device: Device) -> Bool {
  opaque

  every stream, slot in slots {
    if slot is some(open) {
      open.block < device.geometry.blocks
        and open.next_page / device.geometry.pages_per_block == open.block
        and (device.is_interrupted or device.is_ready(open.next_page))
        and every other in 0..stream { slots[other]?.block != open.block }
    }
  }
}

// The tournament has the erase count of each free block, and nothing else.
spec fn is_in_step(free_wear: Tournament, map: SectorMap, slots: Slots, erases: [u32]) -> Bool {
  opaque

  every place: Size { free_wear.score(place) == wear_at(place, map, slots, erases) }
}

spec fn wear_at(place: Int, map: SectorMap, slots: Slots, erases: [u32]) -> Int? {
  block = try map.empty_blocks().get(place)
  if is_filling(slots, block) { none } else { Int(try erases.get(block)) }
}

spec fn is_filling(slots: Slots, block: Int) -> Bool {
  slots[0]?.block == block or slots[1]?.block == block or slots[2]?.block == block
}

// Why each step of a Disk keeps its claims.
//
// Those claims don't hold in the middle of a step. So a lemma takes the Disk as it was before the
// step, and then the fields that the step has changed, as they are now.

part of ftl

// Returns the block that the stream is filling, for a stream that has one.
spec fn Disk.filling(self, stream: Stream) -> OpenBlock {
  @open[Int(stream)] else OpenBlock { block: 0, next_page: 0 }
}

spec fn Disk.is_ready_for(self, stream: Stream) -> Bool {
  open = @filling(stream)
  open.block < @geometry.blocks
    and open.next_page / @geometry.pages_per_block == open.block
    and @device.is_ready(open.next_page)
    and is_filling(@open, open.block)
}

proof fn an_open_block(disk: Disk, stream: Stream) {
  require disk.open[Int(stream)] is not none, not disk.device.is_interrupted
  claim disk.is_ready_for(stream)
}

spec fn only_changes(before: Slots, slots: Slots, stream: Stream) -> Bool {
  every other in 0..3 { other == Int(stream) or slots[other] == before[other] }
}

// Returns whether the stream has gone this many pages further in its block, unless it was closed.
spec fn moves_on(disk: Disk, stream: Stream, pages: Int, slots: Slots) -> Bool {
  only_changes(disk.open, slots, stream)
    and disk.open[Int(stream)] is some(open)
    and if slots[Int(stream)] is some(next) {
      next.block == open.block
        and next.next_page == open.next_page + pages
        and next.next_page / disk.geometry.pages_per_block == open.block
    }
}

proof fn pages_are_used(disk: Disk, stream: Stream, pages: Int, slots: Slots, device: Device) {
  spec open = disk.filling(stream)

  require not disk.device.is_interrupted, moves_on(disk, stream, pages, slots)
  require device.geometry == disk.geometry,
    device.has_moved_on(disk.device, open.block, open.next_page + pages)

  claim are_being_filled(slots, device)
}

// Whether a block with live pages is open makes no difference to the tournament.
proof fn stays_in_step(
  disk: Disk,
  stream: Stream,
  slots: Slots,
  map: SectorMap,
  free_wear: Tournament,
) {
  spec block = disk.filling(stream).block

  require is_in_step(free_wear, map, disk.open, disk.histories.erases),
    map.ranking.live.get(block) != 0
  require every other: Size {
    other == block or is_filling(slots, other) == is_filling(disk.open, other)
  }

  claim is_in_step(free_wear, map, slots, disk.histories.erases)
}

proof fn starting_is_sound(image: Image, map: SectorMap, next_sequence: Int, contents: Contents) {
  require cuts.holds(image, contents), image.geometry == map.geometry
  require startup.is_recovered(image, map.pages), image.is_older_than(next_sequence)
  claim is_sound(image, map, [none; 3], next_sequence, contents)

  startup.the_contents_are_found(image, map, contents)
}

proof fn what_soundness_gives(
  image: Image,
  map: SectorMap,
  slots: Slots,
  next_sequence: Int,
  contents: Contents,
) {
  about is_sound(image, map, slots, next_sequence, contents)
  claim if is_sound(image, map, slots, next_sequence, contents) {
    cuts.holds(image, contents) and image.is_older_than(next_sequence)
  }
}

proof fn a_sector_is_mapped(disk: Disk, sector: Int) {
  spec (image, pages) = (disk.device.image, disk.map.pages)

  require disk.is_tracked(), not disk.device.is_interrupted, 0 <= sector < disk.sector_count

  claim if pages[sector] == sector_map.unused {
    disk.contents.get(u32(sector)) is none
  } else {
    image.at(pages[sector]).is_whole()
      and disk.contents.get(u32(sector)) == image.at(pages[sector]).data
  }
}

proof fn closing_is_sound(disk: Disk, stream: Stream, slots: Slots) {
  require only_changes(disk.open, slots, stream), slots[Int(stream)] is none
  claim free_blocks(disk.map, slots) >= free_blocks(disk.map, disk.open)
  claim if disk.is_tracked() and not disk.device.is_interrupted {
    is_sound(disk.device.image, disk.map, slots, disk.next_sequence, disk.contents)
  }
}

proof fn a_cut_erase_is_safe(disk: Disk, block: Int) {
  spec (image, contents) = (disk.device.image, disk.contents)

  require not disk.device.is_interrupted, disk.is_free(block)

  claim if disk.is_tracked() { cuts.survives(image, :erase(block), contents, contents) }

  if disk.is_tracked() {
    cuts.a_cut_erase_is_safe(image, disk.map.pages, block, contents)
  }
}

proof fn an_erase_is_sound(disk: Disk, stream: Stream, block: Int, slots: Slots, device: Device) {
  spec (image, map) = (disk.device.image, disk.map)
  spec first = block * disk.geometry.pages_per_block

  require not disk.device.is_interrupted, disk.is_free(block), disk.may_copy_to(stream)
  require only_changes(disk.open, slots, stream), disk.open[Int(stream)] is none
  require slots[Int(stream)] is some(open) and open.block == block and open.next_page == first
  require device.geometry == disk.geometry,
    identical(device.next_pages, disk.device.next_pages.with_entry(block, first))

  claim are_being_filled(slots, device)
  claim free_blocks(map, slots) >= free_blocks(map, disk.open) - 1
  claim if disk.is_tracked() {
    is_sound(image.after_erase(block), map, slots, disk.next_sequence, disk.contents)
  }

  if disk.is_tracked() {
    cuts.an_erase_is_safe(image, map.pages, block, disk.contents)
    cuts.an_erase_leaves_the_rest(image, block, disk.next_sequence)
  }
}

// Returns whether the Disk may program this page next.
spec fn is_next(disk: Disk, stream: Stream, new: Page) -> Bool {
  not disk.device.is_interrupted
    and disk.open[Int(stream)] is not none
    and new.sector() < disk.sector_count
    and if disk.is_tracked() {
      new.is_whole()
        and not new.is_damaged()
        and not new.is_pending()
        and new.sequence() == disk.next_sequence
        and new.data.size <= Size.max_items()
        and (free_blocks(disk.map, disk.open) > 0
          or (stream is :reclaimed and disk.contents.get(new.sector()) == new.data))
    }
}

// At most three empty blocks are being filled, so one of the first four is free if any is.
proof fn a_block_is_free(map: SectorMap, slots: Slots) {
  claim free_blocks(map, slots) <= 0 or any block in 0..map.geometry.blocks {
    map.has_no_sector_in(block) and not is_filling(slots, block)
  }

  spec empty = map.empty_blocks()

  prove free_blocks(map, slots) <= 0
    or is_free_at(empty, slots, 0)
    or is_free_at(empty, slots, 1)
    or is_free_at(empty, slots, 2)
    or is_free_at(empty, slots, 3)
}

spec fn is_free_at(empty: [u32], slots: Slots, place: Int) -> Bool {
  empty.get(place) is some(block) and not is_filling(slots, block)
}

// Returns an empty block that isn't this one, if there's any.
spec fn another_empty(map: SectorMap, block: Int) -> Int {
  first = map.empty_blocks().get(0) else return -1
  if first != block { return first }
  second = map.empty_blocks().get(1) else return -1
  second
}

proof fn a_free_block_is_spare(image: Image, map: SectorMap, slots: Slots, block: Int) {
  require image.geometry == map.geometry, free_blocks(map, slots) > 0, is_filling(slots, block)
  claim another_empty(map, block) != block
    and cuts.is_clear(image, map.pages, another_empty(map, block))
}

proof fn a_cut_program_is_safe(disk: Disk, stream: Stream, new: Page) {
  spec (image, map, contents) = (disk.device.image, disk.map, disk.contents)
  spec (block, page) = (disk.filling(stream).block, disk.filling(stream).next_page)
  spec after = image.after_program(page, new)
  spec written = contents.after_write(new.sector(), new.data)

  require is_next(disk, stream, new)

  claim disk.is_ready_for(stream)
  claim if disk.is_tracked() {
    cuts.survives(after, :program(page), contents, written)
      and cuts.holds(after, written)
      and cuts.can_program(image, page, new)
      and page < sector_map.unused
      and cuts.is_settled(after, map.pages.with_item_at(new.sector(), u32(page)), written)
  }

  an_open_block(disk, stream)
  if disk.is_tracked() {
    if free_blocks(map, disk.open) > 0 { a_free_block_is_spare(image, map, disk.open, block) }
    cuts.a_program_is_safe(image, map.pages, page, new, another_empty(map, block), contents)
  }
}

proof fn a_page_takes_no_block(
  disk: Disk,
  stream: Stream,
  sector: Int,
  slots: Slots,
  map: SectorMap,
) {
  require map.is_after_assigning(disk.map, sector, disk.filling(stream).next_page)
  require moves_on(disk, stream, 1, slots)
  claim free_blocks(map, slots) >= free_blocks(disk.map, disk.open)
}

proof fn a_program_is_sound(disk: Disk, stream: Stream, new: Page, slots: Slots, map: SectorMap) {
  spec (image, contents) = (disk.device.image, disk.contents)
  spec page = disk.filling(stream).next_page
  spec after = image.after_program(page, new)
  spec written = contents.after_write(new.sector(), new.data)

  require is_next(disk, stream, new), moves_on(disk, stream, 1, slots)
  require map.is_after_assigning(disk.map, new.sector(), page)

  claim free_blocks(map, slots) >= free_blocks(disk.map, disk.open)
  claim if disk.is_tracked() { is_sound(after, map, slots, disk.next_sequence + 1, written) }

  a_page_takes_no_block(disk, stream, new.sector(), slots, map)
  if disk.is_tracked() {
    a_cut_program_is_safe(disk, stream, new)
    cuts.a_program_leaves_the_rest(image, page, new)
    prove every each in 0..3 {
      if slots[each] is some(open) { cuts.is_filled_to(after, open.next_page) }
    } by {
      if each == Int(stream) {
        prove slots[each] is none or image.block_of(page + 1) == image.block_of(page)
      }
    }

    if free_blocks(disk.map, disk.open) <= 0 {
      cuts.a_copy_can_be_undone(image, page, new, contents)
    }
  }
}

// Returns whether the Disk may program this stub next, in the block for new writes.
spec fn is_next_stub(disk: Disk, stub: Page) -> Bool {
  not disk.device.is_interrupted
    and disk.open[Int(Stream.fresh)] is not none
    and free_blocks(disk.map, disk.open) > 0
    and tag.is_marked_as_stub(stub.spare)
}

proof fn a_cut_stub_is_safe(disk: Disk, stub: Page) {
  spec (image, map, contents) = (disk.device.image, disk.map, disk.contents)
  spec (block, page) = (disk.filling(:fresh).block, disk.filling(:fresh).next_page)
  spec after = image.after_program(page, stub)

  require is_next_stub(disk, stub)

  claim disk.is_ready_for(:fresh)
  claim if disk.is_tracked() {
    cuts.survives(after, :program(page), contents, contents)
      and cuts.holds(after, contents)
      and cuts.is_settled(after, map.pages, contents)
  }

  an_open_block(disk, :fresh)
  if disk.is_tracked() {
    a_free_block_is_spare(image, map, disk.open, block)
    cuts.a_stub_is_safe(image, map.pages, page, stub, another_empty(map, block), contents)
  }
}

proof fn a_stub_is_sound(disk: Disk, stub: Page, slots: Slots) {
  spec (image, page) = (disk.device.image, disk.filling(:fresh).next_page)
  spec after = image.after_program(page, stub)

  require is_next_stub(disk, stub), moves_on(disk, :fresh, 1, slots)

  claim if disk.is_tracked() {
    is_sound(after, disk.map, slots, disk.next_sequence + 1, disk.contents)
  }

  if disk.is_tracked() {
    a_cut_stub_is_safe(disk, stub)
    cuts.a_stub_leaves_the_rest(image, page, stub, disk.next_sequence)
  }
}

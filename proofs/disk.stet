// Why each step of a Disk keeps its claims.

part of ftl

proof fn an_open_block(slots: Slots, device: Device, stream: Int) {
  require 0 <= stream < 3, are_being_filled(slots, device)
  claim if slots[stream] is some(open) {
    open.block < device.geometry.blocks
      and open.next_page / device.geometry.pages_per_block == open.block
      and (device.is_interrupted or device.is_ready(open.next_page))
      and is_filling(slots, open.block)
  }
}

// Returns whether the stream has gone this many pages further in its block, unless it was closed.
spec fn moves_on(before: Slots, slots: Slots, stream: Int, pages: Int, per_block: Int) -> Bool {
  only_changes(before, slots, stream)
    and before[stream] is some(open)
    and if slots[stream] is some(next) {
      next.block == open.block
        and next.next_page == open.next_page + pages
        and next.next_page / per_block == open.block
    }
}

proof fn pages_are_used(
  before: Slots,
  was: Device,
  slots: Slots,
  device: Device,
  stream: Int,
  pages: Int,
) {
  require are_being_filled(before, was), not was.is_interrupted, device.geometry == was.geometry
  require moves_on(before, slots, stream, pages, was.geometry.pages_per_block)
  require before[stream] is some(open)
    and device.has_moved_on(was, open.block, open.next_page + pages)
  claim are_being_filled(slots, device)
}

// Whether a block with live pages is open makes no difference to the tournament.
proof fn stays_in_step(
  free_wear: Tournament,
  map: SectorMap,
  before: Slots,
  slots: Slots,
  erases: [u32],
  block: Int,
) {
  require is_in_step(free_wear, map, before, erases), map.ranking.live.get(block) != 0
  require every other: Size {
    other == block or is_filling(slots, other) == is_filling(before, other)
  }

  claim is_in_step(free_wear, map, slots, erases)
}

proof fn a_block_is_opened(
  before: Slots,
  was: Device,
  slots: Slots,
  device: Device,
  stream: Int,
  block: Int,
) {
  spec first = block * was.geometry.pages_per_block

  require 0 <= stream < 3, are_being_filled(before, was), not was.is_interrupted
  require device.geometry == was.geometry,
    0 <= block < was.geometry.blocks,
    not is_filling(before, block)
  require identical(device.next_pages, was.next_pages.with_entry(block, first))
  require is_opened(before, slots, stream, block, first)

  claim are_being_filled(slots, device)
}

spec fn only_changes(before: Slots, slots: Slots, stream: Int) -> Bool {
  0 <= stream < 3 and every other in 0..3 { other == stream or slots[other] == before[other] }
}

spec fn is_opened(before: Slots, slots: Slots, stream: Int, block: Int, first: Int) -> Bool {
  only_changes(before, slots, stream)
    and before[stream] is none
    and slots[stream] is some(open)
    and open.block == block
    and open.next_page == first
}

proof fn opening_takes_a_block(
  map: SectorMap,
  before: Slots,
  slots: Slots,
  stream: Int,
  block: Int,
) {
  require is_opened(before, slots, stream, block, block * map.geometry.pages_per_block)
  claim free_blocks(map, slots) >= free_blocks(map, before) - 1
}

proof fn a_page_takes_no_block(
  was: SectorMap,
  map: SectorMap,
  before: Slots,
  slots: Slots,
  device: Device,
  stream: Int,
  sector: Int,
  page: Int,
) {
  require map.is_after_assigning(was, sector, page),
    are_being_filled(before, device),
    device.geometry == map.geometry
  require moves_on(before, slots, stream, 1, map.geometry.pages_per_block)
  require before[stream]?.next_page == page
  claim free_blocks(map, slots) >= free_blocks(was, before)
}

proof fn starting_is_sound(image: Image, map: SectorMap, next_sequence: Int, contents: Contents) {
  require cuts.holds(image, contents), image.geometry == map.geometry
  require startup.is_recovered(image, map.pages), image.is_older_than(next_sequence)
  claim is_sound(image, map, [none; 3], next_sequence, contents)

  startup.the_contents_are_found(image, map, contents)
}

proof fn what_soundness_gives(
  image: Image,
  map: SectorMap,
  slots: Slots,
  next_sequence: Int,
  contents: Contents,
) {
  about is_sound(image, map, slots, next_sequence, contents)
  claim if is_sound(image, map, slots, next_sequence, contents) {
    cuts.holds(image, contents) and image.is_older_than(next_sequence)
  }
}

proof fn a_sector_is_mapped(
  image: Image,
  map: SectorMap,
  slots: Slots,
  next_sequence: Int,
  contents: Contents,
  sector: Int,
) {
  require is_sound(image, map, slots, next_sequence, contents), 0 <= sector < map.pages.size
  claim if map.pages[sector] == sector_map.unused {
    contents.get(u32(sector)) is none
  } else {
    image.at(map.pages[sector]).is_whole()
      and contents.get(u32(sector)) == image.at(map.pages[sector]).data
  }
}

proof fn closing_is_sound(
  image: Image,
  map: SectorMap,
  before: Slots,
  slots: Slots,
  next_sequence: Int,
  contents: Contents,
  stream: Int,
) {
  require only_changes(before, slots, stream), slots[stream] is none
  claim free_blocks(map, slots) >= free_blocks(map, before)
  claim if is_sound(image, map, before, next_sequence, contents) {
    is_sound(image, map, slots, next_sequence, contents)
  }
}

proof fn a_cut_erase_is_safe(
  image: Image,
  map: SectorMap,
  slots: Slots,
  next_sequence: Int,
  contents: Contents,
  block: Int,
) {
  require is_sound(image, map, slots, next_sequence, contents), image.geometry == map.geometry
  require 0 <= block < map.geometry.blocks, map.has_no_sector_in(block)
  claim cuts.survives(image, :erase(block), contents, contents)

  cuts.a_cut_erase_is_safe(image, map.pages, block, contents)
}

proof fn an_erase_is_sound(
  image: Image,
  map: SectorMap,
  before: Slots,
  slots: Slots,
  next_sequence: Int,
  contents: Contents,
  stream: Int,
  block: Int,
) {
  spec first = block * map.geometry.pages_per_block

  require is_sound(image, map, before, next_sequence, contents), image.geometry == map.geometry
  require 0 <= block < map.geometry.blocks,
    map.has_no_sector_in(block),
    is_opened(before, slots, stream, block, first)
  require free_blocks(map, slots) > 0
    or (stream == Int(Stream.reclaimed) and slots[Int(Stream.fresh)] is none)

  claim is_sound(image.after_erase(block), map, slots, next_sequence, contents)

  cuts.an_erase_is_safe(image, map.pages, block, contents)
  cuts.an_erase_leaves_the_rest(image, block, next_sequence)
  prove image.block_of(first) == block
}

// Returns whether a sound Disk may program this page next.
spec fn is_next(
  image: Image,
  map: SectorMap,
  slots: Slots,
  next_sequence: Int,
  contents: Contents,
  stream: Int,
  page: Int,
  new: Page,
) -> Bool {
  is_sound(image, map, slots, next_sequence, contents)
    and image.geometry == map.geometry
    and 0 <= stream < 3
    and slots[stream] is some(open)
    and open.next_page == page
    and image.block_of(page) == open.block
    and open.block < map.geometry.blocks
    and new.is_whole()
    and not new.is_damaged()
    and not new.is_pending()
    and new.sequence() == next_sequence
    and new.sector() < map.pages.size
    and new.data.size <= Size.max_items()
    and (free_blocks(map, slots) > 0
      or (stream == Int(Stream.reclaimed) and contents.get(new.sector()) == new.data))
}

// At most three empty blocks are being filled, so one of the first four is free if any is.
proof fn a_block_is_free(map: SectorMap, slots: Slots) {
  claim free_blocks(map, slots) <= 0 or any block in 0..map.geometry.blocks {
    map.has_no_sector_in(block) and not is_filling(slots, block)
  }

  spec empty = map.empty_blocks()

  prove free_blocks(map, slots) <= 0
    or is_free_at(empty, slots, 0)
    or is_free_at(empty, slots, 1)
    or is_free_at(empty, slots, 2)
    or is_free_at(empty, slots, 3)
}

spec fn is_free_at(empty: [u32], slots: Slots, place: Int) -> Bool {
  empty.get(place) is some(block) and not is_filling(slots, block)
}

// Returns an empty block that isn't this one, if there's any.
spec fn another_empty(map: SectorMap, block: Int) -> Int {
  first = map.empty_blocks().get(0) else return -1
  if first != block { return first }
  second = map.empty_blocks().get(1) else return -1
  second
}

proof fn a_free_block_is_spare(image: Image, map: SectorMap, slots: Slots, block: Int) {
  require image.geometry == map.geometry, free_blocks(map, slots) > 0, is_filling(slots, block)
  claim another_empty(map, block) != block
    and cuts.is_clear(image, map.pages, another_empty(map, block))
}

proof fn a_cut_program_is_safe(
  image: Image,
  map: SectorMap,
  slots: Slots,
  next_sequence: Int,
  contents: Contents,
  stream: Int,
  page: Int,
  new: Page,
) {
  spec after = image.after_program(page, new)
  spec written = contents.after_write(new.sector(), new.data)

  require is_next(image, map, slots, next_sequence, contents, stream, page, new)

  claim cuts.survives(after, :program(page), contents, written) and cuts.holds(after, written)
  claim cuts.can_program(image, page, new) and page < sector_map.unused
  claim cuts.is_settled(after, map.pages.with_item_at(new.sector(), u32(page)), written)

  spec block = image.block_of(page)
  if free_blocks(map, slots) > 0 { a_free_block_is_spare(image, map, slots, block) }
  cuts.a_program_is_safe(image, map.pages, page, new, another_empty(map, block), contents)
}

proof fn a_program_is_sound(
  image: Image,
  was: SectorMap,
  map: SectorMap,
  before: Slots,
  slots: Slots,
  device: Device,
  sequence: Int,
  contents: Contents,
  stream: Int,
  page: Int,
  new: Page,
) {
  spec after = image.after_program(page, new)
  spec written = contents.after_write(new.sector(), new.data)

  require is_next(image, was, before, sequence, contents, stream, page, new)
  require map.is_after_assigning(was, new.sector(), page),
    free_blocks(map, slots) >= free_blocks(was, before)
  require are_being_filled(before, device), device.geometry == map.geometry
  require moves_on(before, slots, stream, 1, map.geometry.pages_per_block)

  claim is_sound(after, map, slots, sequence + 1, written)

  a_cut_program_is_safe(image, was, before, sequence, contents, stream, page, new)
  cuts.a_program_leaves_the_rest(image, page, new)
  prove every each in 0..3 {
    if slots[each] is some(open) { cuts.is_filled_to(after, open.next_page) }
  } by {
    if each == stream {
      prove slots[each] is none or image.block_of(page + 1) == image.block_of(page)
    }
  }

  if free_blocks(was, before) <= 0 { cuts.a_copy_can_be_undone(image, page, new, contents) }
}

// A stub that starts the block for new writes changes no sector, even if its program is cut.
proof fn a_stub_is_sound(
  device: Device,
  map: SectorMap,
  slots: Slots,
  sequence: Int,
  contents: Contents,
  open: OpenBlock,
  stub: Page,
) {
  spec (image, page) = (device.image, open.next_page)
  spec after = image.after_program(page, stub)

  require is_sound(image, map, slots, sequence, contents), free_blocks(map, slots) > 0
  require image.geometry == map.geometry, device.geometry == map.geometry
  require are_being_filled(slots, device), slots[Int(Stream.fresh)] == open
  require page == open.block * map.geometry.pages_per_block, map.geometry.pages_per_block >= 2
  require tag.is_marked_as_stub(stub.spare)

  claim cuts.survives(after, :program(page), contents, contents)
  claim every next: Slots {
    if next[Int(Stream.fresh)] is not none
        and moves_on(slots, next, Int(Stream.fresh), 1, map.geometry.pages_per_block) {
      is_sound(after, map, next, sequence + 1, contents)
    }
  }

  an_open_block(slots, device, Int(Stream.fresh))
  cuts.a_stub_is_safe(image, map.pages, page, stub, another_empty(map, open.block), contents)
  cuts.a_stub_leaves_the_rest(image, page, stub, sequence)
}

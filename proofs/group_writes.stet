// Why storing a group keeps a Disk's claims.

part of ftl

spec fn have_own_blocks(slots: Slots) -> Bool {
  every stream, slot in slots {
    if slot is some(open) {
      every other in 0..stream { slots[other]?.block != open.block }
    }
  }
}

// Returns whether the Disk may program this group next.
spec fn is_next_group(disk: Disk, placed: Placed) -> Bool {
  not disk.device.is_interrupted
    and (not disk.is_tracked() or free_blocks(disk.map, disk.open) > 0)
    and group.are_apart(placed.entries, disk.sector_count)
    and placed.first_sequence == disk.next_sequence
    and disk.open[Int(Stream.fresh)] is some(open)
    and open.next_page == placed.first_page
    and placed.first_page < placed.end() <= (open.block + 1) * disk.geometry.pages_per_block
}

proof fn a_group_can_be_placed(disk: Disk, placed: Placed) {
  spec (image, map) = (disk.device.image, disk.map)
  spec block = image.block_of(placed.first_page)

  require is_next_group(disk, placed), disk.is_tracked()

  claim cuts.is_settled(image, map.pages, disk.contents)
    and cuts.can_place(image, map.pages, placed)
  claim another_empty(map, block) != block
    and cuts.is_clear(image, map.pages, another_empty(map, block))

  an_open_block(disk, :fresh)
}

proof fn any_cut_in_a_group_is_safe(disk: Disk, placed: Placed) {
  spec (image, map, contents) = (disk.device.image, disk.map, disk.contents)
  spec spare = another_empty(map, image.block_of(placed.first_page))

  require is_next_group(disk, placed)

  claim disk.is_ready_for(:fresh)
  claim every after: Image {
    every page in placed.first_page..placed.end() {
      if disk.is_tracked() and placed.is_programmed(image, after, page + 1) {
        cuts.survives(after, :program(page), contents, contents.after_group(placed.entries))
      }
    }
  } by {
    a_group_can_be_placed(disk, placed)
    cuts.a_cut_group_is_safe(image, after, map.pages, placed, page, spare, contents)
  }
}

proof fn a_group_is_sound(disk: Disk, placed: Placed, slots: Slots, map: SectorMap, after: Image) {
  spec (image, was, entries) = (disk.device.image, disk.map, placed.entries)
  spec written = disk.contents.after_group(entries)

  require is_next_group(disk, placed), placed.is_programmed(image, after, placed.end())
  require map.pages == cuts.pages_after(was.pages, entries, placed.first_page)
  require moves_on(disk, :fresh, entries.size, slots),
    not disk.is_tracked() or free_blocks(map, slots) > 0

  claim if disk.is_tracked() {
    is_sound(after, map, slots, placed.first_sequence + entries.size, written)
  }

  if disk.is_tracked() {
    spec spare = another_empty(was, image.block_of(placed.first_page))
    a_group_can_be_placed(disk, placed)
    cuts.a_group_settles(image, after, was.pages, placed, spare, disk.contents)
    cuts.a_group_leaves_the_rest(image, after, was.pages, placed)
  }
}

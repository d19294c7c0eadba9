// Why storing a group keeps a Disk's claims.

part of ftl

spec fn have_own_blocks(slots: Slots) -> Bool {
  every stream, slot in slots {
    if slot is some(open) {
      every other in 0..stream { slots[other]?.block != open.block }
    }
  }
}

// Returns whether a sound Disk may program this group next.
spec fn is_next_group(
  image: Image,
  map: SectorMap,
  slots: Slots,
  contents: Contents,
  placed: Placed,
) -> Bool {
  is_sound(image, map, slots, placed.first_sequence, contents)
    and image.geometry == map.geometry
    and free_blocks(map, slots) > 0
    and group.are_apart(placed.entries, map.pages.size)
    and slots[Int(Stream.fresh)] is some(open)
    and open.next_page == placed.first_page
    and image.block_of(placed.first_page) == open.block
    and open.block < map.geometry.blocks
    and placed.first_page < placed.end() <= (open.block + 1) * map.geometry.pages_per_block
}

proof fn a_group_can_be_placed(
  image: Image,
  map: SectorMap,
  slots: Slots,
  contents: Contents,
  placed: Placed,
) {
  spec block = image.block_of(placed.first_page)

  require is_next_group(image, map, slots, contents, placed)

  claim cuts.is_settled(image, map.pages, contents) and cuts.can_place(image, map.pages, placed)
  claim another_empty(map, block) != block
    and cuts.is_clear(image, map.pages, another_empty(map, block))
}

proof fn any_cut_in_a_group_is_safe(
  image: Image,
  map: SectorMap,
  slots: Slots,
  contents: Contents,
  placed: Placed,
) {
  spec spare = another_empty(map, image.block_of(placed.first_page))

  require is_next_group(image, map, slots, contents, placed)

  claim every after: Image {
    every page in placed.first_page..placed.end() {
      if placed.is_programmed(image, after, page + 1) {
        cuts.survives(after, :program(page), contents, contents.after_group(placed.entries))
      }
    }
  } by {
    a_group_can_be_placed(image, map, slots, contents, placed)
    cuts.a_cut_group_is_safe(image, after, map.pages, placed, page, spare, contents)
  }
}

proof fn a_group_is_sound(
  device: Device,
  after: Image,
  was: SectorMap,
  map: SectorMap,
  before: Slots,
  slots: Slots,
  contents: Contents,
  placed: Placed,
) {
  spec (image, entries) = (device.image, placed.entries)

  require is_next_group(image, was, before, contents, placed),
    placed.is_programmed(image, after, placed.end())
  require map.pages == cuts.pages_after(was.pages, entries, placed.first_page),
    free_blocks(map, slots) > 0
  require are_being_filled(before, device), device.geometry == was.geometry
  require moves_on(before, slots, Int(Stream.fresh), entries.size, was.geometry.pages_per_block)

  claim is_sound(
    after,
    map,
    slots,
    placed.first_sequence + entries.size,
    contents.after_group(entries),
  )

  spec spare = another_empty(was, image.block_of(placed.first_page))
  a_group_can_be_placed(image, was, before, contents, placed)
  cuts.a_group_settles(image, after, was.pages, placed, spare, contents)
  cuts.a_group_leaves_the_rest(image, after, was.pages, placed)
}

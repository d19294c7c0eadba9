// Why each step of a Disk keeps its claims.

part of ftl

proof fn an_open_block(slots: Slots, device: Device, stream: Int) {
  require 0 <= stream < 3, are_being_filled(slots, device)
  claim if slots[stream] is some(open) {
    open.block < device.geometry.blocks
      and open.next_page / device.geometry.pages_per_block == open.block
      and (device.is_interrupted or device.is_ready(open.next_page))
      and is_filling(slots, open.block)
  }
}

proof fn a_page_is_used(before: Slots, was: Device, slots: Slots, device: Device, stream: Int) {
  spec per_block = was.geometry.pages_per_block

  require 0 <= stream < 3, are_being_filled(before, was), not was.is_interrupted
  require device.geometry == was.geometry,
    every other in 0..3 { other == stream or slots[other] == before[other] }
  require before[stream] is some(open)
    and identical(device.next_pages, was.next_pages.with_entry(open.block, open.next_page + 1))
    and if slots[stream] is some(next) {
      next.block == open.block
        and next.next_page == open.next_page + 1
        and next.next_page != (open.block + 1) * per_block
    }

  claim are_being_filled(slots, device)

  unfold are_being_filled(before, was)
  prove if slots[stream] is some(next) { next.next_page / per_block == next.block }
}

// Whether a block with live pages is open makes no difference to the tournament.
proof fn stays_in_step(
  free_wear: Tournament,
  map: SectorMap,
  before: Slots,
  slots: Slots,
  erases: [u32],
  block: Int,
) {
  require is_in_step(free_wear, map, before, erases), map.ranking.live.get(block) != 0
  require every other: Size {
    other == block or is_filling(slots, other) == is_filling(before, other)
  }

  claim is_in_step(free_wear, map, slots, erases)
}

// The blocks that are being filled: opening one, adding a page to it and closing it.

part of ftl

// Copies have outlived the rest of a block, so they're likely to last. They fill a block of their
// own, where new writes won't go stale around them and get them copied again.
type Stream = fresh | reclaimed | leveled

// A block that's being filled.
data OpenBlock { block: Size, next_page: Size }

// For each stream, the block that it has open.
type Slots = [OpenBlock?; 3]

fn is_open(slots: Slots, block: Size) -> Bool {
  claim result == is_filling(slots, block)

  slots.any(slot => slot is some(open) and open.block == block)
}

// Returns how many sectors can be written before a block has to be started for them.
fn Disk.fresh_pages_left(self) -> Int {
  open = @open[Int(Stream.fresh)] else return 0
  @geometry.first_page(open.block + 1) - open.next_page
}

// A block is erased just before it's used, however blank it looks, since a cut can spoil one
// without leaving a trace.
fn Disk.open_block(edit self, stream: Stream) {
  proved require @open[Int(stream)] is none, not @device.is_interrupted, @may_copy_to(stream)
  claim never uses Flash.erase except [Device.erase]

  // Only a free block is erased, so it has no live page and isn't being filled.
  claim before Flash.erase(erased) { (old self).may_erase_next(erased) }
  claim succeeds or stream is :reclaimed or @was_cut()
  claim identical(@map, old @map) and @next_sequence == old @next_sequence
  claim @still_holds(old @contents) and @is_tracked() == (old self).is_tracked()
  claim if succeeds {
    @open[Int(stream)] is some(open)
      and open.next_page == open.block * @geometry.pages_per_block
      and @has_added_to(stream, old self)
  }

  proof a_block_is_free(@map, @open)
  block = @next_free_block()
  proof a_cut_erase_is_safe(self, block)

  @device.erase(block)
  @histories.count_erase(block)
  @open[Int(stream)] = OpenBlock { block, next_page: @geometry.first_page(block) }
  @free_wear.set(@map.ranking.places[block], none)
  proof an_erase_is_sound(old self, stream, block, @open, @device)
}

// Gives up the rest of the stream's block.
fn Disk.close(edit self, stream: Stream) {
  claim identical(@device, old @device)
    and identical(@contents, old @contents)
    and @began_sound == old @began_sound
  claim free_blocks(@map, @open) >= free_blocks(old @map, old @open)

  open = @open[Int(stream)].take() else return
  @cold.add(open.block, @histories)
  proof closing_is_sound(old self, stream, @open)
  place = @map.ranking.places[open.block]
  if place < @map.empty_blocks().size {
    update_wear(edit @free_wear, place, @map, @open, @histories.erases)
  }
}

// `data` is scratch space for one page.
fn Disk.copy_if_live(edit self, page: Size, stream: Stream, edit data: [u8]) -> Bool {
  proved require not @device.is_interrupted, @may_copy_to(stream)
  claim @still_holds(old @contents)
  claim succeeds or stream is :reclaimed or @was_cut()
  claim if succeeds {
    if result { @has_added_to(stream, old self) } else { identical(self, old self) }
  }

  claim if succeeds and result and stream is :fresh and old @open[Int(stream)] is none {
    @fresh_pages_left() == @geometry.pages_per_block - 1
  }

  sector = @map.sector_at(page) else return false
  proof if @is_tracked() {
    a_sector_is_mapped(self, sector)
    cuts.no_cut_is_safe(@device.image, @contents)
  }

  spare = @device.read(page, edit data)

  // A new checksum would make damaged data look sound. With just the old one, startup could take
  // the copy for a torn write.
  checksum = tag.data_checksum(spare)
  @append(stream, sector, data, checksum, is_damaged: tag.checksum(data) != checksum)
  true
}

fn Disk.append(
  edit self,
  stream: Stream,
  sector: Size,
  data: [u8],
  data_checksum: u64,
  is_damaged: Bool,
) {
  proved require not @device.is_interrupted, sector < @sector_count
  proved require @may_append(stream, sector, data, data_checksum),
    not (@is_tracked() and is_damaged)
  claim if succeeds {
    @has_programmed(sector, data, data_checksum, old @next_sequence)
  }

  claim @has_written(old @contents, sector, data, succeeds)
  claim succeeds or not @is_tracked() or identical(@contents, old @contents)
  claim fails or @has_added_to(stream, old self)
  claim succeeds or stream is :reclaimed or @was_cut()
  claim if stream is :fresh and old @open[Int(stream)] is not none {
    @took_just_programs(old self, 1, succeeds)
  }

  claim if succeeds and stream is :fresh and old @open[Int(stream)] is none {
    @fresh_pages_left() == @geometry.pages_per_block - 1
  }

  if @open[Int(stream)] is none { @open_block(stream) }
  @program_next(stream, sector, data, data_checksum, is_damaged)
}

inline fn Disk.program_next(
  edit self,
  stream: Stream,
  sector: Size,
  data: [u8],
  data_checksum: u64,
  is_damaged: Bool,
) {
  proved require not @device.is_interrupted, sector < @sector_count
  proved require @may_append(stream, sector, data, data_checksum),
    not (@is_tracked() and is_damaged)
  claim if succeeds {
    @has_programmed(sector, data, data_checksum, old @next_sequence)
  }

  claim @has_written(old @contents, sector, data, succeeds)
  claim succeeds or not @is_tracked() or identical(@contents, old @contents)
  claim fails or @has_added_to(stream, old self)
  claim succeeds or @was_cut()
  claim if stream is :fresh { @took_just_programs(old self, 1, succeeds) }

  open = @open[Int(stream)] else panic("the stream has a block")
  page_tag = Tag {
    sector: u32(sector),
    sequence: @next_sequence,
    erases: @histories.erases[open.block],
    data_checksum,
    is_damaged,
  }

  spare = page_tag.encode()
  spec new = Page { data, spare }
  proof a_cut_program_is_safe(self, stream, new)

  @device.program(open.next_page, data, spare)
  @contents = proof_only(@contents.after_write(u32(sector), data))
  assign(edit @map, edit @free_wear, @open, @histories.erases, sector, open)
  @open[Int(stream)] =
    open.move_on(1, @geometry.pages_per_block, edit @next_sequence, edit @histories, edit @cold)

  proof pages_are_used(old self, stream, 1, @open, @device)
  proof stays_in_step(old self, stream, @open, @map, @free_wear)
  proof a_program_is_sound(old self, stream, new, @open, @map)
}

spec fn Disk.has_programmed(self, sector: Size, data: [u8], checksum: Int, sequence: Int) -> Bool {
  any Flash.program(page, programmed, spare) returned _ {
    programmed == data
      and tag.is_tag_for(spare, sector, checksum)
      and tag.sequence(spare) == sequence
      and sector < @sector_count
      and @map.page_of(sector) == page
  }
}

// Follows the programs of the block's next pages, each of which took a sequence number. Returns
// where its stream goes on, or none if they've filled it. It takes a Disk's fields and not the
// Disk, whose claims don't hold at this point.
inline fn OpenBlock.move_on(
  self,
  pages: Size,
  per_block: Size,
  edit next_sequence: u64,
  edit histories: Histories,
  edit cold: ColdBlocks,
) -> OpenBlock? {
  next_sequence += u64(pages)
  histories.last_sequences[@block] = next_sequence - 1

  next_page = @next_page + pages
  if next_page != (@block + 1) * per_block { return OpenBlock { block: @block, next_page } }
  cold.add(@block, histories)
  none
}

// Makes the block's next page the sector's live one, and keeps the tournament in step.
inline fn assign(
  edit map: SectorMap,
  edit free_wear: Tournament,
  slots: Slots,
  erases: [u32],
  sector: Size,
  to: OpenBlock,
) {
  proved require to.next_page / map.geometry.pages_per_block == to.block,
    is_filling(slots, to.block)
  proved require is_in_step(free_wear, map, slots, erases)
  claim is_in_step(free_wear, map, slots, erases)
  claim map.is_after_assigning(old map, sector, to.next_page)

  place = map.ranking.places[to.block]
  were_empty = map.empty_blocks().size
  map.assign(sector, to.next_page)

  // These are the only places where that can have changed the empty blocks.
  if place < were_empty {
    update_wear(edit free_wear, place, map, slots, erases)
    update_wear(edit free_wear, were_empty - 1, map, slots, erases)
  } else if map.empty_blocks().size > were_empty {
    update_wear(edit free_wear, were_empty, map, slots, erases)
  }
}

fn update_wear(
  edit free_wear: Tournament,
  place: Size,
  map: SectorMap,
  slots: Slots,
  erases: [u32],
) {
  claim free_wear.score(place) == wear_at(place, map, slots, erases)
  claim every other: Size {
    other == place or free_wear.score(other) == (old free_wear).score(other)
  }

  if map.empty_blocks().get(place) is some(block) and not is_open(slots, block) {
    free_wear.set(place, erases[block])
  } else {
    free_wear.set(place, none)
  }
}

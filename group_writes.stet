// Writing several sectors as one. group.stet says why the flash then has all of them or none.

part of ftl

// A sector's number and its new data.
pub type Entry = group.Entry

// Returns how many entries a group may have.
pub fn Disk.group_limit(self) -> Size { @geometry.pages_per_block }

// Replaces all of these sectors, or none. Once this returns, they survive any cut, and are ordinary
// sectors again. If it fails with PowerLost, they're all old or all new, and this Disk is stopped
// as it is by a cut in `write`. Any other failure changes no sector.
pub fn Disk.write_group(edit self, entries: [Entry]) fails Error | PowerLost uses Flash {
  claim never uses Flash.erase except [Disk.open_block]
  claim never uses Flash.program except [Device.program]
  claim never uses Flash.count_mount
  claim never uses Device.new

  // Only the latest Disk changes the flash, or acknowledges a group.
  claim (old self).is_latest()
    or (fails and Flash.program never called and Flash.erase never called)
  claim if (old self).is_finished() { fails Error.mounted_again }

  // A refused or empty group programs and erases nothing.
  claim never uses Flash.program except [Disk.write_checked_group]
  claim never uses Flash.erase except [Disk.write_checked_group]
  claim if entries.is_empty() or not (old self).is_valid_group(entries) {
    Disk.write_checked_group never called
  }

  claim if not (old self).accepts_group(entries) {
    fails and identical(self, old self)
  } else if entries.is_empty() {
    succeeds and identical(self, old self)
  } else {
    @has_become(old @contents, (old @contents).after_group(entries), succeeds)
  }

  // Only a cut can leave a group that failed on the flash.
  claim if fails and not @device.is_interrupted { @still_holds(old @contents) }

  // This is the room that `get_ready` makes.
  claim not (old self).accepts_group(entries)
    or (old self).fresh_pages_left() < entries.size
    or @took_just_programs(old self, entries.size, succeeds)

  @check_group(entries)
  if not entries.is_empty() { @write_checked_group(entries) }
}

fn Disk.write_checked_group(edit self, entries: [Entry]) {
  proved require not @device.is_interrupted, @is_valid_group(entries), not entries.is_empty()
  claim @has_become(old @contents, (old @contents).after_group(entries), succeeds)
  claim if fails and not @device.is_interrupted { @still_holds(old @contents) }
  claim if (old self).fresh_pages_left() >= entries.size {
    @took_just_programs(old self, entries.size, succeeds)
  }

  if @fresh_pages_left() < entries.size { return @start_block(:group(entries)) }
  @store_group(entries)
}

spec fn Disk.accepts_group(self, entries: [Entry]) -> Bool {
  not @device.is_interrupted and not @is_finished() and @is_valid_group(entries)
}

spec fn Disk.is_valid_group(self, entries: [Entry]) -> Bool {
  entries.size <= @geometry.pages_per_block
    and group.are_apart(entries, @sector_count)
    and every entry in entries { entry.data.size == @geometry.page_size }
}

fn Disk.check_group(self, entries: [Entry]) {
  claim succeeds == @accepts_group(entries)
  claim (fails or @is_latest()) and (fails Error.mounted_again) == @is_finished()

  @check_working()
  if entries.size > @group_limit() { fail Error.too_many_entries(entries.size, @group_limit()) }

  var named = Set<Int>()
  for at, entry in entries {
    invariant group.are_apart(entries[..at], @sector_count)
    invariant every done in entries[..at] {
      named.has(done.sector) and done.data.size == @geometry.page_size
    }

    invariant every sector in named {
      any done in entries[..at] { done.sector == sector }
    }

    @check_entry(entry.sector, entry.data.size)
    if named.has(entry.sector) { fail Error.repeated_sector(entry.sector) }
    named.add(entry.sector)
  }
}

// The sectors' old pages stay live until the whole group is on the flash.
fn Disk.store_group(edit self, entries: [Entry]) {
  proved require not @device.is_interrupted, group.are_apart(entries, @sector_count)
  proved require 0 < entries.size <= @fresh_pages_left()
  proved require not @is_tracked() or free_blocks(@map, @open) > 0
  claim @has_become(old @contents, (old @contents).after_group(entries), succeeds)
  claim @device.is_interrupted == fails
  claim @took_just_programs(old self, entries.size, succeeds)
  claim fails or free_blocks(@map, @open) >= free_blocks(old @map, old @open)

  open = @open[Int(Stream.fresh)] else panic("the stream has a block")
  spec placed = Placed { entries, first_page: open.next_page, first_sequence: @next_sequence }
  proof any_cut_in_a_group_is_safe(self, placed)

  group.program(
    edit @device,
    entries,
    open.next_page,
    @next_sequence,
    @histories.erases[open.block],
  )
  @contents = proof_only(@contents.after_group(entries))
  assign_group(edit @map, edit @free_wear, @open, @histories.erases, entries, open)
  @open[Int(Stream.fresh)] = open.move_on(
    entries.size,
    @geometry.pages_per_block,
    edit @next_sequence,
    edit @histories,
    edit @cold,
  )
  @activity.writes += entries.size

  proof pages_are_used(old self, :fresh, entries.size, @open, @device)
  proof stays_in_step(old self, :fresh, @open, @map, @free_wear)
  proof a_group_is_sound(old self, placed, @open, @map, @device.image)
}

// Makes the block's next pages the entries' live ones.
fn assign_group(
  edit map: SectorMap,
  edit free_wear: Tournament,
  slots: Slots,
  erases: [u32],
  entries: [Entry],
  to: OpenBlock,
) {
  spec per_block = (old map.geometry).pages_per_block

  proved require to.block * per_block <= to.next_page,
    to.next_page + entries.size <= (to.block + 1) * per_block
  proved require is_filling(slots, to.block),
    have_own_blocks(slots),
    is_in_step(free_wear, map, slots, erases)
  claim is_in_step(free_wear, map, slots, erases) and map.geometry == old map.geometry
  claim map.pages == cuts.pages_after(old map.pages, entries, to.next_page)
  claim free_blocks(map, slots) >= free_blocks(old map, slots)
  claim entries.is_empty() or map.ranking.live.get(to.block) != 0

  for at, entry in entries {
    // The entries so far have their new pages, and no other sector has moved.
    invariant map.pages == cuts.pages_after(old map.pages, entries[..at], to.next_page)
    invariant free_blocks(map, slots) >= free_blocks(old map, slots)

    place = OpenBlock { ..to, next_page: to.next_page + at }
    assign(edit map, edit free_wear, slots, erases, entry.sector, place)
  }
}

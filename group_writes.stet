// Writing several sectors as one. group.stet says why the flash then has all of them or none.

part of ftl

// A sector's number and its new data.
pub type Entry = group.Entry

// Returns how many entries a group may have.
pub fn Disk.group_limit(self) -> Size { @geometry.pages_per_block }

// Replaces all of these sectors, or none. Once this returns, they survive any cut, and are ordinary
// sectors again. If it fails with PowerLost, they're all old or all new, and this Disk is stopped
// as it is by a cut in `write`. Any other failure changes no sector.
pub fn Disk.write_group(edit self, entries: [Entry]) fails Error | PowerLost uses Flash {
  @check_group(entries)
  if entries.is_empty() { return }

  starts_block = @fresh_pages_left() < entries.size
  if starts_block {
    @close(:fresh)
    @make_room()
  }

  @store_group(entries)
  @activity.writes += entries.size

  // As in `write`, a cut in the leveling is left for the next call to report.
  if starts_block {
    @level_wear() catch PowerLost(_) {}
  }
}

fn Disk.check_group(self, entries: [Entry]) {
  @check_working()
  if entries.size > @group_limit() { fail Error.too_many_entries(entries.size, @group_limit()) }

  var named = Set<Int>()
  for entry in entries {
    @check_entry(entry.sector, entry.data.size)
    if named.has(entry.sector) { fail Error.repeated_sector(entry.sector) }
    named.add(entry.sector)
  }
}

fn Disk.fresh_pages_left(self) -> Int {
  open = @open[Int(Stream.fresh)] else return 0
  @geometry.first_page(open.block + 1) - open.next_page
}

// The sectors' old pages stay live until the whole group is on the flash.
fn Disk.store_group(edit self, entries: [Entry]) {
  if @open[Int(Stream.fresh)] is none { @open_block(:fresh) }
  OpenBlock { block, next_page: first } =
    @open[Int(Stream.fresh)] else panic("the stream has a block")
  group.program(edit @device, entries, first, @next_sequence, @histories.erases[block])
  @next_sequence += u64(entries.size)
  @histories.last_sequences[block] = @next_sequence - 1
  for at, entry in entries {
    to = OpenBlock { block, next_page: first + at }
    assign(edit @map, edit @free_wear, @open, @histories.erases, entry.sector, to)
  }

  next_page = first + entries.size
  is_full = next_page == @geometry.first_page(block + 1)
  if is_full { @cold.add(block, @histories) }
  @open[Int(Stream.fresh)] = if is_full { none } else { OpenBlock { block, next_page } }
}

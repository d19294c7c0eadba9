// The translation layer, written plainly and with no regard for speed. The package's own files give
// the reasons for its steps, and ../same_as_plain.tests compares the two.
//
// A change of behavior has to be made in this folder too. Don't share the package's logic with it,
// however alike they look, or one slip would change both.

import ftl { Activity, Entry, Error, Options, SectorLeftOut, Wear, WearGap, min_reserve_blocks }
import random
import ftl/flash { Flash, Geometry, PowerLost }
import ./plain_map { SectorMap }
import ./plain_startup as startup { History }
import ./plain_tag as tag { Tag }

const free_goal = 3

type Stream = fresh | reclaimed | leveled

pub unique type PlainDisk {
  pub readonly geometry: Geometry,
  pub readonly sector_count: Size,
  pub readonly activity: Activity = Activity {},
  mount_number: Size,
  wear_gap: WearGap,
  map: SectorMap,
  histories: List<History>,
  estimate: u32,
  next_sequence: u64,
  next_pages: [Size?; 3] = [none; 3],
  doubts_counts: Bool,
  is_interrupted: Bool = false,
}

pub fn mount(options: Options = Options {}) -> PlainDisk fails Error | PowerLost | SectorLeftOut
    uses Flash {
  geometry = Flash.geometry()
  reserve = options.reserve_blocks else max(geometry.blocks / 5, min_reserve_blocks)
  if not min_reserve_blocks <= reserve < geometry.blocks {
    fail Error.bad_reserve(reserve, geometry.blocks)
  }

  sector_count = (geometry.blocks - reserve) * geometry.pages_per_block
  startup.Recovered { map, histories, estimate, next_sequence } =
    startup.recover(geometry, sector_count)
  PlainDisk {
    geometry,
    sector_count,
    mount_number: Flash.count_mount(),
    wear_gap: options.wear_gap,
    map,
    doubts_counts: histories.count(block => block.erases == 0) == 1,
    histories,
    estimate,
    next_sequence,
  }
}

pub fn PlainDisk.sector_size(self) -> Size { @geometry.page_size }

pub fn PlainDisk.read(self, sector: Int) -> List<u8>? fails Error | PowerLost uses Flash {
  var data = List.filled(@sector_size(), u8(0))
  if @read_into(sector, edit data) { data } else { none }
}

pub fn PlainDisk.read_into(self, sector: Int, edit data: [u8]) -> Bool fails Error | PowerLost
    uses Flash {
  @check_request(sector, data.size)
  page = @map.page_of(sector) else return false
  spare = Flash.read(page, edit data)
  if tag.checksum(data) != tag.data_checksum(spare) { fail Error.damaged(sector) }
  true
}

pub fn PlainDisk.write(edit self, sector: Int, data: [u8]) fails Error | PowerLost uses Flash {
  @check_request(sector, data.size)
  @write_entries([Entry { sector, data }])
}

fn PlainDisk.write_entries(edit self, entries: [Entry]) {
  starts_block = @next_pages[Int(Stream.fresh)] is none
  is_first = @activity.writes == 0
  {
    while starts_block and @free_blocks().size < free_goal { @reclaim() }
    if starts_block and is_first and @roll(0, 2) == 0 {
      @level_wear()
      while @free_blocks().size < free_goal { @reclaim() }
    }

    for at, Entry { sector, data } in entries {
      @append(:fresh, sector, data, tag.checksum(data), is_pending: at != entries.size - 1)
    }
  } catch PowerLost(lost) {
    @is_interrupted = true
    fail lost
  }

  @activity.writes += entries.size

  is_late = is_first and @activity.reclaim_copies >= @geometry.pages_per_block
  if starts_block and not is_late {
    @level_wear() catch PowerLost(_) { @is_interrupted = true }
  }
}

pub fn PlainDisk.write_group(edit self, entries: [Entry]) fails Error | PowerLost uses Flash {
  if @is_interrupted { fail PowerLost {} }
  if Flash.mount_count() > @mount_number { fail Error.mounted_again }
  limit = @geometry.pages_per_block
  if entries.size > limit { fail Error.too_many_entries(entries.size, limit) }
  for at, entry in entries {
    @check_request(entry.sector, entry.data.size)
    if entries[..at].any(earlier => earlier.sector == entry.sector) {
      fail Error.repeated_sector(entry.sector)
    }
  }

  if entries.is_empty() { return }
  if @next_pages[Int(Stream.fresh)] is some(page) and page % limit + entries.size > limit {
    @next_pages[Int(Stream.fresh)] = none
  }

  @write_entries(entries)
}

pub fn PlainDisk.get_ready(edit self, sectors: Int) fails Error | PowerLost uses Flash {
  if @is_interrupted { fail PowerLost {} }
  if Flash.mount_count() > @mount_number { fail Error.mounted_again }
  per_block = @geometry.pages_per_block
  if sectors < 0 or sectors > per_block / 2 { fail Error.bad_sector_count(sectors, per_block / 2) }
  if sectors == 0 { return }
  if @next_pages[Int(Stream.fresh)] is some(page) and page % per_block + sectors <= per_block {
    return
  }

  @next_pages[Int(Stream.fresh)] = none
  {
    while @free_blocks().size < free_goal { @reclaim() }
    is_late = @activity.writes == 0 and @activity.reclaim_copies >= per_block
    if @map.ranking.occupied().first_where(block => not @is_open(block)) is some(block) {
      var scratch = List.filled(@sector_size(), u8(0)), page = @geometry.first_page(block)
      while not @copy_if_live(page, :fresh, edit scratch) { page += 1 }
      @activity.reclaim_copies += 1
    } else {
      @start_with_stub()
    }

    if not is_late or @roll(0, 2) == 0 { @level_wear() }
  } catch PowerLost(lost) {
    @is_interrupted = true
    fail lost
  }
}

fn PlainDisk.start_with_stub(edit self) {
  page = @open_block()
  block = @geometry.block_of(page)
  spare = tag.encode_stub(@next_sequence, @histories[block].erases)
  Flash.program(page, List.filled(@sector_size(), u8(0xff)), spare)
  @histories[block].last_sequence = @next_sequence
  @next_sequence += 1
  @next_pages[Int(Stream.fresh)] = page + 1
}

pub fn PlainDisk.wear(self) -> Wear {
  erase_counts =
    @histories.map(block => Size(if block.erases == 0 { @estimate } else { block.erases }))
  Wear {
    least: erase_counts.min() else panic("a device has blocks"),
    most: erase_counts.max() else panic("a device has blocks"),
    mean: F64(erase_counts.sum()) / F64(erase_counts.size),
    erase_counts,
  }
}

fn PlainDisk.check_request(self, sector: Int, size: Size) {
  if @is_interrupted { fail PowerLost {} }
  if Flash.mount_count() > @mount_number { fail Error.mounted_again }
  if not 0 <= sector < @sector_count { fail Error.no_such_sector(sector) }
  if size != @sector_size() { fail Error.wrong_size(size, @sector_size()) }
}

fn PlainDisk.reclaim(edit self) {
  victim = @map.ranking.occupied().first_where(block => not @is_open(block))
    else panic("at most two blocks are free, and one is open")
  var scratch = List.filled(@sector_size(), u8(0))
  for page in @geometry.first_page(victim)..@geometry.first_page(victim + 1) {
    if @copy_if_live(page, :reclaimed, edit scratch) { @activity.reclaim_copies += 1 }
  }
}

fn PlainDisk.roll(self, choice: Int, sides: Int) -> Int {
  var rng = random.stream(@next_sequence, choice)
  rng.below(sides)
}

fn PlainDisk.level_wear(edit self) {
  var limit = Int(@histories[@next_free_block()].erases) - @wear_gap
  edit reclaimed = @next_pages[Int(Stream.reclaimed)]
  if reclaimed is some(page) and @histories[@geometry.block_of(page)].erases <= limit {
    reclaimed = none
  }

  if replace(edit @doubts_counts, false) and @roll(3, @wear_gap) < 16 { limit = Int.max_value() }
  if @coldest_block(limit) is some(cold) and @histories[cold].erases <= limit {
    @fill_with_cold_data(limit)
  }
}

fn PlainDisk.fill_with_cold_data(edit self, limit: Int) {
  var scratch = List.filled(@sector_size(), u8(0))
  while @coldest_block(limit) is some(cold) {
    for page in @geometry.first_page(cold)..@geometry.first_page(cold + 1) {
      if not @copy_if_live(page, :leveled, edit scratch) { continue }
      @activity.leveling_copies += 1
      if @next_pages[Int(Stream.leveled)] is none { return }
    }
  }

  @next_pages[Int(Stream.leveled)] = none
}

fn PlainDisk.coldest_block(self, limit: Int) -> Size? {
  @map.ranking.occupied().filter(block => not @is_open(block)).min_by(block => {
    (@histories[block].erases > limit, @histories[block].last_sequence, block)
  })
}

fn PlainDisk.copy_if_live(edit self, page: Size, stream: Stream, edit data: [u8]) -> Bool {
  sector = @map.sector_at(page) else return false
  spare = Flash.read(page, edit data)

  @append(stream, sector, data, tag.data_checksum(spare))
  true
}

fn PlainDisk.append(
  edit self,
  stream: Stream,
  sector: Size,
  data: [u8],
  data_checksum: u64,
  is_pending: Bool = false,
) {
  page = @next_pages[Int(stream)] else @open_block()
  block = @geometry.block_of(page)
  page_tag = Tag {
    sector: u32(sector),
    sequence: @next_sequence,
    erases: @histories[block].erases,
    data_checksum,
    is_damaged: tag.checksum(data) != data_checksum,
    is_pending,
  }

  Flash.program(page, data, page_tag.encode())
  @histories[block].last_sequence = @next_sequence
  @next_sequence += 1
  @map.assign(sector, page)
  is_full = page + 1 == @geometry.first_page(block + 1)
  @next_pages[Int(stream)] = if is_full { none } else { page + 1 }
}

fn PlainDisk.open_block(edit self) -> Size {
  block = @next_free_block()
  Flash.erase(block)
  if @histories[block].erases == 0 { @histories[block].erases = @estimate }
  @histories[block].erases += 1
  @geometry.first_page(block)
}

fn PlainDisk.next_free_block(self) -> Size {
  least = @free_blocks().min_by(block => @histories[block].erases) else fail Error.no_free_block
  if @histories.find_where(block => block.erases == 0) is some(block)
      and @free_blocks().has(block) {
    return block
  }

  Activity { writes, reclaim_copies, leveling_copies } = @activity
  if writes + reclaim_copies + leveling_copies >= @geometry.pages() { return least }
  if @histories[least].erases == 0 { return least }
  drawn = [1, 2].filter_map(choice => @draw_free_block(choice))
  drawn.min_by(block => @histories[block].erases) else least
}

fn PlainDisk.draw_free_block(self, choice: Int) -> Size? {
  empty = @map.empty_blocks()
  start = @roll(choice, empty.size)
  in_turn = empty[start..] + empty[..start]
  try in_turn.first_where(block => {
    not @is_open(block) and @histories[block].last_sequence + 1 != @next_sequence
  })
}

fn PlainDisk.free_blocks(self) -> List<Size> {
  @map.empty_blocks().filter(block => not @is_open(block))
}

fn PlainDisk.is_open(self, block: Size) -> Bool {
  first = @geometry.first_page(block)
  @next_pages.any(next => next is some(page) and first <= page < first + @geometry.pages_per_block)
}

// Startup, written plainly and with no regard for speed.

import ftl { SectorLeftOut }
import ftl/flash { Flash, Geometry }
import ./plain_map { SectorMap }
import ./plain_tag as tag { Tag }

// A block with no count has 0 for its erases.
pub data History { erases: u32, last_sequence: u64 }

pub data Recovered { map: SectorMap, histories: List<History>, estimate: u32, next_sequence: u64 }

pub fn recover(geometry: Geometry, sectors: Size) -> Recovered {
  var tags = List<Tag?>(), next_sequence = u64(0)
  var known = List<History?>.filled(geometry.blocks, none)
  for page in 0..geometry.pages() {
    found = tag.decode(Flash.read_spare(page))
    tags.push(found)
    Tag { sequence, erases, .. } = found else continue
    known[geometry.block_of(page)] = History { erases, last_sequence: sequence }
    next_sequence = max(next_sequence, sequence + 1)
  }

  for block in 0..geometry.blocks {
    if known[block] is not none { continue }
    stub = tag.decode_stub(Flash.read_spare(geometry.first_page(block))) else continue
    known[block] = History { erases: stub.erases, last_sequence: stub.sequence }
    next_sequence = max(next_sequence, stub.sequence + 1)
  }

  for block in 0..geometry.blocks { forget_torn_page(edit tags, geometry, block) }

  var map = newest_pages(tags, geometry, sectors)
  histories = known.map(history => history else History { erases: 0, last_sequence: 0 })
  estimate = estimate_for(
    known.filter_map(history => history),
    map.ranking.empty().map(block => histories[block].erases),
  )
  if map.ranking.empty().is_empty() and without_last_copies(tags, map, geometry) is some(undone) {
    map = undone
  }

  Recovered { map, histories, estimate, next_sequence }
}

fn without_last_copies(tags: [Tag?], map: SectorMap, geometry: Geometry) -> SectorMap? {
  newest_page = try tags.find_max_by(found => (found is not none, found?.sequence else 0))
  block = geometry.block_of(newest_page)
  var others = copy tags
  others[geometry.first_page(block)..geometry.first_page(block + 1)].fill(none)
  undone = newest_pages(others, geometry, map.sector_count())

  for sector in 0..map.sector_count() {
    page = map.page_of(sector) else continue
    original = try undone.page_of(sector)
    if tags[original]?.data_checksum != tags[page]?.data_checksum { return none }
  }

  undone
}

fn forget_torn_page(edit tags: [Tag?], geometry: Geometry, block: Size) {
  for page in reverse geometry.first_page(block)..geometry.first_page(block + 1) {
    last_tag = tags[page] else continue
    if last_tag.is_pending { return }
    var data = List.filled(geometry.page_size, u8(0))
    _ = Flash.read(page, edit data)
    if not last_tag.is_damaged and tag.checksum(data) != last_tag.data_checksum {
      tags[page] = none
    }

    return
  }
}

// A group is finished by a page that isn't pending, in the same block.
fn is_finished(tags: [Tag?], geometry: Geometry, page: Size) -> Bool {
  end = geometry.first_page(geometry.block_of(page) + 1)
  tags[page..end].any(found => found is some(later) and not later.is_pending)
}

fn newest_pages(tags: [Tag?], geometry: Geometry, sectors: Size) -> SectorMap {
  var map = SectorMap(geometry, sectors), sequences = List.filled(sectors, u64(0))
  for page, found in tags {
    Tag { sector, sequence, .. } = found else continue
    if not is_finished(tags, geometry, page) { continue }
    if sector >= sectors { fail SectorLeftOut { sector } }
    if sequence >= sequences[sector] {
      sequences[sector] = sequence
      map.assign(sector, page)
    }
  }

  map
}

fn estimate_for(known: [History], free_erases: [u32]) -> u32 {
  if known.all(history => history.erases <= 1) { return 0 }

  last = known.max_by(history => history.last_sequence) else panic("some block was erased twice")
  others = free_erases.filter_map(erases => if erases > 0 { Int(erases) } else { none })
  if others.is_empty() { return last.erases }
  min(last.erases, u32(others.sum() / others.size + 1))
}

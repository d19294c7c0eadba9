// Rebuilds the map from the spare bytes. It only reads, so a cut during startup does no harm.

import ./flash { Flash, Geometry }
import ./history { History }
import ./sector_map { SectorMap }
import ./tag { Tag }

pub data Recovered { map: SectorMap, histories: List<History>, next_sequence: u64 }

// The flash holds a sector that these options leave no room for.
pub data SectorLeftOut { sector: Size }

SectorLeftOut is Shown {
  fn text(self) -> Text {
    "the flash holds sector {@sector}, which needs a smaller reserve"
  }
}

pub simd fn recover(geometry: Geometry, sectors: Size) -> Recovered {
  var tags = List<Tag?>(), next_sequence = u64(0)
  var known = List<History?>.filled(geometry.blocks, none)
  for page in 0..geometry.pages() {
    found = tag.decode(Flash.read_spare(page))
    tags.push(found)
    Tag { sequence, erases, .. } = found else continue
    known[geometry.block_of(page)] = History { erases, last_sequence: sequence }
    next_sequence = max(next_sequence, sequence + 1)
  }

  for block in 0..geometry.blocks { forget_torn_page(edit tags, geometry, block) }

  var map = newest_pages(tags, geometry, sectors)
  if map.ranking.empty().is_empty() and without_last_copies(tags, map, geometry) is some(undone) {
    map = undone
  }

  Recovered { map, histories: history.with_estimates(known), next_sequence }
}

// A device has no free block only while reclamation is copying into the last one. That block is
// then the newest, and the originals of all its pages are intact, so going back to them frees it.
// Being the only free block, it's erased before anything else is written.
//
// Returns none if that would change a sector, which takes something worse than a cut.
fn without_last_copies(tags: [Tag?], map: SectorMap, geometry: Geometry) -> SectorMap? {
  newest_page = try tags.find_max_by(found => (found is not none, found?.sequence else 0))
  block = geometry.block_of(newest_page)
  var others = copy tags
  others[geometry.first_page(block)..geometry.first_page(block + 1)].fill(none)
  undone = newest_pages(others, geometry, map.sector_count())

  for sector in 0..map.sector_count() {
    page = map.page_of(sector) else continue
    original = try undone.page_of(sector)
    if tags[original]?.data_checksum != tags[page]?.data_checksum { return none }
  }

  undone
}

// A cut can finish a page's tag and not its data. Nothing is added to a block after a cut, so only
// the last page that was written to each block needs its data checked.
fn forget_torn_page(edit tags: [Tag?], geometry: Geometry, block: Size) {
  for page in reverse geometry.first_page(block)..geometry.first_page(block + 1) {
    last_tag = tags[page] else continue
    var data = List.filled(geometry.page_size, u8(0))
    _ = Flash.read(page, edit data)
    if tag.checksum(data) != last_tag.data_checksum { tags[page] = none }
    return
  }
}

fn newest_pages(tags: [Tag?], geometry: Geometry, sectors: Size) -> SectorMap {
  var map = SectorMap(geometry, sectors), sequences = List.filled(sectors, u64(0))
  for page, found in tags {
    Tag { sector, sequence, .. } = found else continue
    if sector >= sectors { fail SectorLeftOut { sector } }
    if sequence >= sequences[sector] {
      sequences[sector] = sequence
      map.assign(sector, page)
    }
  }

  map
}

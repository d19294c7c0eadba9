// Rebuilds the map from the spare bytes. It only reads, so a cut during startup does no harm.

import ./flash { Flash, Geometry }
import ./scan { Findings }
import ./sector_map { SectorMap }
import ./tag

pub fn recover(geometry: Geometry, sectors: Size) -> Findings {
  require 0 < sectors <= geometry.pages()
  claim if succeeds { result.fits(geometry, sectors) }

  found = scan.run(geometry, sectors)
  if found.map.empty_blocks().is_empty() and without_last_copies(found) is some(undone) {
    return Findings { ..found, map: undone }
  }

  found
}

// A device has no free block only while reclamation is copying into the last one. That block is
// then the newest, and the originals of all its pages are intact, so going back to them frees it.
// Being the only free block, it's erased before anything else is written.
//
// Returns none if that would change a sector, which takes something worse than a cut.
fn without_last_copies(found: Findings) -> SectorMap? {
  claim if succeeds and result is some(undone) {
    undone.geometry == found.map.geometry and undone.sector_count() == found.map.sector_count()
  }

  map = found.map
  block = map.geometry.block_of(try newest_page(found))
  Findings { map: undone, .. } = scan.run(map.geometry, map.sector_count(), ignored: block)
  for sector in 0..map.sector_count() {
    page = map.page_of(sector) else continue
    original = try undone.page_of(sector)
    if original != page and checksum_at(original) != checksum_at(page) { return none }
  }

  undone
}

fn newest_page(found: Findings) -> Size? {
  var newest: Size? = none, highest = u64(0)
  for page in 0..found.map.geometry.pages() {
    spare = Flash.read_spare(page)
    if newest is not none and tag.sequence(spare) <= highest { continue }
    if tag.is_whole(spare) and not found.torn_pages.has(page) {
      (newest, highest) = (page, tag.sequence(spare))
    }
  }

  newest
}

fn checksum_at(page: Size) -> u64 { tag.data_checksum(Flash.read_spare(page)) }

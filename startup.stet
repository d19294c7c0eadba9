// Rebuilds the map from the spare bytes. It only reads, so a cut during startup does no harm.

import ./cuts { Contents, Layout }
import ./device { Device }
import ./flash { Geometry }
import ./image { Image, page_in }
import ./scan { Findings }
import ./sector_map { SectorMap, unused }
import ./tag

part proofs/startup

pub fn recover(edit device: Device, geometry: Geometry, sectors: Size) -> Findings {
  spec image = old device.image

  require 0 < sectors <= geometry.pages()
  claim if succeeds { device.follows(old device) }
  claim if succeeds { result.fits(geometry, sectors) }
  claim if succeeds and device.is_as_recorded and image.geometry == geometry {
    is_recovered(image, result.map.pages) and image.is_older_than(result.next_sequence)
  }

  found = scan.run(edit device, geometry, sectors)
  proof if image.geometry == geometry { no_block_is_empty(image, found.map) }
  if found.map.empty_blocks().is_empty()
      and without_last_copies(edit device, found) is some(undone) {
    return Findings { ..found, map: undone }
  }

  found
}

// Each sector has its newest page that counts. But if those leave no block empty, it has its newest
// outside the block that was written last, unless that would change some sector's checksum.
pub spec fn is_recovered(image: Image, pages: [u32]) -> Bool {
  opaque

  any newest: List<u32> { is_recovered_from(image, pages, newest) }
}

spec fn is_recovered_from(image: Image, pages: [u32], newest: [u32]) -> Bool {
  newest.size <= unused
    and image.has_newest(newest, none)
    and if fill_every_block(image, newest) {
      are_originals(image, pages, newest) or (pages == newest and lack_originals(image, newest))
    } else {
      pages == newest
    }
}

spec fn fill_every_block(image: Image, pages: [u32]) -> Bool {
  opaque

  every block in 0..image.geometry.blocks {
    any page in pages { page != unused and image.block_of(page) == block }
  }
}

spec fn are_originals(image: Image, pages: [u32], newest: [u32]) -> Bool {
  have_same_checksums(image, pages, newest, newest.size) and come_before_last_block(image, pages)
}

spec fn lack_originals(image: Image, newest: [u32]) -> Bool {
  (every page in 0..image.size() { not image.counts(page) }) or any pages: List<u32> {
    come_before_last_block(image, pages)
      and not have_same_checksums(image, pages, newest, newest.size)
  }
}

spec fn come_before_last_block(image: Image, pages: [u32]) -> Bool {
  opaque

  any last: Size {
    is_written_last(image, last) and image.has_newest(pages, image.block_of(last))
  }
}

spec fn have_same_checksums(image: Image, pages: [u32], newest: [u32], sectors: Int) -> Bool {
  every sector in 0..sectors {
    if page_in(newest, sector) != unused {
      page_in(pages, sector) != unused
        and image.at(page_in(pages, sector)).checksum()
          == image.at(page_in(newest, sector)).checksum()
    }
  }
}

spec fn is_written_last(image: Image, last: Int) -> Bool {
  0 <= last < image.size() and image.at(last).is_tagged() and every page in 0..image.size() {
    not image.counts(page) or image.at(page).sequence() <= image.at(last).sequence()
  }
}

// A device has no free block only while reclamation is copying into the last one. That block is
// then the newest, and the originals of all its pages are intact, so going back to them frees it.
// Being the only free block, it's erased before anything else is written.
//
// Returns none if that would change a sector, which takes something worse than a cut.
fn without_last_copies(edit device: Device, found: Findings) -> SectorMap? {
  spec image = old device.image
  spec is_known = image.geometry == found.map.geometry
    and every page in found.torn_pages { not image.counts(page) }

  claim if succeeds { device.follows(old device) }
  claim if succeeds and result is some(undone) {
    undone.geometry == found.map.geometry and undone.sector_count() == found.map.sector_count()
  }

  claim if succeeds and device.is_as_recorded and is_known {
    if result is some(undone) {
      are_originals(image, undone.pages, found.map.pages)
    } else {
      lack_originals(image, found.map.pages)
    }
  }

  map = found.map
  block = map.geometry.block_of(try newest_page(edit device, found))
  Findings { map: undone, .. } =
    scan.run(edit device, map.geometry, map.sector_count(), ignored: block)
  for sector in 0..map.sector_count() {
    invariant if device.is_as_recorded {
      have_same_checksums(image, undone.pages, map.pages, sector)
    }

    page = map.page_of(sector) else continue
    original = try undone.page_of(sector)
    if original != page and checksum_at(edit device, original) != checksum_at(edit device, page) {
      return none
    }
  }

  undone
}

fn newest_page(edit device: Device, found: Findings) -> Size? {
  spec image = old device.image
  spec is_known = image.geometry == found.map.geometry
    and every page in found.torn_pages { not image.counts(page) }

  claim if succeeds { device.follows(old device) }
  claim if succeeds and device.is_as_recorded and is_known {
    if result is some(last) {
      is_written_last(image, last)
    } else {
      every page in 0..image.size() { not image.counts(page) }
    }
  }

  var newest: Size? = none, highest = u64(0)
  for page in 0..found.map.geometry.pages() {
    invariant if device.is_as_recorded and newest is some(last) {
      last < page and image.at(last).is_tagged() and image.at(last).sequence() == highest
    }

    invariant if device.is_as_recorded and is_known {
      every done in 0..page {
        not image.counts(done) or (newest is not none and image.at(done).sequence() <= highest)
      }
    }

    spare = device.read_spare(page)
    if newest is not none and tag.sequence(spare) <= highest { continue }
    if tag.is_whole(spare) and not found.torn_pages.has(page) {
      (newest, highest) = (page, tag.sequence(spare))
    }
  }

  newest
}

fn checksum_at(edit device: Device, page: Size) -> u64 {
  tag.data_checksum(device.read_spare(page))
}

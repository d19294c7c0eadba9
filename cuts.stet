// What it means for the flash to hold the sectors safely, and why no program, erase or cut that a
// Disk can cause changes that. The proofs are in proofs/cuts.stet and proofs/group_cuts.stet.

import ./flash { Geometry }
import ./group { Entry, Placed }
import ./image { Cut, Image, Page, page_in }
import ./sector_map { SectorMap, unused }
import ./tag

part proofs/cuts, proofs/group_cuts

// What each sector that has been written should read as.
pub spec data Contents { sectors: SpecMap<Int, List<u8>> = SpecMap() }

pub spec fn Contents.get(self, sector: u32) -> List<u8>? { @sectors.get(sector) }

pub spec fn Contents.after_write(self, sector: u32, data: [u8]) -> Contents {
  opaque

  claim result.get(sector) == data
  claim every other: u32 { other == sector or result.get(other) == @get(other) }
  claim if @get(sector) == data { identical(result, self) }

  if @get(sector) == data { self } else { Contents { sectors: @sectors.with_entry(sector, data) } }
}

// A whole group does what its entries would do one by one.
pub spec fn Contents.after_group(self, entries: [Entry]) -> Contents {
  opaque

  last = entries.last() else return self
  @after_group(entries[..entries.size - 1]).after_write(u32.wrap(last.sector), last.data)
}

// So each of its sectors has its entry's data, and no other sector changes.
pub proof fn a_group_replaces_just_its_sectors(contents: Contents, entries: [Entry], sector: u32) {
  spec data = contents.after_group(entries).get(sector)

  require group.are_apart(entries, 1 << 32)
  decreases entries.size

  claim every entry in entries { entry.sector != sector or data == entry.data }
  claim (any entry in entries { entry.sector == sector }) or data == contents.get(sector)

  if entries.size > 0 {
    a_group_replaces_just_its_sectors(contents, entries[..entries.size - 1], sector)
  }
}

// Returns whether the flash holds these contents in a way that startup will find.
pub spec fn holds(image: Image, contents: Contents) -> Bool {
  opaque

  any layout: Layout {
    is_laid_out(image, layout.pages, layout.spare_block, contents)
  }
}

// Each sector's page, and a block that has none of them.
pub spec data Layout { pages: List<u32>, spare_block: Int }

// Either these are the newest pages, or the spare block has newer copies of them and would be the
// last one to be taken. Then startup goes back to these.
pub spec fn is_laid_out(image: Image, pages: [u32], spare_block: Int, contents: Contents) -> Bool {
  is_genuine(image)
    and points_to(image, pages, contents)
    and is_clear(image, pages, spare_block)
    and (are_newest(image, pages, none) or is_undone(image, pages, spare_block))
}

// Each sector that has been written has a whole page that counts, with its data. No other sector
// has a page.
pub spec fn points_to(image: Image, pages: [u32], contents: Contents) -> Bool {
  opaque

  every sector: u32 {
    is_right_for(image, page_in(pages, sector), contents, sector)
  }
}

spec fn is_right_for(image: Image, page: u32, contents: Contents, sector: u32) -> Bool {
  if page == unused {
    contents.get(sector) is none
  } else {
    page < image.size()
      and image.counts(page)
      and image.at(page).is_whole()
      and image.at(page).sector() == sector
      and contents.get(sector) == image.at(page).data
  }
}

// Outside the block `ignored`, any other page that counts is older than its sector's.
pub spec fn are_newest(image: Image, pages: [u32], ignored: Int?) -> Bool {
  opaque

  every page in 0..image.size() {
    if image.counts(page) and image.block_of(page) != ignored {
      yields_to(image, page, page_in(pages, image.at(page).sector()))
    }
  }
}

spec fn yields_to(image: Image, page: Int, live: u32) -> Bool {
  live != unused and (live == page or image.at(page).sequence() < image.at(live).sequence())
}

pub spec fn is_clear(image: Image, pages: [u32], block: Int) -> Bool {
  opaque

  0 <= block < image.geometry.blocks and every sector: u32 {
    page_in(pages, sector) == unused or image.block_of(page_in(pages, sector)) != block
  }
}

// The pages are the newest outside the block, and it was filled last, with copies of them.
pub spec fn are_copied_to(image: Image, pages: [u32], block: Int) -> Bool {
  opaque

  are_newest(image, pages, block) and every page in 0..image.size() {
    original = page_in(pages, image.at(page).sector())
    if image.counts(page) and image.block_of(page) == block {
      original != unused
        and image.at(original).checksum() == image.at(page).checksum()
        and is_newer_than_other_blocks(image, page)
    }
  }
}

pub spec fn is_newer_than_other_blocks(image: Image, page: Int) -> Bool {
  every other in 0..image.size() {
    if image.at(other).is_tagged() and image.block_of(other) != image.block_of(page) {
      image.at(other).sequence() < image.at(page).sequence()
    }
  }
}

// Besides that, every other block has a page that wasn't copied, so none of them looks empty.
pub spec fn is_undone(image: Image, pages: [u32], block: Int) -> Bool {
  are_copied_to(image, pages, block) and every other in 0..image.geometry.blocks {
    other == block or keeps_a_page(image, pages, block, other)
  }
}

pub spec fn keeps_a_page(image: Image, pages: [u32], copies: Int, block: Int) -> Bool {
  opaque

  any sector: u32 {
    page_in(pages, sector) != unused
      and image.block_of(page_in(pages, sector)) == block
      and has_no_copy(image, sector, copies)
  }
}

pub spec fn has_no_copy(image: Image, sector: u32, block: Int) -> Bool {
  opaque

  every page in 0..image.size() {
    not image.counts(page) or image.block_of(page) != block or image.at(page).sector() != sector
  }
}

// No tear of a page could pass for anything but that page.
pub spec fn is_genuine(image: Image) -> Bool {
  opaque

  every page in 0..image.size() { can_only_fade(image.at(page)) }
}

spec fn can_only_fade(page: Page) -> Bool {
  opaque

  every torn: Page { not torn.is_tear_of(page) or has_faded(torn, page) }
}

spec fn has_faded(torn: Page, page: Page) -> Bool {
  (not torn.is_tagged() or torn.spare == page.spare) and (not torn.is_whole() or torn == page)
}

// Whatever the cut has left, it holds one of these.
pub spec fn survives(whole: Image, cut: Cut, before: Contents, after: Contents) -> Bool {
  opaque

  every left: Image {
    not left.is_left_by(cut, whole) or holds(left, before) or holds(left, after)
  }
}

// Startup could go back to how things were before the block was begun.
pub spec fn can_undo(image: Image, block: Int, contents: Contents) -> Bool {
  opaque

  any layout: Layout { undoes(image, layout.pages, block, contents) }
}

spec fn undoes(image: Image, pages: [u32], block: Int, contents: Contents) -> Bool {
  points_to(image, pages, contents)
    and is_clear(image, pages, block)
    and are_copied_to(image, pages, block)
}

// The pages before this one in its block are whole and count, and the rest have no tag.
pub spec fn is_filled_to(image: Image, next_page: Int) -> Bool {
  opaque

  every page in 0..image.size() {
    if image.block_of(page) == image.block_of(next_page) and image.at(page).is_tagged() {
      page < next_page and image.at(page).is_whole() and image.counts(page)
    }
  }
}

// The map is right about the flash.
pub spec fn is_settled(image: Image, pages: [u32], contents: Contents) -> Bool {
  is_genuine(image) and points_to(image, pages, contents) and are_newest(image, pages, none)
}

// So it will be, once the copies that startup passed over have been erased.
pub spec fn awaits_erase(image: Image, pages: [u32], contents: Contents) -> Bool {
  opaque

  is_genuine(image)
    and points_to(image, pages, contents)
    and any block in 0..image.geometry.blocks {
      is_clear(image, pages, block) and is_undone(image, pages, block)
    }
}

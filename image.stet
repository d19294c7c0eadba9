// What's on the flash, and what startup should make of it. These are only words for claims.

import ./flash { Geometry, Spare, spare_size }
import ./sector_map { unused }
import ./tag

pub spec data Page { data: List<u8>, spare: Spare }

// The tag is whole.
pub spec fn Page.is_tagged(self) -> Bool { tag.passes_checksum(@spare) }

// So is the data.
pub spec fn Page.is_whole(self) -> Bool { @is_tagged() and tag.checksum_of(@data) == @checksum() }

// The tag says that the data was damaged before it was copied here.
pub spec fn Page.is_damaged(self) -> Bool { tag.is_damaged(@spare) }

// Nothing about the page suggests that its program was cut.
pub spec fn Page.stands_alone(self) -> Bool { @is_whole() or (@is_tagged() and @is_damaged()) }

pub spec fn Page.sector(self) -> u32 { @spare.load_le32(0) }

pub spec fn Page.sequence(self) -> u64 { @spare.load_le64(4) % (1 << 63) }

// The tag says that more pages of its group follow.
pub spec fn Page.is_pending(self) -> Bool { @spare.load_le64(4) >= 1 << 63 }

pub spec fn Page.checksum(self) -> u64 { @spare.load_le64(16) }

pub spec fn Page.is_tear_of(self, whole: Page) -> Bool {
  tag.is_tear_of(@data, whole.data) and tag.is_tear_of(@spare, whole.spare)
}

// Every page of a device. Those past the end of the list are blank.
pub spec data Image { geometry: Geometry, pages: List<Page> = [] }

pub spec fn Image.size(self) -> Int { @geometry.blocks * @geometry.pages_per_block }

pub spec fn Image.blank_page(self) -> Page {
  Page { data: repeated_byte(0xff, @geometry.page_size), spare: [0xff; spare_size] }
}

pub spec fn Image.at(self, page: Int) -> Page {
  opaque

  @pages.get(page) else @blank_page()
}

pub spec fn Image.after_program(self, page: Int, programmed: Page) -> Image {
  opaque

  claim result.geometry == @geometry
  claim every each in 0..@size() {
    result.at(each) == if each == page { programmed } else { @at(each) }
  }

  pages = range_list(0, @size()).map(each => if each == page { programmed } else { @at(each) })
  Image { geometry: @geometry, pages }
}

pub spec fn Image.after_erase(self, block: Int) -> Image {
  opaque

  claim result.geometry == @geometry
  claim every each in 0..@size() {
    result.at(each) == if @block_of(each) == block { @blank_page() } else { @at(each) }
  }

  pages = range_list(0, @size())
    .map(each => if @block_of(each) == block { @blank_page() } else { @at(each) })
  Image { geometry: @geometry, pages }
}

// What the power failed in.
pub spec type Cut = nothing | program(page: Int) | erase(block: Int)

// Returns whether the cut could leave the flash like this. `whole` has the page that was being
// programmed, or the block that was being erased, and any of their zero bits may be ones.
pub spec fn Image.is_left_by(self, cut: Cut, whole: Image) -> Bool {
  opaque

  @geometry == whole.geometry and every page in 0..whole.size() {
    if cut == :program(page) or cut == :erase(whole.block_of(page)) {
      @at(page).is_tear_of(whole.at(page))
    } else {
      @at(page) == whole.at(page)
    }
  }
}

pub spec fn Image.block_of(self, page: Int) -> Int { page / @geometry.pages_per_block }

// Returns whether startup should consider the page. Its tag has to be whole, and its write has to
// have been ended, by the page itself or by a later one of its block.
pub spec fn Image.counts(self, page: Int) -> Bool {
  opaque

  0 <= page < @size()
    and @at(page).is_tagged()
    and if @at(page).is_pending() { @is_ended_later(page) } else { @ends_write(page) }
}

// The page isn't pending, and its tag is whole. So is its data, unless the tag says that it's
// damaged, or a later page of its block has a tag. Then a cut in its program isn't what spoiled it.
pub spec fn Image.ends_write(self, page: Int) -> Bool {
  @at(page).is_tagged()
    and not @at(page).is_pending()
    and (@at(page).stands_alone() or @is_followed(page))
}

pub spec fn Image.is_ended_later(self, page: Int) -> Bool {
  opaque

  any later in page + 1..@size() { @block_of(later) == @block_of(page) and @ends_write(later) }
}

pub spec fn Image.is_followed(self, page: Int) -> Bool {
  any later in page + 1..@size() {
    @block_of(later) == @block_of(page) and @at(later).is_tagged()
  }
}

// Orders pages by their sequence numbers, and then by their positions.
pub spec fn Image.rank(self, page: Int) -> Int { @at(page).sequence() * (1 << 32) + page + 1 }

// A list of each sector's page, such as the map's, is taken to go on with `unused`.
pub spec fn page_in(pages: [u32], sector: Int) -> u32 { pages.get(sector) else unused }

// Returns whether each sector has its newest page that counts, outside the block `ignored`, and has
// none only if there's none.
pub spec fn Image.has_newest(self, pages: [u32], ignored: Int?) -> Bool {
  opaque

  (every sector, page in pages {
    page == unused
      or (@counts(page) and @block_of(page) != ignored and @at(page).sector() == sector)
  })
    and every page in 0..@size() {
      newest = page_in(pages, @at(page).sector())
      if @counts(page) and @block_of(page) != ignored {
        newest != unused and @rank(page) <= @rank(newest)
      }
    }
}

// Returns whether every whole tag has a lower sequence number than this.
pub spec fn Image.is_older_than(self, sequence: Int) -> Bool {
  opaque

  every page in 0..@size() { not @at(page).is_tagged() or @at(page).sequence() < sequence }
}

pub proof fn Image.an_ended_page_counts(self, page: Int, last: Int) {
  require 0 <= page <= last < @size(), @block_of(page) == @block_of(last)
  require @at(page).is_tagged(), @ends_write(last)
  claim @counts(page)
}

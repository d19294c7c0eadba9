// Which page holds each sector, and so which pages are live.

import ./flash { Geometry, max_pages }
import ./ranking { Ranking }

// There are fewer than 2^32 pages and sectors, so none has this number.
pub const unused: u32 = max_pages

pub type SectorMap {
  pub readonly geometry: Geometry,

  // For each sector, its live page.
  pub readonly pages: List<u32>,

  // For each page, the only sector that it could be the live page of.
  sectors: List<u32>,

  pub readonly ranking: Ranking,
}
  claim are_linked(@pages, @sectors, @geometry)
  claim is_counted_right(@ranking, @pages, @geometry)

// Returns whether each live page is on the device, and leads back to its sector.
pub spec fn are_linked(pages: [u32], sectors: [u32], geometry: Geometry) -> Bool {
  pages.size <= max_pages
    and sectors.size == geometry.blocks * geometry.pages_per_block
    and (every sector in sectors { sector < pages.size })
    and every sector, page in pages { page == unused or sectors.get(page) == u32(sector) }
}

// Returns whether the ranking has the true number of live pages for every block.
pub spec fn is_counted_right(ranking: Ranking, pages: [u32], geometry: Geometry) -> Bool {
  ranking.live.size == geometry.blocks and every block, live in ranking.live {
    live == pages.count(page => is_in(page, block, geometry))
  }
}

pub spec fn is_in(page: u32, block: Int, geometry: Geometry) -> Bool {
  page != unused and page / geometry.pages_per_block == block
}

// Takes over the tables that startup has filled.
pub fn SectorMap.new(
  geometry: Geometry,
  take pages: List<u32>,
  take sectors: List<u32>,
  take ranking: Ranking,
) -> SectorMap {
  proved require are_linked(pages, sectors, geometry), is_counted_right(ranking, pages, geometry)
  claim result.geometry == geometry and result.pages == pages

  SectorMap { geometry, pages, sectors, ranking }
}

pub fn SectorMap.sector_count(self) -> Size { @pages.size }

// Returns none if the sector has never been written.
pub fn SectorMap.page_of(self, sector: Size) -> Size? {
  if @pages[sector] == unused { none } else { @pages[sector] }
}

// Returns none unless the page is live.
pub fn SectorMap.sector_at(self, page: Size) -> Size? {
  claim if result is some(sector) { sector < @sector_count() }
  claim every sector in 0..@sector_count() { (result == sector) == (@page_of(sector) == page) }

  if @pages[@sectors[page]] == page { @sectors[page] } else { none }
}

// Makes this the sector's live page, in place of any other.
pub fn SectorMap.assign(edit self, sector: Size, page: Size) {
  spec were_empty = (old self).empty_blocks()
  spec place = (old @ranking).places[page / (old @geometry).pages_per_block]

  require page < unused, @sector_at(page) is none
  claim @page_of(sector) == page
  claim every other in 0..@sector_count() {
    other == sector or @page_of(other) == (old self).page_of(other)
  }

  // The empty blocks come first in the ranking. One that gets a page gives its place to the last of
  // them, and one that loses its last page goes after them.
  claim every other: Size {
    @empty_blocks().get(other) == were_empty.get(other)
      or if place < were_empty.size {
        other == place or other == were_empty.size - 1
      } else {
        other == were_empty.size and @empty_blocks().size > other
      }
  }

  claim @is_after_assigning(old self, sector, page)

  if @page_of(sector) is some(replaced) { @ranking.remove_page(@geometry.block_of(replaced)) }

  @pages[sector] = u32(page)
  @sectors[page] = u32(sector)
  @ranking.add_page(@geometry.block_of(page))
}

pub spec fn SectorMap.is_after_assigning(self, before: SectorMap, sector: Int, page: Int) -> Bool {
  block = page / @geometry.pages_per_block
  replaced = before.pages.get(sector) else unused
  empties_a_block = replaced != unused
    and not is_in(replaced, block, @geometry)
    and before.ranking.live.get(replaced / @geometry.pages_per_block) == 1

  @geometry == before.geometry
    and 0 <= sector < before.pages.size
    and 0 <= page < unused
    and @pages == before.pages.with_item_at(sector, u32(page))
    and @ranking.live.get(block) != 0
    and @empty_blocks().size
      == before.empty_blocks().size
        - Int(before.ranking.live.get(block) == 0)
        + Int(empties_a_block)
    and every other, live in @ranking.live {
      live
        == before.ranking.live[other] + Int(other == block) - Int(is_in(replaced, other, @geometry))
    }
}

// Returns whether no sector's live page is in the block. This is what makes an erase safe.
pub spec fn SectorMap.has_no_sector_in(self, block: Int) -> Bool {
  every sector in 0..@sector_count() {
    if @page_of(sector) is some(page) { page / @geometry.pages_per_block != block }
  }
}

pub fn SectorMap.empty_blocks(self) -> [u32] {
  claim every block in result { block < @geometry.blocks and @has_no_sector_in(block) }
  claim every block in 0..@geometry.blocks {
    result.has(u32(block)) or not @has_no_sector_in(block)
  }

  @ranking.empty()
}

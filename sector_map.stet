// Which page holds each sector, and so which pages are live.

import ./flash { Geometry, max_pages }
import ./ranking { Ranking }

// There are fewer than 2^32 pages and sectors, so none has this number.
const unused: u32 = max_pages

pub type SectorMap {
  geometry: Geometry,

  // For each sector, its live page.
  pages: List<u32>,

  // For each page, the sector that it's the live page of.
  sectors: List<u32>,

  pub readonly ranking: Ranking,
}

pub fn SectorMap.new(geometry: Geometry, sectors: Size) -> SectorMap {
  SectorMap {
    geometry,
    pages: List.filled(sectors, unused),
    sectors: List.filled(geometry.pages(), unused),
    ranking: Ranking(geometry.blocks, geometry.pages_per_block),
  }
}

pub fn SectorMap.sector_count(self) -> Size { @pages.size }

// Returns none if the sector has never been written.
pub fn SectorMap.page_of(self, sector: Size) -> Size? {
  if @pages[sector] == unused { none } else { @pages[sector] }
}

// Returns none unless the page is live.
pub fn SectorMap.sector_at(self, page: Size) -> Size? {
  if @sectors[page] == unused { none } else { @sectors[page] }
}

// Makes this the sector's live page, in place of any other.
pub fn SectorMap.assign(edit self, sector: Size, page: Size) {
  require @sector_at(page) is none

  if @page_of(sector) is some(replaced) {
    @sectors[replaced] = unused
    @ranking.remove_page(@geometry.block_of(replaced))
  }

  @pages[sector] = u32(page)
  @sectors[page] = u32(sector)
  @ranking.add_page(@geometry.block_of(page))
}

// The map and the ranking, written plainly. The order of their swaps decides which of several equal
// blocks is reclaimed or filled next.

import ftl/flash { Geometry, max_pages }

pub type Ranking {
  pub readonly live: List<Size>,
  pub readonly order: List<Size>,
  places: List<Size>,
  run_ends: List<Size>,
}

pub fn Ranking.new(blocks: Size, pages_per_block: Size) -> Ranking {
  Ranking {
    live: List.filled(blocks, 0),
    order: List.filled_by(blocks, block => block),
    places: List.filled_by(blocks, block => block),
    run_ends: List.filled(pages_per_block + 1, blocks),
  }
}

pub fn Ranking.add_page(edit self, block: Size) {
  require @live[block] + 1 < @run_ends.size

  count = @live[block]
  @run_ends[count] -= 1
  move(edit @order, edit @places, block, @run_ends[count])
  @live[block] = count + 1
}

pub fn Ranking.remove_page(edit self, block: Size) {
  count = @live[block] - 1
  move(edit @order, edit @places, block, @run_ends[count])
  @run_ends[count] += 1
  @live[block] = count
}

pub fn Ranking.empty(self) -> [Size] { @order[..@run_ends[0]] }

pub fn Ranking.occupied(self) -> [Size] { @order[@run_ends[0]..] }

fn move(edit order: [Size], edit places: [Size], block: Size, place: Size) {
  displaced = order[place]
  order.swap(place, places[block])
  places.swap(block, displaced)
}

const unused: u32 = max_pages

pub type SectorMap {
  pub readonly geometry: Geometry,
  pages: List<u32>,
  sectors: List<u32>,
  pub readonly ranking: Ranking,
}

pub fn SectorMap.new(geometry: Geometry, sectors: Size) -> SectorMap {
  SectorMap {
    geometry,
    pages: List.filled(sectors, unused),
    sectors: List.filled(geometry.pages(), unused),
    ranking: Ranking(geometry.blocks, geometry.pages_per_block),
  }
}

pub fn SectorMap.sector_count(self) -> Size { @pages.size }

pub fn SectorMap.page_of(self, sector: Size) -> Size? {
  if @pages[sector] == unused { none } else { @pages[sector] }
}

pub fn SectorMap.sector_at(self, page: Size) -> Size? {
  if @sectors[page] == unused { none } else { @sectors[page] }
}

pub fn SectorMap.assign(edit self, sector: Size, page: Size) {
  require page < unused, @sector_at(page) is none

  if @page_of(sector) is some(replaced) {
    @sectors[replaced] = unused
    @ranking.remove_page(@geometry.block_of(replaced))
  }

  @pages[sector] = u32(page)
  @sectors[page] = u32(sector)
  @ranking.add_page(@geometry.block_of(page))
}

pub fn SectorMap.empty_blocks(self) -> [Size] { @ranking.empty() }

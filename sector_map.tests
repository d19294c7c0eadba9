type Sector = Int where 0 <= it < 4
type Page = Int where 0 <= it < 6

test "it agrees with a Map from sectors to pages" (steps: List<(Sector, Page)>) {
  geometry = Geometry { blocks: 3, pages_per_block: 2, page_size: 1 }
  var map = SectorMap(geometry, List.filled(4, unused), List.filled(6, 0), Ranking(3, 2))
  var model = Map<Int, Int>()
  for (sector, page) in steps {
    if model.values().has(page) { continue }
    map.assign(sector, page)
    model[sector] = page

    expect every each_sector in 0..4 { map.page_of(each_sector) == model.get(each_sector) }
    expect every each_page in 0..6 {
      map.sector_at(each_page) == model.keys().first_where(key => model[key] == each_page)
    }

    expect every block in 0..3 {
      map.ranking.live[block] == model.values().count(live => live / 2 == block)
    }
  }
}

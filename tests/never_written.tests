// Getting ready on a chip that has never been written, where there's no page to copy.

import ftl { Disk, Entry, Options }
import ftl/chip { Chip, Tear }
import ftl/flash { Flash, Geometry, PowerLost }
import ./helpers { Metered, Work, entry }

fn get_ready_at_each_startup(startups: Int, sectors: Int) {
  for _ in 0..startups {
    var disk = ftl.mount()
    disk.get_ready(sectors)
  }
}

fn is_blank(disk: Disk) -> Bool {
  List.filled_by(disk.sector_count, sector => disk.read(sector)).all(data => data is none)
}

test "5,000 startups that only get ready spread their wear, and report it"
    with Flash = Chip(Geometry { blocks: 40, pages_per_block: 16, page_size: 8 }) {
  set_time_limit(120s)
  get_ready_at_each_startup(5000, 2)
  var disk = ftl.mount()
  expect disk.wear().erase_counts == Flash.erase_counts
  expect Flash.erase_counts.all(count => count <= 2 * Flash.erase_counts.sum() / 40)
  expect is_blank(disk)

  disk = ftl.mount(Options { reserve_blocks: 39 })
  disk.get_ready(2)
  ready = Flash.work()
  disk.write_group([entry(0, "ring 001"), entry(1, "count 01")])
  expect Flash.work_since(ready) == Work { programs: 2 }

  disk = ftl.mount()
  expect disk.read(0) == "ring 001".bytes and disk.read(1) == "count 01".bytes
}

test "the report is exact with blocks of two pages"
    with Flash = Chip(Geometry { blocks: 8, pages_per_block: 2, page_size: 8 }) {
  get_ready_at_each_startup(1000, 1)
  expect ftl.mount().wear().erase_counts == Flash.erase_counts
}

test "a cut anywhere in getting ready leaves every sector none, and writable" {
  (geometry, tear) = (Geometry { blocks: 8, pages_per_block: 8, page_size: 8 }, each(Tear.all))
  operations = with Flash = Chip(geometry) {
    get_ready_at_each_startup(1, 4)
    Flash.work().total()
  }

  for cut in 0..operations {
    with Flash = Chip(geometry) {
      Flash.cut_power_after(cut, tear)
      expect get_ready_at_each_startup(1, 4) fails PowerLost {}
      Flash.restore_power()

      var disk = ftl.mount()
      expect disk.sector_count == 32 and is_blank(disk)
      for sector in 0..32 { disk.write(sector, "ring {sector.zero_pad(3)}") }
      disk = ftl.mount()
      expect every sector in 0..32 { disk.read(sector) == "ring {sector.zero_pad(3)}".bytes }
    }
  }
}

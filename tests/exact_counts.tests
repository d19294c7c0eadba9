// Until a cut interrupts an erase or a block's first program, the wear report is exact.

import ftl { Disk, Entry, Options }
import random
import ftl/chip { Chip }
import ftl/flash { Flash, Geometry, PowerLost, Spare }
import ./rig { draw_group }

// Loses power in a read, or in a program of any page but a block's first, after this many of those.
type HarmlessCut { left: Int }

HarmlessCut is Flash {
  forward geometry, read_spare, erase, count_mount, mount_count

  fn read(self, page: Size, edit data: [u8]) -> Spare fails PowerLost {
    if @left == 0 { fail PowerLost {} }
    Flash.read(page, edit data)
  }

  fn program(edit self, page: Size, data: [u8], spare: Spare) fails PowerLost {
    if page % Flash.geometry().pages_per_block > 0 {
      if @left == 0 { fail PowerLost {} }
      @left -= 1
    }

    Flash.program(page, data, spare)
  }
}

fn make_call(edit disk: Disk, edit rng: random.Rng, may_write: Bool) {
  if may_write and rng.chance(0.6) {
    sectors = draw_group(edit rng, 1 + rng.below(disk.group_limit()), disk.sector_count)
    disk.write_group(sectors.map(sector => Entry { sector, data: [0] }))
  } else {
    disk.get_ready(rng.below(disk.group_limit() / 2 + 1))
  }
}

test "the report is exact after any calls, mounts and other cuts" (seed: Int) {
  set_time_limit(120s)
  var rng = random.new(seed)
  geometry = Geometry { blocks: 5 + rng.below(5), pages_per_block: 1 + rng.below(6), page_size: 1 }
  options = Options { wear_gap: 1 + rng.below(4) }
  (first_write, has_cuts) = (each(0, 30), each(false, true))
  with Flash = Chip(geometry) {
    for startup in 0..60 {
      var disk = ftl.mount(options)
      expect disk.wear().erase_counts == Flash.erase_counts

      var cut = HarmlessCut { left: if has_cuts { rng.below(8) } else { Int.max_value() } }
      with Flash = edit cut {
        for _ in 0..rng.below(6) {
          make_call(edit disk, edit rng, startup >= first_write) catch PowerLost(_) { break }
        }
      }

      expect disk.wear().erase_counts == Flash.erase_counts
    }
  }
}

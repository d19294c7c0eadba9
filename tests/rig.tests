// Drives a disk through power cuts as a caller would, and checks the rules in NOTES.md against a
// plain list of what each sector should hold. The chip itself checks that no page is written twice.

import ftl { Disk, Options }
import ftl/chip { Chip, Tear }
import ftl/flash { Flash, Geometry, PowerLost, Spare }

pub type Rig {
  pub chip: Chip,
  options: Options,
  pub readonly expected: List<List<u8>?>,
  writes: u32 = 0,
}

pub fn Rig.new(blocks: Int, pages_per_block: Int, options: Options, seed: Int = 0) -> Rig {
  var chip = Chip(Geometry { blocks, pages_per_block, page_size: 4 }, seed)
  sectors = with Flash = edit chip { ftl.mount(options).sector_count }
  Rig { chip, options, expected: List.filled(sectors, none) }
}

// Starts up, and writes these sectors until the power fails. Returns how many were acknowledged.
pub fn Rig.run_with_cut(edit self, sectors: [Int], operations: Size, tear: Tear?) -> Size {
  @chip.cut_power_after(operations, tear)
  @run(sectors)
}

pub fn Rig.run(edit self, sectors: [Int]) -> Size {
  var done = 0, interrupted: List<u8>? = none
  var disk = with Flash = edit @chip { ftl.mount(@options) }
  with Flash = edit @chip {
    for sector in sectors {
      @writes += 1
      data = copy @writes.le_bytes()[..]  // No two writes have the same data.
      with Flash = EraseWatcher { live: @expected, sector, new_data: @writes } {
        disk.write(sector, data) catch PowerLost(_) { interrupted = data }
      }

      if interrupted is not none { break }
      @expected[sector] = data
      done += 1
    }
  }

  was_cut = not @chip.has_power()
  @chip.restore_power()
  with Flash = edit @chip {
    if was_cut {
      expect disk.write(0, "late") fails PowerLost {}
    } else {
      expect interrupted is none and contents(disk) == @expected
    }
  }

  found = with Flash = edit @chip { contents(ftl.mount(@options)) }
  if interrupted is not none and found[sectors[done]] == interrupted {
    @expected[sectors[done]] = interrupted
  }

  expect found == @expected
  done
}

pub fn Rig.expect_every_sector_writable(edit self) {
  sectors = List.filled_by(@expected.size, sector => sector)
  expect @run(sectors) == sectors.size
}

fn contents(disk: Disk) -> List<List<u8>?> {
  List.filled_by(disk.sector_count, sector => disk.read(sector))
}

// Checks, before each erase, that all the live data can be found outside that block. For the sector
// that's being written, the new data will do.
type EraseWatcher { live: [List<u8>?], sector: Int, new_data: u32 }

EraseWatcher is Flash {
  forward geometry, read, read_spare, program

  fn erase(self, block: Size) fails PowerLost {
    geometry = Flash.geometry()
    var elsewhere = Set<u32>(), data = [u8(0); 4]
    for page in 0..geometry.pages() {
      _ = Flash.read(page, edit data)
      if page / geometry.pages_per_block != block { elsewhere.add(data.load_le32(0)) }
    }

    for sector, live in @live {
      if sector == @sector and elsewhere.has(@new_data) { continue }
      if live is some(bytes) { expect elsewhere.has(bytes.load_le32(0)) }
    }

    Flash.erase(block)
  }
}

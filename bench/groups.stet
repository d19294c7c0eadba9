// Writes a million random sectors to a full device in groups, and the same ones singly. It fails if
// a sector is wrong, if that takes more than seconds, or if small groups cost over a tenth more.

import ftl { Entry }
import random
import ftl/chip { Chip }
import ftl/flash { Flash, Geometry }

const writes = 1_000_000
const time_limit = 20s
const usual = Geometry { blocks: 512, pages_per_block: 64, page_size: 512 }

data Load { geometry: Geometry, smallest: Int, largest: Int }
data Cost { time: Duration, programs: Int, erases: Int }

fn measure(load: Load, is_grouped: Bool) -> Cost {
  var chip = Chip(load.geometry), rng = random.new(1), done = 0, stamp = u32(0)
  var data = List.filled(load.geometry.page_size, u8(0))
  var disk = with Flash = edit chip { ftl.mount() }
  with Flash = edit chip {
    for sector in 0..disk.sector_count { disk.write(sector, data) }
  }

  // For each sector, the number of the last group that had it.
  var stamps = List.filled(disk.sector_count, stamp)
  (start, programs, erases) = (Clock.monotonic(), chip.programs, chip.erase_counts.sum())
  with Flash = edit chip {
    while done < writes {
      size = min(load.smallest + rng.below(load.largest - load.smallest + 1), writes - done)
      stamp += 1
      data.store_le32(0, stamp)
      var entries = List<Entry>()
      while entries.size < size {
        sector = rng.below(stamps.size)
        if stamps[sector] != stamp { entries.push(Entry { sector, data }) }
        stamps[sector] = stamp
      }

      if is_grouped {
        disk.write_group(entries)
      } else {
        for entry in entries { disk.write(entry.sector, entry.data) }
      }

      done += size
    }
  }

  time = Clock.monotonic() - start
  with Flash = edit chip { check_sectors(stamps) }
  Cost { time, programs: chip.programs - programs, erases: chip.erase_counts.sum() - erases }
}

fn check_sectors(stamps: [u32]) {
  disk = ftl.mount()
  for sector, stamp in stamps {
    if disk.read(sector).map(data => data.load_le32(0)) != stamp {
      panic("a sector lost its last write")
    }
  }
}

// Returns the groups' programs or their erases, whichever is the larger multiple of the singles'.
fn compare(load: Load) -> F64 {
  (grouped, single) = (measure(load, is_grouped: true), measure(load, is_grouped: false))
  programs = F64(grouped.programs) / F64(single.programs)
  erases = F64(grouped.erases) / F64(single.erases)
  title = "{load.smallest} to {load.largest} entries of {load.geometry.pages_per_block}"
  times = "{grouped.time.ms()} ms for {single.time.ms()}"
  Console.print("{title}: {times}, programs x{programs.to_fixed(3)}, erases x{erases.to_fixed(3)}")
  if grouped.time > time_limit { panic("the groups are too slow") }
  max(programs, erases)
}

fn main() {
  if compare(Load { geometry: usual, smallest: 1, largest: 8 }) > 1.1 {
    panic("small groups cost too much")
  }

  for size in [33, 64] {
    _ = compare(Load { geometry: usual, smallest: size, largest: size })
  }

  long_blocks = Geometry { blocks: 16, pages_per_block: 65_536, page_size: 4 }
  _ = compare(Load { geometry: long_blocks, smallest: 65_536, largest: 65_536 })
}

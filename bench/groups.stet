// Writes a million random sectors to a full device in groups, and the same ones singly. It fails if
// a sector is wrong, if that takes more than seconds, or if small groups cost over a tenth more.
// Then it gets ready for each group, which mustn't add more than a twentieth for groups of five.

import ftl { Entry }
import random
import ftl/chip { Chip }
import ftl/flash { Flash, Geometry, PowerLost, Spare }

const writes = 1_000_000
const time_limit = 20s
const usual = Geometry { blocks: 512, pages_per_block: 64, page_size: 512 }

data Load { geometry: Geometry, smallest: Int, largest: Int }
type Way = singly | grouped | got_ready
data Cost { time: Duration, programs: Int, erases: Int }

// Counts programs, and allows no erase.
type JustPrograms { programs: Int = 0 }

JustPrograms is Flash {
  forward geometry, read, read_spare, count_mount, mount_count

  fn program(edit self, page: Size, data: [u8], spare: Spare) fails PowerLost {
    @programs += 1
    Flash.program(page, data, spare)
  }

  fn erase(self, _block: Size) fails PowerLost { panic("a save erased a block") }
}

fn measure(load: Load, way: Way) -> Cost {
  var chip = Chip(load.geometry), rng = random.new(1), done = 0, stamp = u32(0)
  var data = List.filled(load.geometry.page_size, u8(0))
  var disk = with Flash = edit chip { ftl.mount() }
  with Flash = edit chip {
    for sector in 0..disk.sector_count { disk.write(sector, data) }
  }

  // For each sector, the number of the last group that had it.
  var stamps = List.filled(disk.sector_count, stamp), counter = JustPrograms {}
  (start, programs, erases) = (Clock.monotonic(), chip.programs, chip.erase_counts.sum())
  with Flash = edit chip {
    while done < writes {
      size = min(load.smallest + rng.below(load.largest - load.smallest + 1), writes - done)
      stamp += 1
      data.store_le32(0, stamp)
      var entries = List<Entry>()
      while entries.size < size {
        sector = rng.below(stamps.size)
        if stamps[sector] != stamp { entries.push(Entry { sector, data }) }
        stamps[sector] = stamp
      }

      match way {
        :singly => {
          for entry in entries { disk.write(entry.sector, entry.data) }
        }
        :grouped => disk.write_group(entries)
        :got_ready => {
          disk.get_ready(size)
          with Flash = edit counter { disk.write_group(entries) }
        }
      }

      done += size
    }
  }

  time = Clock.monotonic() - start
  if way == :got_ready and counter.programs != writes { panic("a save copied a page") }
  with Flash = edit chip { check_sectors(stamps) }
  Cost { time, programs: chip.programs - programs, erases: chip.erase_counts.sum() - erases }
}

fn check_sectors(stamps: [u32]) {
  disk = ftl.mount()
  for sector, stamp in stamps {
    if disk.read(sector).map(data => data.load_le32(0)) != stamp {
      panic("a sector lost its last write")
    }
  }
}

// Returns this way's programs or its erases, whichever is the larger multiple of the other way's.
fn compare(load: Load, way: Way = :grouped, other_way: Way = :singly) -> F64 {
  (cost, other) = (measure(load, way), measure(load, other_way))
  programs = F64(cost.programs) / F64(other.programs)
  erases = F64(cost.erases) / F64(other.erases)
  title = "{load.smallest} to {load.largest} of {load.geometry.pages_per_block}, {way.name}"
  times = "{cost.time.ms()} ms for {other.time.ms()}"
  Console.print("{title}: {times}, programs x{programs.to_fixed(3)}, erases x{erases.to_fixed(3)}")
  if cost.time > time_limit { panic("the groups are too slow") }
  max(programs, erases)
}

fn main() {
  if compare(Load { geometry: usual, smallest: 1, largest: 8 }) > 1.1 {
    panic("small groups cost too much")
  }

  for size in [33, 64] {
    _ = compare(Load { geometry: usual, smallest: size, largest: size })
  }

  long_blocks = Geometry { blocks: 16, pages_per_block: 65_536, page_size: 4 }
  _ = compare(Load { geometry: long_blocks, smallest: 65_536, largest: 65_536 })

  if compare(Load { geometry: usual, smallest: 5, largest: 5 }, :got_ready, :grouped) > 1.05 {
    panic("getting ready costs too much")
  }

  for size in [8, 16, 32] {
    _ = compare(Load { geometry: usual, smallest: size, largest: size }, :got_ready, :grouped)
  }

  largest_save = Load { geometry: long_blocks, smallest: 32_768, largest: 32_768 }
  _ = compare(largest_save, :got_ready, :grouped)
}

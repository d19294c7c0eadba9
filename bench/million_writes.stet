// Makes a million writes to a full device of 32,768 pages, for each of several workloads, and
// prints the time, the copying and the wear. It fails if a sector is wrong, or if copying or wear
// has grown.

import ftl
import random
import ftl/chip { Chip }
import ftl/flash { Flash, Geometry, PowerLost }

const writes = 1_000_000
const page_size = 512
const geometry = Geometry { blocks: 512, pages_per_block: 64, page_size }

table Workload | title: Str             | max_amplification: F64 | max_mean_erases: F64 {
  sequential   | "in order"             | 1.0                    | 32.8
  hot_spot     | "8 busy sectors"       | 1.1                    | 34.4
  skewed       | "90% to a tenth"       | 3.0                    | 93.8
  uniform      | "at random"            | 2.7                    | 85.6
  brownouts    | "at random, with cuts" | 2.8                    | 87.6
}

fn Workload.sector(self, write: Int, sectors: Int, edit rng: random.Rng) -> Int {
  match self {
    :sequential => write % sectors
    :hot_spot => rng.below(8)
    :skewed => rng.below(if rng.below(10) < 9 { sectors / 10 } else { sectors })
    :uniform | :brownouts => rng.below(sectors)
  }
}

type Trial {
  chip: Chip = Chip(geometry),
  rng: random.Rng = random.new(1),

  // For each sector, the number of its last acknowledged write.
  stamps: List<Int> = [],
  done: Int = 0,
  cuts: Int = 0,
}

fn set_contents(edit data: [u8], sector: Int, stamp: Int) {
  data.fill(u8.wrap(stamp))
  data.store_le32(0, u32(sector))
  data.store_le32(4, u32(stamp))
}

fn Trial.fill(edit self) {
  var data = [u8(0); page_size]
  with Flash = edit @chip {
    var disk = ftl.mount()
    for sector in 0..disk.sector_count {
      set_contents(edit data, sector, 0)
      disk.write(sector, data)
      @stamps.push(0)
    }
  }
}

// Writes until the power fails or the work is done. An interrupted write is made again after the
// next startup, as a controller would.
fn Trial.start_up(edit self, workload: Workload, edit sector: Int) {
  var data = [u8(0); page_size]
  with Flash = edit @chip {
    var disk = ftl.mount()
    while @done < writes {
      set_contents(edit data, sector, @done + 1)
      disk.write(sector, data)
      @done += 1
      @stamps[sector] = @done
      sector = workload.sector(@done, disk.sector_count, edit @rng)
    }
  }
}

fn Trial.check_sectors(edit self) {
  var expected = [u8(0); page_size]
  with Flash = edit @chip {
    disk = ftl.mount()
    for sector, stamp in @stamps {
      set_contents(edit expected, sector, stamp)
      if disk.read(sector) != expected[..] { panic("a sector lost its last write") }
    }
  }
}

fn run(workload: Workload) {
  var trial = Trial {}, sector = 0
  trial.fill()
  start = Clock.monotonic()
  while trial.done < writes {
    if workload == :brownouts { trial.chip.cut_power_after(trial.rng.below(6000)) }
    trial.start_up(workload, edit sector) catch PowerLost(_) { trial.cuts += 1 }
    trial.chip.restore_power()
  }

  time = Clock.monotonic() - start
  trial.check_sectors()
  amplification = F64(trial.chip.programs - trial.stamps.size) / F64(writes)
  wear = with Flash = edit trial.chip { ftl.mount().wear() }
  copying = "{amplification.to_fixed(2)} programs a write"
  Console.print("{workload.title}: {time.ms()} ms, {trial.cuts} cuts, {copying}, {wear}")

  counts = trial.chip.erase_counts.sorted()
  if amplification > workload.max_amplification { panic("too much was copied") }
  if counts[counts.size - 1] - counts[0] > 20 { panic("the wear is uneven") }

  mean = F64(counts.sum()) / F64(counts.size)
  if mean > workload.max_mean_erases { panic("too much was erased") }
  if F64(counts[counts.size - 1]) > 1.25 * mean { panic("a block is far above the mean") }
  if trial.cuts == 0 and wear.erase_counts != trial.chip.erase_counts {
    panic("the report isn't exact")
  }
}

fn main() {
  for workload in Workload.all { run(workload) }
}

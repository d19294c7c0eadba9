// Times a controller that makes a million writes through frequent brownouts, on three chips, each
// both full and a tenth full. Standard output has only the answers, so that two builds can be
// compared, and it fails if one has changed. An argument from 0 to 5 picks one of the six runs.

import ftl
import random
import ftl/chip { Chip }
import ftl/flash { Flash, Geometry, PowerLost }

const writes = 1_000_000
const mean_operations_between_cuts = 2000

const progress_sector = 0
const log_sectors = 2000

const geometries = [
  Geometry { blocks: 512, pages_per_block: 64, page_size: 512 },
  Geometry { blocks: 1024, pages_per_block: 64, page_size: 2048 },
  Geometry { blocks: 16_384, pages_per_block: 4, page_size: 256 },
]

// What the plain version in tests/plain gives for each run.
const expected: List<Text> = [
  "1462 cuts, 2972065 programs, 83 to 101 erases a block, mean 92.3, reports 15405044175086604987",
  "505 cuts, 1003441 programs, 29 to 32 erases a block, mean 31.1, reports 15440331087542352356",
  "1445 cuts, 2948271 programs, 37 to 56 erases a block, mean 45.8, reports 16434457557450563536",
  "497 cuts, 1006056 programs, 12 to 17 erases a block, mean 15.6, reports 9556217665640472043",
  "1172 cuts, 1973600 programs, 22 to 46 erases a block, mean 30.1, reports 16831022893678688007",
  "622 cuts, 1006062 programs, 11 to 18 erases a block, mean 15.4, reports 14452903257267751789",
]

type Controller {
  rng: random.Rng = random.new(1),
  record: List<u8>,
  readback: List<u8>,

  // For each sector in use, the number of its last acknowledged write.
  stamps: List<u32>,
  done: Int = 0,

  // An interrupted write is made again after the next startup.
  next_sector: Int = progress_sector,

  // Sums up every wear report.
  digest: u64 = 0,
}

fn Controller.choose_sector(edit self) -> Int {
  turn = @done / 3
  match @done % 3 {
    0 => if turn % 2 == 0 { progress_sector } else { 1 + turn / 2 % log_sectors }
    1 => @rng.below(if @rng.below(10) < 9 { @stamps.size / 10 } else { @stamps.size })
    else => @rng.below(@stamps.size)
  }
}

// Runs from a startup until the work is done or the power fails.
fn Controller.start_up(edit self) {
  var disk = ftl.mount()
  wear = disk.wear()
  @digest = @digest *% 31 +% u64(wear.least) +% u64(wear.most) +% wear.mean.bits()
  while @done < writes {
    stamp = u32(@done + 1)
    @record.store_le32(0, stamp)
    disk.write(@next_sector, @record)
    @stamps[@next_sector] = stamp
    @done += 1
    @next_sector = @choose_sector()
    if @done % 4 == 0 {
      sector = @rng.below(@stamps.size)
      if not disk.read_into(sector, edit @readback) or @readback.load_le32(0) != @stamps[sector] {
        panic("a sector lost its last write")
      }
    }
  }
}

fn run(geometry: Geometry, tenths_in_use: Int) -> Text {
  var chip = Chip(geometry), rock = random.new(2), cuts = 0
  var record = rock.bytes(geometry.page_size)
  record.store_le32(0, 0)
  in_use = with Flash = edit chip {
    var disk = ftl.mount()
    sectors = disk.sector_count * tenths_in_use / 10
    for sector in 0..sectors { disk.write(sector, record) }
    sectors
  }

  var controller = Controller { readback: record, record, stamps: List.filled(in_use, 0) }
  while controller.done < writes {
    chip.cut_power_after(rock.below(2 * mean_operations_between_cuts))
    with Flash = edit chip {
      controller.start_up() catch PowerLost(_) { cuts += 1 }
    }

    chip.restore_power()
  }

  wear = with Flash = edit chip { ftl.mount().wear() }
  "{cuts} cuts, {chip.programs} programs, {wear}, reports {controller.digest}"
}

fn main() {
  chosen = Env.args().first().map(arg => arg.to_int() else panic("name a run from 0 to 5"))
  for number in 0..2 * geometries.size {
    if chosen is some(only) and only != number { continue }
    geometry = geometries[number / 2]
    tenths_in_use = if number % 2 == 0 { 10 } else { 1 }
    start = Clock.monotonic()
    answers = run(geometry, tenths_in_use)
    Console.print("{geometry.blocks} blocks, {tenths_in_use * 10}% in use: {answers}")
    Log.line("run {number}: {(Clock.monotonic() - start).ms()} ms")
    if answers != expected[number] { panic("an answer has changed") }
  }
}

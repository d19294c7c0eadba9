// Makes a million writes to a full device of 65,536 pages, for each of several shapes, gaps and
// loads. It fails if any takes ten seconds, as it will if a write's work grows with the device.

import ftl { Options }
import random
import ftl/chip { Chip }
import ftl/flash { Flash, Geometry }

const writes = 1_000_000
const pages = 65_536
const time_limit = 10s

fn run(pages_per_block: Int, options: Options, busy: Int) {
  geometry = Geometry { blocks: pages / pages_per_block, pages_per_block, page_size: 1 }
  with Flash = Chip(geometry) {
    var disk = ftl.mount(options), rng = random.new(1)
    for sector in 0..disk.sector_count { disk.write(sector, [0]) }
    start = Clock.monotonic()
    for done in 0..writes {
      disk.write(rng.below(min(busy, disk.sector_count)), [0])
      if done % 1000 == 0 and Clock.monotonic() - start > time_limit {
        panic("the writes are too slow")
      }
    }

    time = Clock.monotonic() - start
    Console.print("{geometry.blocks} blocks, gap {options.wear_gap}, {busy} busy: {time.ms()} ms")
  }
}

fn main() {
  for pages_per_block in [4096, 64, 4, 2, 1] {
    for wear_gap in [16, 4, 1] {
      for busy in [8, pages / 10, pages] { run(pages_per_block, Options { wear_gap }, busy) }
    }
  }
}

// Makes a million writes to a full device of 65,536 pages, and fails if they take ten seconds.

import ftl { Options }
import random
import ftl/chip { Chip }
import ftl/flash { Flash, Geometry }

const writes = 1_000_000
const pages = 65_536
const time_limit = 10s

fn run(pages_per_block: Int, options: Options, busy: Int) {
  geometry = Geometry { blocks: pages / pages_per_block, pages_per_block, page_size: 1 }
  with Flash = Chip(geometry) {
    var disk = ftl.mount(options), rng = random.new(1)
    for sector in 0..disk.sector_count { disk.write(sector, [0]) }
    start = Clock.monotonic()
    for done in 0..writes {
      disk.write(rng.below(min(busy, disk.sector_count)), [0])
      if done % 1000 == 0 and Clock.monotonic() - start > time_limit {
        panic("the writes are too slow")
      }
    }

    time = Clock.monotonic() - start
    Console.print("{geometry.blocks} blocks, gap {options.wear_gap}, {busy} busy: {time.ms()} ms")
  }
}

fn main() { run(2, Options { wear_gap: 1 }, pages) }

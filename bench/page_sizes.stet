// Times writes as users run their own programs, so start it with `stet run`. It fails if a page
// size takes over twice as long as one that's 8 bytes longer.

import ftl { Disk }
import random
import ftl/chip { Chip }
import ftl/flash { Flash, Geometry }

type Writer { chip: Chip, disk: Disk, data: List<u8>, rng: random.Rng }

fn Writer.new(geometry: Geometry) -> Writer {
  var chip = Chip(geometry), rng = random.new(1)
  disk = with Flash = edit chip { ftl.mount() }
  Writer { chip, disk, data: rng.bytes(geometry.page_size), rng }
}

fn Writer.time(edit self, writes: Int) -> Duration {
  start = Clock.monotonic()
  with Flash = edit @chip {
    for _ in 0..writes { @disk.write(@rng.below(@disk.sector_count), @data) }
  }

  Clock.monotonic() - start
}

// The two devices take turns, so that a busy machine slows both alike.
fn time_a_million_writes(page_size: Int) {
  geometry = Geometry { blocks: 512, pages_per_block: 64, page_size }
  var writer = Writer(geometry), longer = Writer(Geometry { ..geometry, page_size: page_size + 8 })
  var time = 0s, longer_time = 0s
  for _ in 0..1000 {
    time += writer.time(1000)
    longer_time += longer.time(1000)
  }

  Console.print("{page_size} bytes: {time.ms()} ms, and with 8 more: {longer_time.ms()} ms")
  if time > longer_time * 2 { panic("an ordinary page size is slow") }
}

// Each device has its quickest of many short turns, since a busy machine can stall any one.
fn is_slow(page_size: Int) -> Bool {
  geometry = Geometry { blocks: 5, pages_per_block: 1, page_size }
  var writer = Writer(geometry), longer = Writer(Geometry { ..geometry, page_size: page_size + 8 })
  var best = writer.time(10), longer_best = longer.time(10)
  for _ in 0..10 {
    best = min(best, writer.time(10))
    longer_best = min(longer_best, longer.time(10))
  }

  best > longer_best * 2
}

fn time_every_size() {
  slow = List.filled_by(4096, at => at + 1).filter(page_size => is_slow(page_size))
  Console.print("slow page sizes: {slow}")
  if not slow.is_empty() { panic("some page sizes are slow") }
}

fn main() {
  time_every_size()
  for page_size in [256, 512, 1024] { time_a_million_writes(page_size) }
}

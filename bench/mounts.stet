// Times brownouts as users test them, so start it with `stet run`. A million writes with some 1,500
// cuts and mounts may take about three times as long as with none, so it fails at three and a half.

import ftl { Disk }
import random
import ftl/chip { Chip }
import ftl/flash { Flash, Geometry, PowerLost }

const geometry = Geometry { blocks: 512, pages_per_block: 64, page_size: 512 }
const mean_operations_between_cuts = 1800

type Writer { chip: Chip, disk: Disk, data: List<u8>, rng: random.Rng, cuts: Int = 0 }

fn Writer.new() -> Writer {
  var chip = Chip(geometry), rng = random.new(1)
  data = rng.bytes(geometry.page_size)
  var disk = with Flash = edit chip { ftl.mount() }
  with Flash = edit chip {
    for sector in 0..disk.sector_count { disk.write(sector, data) }
  }

  Writer { chip, disk, data, rng }
}

fn Writer.plan_cut(edit self) {
  @chip.cut_power_after(@rng.below(2 * mean_operations_between_cuts))
}

// An interrupted write is made again after the next startup.
fn Writer.write(edit self, sector: Int) {
  loop {
    with Flash = edit @chip {
      {
        @disk.write(sector, @data)
        return
      } catch PowerLost(_) {
        @cuts += 1
      }
    }

    @plan_cut()
    @disk = with Flash = edit @chip { ftl.mount() }
  }
}

fn Writer.time(edit self, writes: Int) -> Duration {
  start = Clock.monotonic()
  for _ in 0..writes { @write(@rng.below(@disk.sector_count)) }
  Clock.monotonic() - start
}

// The two devices take turns, so that a busy machine slows both alike.
fn main() {
  var steady = Writer(), shaky = Writer()
  shaky.plan_cut()
  var steady_time = 0s, shaky_time = 0s
  for _ in 0..100 {
    steady_time += steady.time(10_000)
    shaky_time += shaky.time(10_000)
  }

  Console.print("no cuts: {steady_time.ms()} ms, and with {shaky.cuts}: {shaky_time.ms()} ms")
  if shaky_time > steady_time * 7 / 2 { panic("mounts are slow") }
}

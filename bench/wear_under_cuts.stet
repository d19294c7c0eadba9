// Wears down many small devices through frequent cuts, each with its own shape, load and tear. It
// fails if the erases that the chip really had are uneven, or if the report is far from them.

import ftl { Disk, Entry, Options }
import random
import ftl/chip { Chip, Tear }
import ftl/flash { Flash, Geometry, PowerLost }

const devices = 200
const mean_erases = 300
const percent_close = 95

type Cuts = steady | irregular

// Saves are groups that are each got ready for. `least` is the fewest pages and sectors that a load
// needs.
table Load | least: Int {
  singles  | 1
  groups   | 2
  saves    | 2
}

// Each is a multiple of the device's true mean.
data Outcome { least: F64, most: F64, reported_mean: F64 }

fn pick(edit rng: random.Rng, choices: [Int]) -> Int { choices[rng.below(choices.size)] }

// Writes this many of the busy sectors, as one.
fn write(edit disk: Disk, edit rng: random.Rng, size: Int, busy: Int) {
  first = rng.below(busy)
  if size == 1 { return disk.write(first, [0]) }
  disk.write_group(List.filled_by(size, at => Entry { sector: (first + at) % busy, data: [0] }))
}

fn wear_down(seed: Int, cuts: Cuts, load: Load) -> Outcome {
  var rng = random.new(seed)
  pages_per_block = max(load.least, pick(edit rng, [1, 2, 4, 8, 16]))
  geometry = Geometry { blocks: 20 + rng.below(50), pages_per_block, page_size: 1 }
  options = Options { wear_gap: pick(edit rng, [1, 4, 16, 16]) }
  percent_in_use = pick(edit rng, [5, 10, 30, 50, 80, 100, 100])
  var chip = Chip(geometry, seed)
  in_use = with Flash = edit chip {
    var disk = ftl.mount(options)
    sectors = max(load.least, disk.sector_count * percent_in_use / 100)
    for sector in 0..sectors { disk.write(sector, [0]) }
    sectors
  }

  busy = min(in_use, pick(edit rng, [load.least, 8, in_use / 4 + load.least, in_use]))
  size = match load {
    :singles => 1
    :groups => min(busy, 2 + rng.below(pages_per_block - 1))
    :saves => min(busy, 1 + rng.below(pages_per_block / 2))
  }

  // A faster beat leaves no time for leveling.
  fastest = pages_per_block + 4 + if load == :singles { 0 } else { size }
  beat = fastest + rng.below(4 * (pages_per_block + 1))
  tear = Tear.all.get(rng.below(Tear.all.size + 3))
  while chip.erase_counts.sum() < mean_erases * geometry.blocks {
    chip.cut_power_after(if cuts == :steady { beat } else { rng.below(2 * beat) }, tear)
    with Flash = edit chip {
      var disk = ftl.mount(options)
      loop {
        if load == :saves {
          disk.get_ready(size) catch PowerLost(_) { break }
        }

        write(edit disk, edit rng, size, busy) catch PowerLost(_) { break }
      }
    }

    chip.restore_power()
  }

  reported = with Flash = edit chip { ftl.mount(options).wear() }
  counts = chip.erase_counts.sorted()
  mean = F64(counts.sum()) / F64(counts.size)
  Outcome {
    least: F64(counts[0]) / mean,
    most: F64(counts[counts.size - 1]) / mean,
    reported_mean: reported.mean / mean,
  }
}

// Returns whether all three are within this factor of the true mean.
fn Outcome.is_within(self, factor: F64) -> Bool {
  [@least, @most, @reported_mean].all(ratio => 1.0 / factor <= ratio <= factor)
}

// A steady beat can make the same blocks lose their counts again and again, so it's allowed more.
table worst_factor(cuts: Cuts) -> F64 {
  :steady    => 5.0
  :irregular => 2.0
}

fn check(cuts: Cuts, load: Load) {
  outcomes = List.filled_by(devices, seed => wear_down(seed, cuts, load))
  close = outcomes.count(outcome => outcome.is_within(1.5))
  far = outcomes.count(outcome => not outcome.is_within(worst_factor(cuts)))
  title = "{load.name}, {cuts.name} cuts"
  Console.print("{title}: {close} of {devices} devices are close to even, and {far} far")
  if far > 0 or close < devices * percent_close / 100 { panic("the wear or its report is off") }
}

fn main() {
  for load in Load.all {
    for cuts in Cuts.all { check(cuts, load) }
  }
}

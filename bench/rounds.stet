// Puts a chip through rounds of startups and cuts, and measures its true wear and its saves. It
// panics if a sector ever reads wrongly.

import ftl { Disk, Entry, Options }
import random
import ftl/chip { Chip, Tear }
import ftl/flash { Flash, Geometry, PowerLost }

// A startup saves until its power fails. That's after so many programs and erases, counted from the
// mount or from a warning that comes just before the last of its saves.
pub type Run = of(operations: Size) | warned(saves: Size, last_operations: Size)

pub data Trial {
  blocks: Int = 512,
  pages_per_block: Int = 64,
  options: Options = Options {},
  percent_full: Int = 100,
  least_in_use: Int = 1,

  // This decides the saves' sectors, the jitter and the tears.
  seed: Int = 0,

  // Saves are drawn from this many sectors, or else from all that are in use.
  busy: Int? = none,
  save_size: Int = 1,

  // Whether a save's sectors follow one another, from one that's drawn.
  saves_neighbors: Bool = false,
  gets_ready: Bool = false,

  // A round is one of each run. Up to `jitter` operations are added to each at random.
  round: List<Run>,
  jitter: Int = 0,
  tear: Tear?,
}

pub data Outcome {
  // As multiples of the chip's true mean: the fewest and the most erases of any block, the reported
  // mean, and the furthest that any block's reported count is from its true one.
  least: F64,
  most: F64,
  reported_mean: F64,
  worst_error: F64,

  // The most erases of any block at a time when another had never been erased.
  most_while_young: Int,
  saves: Int,

  // The most rounds in a row in which no save was acknowledged.
  stall: Int,
}

Outcome is Shown {
  fn text(self) -> Text {
    wear = "worst block x{@most.to_fixed(2)}, reported mean x{@reported_mean.to_fixed(2)}"
    "{wear}, {@saves} saves, longest stall {@stall}"
  }
}

pub fn Outcome.is_even(self) -> Bool { @most <= 4.0 }

pub fn Outcome.keeps_saving(self) -> Bool { @stall < 100 }

pub fn runs_of(lengths: [Int]) -> List<Run> { lengths.map(operations => Run.of(operations)) }

type Controller {
  trial: Trial,
  busy: Int,
  rng: random.Rng,

  // For each sector, the number of the last save that it's known to hold.
  stamps: List<u64?>,
  stamp: u64 = 0,
  acknowledged: Int = 0,

  // The sectors of a save that hasn't been acknowledged.
  unsure: List<Int> = [],
}

fn stamp_in(disk: Disk, sector: Int) -> u64? { disk.read(sector).map(data => data.load_le64(0)) }

fn Controller.mount(edit self) -> Disk {
  disk = ftl.mount(@trial.options)
  if @unsure.all(sector => stamp_in(disk, sector) == @stamp) {
    for sector in @unsure { @stamps[sector] = @stamp }
  }

  @unsure.clear()
  disk
}

fn Controller.get_ready(self, edit disk: Disk) {
  if @trial.gets_ready { disk.get_ready(@trial.save_size) }
}

// Puts the next save's sectors in `unsure`.
fn Controller.draw_sectors(edit self) {
  size = @trial.save_size
  if @trial.saves_neighbors {
    first = @rng.below(@busy)
    for at in 0..size { @unsure.push((first + at) % @busy) }
  } else {
    while @unsure.size < size {
      @unsure.push_unique(if @busy == size { @unsure.size } else { @rng.below(@busy) })
    }
  }
}

// Writes the next save, and then gets ready for another.
fn Controller.save(edit self, edit disk: Disk) {
  @stamp += 1
  @draw_sectors()
  if @unsure is [only] {
    disk.write(only, @stamp.le_bytes())
  } else {
    disk.write_group(@unsure.map(sector => Entry { sector, data: @stamp.le_bytes() }))
  }

  for sector in @unsure { @stamps[sector] = @stamp }
  @unsure.clear()
  @acknowledged += 1
  @get_ready(edit disk)
}

fn Controller.start_up(edit self, edit chip: Chip, run: Run) {
  var disk = with Flash = edit chip { @mount() }
  match run {
    :of(operations) => {
      jitter = if @trial.jitter > 0 { @rng.below(@trial.jitter + 1) } else { 0 }
      chip.cut_power_after(operations + jitter, @trial.tear)
      with Flash = edit chip {
        @get_ready(edit disk)
        loop { @save(edit disk) }
      }
    }
    :warned(saves, last_operations) => {
      with Flash = edit chip { @get_ready(edit disk) }
      for done in 1..=saves {
        if done == saves { chip.cut_power_after(last_operations, @trial.tear) }
        with Flash = edit chip { @save(edit disk) }
      }
    }
  }
}

// Makes that many rounds, and goes on until the blocks have had `mean_erases`.
pub fn Trial.run(self, rounds: Int, mean_erases: Int = 0) -> Outcome {
  var chip = @new_chip()
  var controller = with Flash = edit chip { @fill() }
  var done = 0, stall = 0, longest_stall = 0, most_while_young = 0
  while done < rounds or chip.erase_counts.sum() < mean_erases * @blocks {
    acknowledged = controller.acknowledged
    for run in @round {
      controller.start_up(edit chip, run) catch PowerLost(_) {}
      chip.restore_power()
    }

    stall = if controller.acknowledged > acknowledged { 0 } else { stall + 1 }
    longest_stall = max(longest_stall, stall)
    if chip.erase_counts.has(0) { most_while_young = most_erases(chip) }
    done += 1
  }

  disk = with Flash = edit chip { controller.mount() }
  with Flash = edit chip {
    for sector, stamp in controller.stamps {
      if stamp_in(disk, sector) != stamp { panic("a sector lost its last write") }
    }
  }

  wear = disk.wear()
  errors =
    List.filled_by(@blocks, block => (wear.erase_counts[block] - chip.erase_counts[block]).abs())
  mean = F64(chip.erase_counts.sum()) / F64(@blocks)
  Outcome {
    least: F64(chip.erase_counts.min() else panic("a device has blocks")) / mean,
    most: F64(most_erases(chip)) / mean,
    reported_mean: wear.mean / mean,
    worst_error: F64(errors.max() else panic("a device has blocks")) / mean,
    most_while_young,
    saves: controller.acknowledged,
    stall: longest_stall,
  }
}

fn most_erases(chip: Chip) -> Int { chip.erase_counts.max() else panic("a device has blocks") }

fn Trial.new_chip(self) -> Chip {
  Chip(Geometry { blocks: @blocks, pages_per_block: @pages_per_block, page_size: 8 }, @seed)
}

pub fn Trial.sectors_in_use(self) -> Int {
  sectors = with Flash = @new_chip() { ftl.mount(@options).sector_count }
  max(@least_in_use, sectors * @percent_full / 100)
}

fn Trial.fill(self) -> Controller {
  var disk = ftl.mount(@options)
  in_use = @sectors_in_use()
  for sector in 0..in_use { disk.write(sector, u64(0).le_bytes()) }
  Controller {
    trial: self,
    rng: random.new(@seed),
    busy: max(@save_size, min(@busy else in_use, in_use)),
    stamps: List.filled_by(disk.sector_count, sector => if sector < in_use {
      u64(0)
    } else {
      none
    }),
  }
}

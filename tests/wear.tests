import ftl { Entry, Options }
import random
import ftl/chip { Chip }
import ftl/flash { Flash, Geometry, PowerLost }
import ./rig { draw_group }

// This has 160 sectors.
const geometry = Geometry { blocks: 25, pages_per_block: 8, page_size: 1 }

// Fills a device, and then rewrites its first `busy` sectors at random. `cut_after` says how many
// operations each startup gets.
fn worn_chip(
  options: Options,
  busy: Int,
  writes: Int,
  cut_after: fn(edit random.Rng) -> Int,
) -> Chip {
  var chip = Chip(geometry), rng = random.new(5), done = 0
  with Flash = edit chip {
    var disk = ftl.mount(options)
    for sector in 0..160 { disk.write(sector, [u8(sector)]) }
  }

  while done < writes {
    chip.cut_power_after(cut_after(edit rng))
    with Flash = edit chip {
      var disk = ftl.mount(options)
      while done < writes {
        sector = rng.below(busy)
        disk.write(sector, [u8(sector)]) catch PowerLost(_) { break }
        done += 1
      }
    }
  }

  chip.restore_power()
  with Flash = edit chip {
    disk = ftl.mount(options)
    expect every sector in 0..160 { disk.read(sector) == [u8(sector)] }
  }

  chip
}

fn spread(chip: Chip) -> Int {
  (chip.erase_counts.max() else 0) - (chip.erase_counts.min() else 0)
}

const no_cut = 1_000_000

test "wear stays close to the gap, however few sectors are busy" {
  wear_gap = each(1, 4, 16)
  chip = worn_chip(Options { wear_gap }, each(1, 16, 60, 160), 12_000, (edit _) => no_cut)
  expect spread(chip) <= wear_gap + 4
}

test "wear stays close to the gap with nothing but groups" with Flash = Chip(geometry) {
  (wear_gap, size, busy) = (each(1, 4, 16), each(2, 3, 5, 8), each(8, 60, 160))
  var disk = ftl.mount(Options { wear_gap }), rng = random.new(5)
  for first in 0..160 by 8 {
    disk.write_group(List.filled_by(8, at => Entry { sector: first + at, data: [0] }))
  }

  for _ in 0..12_000 / size {
    sectors = draw_group(edit rng, size, busy)
    disk.write_group(sectors.map(sector => Entry { sector, data: [0] }))
  }

  expect disk.wear().most - disk.wear().least <= wear_gap + 4
  expect disk.wear().erase_counts == Flash.erase_counts
}

test "without leveling, a busy sector wears out a few blocks" {
  chip = worn_chip(Options { wear_gap: Int.max_value() }, 1, 12_000, (edit _) => no_cut)
  expect spread(chip) > 200
}

test "leveling copies little" {
  chip = worn_chip(Options {}, 1, 12_000, (edit _) => no_cut)
  expect chip.programs < 160 + 12_000 * 108 / 100
}

test "frequent cuts leave the wear even, and its estimate close" {
  var chip =
    worn_chip(Options { wear_gap: 4 }, each(1, 16, 160), 12_000, (edit rng) => rng.below(200))
  reported = with Flash = edit chip { ftl.mount().wear() }
  total = chip.erase_counts.sum()
  expect spread(chip) < total / geometry.blocks / 4
  expect (reported.erase_counts.sum() - total).abs() < total / 20
}

// The beats start at a block's pages and four more. A faster one leaves no time for leveling.
test "cuts at a steady beat don't wear out one block" {
  beat = each(12..20)
  chip = worn_chip(Options { wear_gap: 4 }, each(4, 16), 3000, (edit _) => beat)
  expect (chip.erase_counts.max() else 0) < 2 * chip.erase_counts.sum() / geometry.blocks
}

test "wear is leveled even if each startup makes only one write" with Flash = Chip(geometry) {
  var disk = ftl.mount()
  for sector in 0..160 { disk.write(sector, [0]) }
  for _ in 0..1500 {
    disk = ftl.mount()
    disk.write(0, [0])
  }

  expect disk.wear().most - disk.wear().least <= 20
}

test "the block that's open for reclamation is leveled too" with Flash = Chip(geometry) {
  var disk = ftl.mount(), rng = random.new(5)
  for sector in 0..160 { disk.write(sector, [0]) }
  while disk.activity.reclaim_copies < 20 { disk.write(rng.below(160), [0]) }
  for n in 0..16_000 { disk.write(n % 160, [0]) }
  expect disk.wear().most - disk.wear().least <= 20
}

// At this beat, most cuts come before a newly erased block has a tag.
test "cuts don't keep a lightly filled device's wear on a few blocks" {
  var chip = Chip(geometry), rng = random.new(5)
  for _ in 0..600 {
    chip.cut_power_after(2 * (geometry.pages_per_block + 1) + 1)
    with Flash = edit chip {
      var disk = ftl.mount()
      loop {
        disk.write(rng.below(8), [0]) catch PowerLost(_) { break }
      }
    }
  }

  chip.restore_power()
  reported = with Flash = edit chip { ftl.mount().wear() }
  mean = chip.erase_counts.sum() / geometry.blocks
  expect chip.erase_counts.all(count => mean / 2 < count < mean * 3 / 2)
  expect reported.most < mean * 3 / 2
}

// A count that rose by itself would keep its block out of use, and the others would take its share.
test "a block's count changes only when that block is erased" (seed: Int) {
  set_time_limit(120s)
  var rng = random.new(seed)
  shape = Geometry { blocks: 5 + rng.below(8), pages_per_block: 1 + rng.below(4), page_size: 1 }
  options = Options { wear_gap: 1 + rng.below(4) }
  var chip = Chip(shape, seed)
  var counts = List.filled(shape.blocks, 0)
  in_use = 1 + rng.below((shape.blocks - 4) * shape.pages_per_block)
  for _ in 0..60 {
    erases_before = chip.erase_counts
    chip.cut_power_after(rng.below(4 * shape.pages_per_block))
    with Flash = edit chip {
      var disk = ftl.mount(options)
      loop {
        disk.write(rng.below(in_use), [0]) catch PowerLost(_) { break }
      }
    }

    chip.restore_power()
    reported = with Flash = edit chip { ftl.mount(options).wear().erase_counts }
    expect every block, count in reported {
      count == counts[block] or chip.erase_counts[block] > erases_before[block]
    }

    counts = reported
  }
}

test "wear stays close to the gap if every save is got ready for" with Flash = Chip(geometry) {
  (wear_gap, size, busy) = (each(1, 4, 16), each(1, 3, 4), each(8, 160))
  var disk = ftl.mount(Options { wear_gap }), rng = random.new(5)
  for sector in 0..160 { disk.write(sector, [0]) }
  for _ in 0..8000 / size {
    disk.get_ready(size)
    disk.write_group(draw_group(edit rng, size, busy).map(sector => Entry { sector, data: [0] }))
  }

  expect disk.wear().most - disk.wear().least <= wear_gap + 4
  expect disk.wear().erase_counts == Flash.erase_counts
}

// Each startup ends with a block that has been erased for a save that never comes.
test "getting ready in vain leaves the wear even, and its counts exact"
    with Flash = Chip(geometry) {
  (in_use, saves) = (each(4, 160), each(0, 1, 2))
  options = Options { wear_gap: 4 }
  var disk = ftl.mount(options)
  for sector in 0..in_use { disk.write(sector, [0]) }
  for _ in 0..500 {
    disk = ftl.mount(options)
    disk.get_ready(4)
    for _ in 0..saves {
      for sector in 0..4 { disk.write(sector, [0]) }
      disk.get_ready(4)
    }
  }

  wear = ftl.mount().wear()
  expect wear.erase_counts == Flash.erase_counts and wear.most - wear.least <= 8
}

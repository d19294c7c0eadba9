// Getting ready for a last save, by example.

import ftl { Activity, Disk, Entry, Error, Options }
import random
import ftl/chip { Chip, Tear }
import ftl/flash { Flash, Geometry, PowerLost }
import ./helpers { Metered, Work, entry, group_for, texts }
import ./rig { draw_group }

// This has 32 sectors, and can get ready for 4.
const geometry = Geometry { blocks: 8, pages_per_block: 8, page_size: 8 }

expect "{Error.bad_sector_count(5, 4)}" == "a Disk can get ready for 0 to 4 sectors, and not 5"

test "a save that was got ready for needs power for just its programs" with Flash = Chip(geometry) {
  var disk = ftl.mount()
  disk.get_ready(3)
  Flash.cut_power_after(3)
  disk.write_group([entry(9, "ring 001"), entry(2, "bolt 001"), entry(0, "count 01")])
  expect disk.activity == Activity { writes: 3 }

  Flash.restore_power()
  expected: List<Text?> = ["ring 001", "bolt 001", "count 01", none]
  expect texts(ftl.mount(), [9, 2, 0, 1]) == expected
}

test "reads, refused calls and a smaller call take none of the room" with Flash = Chip(geometry) {
  var disk = ftl.mount()
  disk.get_ready(4)
  before = Flash.work()
  disk.write(1, "ring 001")
  expect disk.read(1) == "ring 001".bytes
  expect disk.write(32, "ring 001") fails Error.no_such_sector(32)
  expect disk.write_group(group_for([0, 1, 2, 3, 4, 5, 6, 0])) fails Error.repeated_sector(0)
  expect disk.get_ready(8) fails Error.bad_sector_count(8, 4)
  disk.get_ready(1)
  disk.write_group(group_for([2, 3]))
  disk.write(4, "ring 001")
  expect Flash.work_since(before) == Work { programs: 4 }
}

test "getting ready does nothing if there's room already" with Flash = Chip(geometry) {
  var disk = ftl.mount()
  for sector in 0..=3 { disk.write(sector, "ring 001") }
  with_room = Flash.work()
  disk.get_ready(4)
  expect Flash.work() == with_room

  disk.write(4, "ring 001")
  disk.get_ready(4)
  ready = Flash.work()
  disk.get_ready(4)
  expect Flash.work() == ready
  disk.write_group(group_for([5, 6, 7, 8]))
  expect Flash.work_since(ready) == Work { programs: 4 }
}

test "a number out of range is refused, unless the Disk is finished" with Flash = Chip(geometry) {
  var disk = ftl.mount()
  expect disk.get_ready(5) fails Error.bad_sector_count(5, 4)
  expect disk.get_ready(-1) fails Error.bad_sector_count(-1, 4)
  expect disk.get_ready(0) succeeds

  _ = ftl.mount()
  for sectors in [5, -1, 0, 4] { expect disk.get_ready(sectors) fails Error.mounted_again }
  expect Flash.work() == Work {}
}

test "the limit is half a block's pages, rounded down" {
  (pages_per_block, limit) = each((5, 2), (2, 1), (1, 0))
  with Flash = Chip(Geometry { ..geometry, pages_per_block }) {
    var disk = ftl.mount()
    expect disk.get_ready(limit) succeeds
    for sectors in [limit + 1, Int.max_value(), Int.min_value()] {
      expect disk.get_ready(sectors) fails Error.bad_sector_count(given, most)
        and (given, most) == (sectors, limit)
    }
  }
}

test "a stopped Disk fails for lost power, whatever the number" with Flash = Chip(geometry) {
  var disk = ftl.mount()
  Flash.cut_power_after(1)
  expect disk.write(0, "ring 001") fails PowerLost {}
  Flash.restore_power()
  if each(false, true) { _ = ftl.mount() }

  before = Flash.work()
  for sectors in [5, -1, 0, 4] { expect disk.get_ready(sectors) fails PowerLost {} }
  expect Flash.work() == before
}

test "2,000 saves on a full device take just their programs" with Flash = Chip(geometry) {
  var disk = ftl.mount(Options { wear_gap: 1 }), rng = random.new(1), writes = 32
  var expected = List<Text?>.filled(32, "ring 000")
  for sector in 0..32 { disk.write(sector, "ring 000") }
  for save in 0..2000 {
    sectors = draw_group(edit rng, 1 + rng.below(4), 32)
    entries = sectors.map(sector => entry(sector, "{sector.zero_pad(2)} {save.zero_pad(5)}"))
    disk.get_ready(entries.size)
    before = Flash.work()
    if save % 2 == 0 {
      for each_entry in entries { disk.write(each_entry.sector, each_entry.data) }
    } else {
      disk.write_group(entries)
    }

    expect Flash.work_since(before) == Work { programs: entries.size }
    for saved in entries { expected[saved.sector] = saved.data.utf8_lossy() }
    writes += entries.size
  }

  Activity { reclaim_copies, leveling_copies, .. } = disk.activity
  expect disk.activity.writes == writes and reclaim_copies > 0 and leveling_copies > 0
  expect Flash.programs == writes + reclaim_copies + leveling_copies

  all = List.filled_by(32, sector => sector)
  expect texts(disk, all) == expected and texts(ftl.mount(), all) == expected
}

test "a block that's started early gets one copy, or else a stub" with Flash = Chip(geometry) {
  var disk = ftl.mount()
  disk.get_ready(4)
  expect Flash.work() == Work { programs: 1, erases: 1 }

  disk.write_group(group_for([0, 1, 2, 3, 4]))
  disk.get_ready(4)
  expect Flash.work() == Work { programs: 7, erases: 2 }
  expect disk.activity == Activity { writes: 5, reclaim_copies: 1 }
  expect ftl.mount().wear().erase_counts == Flash.erase_counts
}

test "a cut anywhere in getting ready stops the Disk, and changes no sector" {
  (tear, options, seed) = (each(Tear.all), each(Options {}, Options { wear_gap: 1 }), each(1..4))
  var used = Chip(geometry), rng = random.new(seed)
  all = List.filled_by(32, sector => sector)
  expected = with Flash = edit used {
    var disk = ftl.mount()
    for sector in all { disk.write(sector, "first {sector.zero_pad(2)}") }
    for done in 0..200 { disk.write(rng.below(32), "ring {done.zero_pad(3)}") }
    texts(disk, all)
  }

  operations = with Flash = copy used {
    var disk = ftl.mount(options)
    disk.get_ready(4)
    Flash.work_since(used.work()).total()
  }

  expect operations >= 2
  for cut in 0..operations {
    with Flash = copy used {
      var disk = ftl.mount(options)
      Flash.cut_power_after(cut, tear)
      expect disk.get_ready(4) fails PowerLost {}
      Flash.restore_power()
      expect disk.read(0) fails PowerLost {}

      disk = ftl.mount(options)
      expect texts(disk, all) == expected
      disk.get_ready(4)
      ready = Flash.work()
      disk.write_group(group_for([0, 1, 2, 3]))
      expect Flash.work_since(ready) == Work { programs: 4 }
    }
  }
}

test "a cut in one of the call's reads stops the Disk too" with Flash = Chip(geometry) {
  var disk = ftl.mount()
  disk.write_group(group_for([0, 1, 2, 3, 4]))
  Flash.read.answer_next(PowerLost {})
  expect disk.get_ready(4) fails PowerLost {}
  expect disk.get_ready(0) fails PowerLost {}
  expect texts(ftl.mount(), [0, 1, 2, 3, 4]).all(text => text == "ring 001")
}

// Writing several sectors as one, by example.

import ftl { Activity, Disk, Entry, Error, Options, SectorLeftOut }
import ftl/chip { Chip, Tear }
import ftl/flash { Flash, Geometry, PowerLost }
import ./helpers { entry, group_for, texts }

// This has 16 sectors.
const geometry = Geometry { blocks: 8, pages_per_block: 4, page_size: 8 }

expect "{Error.too_many_entries(5, 4)}" == "a group may have 4 entries, and not 5"
expect "{Error.repeated_sector(1)}" == "the group names sector 1 more than once"

test "a group takes a program for each sector, and reads back" with Flash = Chip(geometry) {
  var disk = ftl.mount()
  disk.write_group([entry(9, "ring 001"), entry(2, "bolt 001"), entry(0, "count 01")])
  expect disk.activity == Activity { writes: 3 } and Flash.programs == 3

  expected: List<Text?> = ["ring 001", "bolt 001", "count 01", none]
  expect texts(disk, [9, 2, 0, 1]) == expected
  expect texts(ftl.mount(), [9, 2, 0, 1]) == expected
}

test "a faulty group is refused for its first fault, and does nothing" with Flash = Chip(geometry) {
  var disk = ftl.mount()
  groups: List<List<Entry>> = [
    group_for([0, 1, 2, 3, 99]),
    group_for([1, 16, 1]),
    group_for([1, 1, 16]),
    [entry(1, "ring 001"), entry(1, "ring 01")],
    [],
  ]

  expect disk.group_limit() == 4
  expect disk.write_group(groups[0]) fails Error.too_many_entries(5, 4)
  expect disk.write_group(groups[1]) fails Error.no_such_sector(16)
  expect disk.write_group(groups[2]) fails Error.repeated_sector(1)
  expect disk.write_group(groups[3]) fails Error.wrong_size(7, 8)
  expect disk.write_group(groups[4]) succeeds
  expect disk.write_group([entry(-1, "ring")]) fails Error.no_such_sector(-1)
  expect Flash.program never called and Flash.erase never called
  expect disk.read(1) is none and disk.activity == Activity {}

  _ = ftl.mount()
  for group in groups { expect disk.write_group(group) fails Error.mounted_again }
}

test "a refused group doesn't give up the block that's being filled" with Flash = Chip(geometry) {
  var disk = ftl.mount()
  disk.write(0, "ring 001")
  expect disk.write_group(group_for([1, 2, 3, 1])) fails Error.repeated_sector(1)
  disk.write_group(group_for([1, 2, 3]))
  expect Flash.erase.calls.size == 1
}

test "a cut in a group stops the Disk, even for an empty group" with Flash = Chip(geometry) {
  var disk = ftl.mount()
  Flash.cut_power_after(each(0..3))
  expect disk.write_group(group_for([1, 2])) fails PowerLost {}
  Flash.restore_power()
  if each(false, true) { _ = ftl.mount() }

  expect disk.write_group([]) fails PowerLost {}
  expect disk.write_group(group_for([0, 1, 2, 3, 99])) fails PowerLost {}
  expect disk.write(1, "ring 002") fails PowerLost {}
  expect disk.read(1) fails PowerLost {}
  expect disk.activity.writes == 0
}

const record = [3, 15, 0]
const old_record: List<Text?> = ["ring 001", none, "count 01"]
const new_record: List<Text?> = ["ring 002", "bolt 002", "count 02"]

// The group needs an erase and three programs, so a cut after this many misses it.
const group_operations = 4

// Writes the old record singly, and then the new one as a group. Returns whether that call did.
fn rewrite_record(edit chip: Chip, cut: Size, tear: Tear) -> Bool {
  var disk = with Flash = edit chip { ftl.mount() }, is_acknowledged = true
  with Flash = edit chip {
    disk.write(3, "ring 001")
    disk.write(0, "count 01")
  }

  chip.cut_power_after(cut, tear)
  group = [entry(3, "ring 002"), entry(15, "bolt 002"), entry(0, "count 02")]
  with Flash = edit chip {
    disk.write_group(group) catch PowerLost(_) { is_acknowledged = false }
  }

  chip.restore_power()
  is_acknowledged
}

test "an interrupted group is new only if all of it reached the flash, and otherwise old" {
  (cut, tear) = (each(0..=group_operations), each(Tear.all))
  var chip = Chip(geometry)
  is_acknowledged = rewrite_record(edit chip, cut, tear)
  expect is_acknowledged == (cut == group_operations)

  is_new = is_acknowledged or (cut == group_operations - 1 and tear == :everything)
  with Flash = edit chip {
    expect texts(ftl.mount(), record) == if is_new { new_record } else { old_record }
  }
}

test "replacing one sector of a group leaves the others as they came out" {
  var chip = Chip(geometry)
  _ = rewrite_record(edit chip, each(0..=group_operations), each(Tear.all))
  with Flash = edit chip {
    options = Options { wear_gap: 1 }
    var disk = ftl.mount(options)
    var expected = texts(disk, record)
    replaced = each(0..3)
    disk.write(record[replaced], "late 003")
    expected[replaced] = "late 003"
    for done in 1..=500 {
      disk.write(4 + done % 4, "busy {done.zero_pad(3)}")
      if done % 7 != 0 { continue }
      disk = ftl.mount(options)
      expect texts(disk, record) == expected
    }
  }
}

test "only a group that came out new can be left out by a larger reserve" {
  var chip = Chip(geometry)
  _ = rewrite_record(edit chip, each(0..=group_operations), each(Tear.all))
  with Flash = edit chip {
    larger = Options { reserve_blocks: 5 }
    if texts(ftl.mount(), record) == new_record {
      expect ftl.mount(larger) fails SectorLeftOut { sector: 15 }
    } else {
      expect ftl.mount(larger).read(3) == "ring 001".bytes
    }
  }
}

// Short stories on one small chip, each with its exact answers.

import ftl { Activity, Entry, Error, Options, SectorLeftOut }
import ftl/chip { Chip }
import ftl/flash { Flash, Geometry, PowerLost, Spare }
import ./helpers { entry }

// This has 32 sectors.
const geometry = Geometry { blocks: 8, pages_per_block: 8, page_size: 8 }

test "the amplification is 1 until there's a write, whatever was copied"
    with Flash = Chip(geometry) {
  var disk = ftl.mount()
  expect disk.activity.amplification() == 1.0

  disk.write_group(List.filled_by(5, sector => entry(sector, "ring 001")))
  disk.get_ready(4)
  expect disk.activity == Activity { writes: 5, reclaim_copies: 1 }
  expect disk.activity.amplification() == 1.2

  disk = ftl.mount()
  disk.get_ready(4)
  expect disk.activity == Activity { reclaim_copies: 1 }
  expect disk.activity.amplification() == 1.0

  disk.write(5, "ring 001")
  expect disk.activity.amplification() == 2.0
}

test "a chip of four blocks is all reserve" with Flash = Chip(Geometry { ..geometry, blocks: 4 }) {
  expect ftl.mount() fails Error.bad_reserve(4, 4)
  expect "{Error.bad_reserve(4, 4)}" == "the reserve must be at least 4 blocks and under 4, not 4"
}

test "a smaller reserve adds sectors, which a larger one then can't leave out"
    with Flash = Chip(geometry) {
  var disk = ftl.mount(Options { reserve_blocks: 6 })
  expect disk.sector_count == 16
  disk.write(15, "ring 001")
  expect disk.write(16, "ring 001") fails Error.no_such_sector(16)
  expect "{Error.no_such_sector(16)}" == "there's no sector 16"
  expect disk.write(0, "ring 01") fails Error.wrong_size(7, 8)
  expect "{Error.wrong_size(7, 8)}" == "a sector has 8 bytes, and not 7"

  disk = ftl.mount(Options { reserve_blocks: 4 })
  expect disk.sector_count == 32
  expect disk.read(15) == "ring 001".bytes and disk.read(31) is none

  disk.write(31, "ring 002")
  expect ftl.mount(Options { reserve_blocks: 6 }) fails SectorLeftOut { sector: 31 }
  expect "{SectorLeftOut { sector: 31 }}"
    == "the flash holds sector 31, which needs a smaller reserve"
  expect disk.read(31) == "ring 002".bytes
}

test "a read with the power off doesn't stop the Disk" with Flash = Chip(geometry) {
  var disk = ftl.mount()
  disk.write(0, "ring 001")
  Flash.cut_power_after(0)
  expect Flash.erase(7) fails PowerLost {}
  expect disk.read(0) fails PowerLost {}
  expect "{PowerLost {}}" == "the flash lost power"

  Flash.restore_power()
  expect disk.read(0) == "ring 001".bytes
  disk.write(0, "ring 002")
  expect disk.read(0) == "ring 002".bytes
}

// Reads this page with one bit of its tag flipped.
type FlippedTag { page: Size }

FlippedTag is Flash {
  forward geometry, program, erase, count_mount, mount_count

  fn read(self, page: Size, edit data: [u8]) -> Spare fails PowerLost {
    @as_read(page, Flash.read(page, edit data))
  }

  fn read_spare(self, page: Size) -> Spare fails PowerLost {
    @as_read(page, Flash.read_spare(page))
  }
}

fn FlippedTag.as_read(self, page: Size, take spare: Spare) -> Spare {
  if page == @page { spare[5] ^= 1 }
  spare
}

test "a damaged tag splits a group, or in its last page takes it back" with Flash = Chip(geometry) {
  (page, second) = each((2, "ring 002"), (3, "ring 001"))
  var disk = ftl.mount()
  for text in ["ring 001", "ring 002"] { disk.write_group([entry(0, text), entry(1, text)]) }
  with Flash = FlippedTag { page } {
    disk = ftl.mount()
    expect disk.read(0) == "ring 001".bytes and disk.read(1) == second.bytes
  }
}

// Every 8 writes use up a new block, so 56 leave just one.
fn write_in_turn(writes: Int) {
  var disk = ftl.mount()
  for done in 0..writes { disk.write(done % 16, "ring 001") }
}

test "the last new block passes for a lost count, so the oldest data moves"
    with Flash = Chip(geometry) {
  write_in_turn(56)
  var disk = ftl.mount()
  disk.write(20, "ring 002")
  expect disk.activity == Activity { writes: 1, leveling_copies: 8 }
  expect Flash.erase_counts == [1, 1, 1, 2, 1, 1, 1, 1]
  expect disk.wear().erase_counts == Flash.erase_counts
}

test "with two new blocks or none, no data moves" with Flash = Chip(geometry) {
  write_in_turn(each(48, 64))
  var disk = ftl.mount()
  disk.write(20, "ring 002")
  expect disk.activity == Activity { writes: 1 }
}

// The write takes an erase and a program, and its leveling an erase and eight programs.
test "a cut in the leveling after a write is left for the next call" with Flash = Chip(geometry) {
  cut = each(0..=11)
  write_in_turn(56)
  Flash.cut_power_after(cut, :nothing)
  var disk = ftl.mount()
  if cut < 2 {
    expect disk.write(20, "ring 002") fails PowerLost {}
  } else {
    expect disk.write(20, "ring 002") succeeds
  }

  if cut < 11 {
    expect disk.read(20) fails PowerLost {}
    Flash.restore_power()
    expect disk.read(20) fails PowerLost {}
  } else {
    expect disk.read(20) == "ring 002".bytes
  }

  found = ftl.mount().read(20)
  if cut < 2 { expect found is none } else { expect found == "ring 002".bytes }
}

// A mount finishes the device's earlier Disks.

import ftl { Error, Options, SectorLeftOut }
import ftl/chip { Chip }
import ftl/flash { Flash, Geometry, PowerLost, Spare }

// This has 16 sectors.
const geometry = Geometry { blocks: 8, pages_per_block: 4, page_size: 8 }

expect "{Error.mounted_again}" == "the device has been mounted again, so this Disk is finished"

test "an earlier Disk can't destroy a later one's write" with Flash = Chip(geometry) {
  var a = ftl.mount(), b = ftl.mount()
  b.write(1, "ring 011")
  expect a.write(2, "ring 022") fails Error.mounted_again
  expect b.read(1) == "ring 011".bytes
  expect Flash.program.calls.size == 1 and Flash.erase.calls.size == 1

  c = ftl.mount()
  expect c.read(1) == "ring 011".bytes and c.read(2) is none
}

test "a finished Disk refuses any request, and keeps its reports" with Flash = Chip(geometry) {
  var a = ftl.mount(), buffer = [u8(7); 8]
  a.write(0, "ring 001")
  wear = a.wear()
  var b = ftl.mount()
  b.write(0, "ring 002")
  b.write(0, "ring 003")

  sector = each(0, 5, 99)
  size = each(8, 3)
  expect a.read(sector) fails Error.mounted_again
  expect a.read_into(sector, edit buffer[..size]) fails Error.mounted_again
  expect a.write(sector, "ring 004"[..size]) fails Error.mounted_again
  expect buffer == [7; 8]
  expect Flash.program.calls.size == 3 and Flash.erase.calls.size == 2
  expect a.activity.writes == 1 and a.wear() == wear
  expect a.sector_count == 16 and a.sector_size() == 8
  expect ftl.mount().read(0) == "ring 003".bytes
}

test "a mount that's never used finishes every earlier Disk" with Flash = Chip(geometry) {
  var a = ftl.mount()
  a.write(0, "ring 001")
  b = ftl.mount()
  c = ftl.mount()
  expect a.read(0) fails Error.mounted_again
  expect b.read(0) fails Error.mounted_again
  expect c.read(0) == "ring 001".bytes
  expect Flash.program.calls.size == 1 and Flash.erase.calls.size == 1
}

// Loses power while this page's spare bytes are read, or with none, while any page's data is.
type CutInRead { page: Size? }

CutInRead is Flash {
  forward geometry, program, erase, count_mount, mount_count

  fn read(self, page: Size, edit data: [u8]) -> Spare fails PowerLost {
    if @page is none { fail PowerLost {} }
    Flash.read(page, edit data)
  }

  fn read_spare(self, page: Size) -> Spare fails PowerLost {
    if @page == page { fail PowerLost {} }
    Flash.read_spare(page)
  }
}

test "a mount that fails finishes no Disk" with Flash = Chip(geometry) {
  var a = ftl.mount()
  a.write(15, "ring 001")
  expect ftl.mount(Options { reserve_blocks: 3 }) fails Error.bad_reserve(3, 8)
  expect ftl.mount(Options { reserve_blocks: 5 }) fails SectorLeftOut { sector: 15 }
  with Flash = CutInRead { page: each(none, some(each(0..32))) } {
    expect ftl.mount() fails PowerLost {}
  }

  a.write(15, "ring 002")
  expect a.read(15) == "ring 002".bytes
  expect ftl.mount().read(15) == "ring 002".bytes
}

test "a Disk that a cut has stopped goes on failing with PowerLost" with Flash = Chip(geometry) {
  var a = ftl.mount(), buffer = [u8(0); 8]
  a.write(0, "ring 001")
  Flash.cut_power_after(0, :nothing)
  expect a.write(0, "ring 002") fails PowerLost {}
  Flash.restore_power()

  var b = ftl.mount()
  expect a.read(0) fails PowerLost {}
  expect a.read_into(0, edit buffer) fails PowerLost {}
  expect a.write(0, "ring 003") fails PowerLost {}
  expect b.read(0) == "ring 001".bytes
  expect b.write(0, "ring 004") succeeds
}

test "a mount of another device finishes no Disk" with Flash = Chip(geometry) {
  var a = ftl.mount()
  with Flash = Chip(geometry) {
    for _ in 0..2 { _ = ftl.mount() }
  }

  a.write(0, "ring 001")
  expect a.read(0) == "ring 001".bytes
}

test "a cut between calls neither revives a Disk nor finishes one" with Flash = Chip(geometry) {
  var a = ftl.mount(), b = ftl.mount()
  Flash.cut_power_after(0, :nothing)
  expect Flash.erase(7) fails PowerLost {}
  expect a.write(0, "ring 001") fails Error.mounted_again
  expect b.read(0) is none
  expect b.write(99, "ring 002") fails Error.no_such_sector(99)

  Flash.restore_power()
  expect a.write(0, "ring 001") fails Error.mounted_again
  expect b.write(0, "ring 002") succeeds
}

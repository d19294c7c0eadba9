import random
import ./chip { Chip, Tear }
import ./flash { Spare }

// This has 12 sectors.
const small = Geometry { blocks: 7, pages_per_block: 4, page_size: 4 }

fn Disk.text(self, sector: Int) -> Text? { @read(sector).map(data => data.utf8_lossy()) }

test "a sector holds its latest write, before and after a restart" with Flash = Chip(small) {
  var disk = mount()
  expect disk.text(3) is none
  disk.write(3, "rock")
  disk.write(11, "clay")
  disk.write(3, "sand")
  expect disk.text(3) == "sand" and disk.text(11) == "clay"

  disk = mount()
  expect disk.text(3) == "sand" and disk.text(11) == "clay" and disk.text(0) is none
  disk.write(3, "silt")
  expect mount().text(3) == "silt"
}

test "data that looks like blank flash is kept too" with Flash = Chip(small) {
  var disk = mount()
  disk.write(0, [0xff; 4])
  expect mount().read(0) == [0xff, 0xff, 0xff, 0xff]
}

test "a bad request is refused, and does no harm" with Flash = Chip(small) {
  var disk = mount(), short = [u8(0); 3]
  sector = each(-1, 12, Int.max_value())
  expect disk.write(sector, "rock") fails Error.no_such_sector(_)
  expect disk.read(sector) fails Error.no_such_sector(_)
  expect disk.write(0, "rocks") fails Error.wrong_size(5, 4)
  expect disk.read_into(0, edit short) fails Error.wrong_size(3, 4)
  expect Flash.program never called
  expect disk.write(0, "rock") succeeds
}

test "the reserve sets the number of sectors" with Flash = Chip(Geometry { ..small, blocks: 20 }) {
  expect mount().sector_count == 64
  expect mount(Options { reserve_blocks: 5 }).sector_count == 60
  expect mount(Options { reserve_blocks: 19 }).sector_count == 4
  expect mount(Options { reserve_blocks: each(3, 20) }) fails Error.bad_reserve(_, 20)
}

test "a larger reserve can't hide a sector" with Flash = Chip(small) {
  var disk = mount()
  disk.write(8, "rock")
  expect mount(Options { reserve_blocks: 5 }) fails SectorLeftOut { sector: 8 }
}

test "an interrupted write counts only if all of it reached the flash" (seed: Int) {
  tear = each(Tear.all)
  var device = Chip(small, seed)
  var disk = with Flash = edit device { mount() }
  device.cut_power_after(2, tear)
  with Flash = edit device {
    disk.write(0, "rock")
    expect disk.write(0, "sand") fails PowerLost {}
    expect mount() fails PowerLost {}
  }

  device.restore_power()
  with Flash = edit device {
    expect disk.read(0) fails PowerLost {}
    expect disk.write(1, "clay") fails PowerLost {}

    disk = mount()
    disk.write(1, "clay")
    expect mount().text(0) == if tear == :everything { "sand" } else { "rock" }
  }
}

test "damaged data is reported, and not passed off as an older write" with Flash = Chip(small) {
  Flash.program(0, "rock", tag_for(0, 0, "rock"))
  Flash.program(1, "sane", tag_for(0, 1, "sand"))
  Flash.program(2, "clay", tag_for(1, 2, "clay"))
  disk = mount()
  expect disk.read(0) fails Error.damaged(0)
  expect disk.text(1) == "clay"
}

test "damaged data is still reported after it has been copied" with Flash = Chip(small) {
  Flash.program(0, "sane", tag_for(0, 0, "sand"))
  Flash.program(1, "clay", tag_for(1, 1, "clay"))
  var disk = mount(), rng = random.new(1)
  for _ in 0..100 { disk.write(1 + rng.below(11), "rock") }
  expect disk.map.page_of(0) != 0
  expect disk.read(0) fails Error.damaged(0)
}

test "damaged data is still reported after a copy and a restart" with Flash = Chip(small) {
  Flash.program(0, "rock", tag_for(0, 0, "rock"))
  Flash.program(1, "sane", tag_for(0, 1, "sand"))
  Flash.program(2, "clay", tag_for(1, 2, "clay"))
  var rng = random.new(1)
  for _ in 0..100 {
    var disk = mount()
    expect disk.read(0) fails Error.damaged(0)
    disk.write(1 + rng.below(11), "silt")
  }
}

test "if copies took the last free block, startup goes back to the originals"
    with Flash = Chip(small) {
  for block in 0..6 {
    Flash.program(block * 4, "rock", tag_for(u32(block), u64(block), "rock"))
  }

  Flash.program(1, "clay", tag_for(6, 6, "clay"))
  Flash.program(2, "sand", tag_for(7, 7, "sand"))

  // The first copy's data has been spoiled by half an erase.
  Flash.program(24, "roco", tag_for(0, 8, "rock"))
  Flash.program(25, "clay", tag_for(6, 9, "clay"))
  var disk = mount()
  expect disk.text(0) == "rock" and disk.text(6) == "clay"
  disk.write(1, "silt")
  expect Flash.erase.calls[0].args.block == 6
}

// No cut leads here, but another writer could.
test "if every block holds an only copy, none is erased" with Flash = Chip(small) {
  for block in 0..6 {
    Flash.program(block * 4, "rock", tag_for(u32(block), u64(block), "rock"))
  }

  newest = each(0, 7)  // The newest block replaces a sector, or adds one.
  Flash.program(1, "clay", tag_for(6, 6, "clay"))
  Flash.program(24, "sand", tag_for(u32(newest), 7, "sand"))
  var disk = mount()
  for _ in 0..2 { expect disk.write(1, "silt") fails Error.no_free_block }
  entries = [Entry { sector: 1, data: "silt".bytes }, Entry { sector: 8, data: "silt".bytes }]
  expect disk.write_group(entries) fails Error.no_free_block
  expect disk.write_group([]) succeeds
  expect disk.get_ready(1) fails Error.no_free_block
  expect disk.get_ready(0) succeeds
  expect disk.text(8) is none
  expect disk.text(newest) == "sand" and disk.text(1) == "rock"
  expect Flash.erase never called
}

test "a sector's newest page wins, however long the sequence numbers" with Flash = Chip(small) {
  base = each(u64(0xffff_fffd), 0x1_ffff_fffe, 1 << 62)
  Flash.program(0, "clay", tag_for(0, base + 1, "clay"))
  Flash.program(4, "rock", tag_for(0, base + 3, "rock"))
  Flash.program(8, "sand", tag_for(0, base, "sand"))
  var disk = mount()
  expect disk.text(0) == "rock"
  disk.write(0, "silt")
  expect mount().text(0) == "silt"
}

test "the highest sector number isn't taken for a blank one" with Flash = Chip(small) {
  Flash.program(0, "rock", tag_for(0xffff_ffff, 0, "rock"))
  expect mount() fails SectorLeftOut { sector: 0xffff_ffff }
}

fn tag_for(sector: u32, sequence: u64, data: [u8], is_pending: Bool = false) -> Spare {
  Tag { sector, sequence, erases: 1, data_checksum: tag.checksum(data), is_pending }.encode()
}

type LastPage = whole | missing | torn_data | torn_tag

fn end_group(page: Size, sector: u32, sequence: u64, last: LastPage) {
  var spare = tag_for(sector, sequence, "clay")
  if last == :torn_tag { spare[3] = 0xff }
  if last != :missing {
    Flash.program(page, if last == :torn_data { "cloy" } else { "clay" }, spare)
  }
}

test "pending pages count only if their group's last page is whole" with Flash = Chip(small) {
  last = each(LastPage.all)
  Flash.program(0, "rock", tag_for(0, 0, "rock"))
  Flash.program(1, "sand", tag_for(0, 1, "sand", is_pending: true))

  // Half an erase may have taken this tag.
  Flash.program(2, "silt", each(tag_for(1, 2, "silt", is_pending: true), [0xff; 32]))
  end_group(3, 2, 3, last)
  Flash.program(4, "peat", tag_for(3, 4, "peat"))
  expect mount().text(0) == if last == :whole { "sand" } else { "rock" }
}

// The device is large enough for startup to have taken the newer page before it meets the group.
test "a group's last page decides even after its own sector has been replaced"
    with Flash = Chip(Geometry { ..small, blocks: 300 }) {
  last = each(LastPage.all)
  Flash.program(0, "peat", tag_for(1, 2, "peat"))
  Flash.program(1000, "sand", tag_for(0, 0, "sand", is_pending: true))
  end_group(1001, 1, 1, last)
  disk = mount()
  expect disk.text(1) == "peat" and (disk.text(0) is none) == (last != :whole)
}

test "damage just before an unfinished group is reported" with Flash = Chip(small) {
  Flash.program(0, "sane", tag_for(0, 0, "sand"))
  Flash.program(1, "silt", tag_for(1, 1, "silt", is_pending: true))
  end_group(2, 2, 2, each(LastPage.missing, :torn_data, :torn_tag))
  disk = mount()
  expect disk.read(0) fails Error.damaged(0)
  expect disk.text(1) is none
}

test "the blocks with the fewest live pages are the ones reclaimed" with Flash = Chip(small) {
  var disk = mount()
  for sector in 0..12 { disk.write(sector, "rock") }
  for sector in [0, 4, 5, 6, 8, 9, 8, 9] { disk.write(sector, "sand") }
  expect disk.activity.reclaim_copies == 0

  // The blocks now hold sectors 1 2 3, 7, 10 11, 0 4 5 6 and 8 9, and two are free.
  disk.write(0, "silt")
  expect disk.activity == Activity { writes: 21, reclaim_copies: 3 }
  expect Flash.program.calls[20].args.spare.load_le32(0) == 7
}

test "rewriting sectors in order copies nothing" with Flash = Chip(small) {
  var disk = mount()
  for n in 0..120 { disk.write(n % 12, "rock") }
  expect disk.activity == Activity { writes: 120 }
}

test "a full device agrees with a plain list, through rewrites and restarts" (seed: Int) {
  var rng = random.new(seed)
  geometry = Geometry { blocks: 5 + rng.below(5), pages_per_block: 1 + rng.below(5), page_size: 3 }
  with Flash = Chip(geometry) {
    var disk = mount()
    var model = List<List<u8>?>.filled(disk.sector_count, none)
    for _ in 0..200 {
      if rng.below(20) == 0 { disk = mount() }
      sector = rng.below(model.size)
      data = rng.bytes(3)
      disk.write(sector, data)
      model[sector] = data
      expect every at, expected in model { disk.read(at) == expected }
    }
  }
}

test "erase counts are exact through restarts that interrupt nothing" (seed: Int) {
  var device = Chip(small), rng = random.new(seed)
  for _ in 0..20 {
    (before, after) = with Flash = edit device {
      var disk = mount()
      for _ in 0..rng.below(12) { disk.write(rng.below(12), "rock") }
      (disk.wear(), mount().wear())
    }

    expect before.erase_counts == device.erase_counts and after == before
  }
}

test "the wear report sums up the erase counts" with Flash = Chip(small) {
  var disk = mount()
  for _ in 0..42 { disk.write(0, "rock") }
  expect "{disk.wear()}" == "1 to 2 erases a block, mean 1.6"
}

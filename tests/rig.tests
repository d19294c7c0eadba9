// Drives a disk through power cuts as a caller would, and checks the rules in NOTES.md against a
// plain list of what each sector should hold. The chip itself checks that no page is written twice.

import ftl { Disk, Entry, Options }
import random
import ftl/chip { Chip, Tear }
import ftl/flash { Flash, Geometry, PowerLost, Spare }
import ./helpers { Metered, Work }
import ./plain/plain_tag { Tag }

// The smallest reserve leaves the least room to recover in, and the smallest gap moves cold data
// most often.
pub const tight = Options { reserve_blocks: 4, wear_gap: 1 }

pub type Rig {
  pub chip: Chip,
  options: Options,
  pub readonly expected: List<List<u8>?>,
  writes: u32 = 0,

  // How many sectors to get ready for before each write or group.
  pub ready_for: Size? = none,
}

pub fn Rig.new(blocks: Int, pages_per_block: Int, options: Options, seed: Int = 0) -> Rig {
  var chip = Chip(Geometry { blocks, pages_per_block, page_size: 4 }, seed)
  sectors = with Flash = edit chip { ftl.mount(options).sector_count }
  Rig { chip, options, expected: List.filled(sectors, none) }
}

// Starts up, and writes these sectors until the power fails. Returns how many were acknowledged.
pub fn Rig.run_with_cut(edit self, sectors: [Int], operations: Size, tear: Tear?) -> Size {
  @chip.cut_power_after(operations, tear)
  @run(sectors)
}

pub fn Rig.run(edit self, sectors: [Int]) -> Size {
  @run_groups(sectors.map(sector => List.filled(1, sector)))
}

// Does the same with groups of sectors. A sector that's alone gets a single write.
pub fn Rig.run_groups(edit self, groups: [List<Int>]) -> Size {
  var done = 0, interrupted: List<List<u8>?>? = none
  var disk = with Flash = edit @chip { ftl.mount(@options) }
  with Flash = edit @chip {
    for sectors in groups {
      if @ready_for is some(count) {
        with Flash = EraseWatcher { before: @expected, after: @expected } {
          disk.get_ready(count) catch PowerLost(_) { interrupted = @expected }
        }
      }

      if interrupted is not none { break }
      var entries = List<Entry>(), after = copy @expected
      for sector in sectors {
        @writes += 1
        data = copy @writes.le_bytes()[..]  // No two writes have the same data.
        entries.push(Entry { sector, data })
        after[sector] = data
      }

      work = Flash.work()
      with Flash = EraseWatcher { before: @expected, after } {
        write(edit disk, entries) catch PowerLost(_) { interrupted = after }
      }

      if interrupted is not none { break }
      if @ready_for is some(count) and sectors.size <= count {
        expect Flash.work_since(work) == Work { programs: sectors.size }
      }

      @expected = after
      done += 1
    }
  }

  was_cut = not @chip.has_power()
  @chip.restore_power()
  with Flash = edit @chip {
    if was_cut {
      expect disk.write(0, "late") fails PowerLost {}
    } else {
      expect interrupted is none and contents(disk) == @expected
    }
  }

  found = with Flash = edit @chip { contents(ftl.mount(@options)) }
  if found == interrupted { @expected = found }
  expect found == @expected
  done
}

fn write(edit disk: Disk, entries: [Entry]) {
  if entries is [only] { disk.write(only.sector, only.data) } else { disk.write_group(entries) }
}

// Returns this many different sectors, in any order.
pub fn draw_group(edit rng: random.Rng, size: Int, sectors: Int) -> List<Int> {
  var group = List<Int>()
  while group.size < size { group.push_unique(rng.below(sectors)) }
  group
}

// The groups have any size up to `limit`, and favor the first sectors.
pub fn draw_groups(edit rng: random.Rng, count: Int, limit: Int, sectors: Int) -> List<List<Int>> {
  List.filled_by(count, _ => {
    size = 1 + rng.below(limit)
    draw_group(edit rng, size, size + rng.below(sectors - size + 1))
  })
}

pub fn Rig.expect_largest_groups_writable(edit self) {
  size = with Flash = edit @chip { Flash.geometry().pages_per_block }
  count = @expected.size / size
  groups = List.filled_by(count, group => List.filled_by(size, at => at * count + group))
  expect @run_groups(groups) == count
}

pub fn Rig.expect_every_sector_writable(edit self) {
  sectors = List.filled_by(@expected.size, sector => sector)
  expect @run(sectors) == sectors.size
}

fn contents(disk: Disk) -> List<List<u8>?> {
  List.filled_by(disk.sector_count, sector => disk.read(sector))
}

// Checks, before each erase, that without that block the sectors would all be as they were before
// the call, or all as they'll be after it.
type EraseWatcher { before: [List<u8>?], after: [List<u8>?] }

EraseWatcher is Flash {
  forward geometry, read, read_spare, program, count_mount, mount_count

  fn erase(self, block: Size) fails PowerLost {
    left = left_without(block, @before.size)
    expect are_same(left, @before) or are_same(left, @after)
    Flash.erase(block)
  }
}

fn are_same(stamps: [u32?], sectors: [List<u8>?]) -> Bool {
  stamps == sectors.map(data => data.map(bytes => bytes.load_le32(0)))
}

// Returns each sector's newest data outside the block. The same bytes in a page that's torn, that's
// another sector's, that has been superseded or whose group is unfinished are no copy, since
// startup would never use them.
fn left_without(block: Size, sectors: Size) -> List<u32?> {
  geometry = Flash.geometry()
  var left = List<u32?>.filled(sectors, none), sequences = List.filled(sectors, u64(0))
  var data = [u8(0); 4], finished_block: Int? = none
  for page in reverse 0..geometry.pages() {
    if geometry.block_of(page) == block { continue }
    found = plain_tag.decode(Flash.read(page, edit data)) else continue
    if plain_tag.checksum(data) != found.data_checksum { continue }
    if not found.is_pending { finished_block = geometry.block_of(page) }
    if finished_block != geometry.block_of(page) { continue }
    if found.sequence < sequences[found.sector] { continue }
    (left[found.sector], sequences[found.sector]) = (data.load_le32(0), found.sequence)
  }

  left
}

fn program_stamp(page: Size, stamp: u32, tag: Tag, is_tag_torn: Bool = false) {
  var spare = tag.encode()
  if is_tag_torn { spare[15] |= 0x80 }
  Flash.program(page, stamp.le_bytes(), spare)
}

fn tag_for(sector: u32, sequence: u64, stamp: u32) -> Tag {
  Tag { sector, sequence, erases: 1, data_checksum: plain_tag.checksum(stamp.le_bytes()) }
}

type Decoy = true_copy | torn_tag | wrong_checksum | other_sector | superseded | unfinished

test "the erase watcher counts only a copy that startup would use"
    with Flash = Chip(Geometry { blocks: 2, pages_per_block: 2, page_size: 4 }) {
  decoy = each(Decoy.all)
  program_stamp(0, 77, tag_for(0, 9, 77))
  program_stamp(2, 66, tag_for(0, 5, 66))
  match decoy {
    :true_copy => program_stamp(3, 77, tag_for(0, 10, 77))
    :torn_tag => program_stamp(3, 77, tag_for(0, 10, 77), is_tag_torn: true)
    :wrong_checksum => program_stamp(3, 77, tag_for(0, 10, 76))
    :other_sector => program_stamp(3, 77, tag_for(1, 10, 77))
    :superseded => program_stamp(3, 77, tag_for(0, 4, 77))
    :unfinished => program_stamp(3, 77, Tag { ..tag_for(0, 10, 77), is_pending: true })
  }

  expect left_without(1, 2)[0] == 77
  expect left_without(0, 2)[0] == if decoy == :true_copy { 77 } else { 66 }
}

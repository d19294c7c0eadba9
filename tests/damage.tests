import ftl { Entry, Error, Options }
import random
import ftl/chip { Chip }
import ftl/flash { Flash, Geometry, PowerLost, Spare }

// Leaves each page as if this bit of its data had flipped afterward.
type Decay { bit: Int }

Decay is Flash {
  forward geometry, read, read_spare, erase, count_mount, mount_count

  fn program(self, page: Size, data: [u8], spare: Spare) fails PowerLost {
    var decayed = copy data
    decayed[@bit / 8] ^= u8(1) << (@bit % 8)
    Flash.program(page, decayed, spare)
  }
}

type Reading = holds(u32) | damaged | unwritten

fn readings(options: Options) -> List<Reading> {
  disk = ftl.mount(options)
  List.filled_by(disk.sector_count, sector => {
    data = disk.read(sector) catch Error.damaged(_) { return Reading.damaged }
    if data is some(bytes) { :holds(bytes.load_le32(0)) } else { :unwritten }
  })
}

// Writes every sector twice, in order, and damages some of the second writes. It spares each
// block's last page, where damage can't be told from a torn write.
fn fill_with_damage(edit rng: random.Rng) -> List<Reading> {
  var disk = ftl.mount()
  per_block = disk.geometry.pages_per_block
  for sector in 0..disk.sector_count { disk.write(sector, u32(0).le_bytes()) }
  var expected = List.filled(disk.sector_count, Reading.holds(1))
  for sector in 0..disk.sector_count {
    if (sector + 1) % per_block != 0 and rng.chance(0.4) {
      with Flash = Decay { bit: rng.below(32) } { disk.write(sector, u32(1).le_bytes()) }
      expected[sector] = :damaged
    } else {
      disk.write(sector, u32(1).le_bytes())
    }
  }

  expected
}

test "a damaged sector says so until it's replaced, through any copies and cuts" (seed: Int) {
  set_time_limit(120s)
  var rng = random.new(seed), stamp = u32(1)
  geometry = Geometry { blocks: 5 + rng.below(5), pages_per_block: 2 + rng.below(5), page_size: 4 }
  options = Options { wear_gap: 1 + rng.below(3) }
  var chip = Chip(geometry, seed)
  var expected = with Flash = edit chip { fill_with_damage(edit rng) }
  for _ in 0..40 {
    var sector = 0
    chip.cut_power_after(rng.below(3 * geometry.pages_per_block))
    with Flash = edit chip {
      var disk = ftl.mount(options)
      loop {
        sector = rng.below(1 + rng.below(expected.size))
        stamp += 1
        disk.write(sector, stamp.le_bytes()) catch PowerLost(_) { break }
        expected[sector] = :holds(stamp)
      }
    }

    chip.restore_power()
    found = with Flash = edit chip { readings(options) }
    if found[sector] == :holds(stamp) { expected[sector] = :holds(stamp) }
    expect found == expected
  }
}

test "damage is still reported when its page is the copy that starts a block"
    with Flash = Chip(Geometry { blocks: 5, pages_per_block: 4, page_size: 4 }) {
  var disk = ftl.mount()
  with Flash = Decay { bit: 0 } { disk.write(0, "rock") }
  for sector in 1..3 { disk.write(sector, u32(1).le_bytes()) }
  disk.get_ready(2)
  expect disk.activity.reclaim_copies == 1
  expect readings(Options {}) == [:damaged, :holds(1), :holds(1), :unwritten]
}

// Lets the data of just this page decay.
type DecayIn { page: Size }

DecayIn is Flash {
  forward geometry, read, read_spare, erase, count_mount, mount_count

  fn program(self, page: Size, data: [u8], spare: Spare) fails PowerLost {
    if page != @page { return Flash.program(page, data, spare) }
    with Flash = Decay { bit: 0 } { Flash.program(page, data, spare) }
  }
}

test "damage in a group is reported, but in its block's last page it takes the whole group back"
    with Flash = Chip(Geometry { blocks: 5, pages_per_block: 4, page_size: 4 }) {
  (page, is_followed) = (each(0..3), each(false, true))
  var disk = ftl.mount()
  group = List.filled_by(3, sector => Entry { sector, data: [1, 0, 0, 0] })
  with Flash = DecayIn { page } { disk.write_group(group) }
  if is_followed { disk.write(3, "rock") }

  var expected = List.filled(3, Reading.holds(1))
  if page == 2 and not is_followed { expected.fill(:unwritten) } else { expected[page] = :damaged }
  expect readings(Options {})[..3] == expected
}

// Runs the package beside the plain version in plain/, and checks that the two give the same
// answers and leave the same bits on their chips.

import ftl { Activity, Entry, Options, SectorLeftOut, Wear }
import random
import ftl/chip { Chip }
import ftl/flash { Flash, Geometry, PowerLost, Spare, spare_size }
import ./plain/plain_chip { PlainChip }
import ./plain/plain_disk
import ./plain/plain_tag { Tag }
import ./rig { draw_group }

// What a caller sees from one startup to the next.
data Session {
  wear: List<Wear> = [],
  activity: Activity? = none,
  reads: List<List<u8>?> = [],
  failures: List<Text> = [],
}

// An entry that's alone gets a single write. The Disk may first get ready for some sectors.
data Write { entries: List<Entry>, ready_for: Int? }

fn tuned_session(options: Options, writes: [Write]) -> Session {
  var disk = ftl.mount(options) catch e { return Session { failures: ["{e}"] } }
  var seen = Session { wear: [disk.wear()] }
  for Write { entries, ready_for } in writes {
    if ready_for is some(count) {
      disk.get_ready(count) catch e { seen.failures.push("{e}") }
    }

    for entry in entries {
      { seen.reads.push(disk.read(entry.sector)) } catch e { seen.failures.push("{e}") }
    }

    if entries is [only] {
      disk.write(only.sector, only.data) catch e { seen.failures.push("{e}") }
    } else {
      disk.write_group(entries) catch e { seen.failures.push("{e}") }
    }
  }

  seen.wear.push(disk.wear())
  Session { ..seen, activity: disk.activity }
}

fn plain_session(options: Options, writes: [Write]) -> Session {
  var disk = plain_disk.mount(options) catch e { return Session { failures: ["{e}"] } }
  var seen = Session { wear: [disk.wear()] }
  for Write { entries, ready_for } in writes {
    if ready_for is some(count) {
      disk.get_ready(count) catch e { seen.failures.push("{e}") }
    }

    for entry in entries {
      { seen.reads.push(disk.read(entry.sector)) } catch e { seen.failures.push("{e}") }
    }

    if entries is [only] {
      disk.write(only.sector, only.data) catch e { seen.failures.push("{e}") }
    } else {
      disk.write_group(entries) catch e { seen.failures.push("{e}") }
    }
  }

  seen.wear.push(disk.wear())
  Session { ..seen, activity: disk.activity }
}

fn all_pages() -> List<(List<u8>, Spare)> {
  List.filled_by(Flash.geometry().pages(), page => {
    var data = List.filled(Flash.geometry().page_size, u8(0))
    spare = Flash.read(page, edit data)
    (data, spare)
  })
}

type Pair {
  geometry: Geometry,
  tuned: Chip,
  plain: PlainChip,
  rng: random.Rng,
  gets_ready: Bool = false,
}

fn Pair.new(geometry: Geometry, seed: Int) -> Pair {
  Pair {
    geometry,
    tuned: Chip(geometry, seed),
    plain: PlainChip(geometry, seed),
    rng: random.new(seed),
  }
}

// Starts both up, and writes these sectors with a cut after that many operations.
fn Pair.run(edit self, options: Options, sectors: [Int], operations: Size) {
  @run_groups(options, sectors.map(sector => List.filled(1, sector)), operations)
}

fn Pair.run_groups(edit self, options: Options, groups: [List<Int>], operations: Size) {
  writes = groups.map(sectors => Write {
    entries: sectors.map(sector => Entry { sector, data: @rng.bytes(@geometry.page_size) }),
    ready_for: if @gets_ready { @rng.below(@geometry.pages_per_block / 2 + 3) - 1 } else { none },
  })

  @tuned.cut_power_after(operations)
  @plain.cut_power_after(operations)
  tuned = with Flash = edit @tuned { tuned_session(options, writes) }
  plain = with Flash = edit @plain { plain_session(options, writes) }
  expect tuned == plain
  expect @tuned.erase_counts == @plain.erase_counts and @tuned.programs == @plain.programs
  @tuned.restore_power()
  @plain.restore_power()
}

fn Pair.expect_same_bits(edit self) {
  tuned = with Flash = edit @tuned { all_pages() }
  plain = with Flash = edit @plain { all_pages() }
  expect tuned == plain
}

// Fills the sectors in use, and then rewrites them unevenly through this many cuts.
fn Pair.storm(edit self, options: Options, in_use: Int, cuts: Int, longest_run: Int) {
  @run(options, List.filled_by(in_use, sector => sector), Size.largest())
  for _ in 0..cuts {
    sectors = List.filled_by(longest_run, _ => @rng.below(1 + @rng.below(1 + @rng.below(in_use))))
    @run(options, sectors, @rng.below(longest_run * 3 / 2))
  }

  @expect_same_bits()
}

test "small devices agree through a storm of cuts" (seed: Int) {
  set_time_limit(120s)
  var rng = random.new(seed)
  geometry = Geometry {
    blocks: 5 + rng.below(12),
    pages_per_block: 1 + rng.below(7),
    page_size: 1 + rng.below(9),
  }

  sectors = (geometry.blocks - 4) * geometry.pages_per_block
  in_use = if rng.chance(0.5) { sectors } else { 1 + rng.below(sectors) }
  options = Options { reserve_blocks: 4, wear_gap: 1 + rng.below(4) }
  var pair = Pair(geometry, seed)
  pair.storm(options, in_use, 20, 2 + rng.below(40))
}

test "they agree on groups, some of which are faulty" (seed: Int) {
  set_time_limit(120s)
  var rng = random.new(seed)
  limit = 1 + rng.below(7)
  geometry = Geometry { blocks: 5 + rng.below(12), pages_per_block: limit, page_size: 2 }
  sectors = (geometry.blocks - 4) * limit
  options = Options { reserve_blocks: 4, wear_gap: 1 + rng.below(4) }
  var pair = Pair(geometry, seed)
  for _ in 0..20 {
    groups = List.filled_by(30, _ => {
      List.filled_by(rng.below(limit + 2), _ => rng.below(1 + rng.below(sectors + 1)))
    })

    pair.run_groups(options, groups, rng.below(60))
  }

  pair.expect_same_bits()
}

test "they agree on getting ready, for numbers in and out of range" (seed: Int) {
  set_time_limit(120s)
  var rng = random.new(seed)
  limit = 1 + rng.below(9)
  geometry = Geometry { blocks: 5 + rng.below(8), pages_per_block: limit, page_size: 2 }
  sectors = (geometry.blocks - 4) * limit
  options = Options { reserve_blocks: 4, wear_gap: 1 + rng.below(4) }
  var pair = Pair { ..Pair(geometry, seed), gets_ready: true }
  for _ in 0..20 {
    groups = List.filled_by(rng.below(30), _ => draw_group(edit rng, rng.below(limit + 1), sectors))
    pair.run_groups(options, groups, rng.below(100))
  }

  pair.expect_same_bits()
}

// Startup takes these in several batches, so it can skip the data of groups that have been outbid.
test "they agree on groups on larger devices" {
  set_time_limit(120s)
  (limit, in_use) = (each(3, 16), each(20, 120, 1200))
  var rng = random.new(1)
  var pair = Pair(Geometry { blocks: 1536 / limit, pages_per_block: limit, page_size: 2 }, 1)
  for _ in 0..200 {
    groups = List.filled_by(40, _ => draw_group(edit rng, 1 + rng.below(limit), in_use))
    pair.run_groups(Options { wear_gap: 2 }, groups, rng.below(60))
  }

  pair.expect_same_bits()
}

test "larger devices agree, both full and a tenth full" {
  set_time_limit(120s)
  geometry = each(
    Geometry { blocks: 20, pages_per_block: 64, page_size: 128 },
    Geometry { blocks: 300, pages_per_block: 4, page_size: 256 },
    Geometry { blocks: 7, pages_per_block: 301, page_size: 71 },
    Geometry { blocks: 555, pages_per_block: 1, page_size: 5 },
  )

  sectors = (geometry.blocks - max(geometry.blocks / 5, 4)) * geometry.pages_per_block
  var pair = Pair(geometry, 1)
  pair.storm(Options { wear_gap: 2 }, sectors / each(1, 10), 15, 500)
}

// Programs a page as another writer, or decay, might have left it. Its sequence number and its data
// may well be those of another page.
fn Pair.scribble(edit self, page: Size, sectors: Int, sequences: [u64], pending_share: F64) {
  var data = List.filled(@geometry.page_size, u8(@rng.below(2)))
  var spare = Tag {
    sector: u32(if @rng.below(200) == 0 { sectors } else { @rng.below(sectors) }),
    sequence: sequences[@rng.below(sequences.size)] + u64(@rng.below(6)),
    erases: u32(@rng.below(4)),
    data_checksum: plain_tag.checksum(data),
    is_damaged: @rng.below(8) == 0,
    is_pending: @rng.chance(pending_share),
  }.encode()

  match @rng.below(12) {
    0 => data[0] ^= 2
    1 => spare[@rng.below(spare_size)] ^= u8(1) << @rng.below(8)
    2 => spare = [0xff; spare_size]
    else => {}
  }

  with Flash = edit @tuned { Flash.program(page, data, spare) }
  with Flash = edit @plain { Flash.program(page, data, spare) }
}

test "they agree on flash that no series of cuts could leave" (seed: Int) {
  set_time_limit(120s)
  var rng = random.new(seed)
  geometry = Geometry { blocks: 5 + rng.below(8), pages_per_block: 1 + rng.below(6), page_size: 2 }
  sectors = (geometry.blocks - 4) * geometry.pages_per_block
  sequences = List.filled_by(1 + rng.below(3), _ => rng.next() >> (1 + rng.below(63)))
  pending_share = each(0.0, 0.4)
  var pair = Pair(geometry, seed)
  for block in 0..geometry.blocks {
    for page in 0..min(rng.below(3 * geometry.pages_per_block), geometry.pages_per_block) {
      pair.scribble(geometry.first_page(block) + page, sectors, [0] + sequences, pending_share)
    }
  }

  for _ in 0..4 {
    writes = List.filled_by(20, _ => rng.below(sectors))
    pair.run(Options { reserve_blocks: 4, wear_gap: 1 }, writes, rng.below(60))
  }

  pair.expect_same_bits()
}

// Startup ranks pages in another way once it has met a sequence number of more than 32 bits.
test "they agree while the sequence numbers outgrow 32 bits" {
  set_time_limit(120s)
  geometry = Geometry { blocks: 60, pages_per_block: 8, page_size: 2 }
  var pair = Pair(geometry, 1)
  spare = Tag {
    sector: 0,
    sequence: (1 << 32) - 1000,
    erases: 1,
    data_checksum: plain_tag.checksum("ab"),
  }.encode()

  with Flash = edit pair.tuned { Flash.program(0, "ab", spare) }
  with Flash = edit pair.plain { Flash.program(0, "ab", spare) }
  pair.storm(Options {}, 384, 40, 100)
}

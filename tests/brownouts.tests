// Cuts in single writes.

import random
import ftl/chip { Tear }
import ./rig { Rig, tight }

// Fills the device, and then rewrites it unevenly.
fn workload(sectors: Size, rewrites: Size) -> List<Int> {
  var rng = random.new(7)
  List.filled_by(sectors, sector => sector)
    + List.filled_by(rewrites, _ => rng.below(1 + rng.below(sectors)))
}

test "the power can fail in any operation, and leave any tear" {
  set_time_limit(120s)
  tear = each(Tear.all)
  for cut in 0..Int.max_value() {
    var rig = Rig(8, 4, tight, cut)
    sectors = workload(rig.expected.size, 60)
    if rig.run_with_cut(sectors, cut, tear) == sectors.size {
      expect cut > 130  // So there was reclamation to interrupt.
      break
    }

    rig.expect_every_sector_writable()
  }
}

test "the power can fail again anywhere in the first write after a cut" {
  set_time_limit(120s)
  first_tear = each(Tear.nothing, :everything, :spare_only)
  second_tear = each(Tear.all)
  for first_cut in 0..Int.max_value() {
    var once = Rig(9, 4, tight, first_cut)
    sectors = workload(once.expected.size, 30)
    if once.run_with_cut(sectors, first_cut, first_tear) == sectors.size { break }

    for second_cut in 0..Int.max_value() {
      var twice = copy once
      if twice.run_with_cut([0], second_cut, second_tear) == 1 { break }
      twice.expect_every_sector_writable()
    }
  }
}

// Each cut that comes before a block is freed uses up a free block. After two there are none, so
// startup has to undo the last copies, and the third cut tears the erase that follows.
test "the power can fail again and again before any block is freed" (seed: Int) {
  set_time_limit(120s)
  var full = Rig(12, 12, tight, seed)
  _ = full.run(workload(full.expected.size, 100))
  for first_cut in 3..12 {
    for tear in Tear.all {
      var rig = copy full
      for cut in [first_cut, 2, 0, 2, 1, 0] { _ = rig.run_with_cut([0], cut, tear) }
      expect rig.run([0]) == 1
    }
  }
}

test "writes get through if the power holds for a block's pages and four more operations" (
  seed: Int,
) {
  set_time_limit(120s)
  var rng = random.new(seed)
  pages_per_block = 1 + rng.below(8)
  var rig = Rig(5 + rng.below(5), pages_per_block, tight, seed)
  rig.expect_every_sector_writable()
  var done = 0
  for start in 0..60 {
    sectors = List.filled_by(20, _ => rng.below(1 + rng.below(rig.expected.size)))
    acknowledged = rig.run_with_cut(sectors, pages_per_block + 4, none)
    if start >= 40 { done += acknowledged }
  }

  expect done > 0
}

test "a storm of cuts loses nothing, and leaves the device usable" (seed: Int) {
  set_time_limit(120s)
  var rng = random.new(seed)
  var rig = Rig(5 + rng.below(8), 1 + rng.below(12), tight, seed)
  rig.expect_every_sector_writable()
  longest_run = 1 + rng.below(30)
  for _ in 0..60 {
    sectors = List.filled_by(longest_run, _ => rng.below(1 + rng.below(rig.expected.size)))
    _ = rig.run_with_cut(sectors, rng.below(longest_run), none)
  }

  rig.expect_every_sector_writable()
}

import ftl { Options }
import random
import ftl/chip { Tear }
import ./rig { Rig, draw_group }

// The smallest reserve leaves the least room to recover in, and the smallest gap moves cold data
// most often.
const tight = Options { reserve_blocks: 4, wear_gap: 1 }

// The groups have any size up to `limit`, and favor the first sectors.
fn workload(edit rng: random.Rng, count: Int, limit: Int, sectors: Int) -> List<List<Int>> {
  List.filled_by(count, _ => {
    size = 1 + rng.below(limit)
    draw_group(edit rng, size, size + rng.below(sectors - size + 1))
  })
}

test "the power can fail in any operation of a series of groups, and leave any tear" {
  set_time_limit(120s)
  tear = each(Tear.all)
  var rng = random.new(7)
  groups = workload(edit rng, 40, 4, 16)
  for cut in 0..Int.max_value() {
    var rig = Rig(8, 4, tight, cut)
    rig.chip.cut_power_after(cut, tear)
    if rig.run_groups(groups) == groups.size {
      // So there were copies to interrupt.
      expect rig.chip.programs > groups.sum(group => group.size) + 20
      break
    }

    rig.expect_largest_groups_writable()
  }
}

test "2,000 of the largest groups on a full device are each wholly old or wholly new" {
  set_time_limit(120s)
  var rig = Rig(8, 4, Options {}), rng = random.new(1), tried = 0
  rig.expect_every_sector_writable()
  groups = List.filled_by(2000, _ => draw_group(edit rng, 4, 16))
  while tried < groups.size {
    rig.chip.cut_power_after(rng.below(13))
    tried += rig.run_groups(groups[tried..]) + 1
  }

  rig.expect_largest_groups_writable()
}

test "a storm of cuts splits no group, and leaves room for the largest" (seed: Int) {
  set_time_limit(120s)
  var rng = random.new(seed)
  limit = 1 + rng.below(8)
  var rig = Rig(5 + rng.below(6), limit, tight, seed)
  if rng.chance(0.7) { rig.expect_largest_groups_writable() }
  longest_run = 1 + rng.below(30)
  for _ in 0..60 {
    rig.chip.cut_power_after(rng.below(longest_run))
    _ = rig.run_groups(workload(edit rng, longest_run, limit, rig.expected.size))
  }

  rig.expect_largest_groups_writable()
}

test "groups get through if the power holds for their programs on top of what a write needs" (
  seed: Int,
) {
  set_time_limit(120s)
  var rng = random.new(seed), done = 0
  pages_per_block = 1 + rng.below(8)
  size = 1 + rng.below(pages_per_block)
  var rig = Rig(5 + rng.below(5), pages_per_block, tight, seed)
  rig.expect_every_sector_writable()
  for start in 0..60 {
    groups = List.filled_by(20, _ => draw_group(edit rng, size, rig.expected.size))
    rig.chip.cut_power_after(pages_per_block + 4 + size)
    acknowledged = rig.run_groups(groups)
    if start >= 40 { done += acknowledged }
  }

  expect done > 0
}

test "the power can fail in any operation of a series of saves that are got ready for" {
  set_time_limit(120s)
  tear = each(Tear.all)
  var rng = random.new(7)
  groups = workload(edit rng, 40, 2, 16)
  for cut in 0..Int.max_value() {
    var rig = Rig(8, 4, tight, cut)
    rig.expect_every_sector_writable()
    rig.ready_for = 2
    rig.chip.cut_power_after(cut, tear)
    if rig.run_groups(groups) == groups.size { break }
    rig.expect_largest_groups_writable()
  }
}

// Some of the groups go past the number.
test "a storm of cuts while getting ready changes no sector, and leaves room" (seed: Int) {
  set_time_limit(120s)
  var rng = random.new(seed)
  limit = 2 + rng.below(7)
  var rig = Rig(5 + rng.below(6), limit, tight, seed)
  if rng.chance(0.7) { rig.expect_largest_groups_writable() }
  longest_run = 1 + rng.below(30)
  for _ in 0..30 {
    rig.ready_for = rng.below(limit / 2 + 1)
    rig.chip.cut_power_after(rng.below(longest_run))
    _ = rig.run_groups(workload(edit rng, longest_run, limit / 2 + 1, rig.expected.size))
  }

  rig.ready_for = limit / 2
  rig.expect_every_sector_writable()
  rig.expect_largest_groups_writable()
}

// The leveling that would follow a group has to finish before it.
test "getting ready gets through if the power holds for another block's pages" (seed: Int) {
  set_time_limit(120s)
  var rng = random.new(seed), in_vain = 0
  pages_per_block = 2 + rng.below(7)
  size = 1 + rng.below(pages_per_block / 2)
  var rig = Rig(5 + rng.below(5), pages_per_block, tight, seed)
  rig.expect_every_sector_writable()
  rig.ready_for = size
  for _ in 0..60 {
    groups = List.filled_by(20, _ => draw_group(edit rng, size, rig.expected.size))
    rig.chip.cut_power_after(2 * pages_per_block + 4 + size)
    in_vain = if rig.run_groups(groups) > 0 { 0 } else { in_vain + 1 }
    expect in_vain < 20
  }
}

// Cuts in groups.

import ftl { Options }
import random
import ftl/chip { Tear }
import ./rig { Rig, draw_group, draw_groups, tight }

test "the power can fail in any operation of a series of groups, and leave any tear" {
  set_time_limit(120s)
  tear = each(Tear.all)
  var rng = random.new(7)
  groups = draw_groups(edit rng, 40, 4, 16)
  for cut in 0..Int.max_value() {
    var rig = Rig(8, 4, tight, cut)
    rig.chip.cut_power_after(cut, tear)
    if rig.run_groups(groups) == groups.size {
      // So there were copies to interrupt.
      expect rig.chip.programs > groups.sum(group => group.size) + 20
      break
    }

    rig.expect_largest_groups_writable()
  }
}

test "2,000 of the largest groups on a full device are each wholly old or wholly new" {
  set_time_limit(120s)
  var rig = Rig(8, 4, Options {}), rng = random.new(1), tried = 0
  rig.expect_every_sector_writable()
  groups = List.filled_by(2000, _ => draw_group(edit rng, 4, 16))
  while tried < groups.size {
    rig.chip.cut_power_after(rng.below(13))
    tried += rig.run_groups(groups[tried..]) + 1
  }

  rig.expect_largest_groups_writable()
}

test "a storm of cuts splits no group, and leaves room for the largest" (seed: Int) {
  set_time_limit(120s)
  var rng = random.new(seed)
  limit = 1 + rng.below(8)
  var rig = Rig(5 + rng.below(6), limit, tight, seed)
  if rng.chance(0.7) { rig.expect_largest_groups_writable() }
  longest_run = 1 + rng.below(30)
  for _ in 0..60 {
    rig.chip.cut_power_after(rng.below(longest_run))
    _ = rig.run_groups(draw_groups(edit rng, longest_run, limit, rig.expected.size))
  }

  rig.expect_largest_groups_writable()
}

test "groups get through if the power holds for their programs on top of what a write needs" (
  seed: Int,
) {
  set_time_limit(120s)
  var rng = random.new(seed), done = 0
  pages_per_block = 1 + rng.below(8)
  size = 1 + rng.below(pages_per_block)
  var rig = Rig(5 + rng.below(5), pages_per_block, tight, seed)
  rig.expect_every_sector_writable()
  for start in 0..60 {
    groups = List.filled_by(20, _ => draw_group(edit rng, size, rig.expected.size))
    rig.chip.cut_power_after(pages_per_block + 4 + size)
    acknowledged = rig.run_groups(groups)
    if start >= 40 { done += acknowledged }
  }

  expect done > 0
}

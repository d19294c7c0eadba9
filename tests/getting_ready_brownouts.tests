// Cuts while getting ready, and in the saves that follow.

import random
import ftl/chip { Tear }
import ./rig { Rig, draw_group, draw_groups, tight }

test "the power can fail in any operation of a series of saves that are got ready for" {
  set_time_limit(120s)
  tear = each(Tear.all)
  var rng = random.new(7)
  groups = draw_groups(edit rng, 40, 2, 16)
  for cut in 0..Int.max_value() {
    var rig = Rig(8, 4, tight, cut)
    rig.expect_every_sector_writable()
    rig.ready_for = 2
    rig.chip.cut_power_after(cut, tear)
    if rig.run_groups(groups) == groups.size { break }
    rig.expect_largest_groups_writable()
  }
}

// Some of the groups go past the number.
test "a storm of cuts while getting ready changes no sector, and leaves room" (seed: Int) {
  set_time_limit(120s)
  var rng = random.new(seed)
  limit = 2 + rng.below(7)
  var rig = Rig(5 + rng.below(6), limit, tight, seed)
  if rng.chance(0.7) { rig.expect_largest_groups_writable() }
  longest_run = 1 + rng.below(30)
  for _ in 0..30 {
    rig.ready_for = rng.below(limit / 2 + 1)
    rig.chip.cut_power_after(rng.below(longest_run))
    _ = rig.run_groups(draw_groups(edit rng, longest_run, limit / 2 + 1, rig.expected.size))
  }

  rig.ready_for = limit / 2
  rig.expect_every_sector_writable()
  rig.expect_largest_groups_writable()
}

// The leveling that would follow a group has to finish before it.
test "getting ready gets through if the power holds for another block's pages" (seed: Int) {
  set_time_limit(120s)
  var rng = random.new(seed), in_vain = 0
  pages_per_block = 2 + rng.below(7)
  size = 1 + rng.below(pages_per_block / 2)
  var rig = Rig(5 + rng.below(5), pages_per_block, tight, seed)
  rig.expect_every_sector_writable()
  rig.ready_for = size
  for _ in 0..60 {
    groups = List.filled_by(20, _ => draw_group(edit rng, size, rig.expected.size))
    rig.chip.cut_power_after(2 * pages_per_block + 4 + size)
    in_vain = if rig.run_groups(groups) > 0 { 0 } else { in_vain + 1 }
    expect in_vain < 20
  }
}

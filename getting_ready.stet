// Doing the slow work of the next few writes ahead of time.
//
// A write only erases or copies when it starts a block. So a Disk is ready for as many sectors as
// the block that it's filling has pages left, and there's nothing else to keep track of.

part of ftl

// Once this returns, that many sectors written next, singly or in groups, take one program each and
// nothing else. The number may be up to half a block's pages. If there's room already, this does
// nothing. It changes no sector, but a cut stops this Disk as it does in `write`.
pub fn Disk.get_ready(edit self, sectors: Int) fails Error | PowerLost uses Flash {
  @check_working()
  limit = @geometry.pages_per_block / 2
  if not 0 <= sectors <= limit { fail Error.bad_sector_count(sectors, limit) }
  if @fresh_pages_left() < sectors { @start_block_early() }
}

// The writes won't start a block, so their leveling has to be done here too.
fn Disk.start_block_early(edit self) {
  @close(:fresh)
  @make_room()
  @open_block(:fresh)
  @level_wear()
}

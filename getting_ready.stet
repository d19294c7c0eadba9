// Doing the slow work of the next few writes ahead of time.
//
// A write only erases or copies when it starts a block. So a Disk is ready for as many sectors as
// the block that it's filling has pages left, and there's nothing else to keep track of.

part of ftl

// Once this returns, that many sectors written next, singly or in groups, take one program each and
// nothing else. The number may be up to half a block's pages. If there's room already, this does
// nothing. It changes no sector, but a cut stops this Disk as it does in `write`.
pub fn Disk.get_ready(edit self, sectors: Int) fails Error | PowerLost uses Flash {
  @check_working()
  limit = @geometry.pages_per_block / 2
  if not 0 <= sectors <= limit { fail Error.bad_sector_count(sectors, limit) }
  if @fresh_pages_left() < sectors { @start_block_early() }
}

// The writes won't start a block, so their leveling has to be done here too.
fn Disk.start_block_early(edit self) {
  @close(:fresh)
  @make_room()
  @open_block(:fresh)
  @save_erase_count()
  @level_wear()
}

// Only a tag keeps a block's erase count, and the power may fail before anything is written. If the
// count were lost each time, the same few blocks would take all the wear. So the new block starts
// with a copy of a page that's soon to be reclaimed anyway, unless the device has none.
fn Disk.save_erase_count(edit self) {
  victim = @emptiest_block() else return
  var scratch = List.filled(@sector_size(), u8(0))
  for page in @geometry.first_page(victim)..@geometry.first_page(victim + 1) {
    if @copy_if_live(page, :fresh, edit scratch) {
      @activity.reclaim_copies += 1
      return
    }
  }
}

// Doing the slow work of the next few writes ahead of time.
//
// A write only erases or copies when it starts a block. So a Disk is ready for as many sectors as
// the block that it's filling has pages left, and there's nothing else to keep track of.

part of ftl

// Once this returns, that many sectors written next, singly or in groups, take one program each and
// nothing else. The number may be up to half a block's pages. If there's room already, this does
// nothing. It changes no sector, but a cut stops this Disk as it does in `write`.
pub fn Disk.get_ready(edit self, sectors: Int) fails Error | PowerLost uses Flash {
  claim never uses Flash.erase except [Disk.open_block]
  claim never uses Flash.program except [Device.program]
  claim never uses Flash.count_mount
  claim never uses Device.new

  // Only the latest Disk changes the flash.
  claim (old self).is_latest()
    or (fails and Flash.program never called and Flash.erase never called)
  claim if (old self).is_finished() { fails Error.mounted_again }

  // `write` and `write_group` claim that sectors which fit in this room take just their programs.
  claim if succeeds {
    @fresh_pages_left() >= sectors and not @device.is_interrupted
  }

  // No sector changes, wherever the power fails.
  claim if not old @device.is_interrupted { @still_holds(old @contents) }

  // A refused call does nothing, and nor does one that has its room already.
  claim never uses Flash.program except [Disk.start_block]
  claim never uses Flash.erase except [Disk.start_block]
  claim if not (old self).accepts_count(sectors) or (old self).fresh_pages_left() >= sectors {
    succeeds == (old self).accepts_count(sectors)
      and identical(self, old self)
      and Disk.start_block never called
  }

  @check_working()
  limit = @geometry.pages_per_block / 2
  if not 0 <= sectors <= limit { fail Error.bad_sector_count(sectors, limit) }
  if @fresh_pages_left() < sectors { @start_block(:getting_ready) }
}

spec fn Disk.accepts_count(self, sectors: Int) -> Bool {
  not @device.is_interrupted
    and not @is_finished()
    and 0 <= 2 * sectors <= @geometry.pages_per_block
}

// Only a tag keeps a block's erase count, and the power may fail before anything is written. So a
// block that's started early gets a first page at once.
fn Disk.start_with_filler(edit self) {
  proved require not @device.is_interrupted, @open[Int(Stream.fresh)] is none
  proved require free_blocks(@map, @open) >= free_goal, @geometry.pages_per_block >= 2
  claim @still_holds(old @contents)
  claim fails or @has_just_started_block()

  @start_with_copy()
  if @open[Int(Stream.fresh)] is none { @start_with_stub() }
}

// Only the block's first page has been used, and leveling still has the free blocks that it needs.
spec fn Disk.has_just_started_block(self) -> Bool {
  @fresh_pages_left() == @geometry.pages_per_block - 1 and free_blocks(@map, @open) >= free_goal - 1
}

// Copies a page that's soon to be reclaimed anyway, if there's one. It's read before the block is
// erased, so that a cut in the read loses no count.
fn Disk.start_with_copy(edit self) {
  proved require not @device.is_interrupted, @open[Int(Stream.fresh)] is none
  proved require free_blocks(@map, @open) >= free_goal
  claim @still_holds(old @contents)
  claim fails or identical(self, old self) or @has_just_started_block()

  victim = @emptiest_block() else return
  var scratch = List.filled(@sector_size(), u8(0))
  for page in @geometry.first_page(victim)..@geometry.first_page(victim + 1) {
    invariant identical(self, old self)

    if @copy_if_live(page, :fresh, edit scratch) {
      @activity.reclaim_copies += 1
      return
    }
  }
}

fn Disk.start_with_stub(edit self) {
  proved require not @device.is_interrupted, @open[Int(Stream.fresh)] is none
  proved require free_blocks(@map, @open) >= free_goal, @geometry.pages_per_block >= 2
  claim @still_holds(old @contents)
  claim fails or @has_just_started_block()

  @open_block(:fresh)
  open = @open[Int(Stream.fresh)] else panic("the stream has a block")
  data = List.filled(@sector_size(), u8(0xff))
  spare = tag.encode_stub(@next_sequence, @histories.erases[open.block])
  spec (opened, stub) = (self, Page { data, spare })
  proof a_cut_stub_is_safe(opened, stub)

  @device.program(open.next_page, data, spare)
  @open[Int(Stream.fresh)] =
    open.move_on(1, @geometry.pages_per_block, edit @next_sequence, edit @histories, edit @cold)

  proof pages_are_used(opened, :fresh, 1, @open, @device)
  proof a_stub_is_sound(opened, stub, @open)
}

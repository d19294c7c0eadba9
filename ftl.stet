// Rewritable sectors on flash that may lose power at any moment.
//
//     var chip = Chip(Geometry { blocks: 512, pages_per_block: 64, page_size: 512 })
//     with Flash = edit chip {
//       var disk = ftl.mount()
//       disk.write(7, record)
//       saved = disk.read(7)
//     }

pub module

import ./cold_blocks { ColdBlocks }
import ./cuts { Contents }
import ./device { Device }
import ./dice
import ./flash { Flash, Geometry, PowerLost }
import ./group { Placed }
import ./history { Histories }
import ./image { Image, Page, page_in }
import ./scan
import ./sector_map { SectorMap }
import ./startup
import ./tag { Tag }
import ./tournament { Tournament }

part disk_state, getting_ready, group_writes, reclamation, streams, wear_policy
part proofs/disk, proofs/group_writes

pub type SectorLeftOut = scan.SectorLeftOut

// Short of `free_goal`, two blocks may be free and one part filled with copies. A fourth makes sure
// that some other block has a stale page to reclaim.
pub const min_reserve_blocks = 4

pub type WearGap = Int where it >= 1

pub data Options {
  // How many blocks' worth of pages aren't offered as sectors. More of them means less copying.
  // It's a fifth of the device unless you say.
  reserve_blocks: Size? = none,

  // Cold data moves when a free block has been erased this many more times than the block that
  // holds it, or when a cut has lost a count. A smaller gap means more even wear, and more copying.
  wear_gap: WearGap = 16,
}

pub type Error =
  | bad_reserve(reserve_blocks: Size, blocks: Size)
  | no_such_sector(Int)
  | wrong_size(given: Size, sector_size: Size)
  | damaged(sector: Size)
  | no_free_block
  | mounted_again
  | too_many_entries(given: Size, limit: Size)
  | repeated_sector(sector: Size)
  | bad_sector_count(given: Int, limit: Size)

Error is Shown {
  fn text(self) -> Text {
    match self {
      :bad_reserve(reserve, blocks) => {
        "the reserve must be at least {min_reserve_blocks} blocks and under {blocks}, not {reserve}"
      }
      :no_such_sector(sector) => "there's no sector {sector}"
      :wrong_size(given, sector_size) => "a sector has {sector_size} bytes, and not {given}"
      :damaged(sector) => "sector {sector} doesn't match its checksum"
      :no_free_block => "every block holds live data, so none can be erased"
      :mounted_again => "the device has been mounted again, so this Disk is finished"
      :too_many_entries(given, limit) =>
        "a group may have {limit.with_noun("entry", "entries")}, and not {given}"
      :repeated_sector(sector) => "the group names sector {sector} more than once"
      :bad_sector_count(given, limit) =>
        "a Disk can get ready for 0 to {limit} sectors, and not {given}"
    }
  }
}

// What a Disk has done since it was mounted.
pub data Activity {
  writes: Size = 0,           // Sectors that the caller wrote.
  reclaim_copies: Size = 0,   // Pages that were copied to free their blocks.
  leveling_copies: Size = 0,  // Pages that were copied to even out the wear.
}

// Returns how many pages were written or copied for each write. Until there has been a write it's
// 1, even if getting ready has copied some.
pub fn Activity.amplification(self) -> F64 {
  if @writes == 0 { return 1.0 }
  F64(@pages()) / F64(@writes)
}

fn Activity.pages(self) -> Size { @writes + @reclaim_copies + @leveling_copies }

// How often the blocks have been erased in the device's life. Cuts can make these estimates.
pub data Wear { erase_counts: List<Size>, least: Size, most: Size, mean: F64 }

Wear is Shown {
  fn text(self) -> Text {
    "{@least} to {@most} erases a block, mean {@mean.to_fixed(1)}"
  }
}

// The controller's memory of a mounted device. Once the device has been mounted again, its reads
// and writes fail with `mounted_again`. Use it only with the device that it came from.
pub unique type Disk {
  pub readonly geometry: Geometry,
  pub readonly sector_count: Size,
  pub readonly activity: Activity = Activity {},
  wear_gap: WearGap,
  device: Device,
  map: SectorMap,
  histories: Histories,
  next_sequence: u64,
  open: Slots = [none; 3],

  // The device's count of mounts, for as long as this is its latest Disk.
  mount_number: Size,

  // The erase count of each free block, by its place in the ranking.
  free_wear: Tournament,

  // The blocks that leveling can take data from.
  cold: ColdBlocks = ColdBlocks(),

  // Whether startup found that a count may have been lost, and leveling has yet to allow for it.
  doubts_counts: Bool,

  // For proofs: what the sectors should read as, and whether the flash held that at startup.
  contents: ProofOnly<Contents>,
  began_sound: ProofOnly<Bool>,
}
  claim @map.geometry == @geometry and @map.sector_count() == @sector_count
  claim @device.geometry == @geometry and @histories.erases.size == @geometry.blocks
  claim are_being_filled(@open, @device)
  claim is_in_step(@free_wear, @map, @open, @histories.erases)
  claim not @is_tracked()
    or @device.is_interrupted
    or is_sound(@device.image, @map, @open, @next_sequence, @contents)
  claim every method { @began_sound == old @began_sound }
  claim every method { (old self).is_tracked() or not @is_tracked() }
  claim every method {
    @geometry == old @geometry
      and @sector_count == old @sector_count
      and @mount_number == old @mount_number
      and @next_sequence >= old @next_sequence
  }
  claim every method except [write, write_group, write_checked_group, write_group_in_new_block] {
    fails or @device.is_interrupted == old @device.is_interrupted
  }

// The condition of the claims about data: the flash held `contents` at startup, and has since kept
// what was programmed.
spec fn Disk.is_tracked(self) -> Bool { @began_sound and @device.is_as_recorded }

// Returns whether the flash holds one of these contents, however a cut has left it.
spec fn Disk.holds_either(self, before: Contents, after: Contents) -> Bool {
  if @device.is_interrupted {
    cuts.survives(@device.image, @device.cut, before, after)
  } else {
    cuts.holds(@device.image, before) or cuts.holds(@device.image, after)
  }
}

// Returns whether no sector has changed, even if there was a cut.
spec fn Disk.still_holds(self, contents: Contents) -> Bool {
  not @is_tracked() or (identical(@contents, contents) and @holds_either(contents, contents))
}

// Returns whether a write has ended as it should. If it failed, it's wholly made or not at all.
spec fn Disk.has_written(self, before: Contents, sector: Int, data: [u8], succeeded: Bool) -> Bool {
  @has_become(before, before.after_write(u32.wrap(sector), data), succeeded)
}

spec fn Disk.has_become(self, before: Contents, after: Contents, succeeded: Bool) -> Bool {
  if succeeded { @still_holds(after) } else { not @is_tracked() or @holds_either(before, after) }
}

spec fn Disk.is_free(self, block: Int) -> Bool {
  0 <= block < @geometry.blocks and @map.has_no_sector_in(block) and not is_filling(@open, block)
}

// Starts up on a new device, or on one that has been used, however it lost power. If it succeeds,
// the device's earlier Disks are finished.
pub fn mount(options: Options = Options {}) -> Disk fails Error | PowerLost | SectorLeftOut
    uses Flash {
  claim Flash.program never called and Flash.erase never called
  claim Flash.count_mount.calls.size == Int(succeeds)
  claim if succeeds {
    last Flash.count_mount returned count and result.mount_number == count
  }

  start_up(
    options,
    proof_only(Image { geometry: Geometry { blocks: 1, pages_per_block: 1, page_size: 1 } }),
    proof_only(Contents {}),
  )
}

// `image` stands for what's on the flash, and `contents` for the sectors that it holds. Only claims
// can read them, so the call does the same whatever is passed, and they hold for the true ones too.
fn start_up(options: Options, image: ProofOnly<Image>, contents: ProofOnly<Contents>) -> Disk {
  claim if succeeds {
    result.device.image == image
      and not result.device.is_interrupted
      and identical(result.contents, contents)
      and result.began_sound == cuts.holds(image, contents)
  }

  claim if succeeds and result.device.is_as_recorded {
    startup.is_recovered(image, result.map.pages) and image.is_older_than(result.next_sequence)
  }

  geometry = Flash.geometry()
  reserve = options.reserve_blocks else max(geometry.blocks / 5, min_reserve_blocks)
  if not min_reserve_blocks <= reserve < geometry.blocks {
    fail Error.bad_reserve(reserve, geometry.blocks)
  }

  sector_count = (geometry.blocks - reserve) * geometry.pages_per_block
  var device = Device(geometry, image)
  scan.Findings { map, histories, next_sequence, .. } =
    startup.recover(edit device, geometry, sector_count)
  empty = map.empty_blocks()
  free_wear = Tournament(empty.size, place => histories.erases[empty[place]])
  wear_gap = options.wear_gap
  doubts_counts = histories.may_have_lost_count()
  began_sound: ProofOnly<Bool> = proof_only(cuts.holds(image, contents))
  proof if began_sound and device.is_as_recorded {
    starting_is_sound(image, map, next_sequence, contents)
  }

  // This comes last, so that a mount that fails finishes no Disk.
  mount_number = Flash.count_mount()
  Disk {
    geometry,
    sector_count,
    wear_gap,
    device,
    map,
    histories,
    next_sequence,
    mount_number,
    free_wear,
    doubts_counts,
    contents,
    began_sound,
  }
}

pub fn Disk.sector_size(self) -> Size { @geometry.page_size }

// Returns none if the sector has never been written.
pub fn Disk.read(self, sector: Int) -> List<u8>? fails Error | PowerLost uses Flash {
  claim Flash.program never called and Flash.erase never called
  claim never uses Flash.count_mount
  claim (fails or @is_latest()) and (fails Error.mounted_again) == @is_finished()
  claim if @is_tracked() and @reads_as_recorded() {
    succeeds == (@accepts(sector, @geometry.page_size) and Flash.read never failed _)
      and not fails Error.damaged(_)
      and (fails or result == @contents.get(u32.wrap(sector)))
  }

  var data = List.filled(@sector_size(), u8(0))
  if @read_into(sector, edit data) { data } else { none }
}

// Reads without allocating. Returns false, and leaves `data` alone, if the sector has never been
// written.
pub fn Disk.read_into(self, sector: Int, edit data: [u8]) -> Bool fails Error | PowerLost
    uses Flash {
  claim Flash.program never called and Flash.erase never called
  claim never uses Flash.count_mount
  claim @is_latest() or (fails and data == old data)
  claim (fails Error.mounted_again) == @is_finished()
  claim if @is_tracked() and @reads_as_recorded() {
    succeeds == (@accepts(sector, data.size) and Flash.read never failed _)
      and not fails Error.damaged(_)
      and if succeeds {
        if @contents.get(u32.wrap(sector)) is some(written) {
          result and data == written
        } else {
          not result and data == old data
        }
      }
  }

  @check_request(sector, data.size)
  proof if @is_tracked() {
    a_sector_is_mapped(@device.image, @map, @open, @next_sequence, @contents, sector)
  }

  page = @map.page_of(sector) else return false
  spare = Flash.read(page, edit data)
  if tag.checksum(data) != tag.data_checksum(spare) { fail Error.damaged(sector) }
  true
}

spec fn Disk.reads_as_recorded(self) -> Bool {
  every Flash.read(page, data) returned spare { @device.image.at(page) == Page { data, spare } }
}

// These say what the device has answered during this call. If it wasn't asked, both are false.
spec fn Disk.is_latest(self) -> Bool {
  any Flash.mount_count returned count { count == @mount_number }
}

spec fn Disk.is_finished(self) -> Bool {
  any Flash.mount_count returned count { count != @mount_number }
}

spec fn Disk.accepts(self, sector: Int, size: Int) -> Bool {
  not @device.is_interrupted
    and not @is_finished()
    and 0 <= sector < @sector_count
    and size == @geometry.page_size
}

// Replaces a whole sector. Once this returns, the data survives any cut. If it fails with
// PowerLost, the sector is wholly old or wholly new. This Disk's reads and writes then always fail
// in that way, so mount the device again for a new one.
pub fn Disk.write(edit self, sector: Int, data: [u8]) fails Error | PowerLost uses Flash {
  claim never uses Flash.erase except [Disk.open_block]
  claim never uses Flash.program except [Device.program]
  claim never uses Flash.count_mount

  // Only the latest Disk changes the flash, or acknowledges a write.
  claim (old self).is_latest()
    or (fails and Flash.program never called and Flash.erase never called)
  claim if (old self).is_finished() { fails Error.mounted_again }

  // A new Device would have a new record, and the claims below could then say nothing.
  claim never uses Device.new
  claim if succeeds { Disk.store(_, sector, data) returned _ }
  claim if (old self).accepts(sector, data.size) {
    @has_written(old @contents, sector, data, succeeds)
  } else {
    fails and identical(self, old self)
  }

  // This is the room that `get_ready` makes.
  claim not (old self).accepts(sector, data.size)
    or (old self).fresh_pages_left() < 1
    or @took_just_programs(old self, 1, succeeds)

  @check_request(sector, data.size)
  starts_block = @open[Int(Stream.fresh)] is none
  if starts_block { @make_room_for_save() }
  levels_after = starts_block and not @is_late()
  prove not @is_tracked() or starts_block or free_blocks(@map, @open) > 0

  @store(sector, data)
  @activity.writes += 1

  // The write is already safe, so a cut here is left for the next call to report.
  if levels_after {
    @level_wear() catch PowerLost(_) {}
  }
}

fn Disk.check_request(self, sector: Int, size: Size) {
  claim succeeds == @accepts(sector, size) and not fails Error.damaged(_)
  claim (fails or @is_latest()) and (fails Error.mounted_again) == @is_finished()

  @check_working()
  @check_entry(sector, size)
}

inline fn Disk.check_working(self) {
  if @device.is_interrupted { fail PowerLost {} }
  if Flash.mount_count() != @mount_number { fail Error.mounted_again }
}

inline fn Disk.check_entry(self, sector: Int, size: Size) {
  if not 0 <= sector < @sector_count { fail Error.no_such_sector(sector) }
  if size != @sector_size() { fail Error.wrong_size(size, @sector_size()) }
}

// Programs the caller's data, with a tag that says what it is, and points the map at it.
fn Disk.store(edit self, sector: Size, data: [u8]) {
  proved require not @device.is_interrupted, sector < @sector_count
  proved require not @is_tracked() or @left_free(:fresh) > 0

  // Its sequence number is higher than any that was on the flash.
  claim if succeeds {
    @has_programmed(sector, data, tag.checksum_of(data), old @next_sequence)
      and (not @is_tracked() or (old @device.image).is_older_than(old @next_sequence))
  }

  claim @has_written(old @contents, sector, data, succeeds)
  claim fails or @has_added_to(:fresh, old self)
  claim if old @open[Int(Stream.fresh)] is not none { @took_just_programs(old self, 1, succeeds) }

  @append(:fresh, sector, data, tag.checksum(data), is_damaged: false)
}

// Leveling follows a save, but a Disk's first may have to wait for it too.
fn Disk.make_room_for_save(edit self) {
  proved require not @device.is_interrupted, @open[Int(Stream.fresh)] is none
  claim @still_holds(old @contents)
  claim if succeeds {
    @open[Int(Stream.fresh)] is none and free_blocks(@map, @open) >= free_goal
  }

  @make_room()
  if @levels_first() {
    @level_wear()
    @make_room()
  }
}

// The power may not last for both a Disk's first save and its leveling. If either always came
// first, the other might never be done.
fn Disk.levels_first(self) -> Bool {
  @activity.writes == 0 and dice.roll(@next_sequence, :leveling_first, 2) == 0
}

// Returns whether reclamation has used the power that's promised for a first save. Leveling would
// then risk being cut, which wastes an erase and leaves more for the next startup to reclaim.
fn Disk.is_late(self) -> Bool {
  @activity.writes == 0 and @activity.reclaim_copies >= @geometry.pages_per_block
}

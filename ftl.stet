// Rewritable sectors on flash that may lose power at any moment.
//
//     var chip = Chip(Geometry { blocks: 512, pages_per_block: 64, page_size: 512 })
//     with Flash = edit chip {
//       var disk = ftl.mount()
//       disk.write(7, record)
//       saved = disk.read(7)
//     }

pub module

import ./cold_blocks { ColdBlocks }
import ./cuts { Contents }
import ./device { Device }
import ./dice
import ./flash { Flash, Geometry, PowerLost }
import ./group { Placed }
import ./history { Histories }
import ./image { Image, Page, page_in }
import ./scan
import ./sector_map { SectorMap }
import ./startup
import ./tag { Tag }
import ./tournament { Tournament }

// This file has the public types, and the checks that begin each call. These parts have the calls.
part mounting, reads, writes, group_writes, getting_ready

// These have the work that the calls share.
part new_block, streams, reclamation, wear_policy

// These are only for proofs.
part disk_state, proofs/disk, proofs/group_writes

pub type SectorLeftOut = scan.SectorLeftOut

// Short of `free_goal`, two blocks may be free and one part filled with copies. A fourth makes sure
// that some other block has a stale page to reclaim.
pub const min_reserve_blocks = 4

pub type WearGap = Int where it >= 1

pub data Options {
  // How many blocks' worth of pages aren't offered as sectors. More of them means less copying.
  // It's a fifth of the device unless you say.
  reserve_blocks: Size? = none,

  // Cold data moves when a free block has been erased this many more times than the block that
  // holds it, or when a cut has lost a count. A smaller gap means more even wear, and more copying.
  wear_gap: WearGap = 16,
}

pub type Error =
  | bad_reserve(reserve_blocks: Size, blocks: Size)
  | no_such_sector(Int)
  | wrong_size(given: Size, sector_size: Size)
  | damaged(sector: Size)
  | no_free_block
  | mounted_again
  | too_many_entries(given: Size, limit: Size)
  | repeated_sector(sector: Size)
  | bad_sector_count(given: Int, limit: Size)

Error is Shown {
  fn text(self) -> Text {
    match self {
      :bad_reserve(reserve, blocks) => {
        "the reserve must be at least {min_reserve_blocks} blocks and under {blocks}, not {reserve}"
      }
      :no_such_sector(sector) => "there's no sector {sector}"
      :wrong_size(given, sector_size) => "a sector has {sector_size} bytes, and not {given}"
      :damaged(sector) => "sector {sector} doesn't match its checksum"
      :no_free_block => "every block holds live data, so none can be erased"
      :mounted_again => "the device has been mounted again, so this Disk is finished"
      :too_many_entries(given, limit) =>
        "a group may have {limit.with_noun("entry", "entries")}, and not {given}"
      :repeated_sector(sector) => "the group names sector {sector} more than once"
      :bad_sector_count(given, limit) =>
        "a Disk can get ready for 0 to {limit} sectors, and not {given}"
    }
  }
}

// What a Disk has done since it was mounted.
pub data Activity {
  writes: Size = 0,           // Sectors that the caller wrote.
  reclaim_copies: Size = 0,   // Pages that were copied to free their blocks.
  leveling_copies: Size = 0,  // Pages that were copied to even out the wear.
}

// Returns how many pages were written or copied for each write. Until there has been a write it's
// 1, even if getting ready has copied some.
pub fn Activity.amplification(self) -> F64 {
  if @writes == 0 { return 1.0 }
  F64(@pages()) / F64(@writes)
}

fn Activity.pages(self) -> Size { @writes + @reclaim_copies + @leveling_copies }

// How often the blocks have been erased in the device's life. Cuts can make these estimates.
pub data Wear { erase_counts: List<Size>, least: Size, most: Size, mean: F64 }

Wear is Shown {
  fn text(self) -> Text {
    "{@least} to {@most} erases a block, mean {@mean.to_fixed(1)}"
  }
}

// The controller's memory of a mounted device. Once the device has been mounted again, its reads
// and writes fail with `mounted_again`. Use it only with the device that it came from.
pub unique type Disk {
  pub readonly geometry: Geometry,
  pub readonly sector_count: Size,
  pub readonly activity: Activity = Activity {},
  wear_gap: WearGap,
  device: Device,
  map: SectorMap,
  histories: Histories,
  next_sequence: u64,
  open: Slots = [none; 3],

  // The device's count of mounts, for as long as this is its latest Disk.
  mount_number: Size,

  // The erase count of each free block, by its place in the ranking.
  free_wear: Tournament,

  // The blocks that leveling can take data from.
  cold: ColdBlocks = ColdBlocks(),

  // Whether startup found that a count may have been lost, and leveling has yet to allow for it.
  doubts_counts: Bool,

  // For proofs: what the sectors should read as, and whether the flash held that at startup.
  contents: ProofOnly<Contents>,
  began_sound: ProofOnly<Bool>,
}
  claim @map.geometry == @geometry and @map.sector_count() == @sector_count
  claim @device.geometry == @geometry and @histories.erases.size == @geometry.blocks
  claim are_being_filled(@open, @device)
  claim is_in_step(@free_wear, @map, @open, @histories.erases)
  claim not @is_tracked()
    or @device.is_interrupted
    or is_sound(@device.image, @map, @open, @next_sequence, @contents)
  claim every method { @began_sound == old @began_sound }
  claim every method { (old self).is_tracked() or not @is_tracked() }
  claim every method {
    @geometry == old @geometry
      and @sector_count == old @sector_count
      and @mount_number == old @mount_number
      and @next_sequence >= old @next_sequence
  }
  claim every method except [write, write_group, write_checked_group, start_block] {
    fails or @device.is_interrupted == old @device.is_interrupted
  }

pub fn Disk.sector_size(self) -> Size { @geometry.page_size }

// These say what the device has answered during this call. If it wasn't asked, both are false.
spec fn Disk.is_latest(self) -> Bool {
  any Flash.mount_count returned count { count == @mount_number }
}

spec fn Disk.is_finished(self) -> Bool {
  any Flash.mount_count returned count { count != @mount_number }
}

spec fn Disk.accepts(self, sector: Int, size: Int) -> Bool {
  not @device.is_interrupted
    and not @is_finished()
    and 0 <= sector < @sector_count
    and size == @geometry.page_size
}

fn Disk.check_request(self, sector: Int, size: Size) {
  claim succeeds == @accepts(sector, size) and not fails Error.damaged(_)
  claim (fails or @is_latest()) and (fails Error.mounted_again) == @is_finished()

  @check_working()
  @check_entry(sector, size)
}

inline fn Disk.check_working(self) {
  if @device.is_interrupted { fail PowerLost {} }
  if Flash.mount_count() != @mount_number { fail Error.mounted_again }
}

inline fn Disk.check_entry(self, sector: Int, size: Size) {
  if not 0 <= sector < @sector_count { fail Error.no_such_sector(sector) }
  if size != @sector_size() { fail Error.wrong_size(size, @sector_size()) }
}

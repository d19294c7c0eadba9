// Making a Disk from what startup.stet finds on the flash.

part of ftl

// Starts up on a new device, or on one that has been used, however it lost power. If it succeeds,
// the device's earlier Disks are finished.
pub fn mount(options: Options = Options {}) -> Disk fails Error | PowerLost | SectorLeftOut
    uses Flash {
  claim Flash.program never called and Flash.erase never called
  claim Flash.count_mount.calls.size == Int(succeeds)
  claim if succeeds {
    last Flash.count_mount returned count and result.mount_number == count
  }

  start_up(
    options,
    proof_only(Image { geometry: Geometry { blocks: 1, pages_per_block: 1, page_size: 1 } }),
    proof_only(Contents {}),
  )
}

// `image` stands for what's on the flash, and `contents` for the sectors that it holds. Only claims
// can read them, so the call does the same whatever is passed, and they hold for the true ones too.
fn start_up(options: Options, image: ProofOnly<Image>, contents: ProofOnly<Contents>) -> Disk {
  claim if succeeds {
    result.device.image == image
      and not result.device.is_interrupted
      and identical(result.contents, contents)
      and result.began_sound == cuts.holds(image, contents)
  }

  claim if succeeds and result.device.is_as_recorded {
    startup.is_recovered(image, result.map.pages) and image.is_older_than(result.next_sequence)
  }

  geometry = Flash.geometry()
  reserve = options.reserve_blocks else max(geometry.blocks / 5, min_reserve_blocks)
  if not min_reserve_blocks <= reserve < geometry.blocks {
    fail Error.bad_reserve(reserve, geometry.blocks)
  }

  sector_count = (geometry.blocks - reserve) * geometry.pages_per_block
  var device = Device(geometry, image)
  scan.Findings { map, histories, next_sequence, .. } =
    startup.recover(edit device, geometry, sector_count)
  empty = map.empty_blocks()
  free_wear = Tournament(empty.size, place => histories.erases[empty[place]])
  wear_gap = options.wear_gap
  doubts_counts = histories.may_have_lost_count()
  began_sound: ProofOnly<Bool> = proof_only(cuts.holds(image, contents))
  proof if began_sound and device.is_as_recorded {
    starting_is_sound(image, map, next_sequence, contents)
  }

  // This comes last, so that a mount that fails finishes no Disk.
  mount_number = Flash.count_mount()
  Disk {
    geometry,
    sector_count,
    wear_gap,
    device,
    map,
    histories,
    next_sequence,
    mount_number,
    free_wear,
    doubts_counts,
    contents,
    began_sound,
  }
}

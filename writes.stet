// Writing one sector.

part of ftl

// Replaces a whole sector. Once this returns, the data survives any cut. If it fails with
// PowerLost, the sector is wholly old or wholly new. This Disk's reads and writes then always fail
// in that way, so mount the device again for a new one.
pub fn Disk.write(edit self, sector: Int, data: [u8]) fails Error | PowerLost uses Flash {
  claim never uses Flash.erase except [Disk.open_block]
  claim never uses Flash.program except [Device.program]
  claim never uses Flash.count_mount

  // Only the latest Disk changes the flash, or acknowledges a write.
  claim (old self).is_latest()
    or (fails and Flash.program never called and Flash.erase never called)
  claim if (old self).is_finished() { fails Error.mounted_again }

  // A new Device would have a new record, and the claims below could then say nothing.
  claim never uses Device.new
  claim if succeeds { Disk.store(_, sector, data) returned _ }
  claim if (old self).accepts(sector, data.size) {
    @has_written(old @contents, sector, data, succeeds)
  } else {
    fails and identical(self, old self)
  }

  // This is the room that `get_ready` makes.
  claim not (old self).accepts(sector, data.size)
    or (old self).fresh_pages_left() < 1
    or @took_just_programs(old self, 1, succeeds)

  @check_request(sector, data.size)
  if @open[Int(Stream.fresh)] is none { return @start_block(:write(sector, data)) }
  prove not @is_tracked() or free_blocks(@map, @open) > 0

  @store(sector, data)
}

// Programs the caller's data, with a tag that says what it is, points the map at it and counts it.
fn Disk.store(edit self, sector: Size, data: [u8]) {
  proved require not @device.is_interrupted, sector < @sector_count
  proved require not @is_tracked() or @left_free(:fresh) > 0

  // Its sequence number is higher than any that was on the flash.
  claim if succeeds {
    @has_programmed(sector, data, tag.checksum_of(data), old @next_sequence)
      and (not @is_tracked() or (old @device.image).is_older_than(old @next_sequence))
  }

  claim @has_written(old @contents, sector, data, succeeds)
  claim fails or @has_added_to(:fresh, old self)
  claim if old @open[Int(Stream.fresh)] is not none { @took_just_programs(old self, 1, succeeds) }

  @append(:fresh, sector, data, tag.checksum(data), is_damaged: false)
  @activity.writes += 1
}

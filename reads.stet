// Reading a sector.

part of ftl

// Returns none if the sector has never been written.
pub fn Disk.read(self, sector: Int) -> List<u8>? fails Error | PowerLost uses Flash {
  claim Flash.program never called and Flash.erase never called
  claim never uses Flash.count_mount
  claim (fails or @is_latest()) and (fails Error.mounted_again) == @is_finished()
  claim if @is_tracked() and @reads_as_recorded() {
    succeeds == (@accepts(sector, @geometry.page_size) and Flash.read never failed _)
      and not fails Error.damaged(_)
      and (fails or result == @contents.get(u32.wrap(sector)))
  }

  var data = List.filled(@sector_size(), u8(0))
  if @read_into(sector, edit data) { data } else { none }
}

// Reads without allocating. Returns false, and leaves `data` alone, if the sector has never been
// written.
pub fn Disk.read_into(self, sector: Int, edit data: [u8]) -> Bool fails Error | PowerLost
    uses Flash {
  claim Flash.program never called and Flash.erase never called
  claim never uses Flash.count_mount
  claim @is_latest() or (fails and data == old data)
  claim (fails Error.mounted_again) == @is_finished()
  claim if @is_tracked() and @reads_as_recorded() {
    succeeds == (@accepts(sector, data.size) and Flash.read never failed _)
      and not fails Error.damaged(_)
      and if succeeds {
        if @contents.get(u32.wrap(sector)) is some(written) {
          result and data == written
        } else {
          not result and data == old data
        }
      }
  }

  @check_request(sector, data.size)
  proof if @is_tracked() { a_sector_is_mapped(self, sector) }

  page = @map.page_of(sector) else return false
  spare = Flash.read(page, edit data)
  if tag.checksum(data) != tag.data_checksum(spare) { fail Error.damaged(sector) }
  true
}

spec fn Disk.reads_as_recorded(self) -> Bool {
  every Flash.read(page, data) returned spare { @device.image.at(page) == Page { data, spare } }
}

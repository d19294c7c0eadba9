// How a group lies on the flash.
//
// It takes consecutive pages of one block, and all but the last are marked as pending. So the last
// program is what makes it count. That page can't be erased before the others, since they share a
// block, and a copy of any of them is an ordinary page.

import ./device { Device }
import ./tag { EraseCount, Tag }

pub data Entry { sector: Int, data: List<u8> }

pub fn program(
  edit device: Device,
  entries: [Entry],
  first_page: Size,
  first_sequence: u64,
  erases: EraseCount,
) {
  for at, entry in entries {
    page_tag = Tag {
      sector: u32(entry.sector),
      sequence: first_sequence + u64(at),
      erases,
      data_checksum: tag.checksum(entry.data),
      is_pending: at + 1 < entries.size,
    }

    device.program(first_page + at, entry.data, page_tag.encode())
  }
}

// How a group lies on the flash.
//
// It takes consecutive pages of one block, and all but the last are marked as pending. So the last
// program is what makes it count. That page can't be erased before the others, since they share a
// block, and a copy of any of them is an ordinary page.

import ./device { Device }
import ./image { Image, Page }
import ./tag { EraseCount, Tag }
import ./flash { Flash }

pub data Entry { sector: Int, data: List<u8> }

// Returns whether each entry has a sector of its own, of the first `sectors`.
pub spec fn are_apart(entries: [Entry], sectors: Int) -> Bool {
  every at, entry in entries {
    0 <= entry.sector < sectors
      and every earlier in 0..at { entries[earlier].sector != entry.sector }
  }
}

// A group, and where it goes.
pub spec data Placed { entries: List<Entry>, first_page: Int, first_sequence: Int }

pub spec fn Placed.end(self) -> Int { @first_page + @entries.size }

// Returns whether `after` has the group's pages up to `end`, and is otherwise like `before`.
pub spec fn Placed.is_programmed(self, before: Image, after: Image, end: Int) -> Bool {
  opaque

  after.geometry == before.geometry and every page in 0..before.size() {
    if @first_page <= page < end {
      @has_page(page - @first_page, after.at(page))
    } else {
      after.at(page) == before.at(page)
    }
  }
}

pub spec fn Placed.has_page(self, at: Int, page: Page) -> Bool {
  0 <= at < @entries.size
    and page.is_whole()
    and not page.is_damaged()
    and page.sector() == @entries[at].sector
    and page.data == @entries[at].data
    and page.sequence() == @first_sequence + at
    and page.is_pending() == (at < @entries.size - 1)
}

pub fn program(
  edit device: Device,
  entries: [Entry],
  first_page: Size,
  first_sequence: u64,
  erases: EraseCount,
) {
  spec placed = Placed { entries, first_page, first_sequence }
  spec per_block = (old device.geometry).pages_per_block
  spec block = first_page / per_block

  proved require device.is_ready(first_page), not device.is_interrupted
  proved require placed.end() <= (block + 1) * per_block
  claim Flash.erase never called and (fails or Flash.program.calls.size == entries.size)
  claim device.geometry == old device.geometry
    and device.is_as_recorded == old device.is_as_recorded
  claim device.is_interrupted == fails
  claim if succeeds {
    placed.is_programmed(old device.image, device.image, placed.end())
      and device.has_moved_on(old device, block, placed.end())
  } else {
    device.cut is :program(page)
      and first_page <= page < placed.end()
      and placed.is_programmed(old device.image, device.image, page + 1)
  }

  for at, entry in entries {
    invariant device.geometry == old device.geometry
      and device.is_as_recorded == old device.is_as_recorded
    invariant not device.is_interrupted and Flash.program.calls.size == at
    invariant device.has_moved_on(old device, block, first_page + at)
    invariant placed.is_programmed(old device.image, device.image, first_page + at)

    page_tag = Tag {
      sector: u32(entry.sector),
      sequence: first_sequence + u64(at),
      erases,
      data_checksum: tag.checksum(entry.data),
      is_pending: at + 1 < entries.size,
    }

    spare = page_tag.encode()
    prove (first_page + at) / per_block == block
    prove placed.has_page(at, Page { data: entry.data, spare })
    device.program(first_page + at, entry.data, spare)
  }
}

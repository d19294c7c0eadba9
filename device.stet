// The flash, with a record for proofs of what it holds. Every program and erase goes through here,
// and nothing else can change the record.

import ./flash { Flash, Geometry, PowerLost, Spare }
import ./image { Cut, Image, Page }

pub type Device {
  // Whether a call lost power. Then only the flash knows how far it got.
  pub readonly is_interrupted: Bool = false,

  pub readonly geometry: ProofOnly<Geometry>,

  // After a cut, this has any page that was being programmed as it was meant to be. The flash may
  // then hold any image that `is_left_by` the cut.
  pub readonly image: ProofOnly<Image>,
  pub readonly cut: ProofOnly<Cut> = proof_only(:nothing),

  // Whether the flash has so far been as `image` says. A proof can't know that, so the claims about
  // what's on the flash have it as their condition.
  pub readonly is_as_recorded: ProofOnly<Bool>,

  // For each block that has been erased since startup, the page that's next to be programmed.
  pub readonly next_pages: ProofOnly<SpecMap<Int, Int>> = proof_only(SpecMap<Int, Int>()),
}
  claim @is_interrupted or @cut is :nothing
  claim not @is_as_recorded or @image.geometry == @geometry

pub fn Device.new(geometry: Geometry, image: ProofOnly<Image>) -> Device {
  claim result.geometry == geometry and not result.is_interrupted
  claim result.image == image and result.is_as_recorded == (image.geometry == geometry)

  Device {
    geometry: proof_only(geometry),
    image,
    is_as_recorded: proof_only(image.geometry == geometry),
  }
}

// Returns whether there have only been reads since `before`, and they've all finished.
pub spec fn Device.follows(self, before: Device) -> Bool {
  @has_same_record(before) and @is_interrupted == before.is_interrupted
}

spec fn Device.has_same_record(self, before: Device) -> Bool {
  @geometry == before.geometry
    and @image == before.image
    and @cut == before.cut
    and identical(@next_pages, before.next_pages)
    and (before.is_as_recorded or not @is_as_recorded)
}

// Returns whether the page's block has been erased, and the pages before it programmed once each.
pub spec fn Device.is_ready(self, page: Int) -> Bool {
  @next_pages.get(page / @geometry.pages_per_block) == page
}

// Returns whether this is the block's next page, and the other blocks have the ones that they had.
pub spec fn Device.has_moved_on(self, before: Device, block: Int, next_page: Int) -> Bool {
  @next_pages.get(block) == next_page and every other: Size {
    other == block or @next_pages.get(other) == before.next_pages.get(other)
  }
}

pub inline fn Device.read(edit self, page: Size, edit data: [u8]) -> Spare {
  claim @has_same_record(old self) and @is_interrupted == (fails or old @is_interrupted)
  claim @is_as_recorded
    == (old @is_as_recorded and (fails or @image.at(page) == Page { data, spare: result }))

  spare = Flash.read(page, edit data) catch PowerLost(lost) {
    @is_interrupted = true
    fail lost
  }

  @is_as_recorded = proof_only(@is_as_recorded and @image.at(page) == Page { data, spare })
  spare
}

// Only startup uses this, and it gives up on the Device if the power fails.
pub inline fn Device.read_spare(edit self, page: Size) -> Spare {
  claim @follows(old self)
  claim @is_as_recorded == (old @is_as_recorded and (fails or @image.at(page).spare == result))

  spare = Flash.read_spare(page)
  @is_as_recorded = proof_only(@is_as_recorded and @image.at(page).spare == spare)
  spare
}

pub inline fn Device.program(edit self, page: Size, data: [u8], spare: Spare) {
  // No page is programmed twice, out of order or after a cut.
  proved require @is_ready(page), not @is_interrupted

  claim Flash.program.calls.size == 1 and Flash.erase never called
  claim before Flash.program(at, with_data, with_spare) {
    at == page and with_data == data and with_spare == spare
  }

  claim if succeeds { Flash.program(page, data, spare) returned _ }
  claim @geometry == old @geometry and @is_as_recorded == old @is_as_recorded
  claim @image == (old @image).after_program(page, Page { data, spare })
  claim @is_interrupted == fails and (succeeds or @cut == :program(page))
  claim identical(
    @next_pages,
    (old @next_pages).with_entry(page / @geometry.pages_per_block, page + 1),
  )

  @image = proof_only(@image.after_program(page, Page { data, spare }))
  @next_pages = proof_only(@next_pages.with_entry(page / @geometry.pages_per_block, page + 1))
  Flash.program(page, data, spare) catch PowerLost(lost) {
    @is_interrupted = true
    @cut = proof_only(:program(page))
    fail lost
  }
}

pub inline fn Device.erase(edit self, block: Size) {
  proved require block < @geometry.blocks, not @is_interrupted

  claim Flash.erase.calls.size == 1 and Flash.program never called
  claim before Flash.erase(erased) { erased == block }
  claim if succeeds { Flash.erase(block) returned _ }
  claim @geometry == old @geometry and @is_as_recorded == old @is_as_recorded
  claim @is_interrupted == fails
  claim if fails {
    @image == old @image and @cut == :erase(block)
  } else {
    @image == (old @image).after_erase(block)
      and identical(
        @next_pages,
        (old @next_pages).with_entry(block, block * @geometry.pages_per_block),
      )
  }

  Flash.erase(block) catch PowerLost(lost) {
    @is_interrupted = true
    @cut = proof_only(:erase(block))
    fail lost
  }

  @image = proof_only(@image.after_erase(block))
  @next_pages = proof_only(@next_pages.with_entry(block, block * @geometry.pages_per_block))
}

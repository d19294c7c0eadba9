// The flash, with a record for proofs of what it holds. The record is never built.

import ./flash { Flash, Geometry, Spare }
import ./image { Image, Page }

pub type Device {
  pub readonly image: ProofOnly<Image>,

  // Whether the flash has so far been as `image` says. A proof can't know that, so the claims about
  // what's on the flash have it as their condition.
  pub readonly is_as_recorded: ProofOnly<Bool>,
}

pub fn Device.new(geometry: Geometry, image: ProofOnly<Image>) -> Device {
  claim result.image == image and result.is_as_recorded == (image.geometry == geometry)

  Device { image, is_as_recorded: proof_only(image.geometry == geometry) }
}

// Returns whether there have only been reads since `before`.
pub spec fn Device.follows(self, before: Device) -> Bool {
  @image == before.image and (before.is_as_recorded or not @is_as_recorded)
}

pub inline fn Device.read(edit self, page: Size, edit data: [u8]) -> Spare {
  claim @image == old @image
  claim @is_as_recorded
    == (old @is_as_recorded
      and (fails or (@image.at(page).data == data and @image.at(page).spare == result)))

  spare = Flash.read(page, edit data)
  @is_as_recorded =
    proof_only(@is_as_recorded and @image.at(page).data == data and @image.at(page).spare == spare)
  spare
}

pub inline fn Device.read_spare(edit self, page: Size) -> Spare {
  claim @image == old @image
  claim @is_as_recorded == (old @is_as_recorded and (fails or @image.at(page).spare == result))

  spare = Flash.read_spare(page)
  @is_as_recorded = proof_only(@is_as_recorded and @image.at(page).spare == spare)
  spare
}

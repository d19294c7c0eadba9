// A mount finishes the device's earlier Disks.

import ftl
import ftl/chip { Chip }
import ftl/flash { Flash, Geometry }

// This has 16 sectors.
const geometry = Geometry { blocks: 8, pages_per_block: 4, page_size: 8 }

test "an earlier Disk can't destroy a later one's write" with Flash = Chip(geometry) {
  var a = ftl.mount(), b = ftl.mount()
  b.write(1, "ring 011")
  a.write(2, "ring 022") catch _ {}
  expect b.read(1) == "ring 011".bytes
  expect Flash.program.calls.size == 1 and Flash.erase.calls.size == 1

  c = ftl.mount()
  expect c.read(1) == "ring 011".bytes and c.read(2) is none
}

// Flash that was written before the package had groups.

import codec
import ftl { Disk, Entry, Wear }
import ftl/chip { Chip }
import ftl/flash { Flash, Geometry, Spare, spare_size }
import ./helpers { entry }

// Each page's data and spare bytes. That package wrote all 16 sectors three times, and was then cut
// in a write to sector 5, with only the spare bytes done.
const pages = """
  6f6c642033203030 0000000020000000000000000200000055e24c6029000000c81df68aae000000
  6f6c642033203031 0100000021000000000000000200000056612792280000000b54812eac000000
  6f6c642033203032 02000000220000000000000002000000a2927781280000008671d6a5ac000000
  6f6c642033203033 03000000230000000000000002000000a1111c7327000000d149a033a9000000
  ffffffffffffffff 05000000300000000000000002000000834ebd4c280000000c4ab4c9a9000000
  ffffffffffffffff ffffffffffffffffffffffffffffffffffffffffffffffffffffffffffffffff
  ffffffffffffffff ffffffffffffffffffffffffffffffffffffffffffffffffffffffffffffffff
  ffffffffffffffff ffffffffffffffffffffffffffffffffffffffffffffffffffffffffffffffff
  6f6c642032203132 0c0000001c00000000000000010000006da0904f28000000e3d4b3ddaa000000
  6f6c642032203133 0d0000001d00000000000000010000006e23fbbd27000000b4ecc54b9f000000
  6f6c642032203134 0e0000001e0000000000000001000000854731692800000026d019f1a8000000
  6f6c642032203135 0f0000001f000000000000000100000086c45a9b2700000071e86f67a3000000
  6f6c642033203132 0c0000002c0000000000000002000000d50ad59227000000ea8608dea7000000
  6f6c642033203133 0d0000002d0000000000000002000000d689be602600000029cf7f7aa5000000
  6f6c642033203134 0e0000002e00000000000000020000003ded74b4270000002f82a2f2a1000000
  6f6c642033203135 0f0000002f00000000000000020000003e6e1f4626000000eccbd556a1000000
  6f6c642033203038 080000002800000000000000020000009aba95ea28000000bb371090a8000000
  6f6c642033203039 090000002900000000000000020000009939fe1827000000ec0f6606a5000000
  6f6c642033203130 0a0000002a0000000000000002000000227aee73280000001ea2c1fca6000000
  6f6c642033203131 0b0000002b000000000000000200000021f9858127000000499ab76aa7000000
  6f6c642033203034 040000002400000000000000020000004a75d6a7280000006d4c94b6a8000000
  6f6c642033203035 0500000025000000000000000200000049f6bd55270000003a74e220a3000000
  6f6c642033203036 06000000260000000000000002000000bd05ed4627000000b751b5aba5000000
  6f6c642033203037 07000000270000000000000002000000be8686b4260000007418c20fa5000000
  6f6c642031203038 080000000800000000000000010000001b99f25529000000b5883388a9000000
  6f6c642031203039 09000000090000000000000001000000181a99a72800000076c1442cab000000
  6f6c642031203130 0a0000000a0000000000000001000000a35989cc29000000101de2e4a9000000
  6f6c642031203131 0b0000000b0000000000000001000000a0dae23e28000000d3549540a7000000
  6f6c642031203034 04000000040000000000000001000000cb56b1182900000063f3b7aeab000000
  6f6c642031203035 05000000050000000000000001000000c8d5daea28000000a0bac00aa7000000
  6f6c642031203036 060000000600000000000000010000003c268af9280000002d9f9781a9000000
  6f6c642031203037 070000000700000000000000010000003fa5e10b270000007aa7e117a4000000
  """

fn restore_pages() {
  for page, line in pages.lines() {
    bytes = codec.from_hex(line.replace(" ", "")) else panic("the pages are in hex")
    var spare: Spare = [0; spare_size]
    spare.copy_from(bytes[8..])
    Flash.program(page, bytes[..8], spare)
  }
}

fn expect_contents(disk: Disk, expected: [List<u8>]) {
  expect disk.sector_count == expected.size
  expect every sector, data in expected { disk.read(sector) == data }
}

test "it mounts with the same contents and wear, and takes a group"
    with Flash = Chip(Geometry { blocks: 8, pages_per_block: 4, page_size: 8 }) {
  restore_pages()
  var disk = ftl.mount()
  var expected = List.filled_by(16, sector => "old 3 {sector.zero_pad(2)}".into_bytes())
  expect_contents(disk, expected)
  expect disk.wear()
    == Wear { erase_counts: [2, 2, 1, 2, 2, 2, 1, 1], least: 1, most: 2, mean: 1.625 }

  group = [entry(9, "ring 001"), entry(2, "bolt 001"), entry(0, "count 01")]
  disk.write_group(group)
  for Entry { sector, data } in group { expected[sector] = data }
  expect_contents(ftl.mount(), expected)
}

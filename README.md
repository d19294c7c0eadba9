# ftl
Rewritable sectors on flash that may lose power at any moment. This is a flash translation layer for a simulated tunnel-boring machine, and comes with a simulated chip whose power you can cut.

Add it with `stet add PATH/TO/ftl tbm/ftl`.

```stet
import tbm/ftl
import tbm/ftl/chip { Chip }
import tbm/ftl/flash { Flash, Geometry, PowerLost }

fn main() {
  var chip = Chip(Geometry { blocks: 64, pages_per_block: 16, page_size: 8 })

  // An erase and one program finish, and the next program is torn.
  chip.cut_power_after(2, :random_bits)
  with Flash = edit chip {
    var disk = ftl.mount()
    disk.write(7, "ring 041")
    disk.write(7, "ring 042") catch PowerLost(_) { Console.print("brownout") }
  }

  chip.restore_power()
  with Flash = edit chip {
    disk = ftl.mount()
    if disk.read(7) is some(data) { Console.print(data.utf8_lossy()) }  // ring 041
  }
}
```

| Call | What it does |
|-|-|
| `ftl.mount(options)` | Rebuilds the map, and returns a Disk. A new chip needs no formatting. |
| `disk.write(sector, data)` | Replaces a sector, which is one page long. Once it returns, the data survives any cut. |
| `disk.read(sector)` | Returns the data, or none if the sector was never written. `read_into` fills your own buffer. |
| `disk.sector_count`, `disk.sector_size()` | The device's size. |
| `disk.wear()` | Each block's erase count, and the least, the most and the mean. |
| `disk.activity` | The writes and copies since this mount, and their `amplification()`. |

After a cut, a Disk fails with `PowerLost` until you mount again. Use only the latest Disk. For another device, provide the `Flash` port in flash.stet.

`Options` has `reserve_blocks`, which is a fifth of the device by default and at least 4, and `wear_gap`, which is 16.

demo/main.stet bores a tunnel through 371 brownouts. Build it with `stet build demo/main.stet -o tmp/demo`, and run `tmp/demo`.

## How it works
- **Writing.** Each write goes to a fresh page. Its 32 spare bytes hold the sector number, a sequence number, the block's erase count and checksums (tag.stet).
- **Startup** reads the spare bytes, and takes each sector's newest page (scan.stet). If a cut left no block free, it goes back to the originals of the last copies (startup.stet).
- **Reclamation** copies out of the block with the fewest live pages, until three blocks are free. A block is erased only when it's about to be filled, and the least worn goes first.
- **Leveling.** When the next free block has had `wear_gap` more erases than some block that holds data, it's filled with the oldest such data.
- **A lost erase count** is taken to be that of the block that was written last.

## Speed
These are the best of several runs of what `stet build` makes, on one core of a shared 2.5 GHz x86-64 machine, where a run can take twice as long. They include the simulated chip, and use the default options.

bench/controller.stet makes a million writes of a mixed load, with a read after every fourth, and a cut, a startup and a wear report every 2,000 programs and erases or so. More than half of its time goes on startups, which check every page's tag and the data of most blocks' last pages.

| Blocks | Pages in a block | Bytes in a page | Full | A tenth full | Peak memory | Of which the chip's contents |
|-:|-:|-:|-:|-:|-:|-:|
| 512 | 64 | 512 | 1.3 s | 0.5 s | 18 MiB | 17 MiB |
| 1,024 | 64 | 2,048 | 4.3 s | 1.4 s | 133 MiB | 130 MiB |
| 16,384 | 4 | 256 | 3.1 s | 1.2 s | 20 MiB | 18 MiB |

bench/million_writes.stet makes a million writes to a full device of 32,768 pages of 512 bytes.

| Writes | Time | Programs for each write | Erases of a block |
|-|-:|-:|-:|
| In order | 0.2 s | 1.00 | 31 to 32 |
| To 8 busy sectors | 0.2 s | 1.05 | 18 to 35 |
| 90% to a tenth of the sectors | 0.4 s | 2.90 | 81 to 98 |
| At random | 0.5 s | 2.65 | 77 to 85 |
| At random, with 873 cuts and startups | 1.0 s | 2.68 | 77 to 88 |

A larger reserve means less copying.

The checksums use the processor's carry-less multiplication (crc32c.stet). `stet run` and `stet test` imitate that instruction, and take about 20 µs for a write of 512 bytes, so use `stet build` or `stet test --optimized` for a large load. Expect a target that lacks the instruction to be slow too.

## What's proved
- No block is erased while the map has a sector's live page in it. Each block's count of live pages is right, from startup on, and the map's two lists agree. That the map is right about the flash is only tested.
- Whichever bits a cut leaves unprogrammed or half erased, a torn tag is refused, and torn data doesn't match its checksum. A whole tag reads back as it was written.
- A write is acknowledged only after the flash has finished programming a page with that data, whose tag names the sector and has the data's checksum and the next sequence number, and the map has been pointed at that page.
- Startup gives each sector its newest whole page, or if that leaves no block empty, one with the same checksum from before the last block was begun.
- A Disk programs a block's pages only after it has finished erasing that block, in order and once each, and does nothing more after a cut.
- Startup never programs or erases.
- The blocks are always ranked by those counts.
- The block that's erased next is empty, isn't being filled, and is the least worn of those, by the erase counts that the Disk has.
- The CRCs are CRC-32C, as std defines it, given std's account of the carry-less multiplication.

## What's only tested
- Acknowledged writes read back, an interrupted one is wholly old or wholly new, live data has a copy outside any block that's erased, and the device stays writable. The tests compare small devices with a plain list while they cut the power at every operation of a workload with each kind of tear, again at every operation of the next write, and in random storms.
- The choice of block to reclaim, the evenness of wear, the estimates of erase counts and the amount of copying.
- The fast code gives the same answers, and leaves the same bits on the chip, as the plain version in tests/plain. They're compared through cuts, and on flash with damaged and conflicting tags.

Each read checks the data's checksum. Indexes and sums that aren't proved are checked at run time.

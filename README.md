# ftl
This Stet package keeps records on flash memory that may lose power at any moment. It was written for the controller of a simulated tunnel-boring machine, which browns out whenever the cutter head bites. It comes with a simulated chip whose power you can cut.

Flash is made of pages, and a page can be programmed only once until its whole block is erased, which wears the block. The package is a flash translation layer, which hides all that. At each startup you mount the device and get a Disk, whose numbered sectors you can rewrite as often as you like. You can write several as a group that no cut can split, and you can get ready ahead of time, so that a last save needs very little power.

It's proved that no cut loses or mixes up your data, as long as the flash itself isn't damaged. That the wear is even, and that saves keep getting through, is only tested.

## Running the example
Run these commands in an empty folder, with the path of this package's folder in place of `PATH/TO/ftl`.

```sh
stet new . tool empty --name tunnel
stet add PATH/TO/ftl tbm/ftl
```

Replace src/main.stet with this program.

```stet
import tbm/ftl { Entry }
import tbm/ftl/chip { Chip }
import tbm/ftl/flash { Flash, Geometry, PowerLost }

fn main() {
  var chip = Chip(Geometry { blocks: 64, pages_per_block: 16, page_size: 8 })

  // An erase and one program finish, and the next program is torn.
  chip.cut_power_after(2, :random_bits)
  with Flash = edit chip {
    var disk = ftl.mount()
    disk.write(7, "ring 041")
    disk.write(7, "ring 042") catch PowerLost(_) { Console.print("brownout") }
  }

  chip.restore_power()
  with Flash = edit chip {
    var disk = ftl.mount()
    if disk.read(7) is some(data) { Console.print(data.utf8_lossy()) }  // ring 041

    // While the cutter is idle. The next two sectors will then take one program each.
    disk.get_ready(2)

    // No cut can leave the record and its counter at odds.
    disk.write_group([
      Entry { sector: 7, data: "ring 042".bytes },
      Entry { sector: 0, data: "count 42".bytes },
    ])
  }
}
```

Then run it.

```sh
stet run
```

It prints these two lines. The cut tore the second write, so the sector still has the first.

```text
brownout
ring 041
```

For a longer example, run `stet run demo/main.stet` in this package's own folder. It bores a tunnel through 359 brownouts, and saves each ring's record and the counter as one group.

## What's proved
The proofs are about keeping your data safe. They say nothing of how evenly the flash wears, whether the wear report is right, or whether saves keep getting through. A write or a group is *acknowledged* when its call returns without an error.

**Your data.** These hold through any series of writes, groups, calls of `get_ready`, cuts and startups, beginning with a new device.
- An acknowledged write reads back, byte for byte, until it's replaced. So does each sector of an acknowledged group. A sector that was never written reads as none.
- An interrupted write leaves its sector wholly old or wholly new, and an interrupted group leaves its sectors all old or all new. They then stay that way.
- No other sector changes, even if the cut comes in reclamation, leveling or an erase. So no erase takes the only copy of anything.
- A group that fails with no cut changes no sector.
- Getting ready changes no sector, wherever the power fails.
- A valid read on the latest Disk fails only if the power does, or if a cut has already stopped that Disk.

Those proofs assume the following, which image.stet and device.stet spell out. The simulated chip's tears and its count of mounts are only tested.
- The flash is never damaged: a page reads as it was programmed until its block is erased.
- A cut only affects the page that was being programmed or the block that was being erased. It can only leave ones in place of zeros, and those bits then read the same every time.
- Only the device's own Disks touch its flash, one call at a time, and it counts mounts as the port asks.

**Calls.** These hold whatever the flash does.
- Once `get_ready(n)` succeeds, the next n sectors that you write on that Disk take one program each, with no erase or copying. They succeed unless the power fails. This covers single writes, and groups that don't go past n.
- If the block that's being filled already has that many pages left, a valid `get_ready` succeeds and changes nothing.
- A call fails and changes nothing if it has a bad sector number or size, too many entries, a repeated sector, or a number that's out of range for `get_ready`. An empty group on a working Disk succeeds and changes nothing.
- Startup and reads never program or erase. Nor does a Disk that a cut has stopped.
- A mount that succeeds is counted once, and nothing else changes the device's count of mounts.
- Once that count has moved on, an earlier Disk's reads, writes, groups and `get_ready` fail, and leave the flash and your buffer alone.

**Where the proofs stop.** They don't say that a mount succeeds, or that a write, a group or `get_ready` succeeds when it has to start a new block. Nor do they say that a call ends, that it never panics, or, in most cases, which error a refused call gets. Indexes and sums that aren't proved are checked at run time. Each read checks the data's checksum, and the simulated chip checks the order of programs.

[More that's proved](#more-thats-proved), at the end, covers startup on damaged flash and the inside of a Disk.

## What's only tested
- Mounts, writes and the largest groups succeed once the power holds, so the device never gets stuck. The tests compare small devices with a plain list while they cut the power at every operation of a workload with each kind of tear, again at every operation of the next write, and in random storms. Before each erase, they also check that every sector's newest whole page outside that block has its data, leaving out unfinished groups. Groups get the first kind of cut and the storms.
- `get_ready` succeeds once the power holds, however full the device is. It gets the first kind of cut and the storms too.
- A faulty group or a bad number for `get_ready` gets the right error. A group takes one program for each sector even when it starts a block, and the activity counts what it should.
- Flash from before there were groups mounts as it did.
- A Disk that a cut has stopped keeps to `PowerLost` after a later mount. tests/many_disks.tests calls all the Disks of two chips at random, among mounts, failed mounts and cuts, and checks each answer.
- The wear report is exact until a cut interrupts an erase or a block's first program, even on a chip that has never been written. tests/exact_counts.tests checks that through drawn calls, mounts and other cuts.
- Saves keep getting through, and no block has over 4 times the mean wear, under the beats of cuts in bench/known_beats.stet and 300 drawn ones in bench/drawn_beats.stet.
- The estimates of lost counts, the choice of cold data, the evenness of wear, the amount of copying and the speed are all only tested. bench/wear_under_cuts.stet checks the chip's true wear on 1,200 devices with frequent cuts. A third get nothing but groups, and a third get ready for each.
- Damaged data is reported, through any copies, cuts and startups. [Limits](#limits) says which damage startup can't tell from a cut.
- The fast code gives the same answers, and leaves the same bits on the chip, as the plain version in tests/plain. They're compared through cuts, and on flash with damaged and conflicting tags.

To check it all yourself, run `stet prove --thorough` and then `stet test --thorough --scripts` in this package's folder.

## The calls
| Call | What it does |
|-|-|
| `ftl.mount(options)` | Rebuilds the map, returns a Disk, and finishes the device's earlier ones. A new chip needs no formatting. |
| `disk.write(sector, data)` | Replaces a sector, which is one page long. Once it returns, the data survives any cut. |
| `disk.write_group(entries)` | Replaces several sectors, all or nothing. There may be up to `disk.group_limit()`, which is a block's pages. |
| `disk.get_ready(sectors)` | Does any erasing and copying now, so that this many sectors written next take one program each. It may be up to half a block's pages. |
| `disk.read(sector)` | Returns the data, or none if the sector was never written. `read_into` fills your own buffer. |
| `disk.sector_count`, `disk.sector_size()` | The device's size. |
| `disk.wear()` | Each block's erase count, and the least, the most and the mean. |
| `disk.activity` | The writes and copies since this mount, and their `amplification()`. |

After a cut in a write, a group or `get_ready`, that Disk's reads, writes and `get_ready` always fail with `PowerLost`, so mount again for a new one.

Once a mount succeeds, the device's other Disks are finished for good. Their `write`, `write_group`, `get_ready`, `read` and `read_into` fail with `Error.mounted_again`, whatever the sector or the size, and leave the flash and your buffer alone. One that a cut had stopped keeps to `PowerLost`. Their sizes, activity and wear reports stay as they were. A mount that fails finishes no Disk.

Use a Disk only with the device that it came from. Using it with another, even a copy of its Chip, is your mistake. It may go unnoticed, and can destroy data.

`Options` has `reserve_blocks`, which is a fifth of the device by default and at least 4, and `wear_gap`, which is 16.

## Groups
A group's sectors may be anywhere, in any order. Once `write_group` returns, they're ordinary sectors, and replacing one leaves the others as they are. If it fails with `PowerLost`, the next mount finds them all old or all new, and they stay that way. Any other failure changes no sector, and an empty group does nothing.

A stopped or finished Disk refuses any group. Next comes `too_many_entries`, and then the first faulty entry decides, with `no_such_sector`, `wrong_size` or `repeated_sector`, in that order. A refused group leaves the flash and the Disk as they were.

A group takes one program for each sector, all in one block. If it doesn't fit in the block that's being filled, the rest of that block stays unused until it's reclaimed. So groups are cheapest when they're small, or all of a size that divides a block. This is what a million random sectors cost on a full device of 512 blocks of 64 pages, beside the same writes made singly (bench/groups.stet). Each takes under a second once built.

| Entries in a group | More programs | More erases |
|-|-:|-:|
| 1 to 8 | 5% | 6% |
| 33 | 38% | 73% |
| 64 | none | none |

Flash from before there were groups mounts as it did, and takes them. But once it holds a group, don't go back to that older package, which would misread it.

## Getting ready for a last save
A write that starts a block may first have to reclaim space, erase and level, which can take over a hundred operations. Call `disk.get_ready(5)` when there's time, and the next five sectors that this Disk writes, singly or in groups, take five programs and nothing else. A group that goes past the number isn't covered, and nor is a new Disk, so call it again after each save and each mount.

If there's room already, it programs and erases nothing, so you can repeat it freely. Reads and refused calls use none of the room. Calls don't add up, and a smaller one doesn't take back a larger. It changes no sector, and the activity counts its copies.

A stopped or finished Disk refuses it, even for 0. Next, a number that isn't from 0 to half a block's pages, rounded down, fails with `bad_sector_count`, which has the number and the limit. A refused call changes nothing. A cut anywhere in the call fails it with `PowerLost` and stops the Disk, and if no block can be freed, it fails with `no_free_block`.

If the block that's being filled has too few pages left, the call gives them up and starts another. It copies one live page there, so that the block's erase count survives a cut. If there's nothing to copy, it programs a stub, which holds just the count. So it's cheapest for saves that are small and don't divide a block exactly. This is what it adds when it comes before each group, on the same device as above.

| Sectors in a save | More programs | More erases |
|-|-:|-:|
| 5 | 2% fewer | 2% fewer |
| 8 | 16% | 20% |
| 16 | 31% | 43% |
| 32 | 39% | 76% |

## Limits
- **Blank flash may be spoiled.** A cut can spoil a page or a block that still reads blank. So after a startup nothing is written to a block until it has been erased again, which costs the unused pages of the blocks that were being filled.
- **Short runs of power.** Data is safe however short they are. Progress and even wear are promised only if the power now and then holds for a block's pages and four more programs or erases, and for a group's programs on top of those. A save that waits for `get_ready` needs another block's pages, since the leveling then comes first. Any shorter runs may come between. But if the power never holds that long, writes can stall even on a device that's a tenth full, and the attempts wear a few blocks.
- **Decay, bad blocks and torn bits that read differently each time** are outside the promises. If a page's data changes anyway, reading it fails with `damaged`, wherever it's later copied. But damage to a tag, or to a page while it's the last one written in its block, looks like a torn write. The next startup then falls back on an older write or on none, with no error.
- **Damage can split a group, or take it back.** A sector whose data is damaged reads as `damaged`, and one whose tag is damaged falls back, while the rest of its group stays new. But if the group's last page is the last one written in its block, damage to that page looks like a cut, even after its own sector has been replaced. Then all the group's sectors that are still in that block fall back, with no error. Any that have been copied elsewhere stay new.
- **One flipped bit after a cut can stop all writes.** It can leave live data in every block, so that none can be erased. The device still mounts and can be read, but every write fails with `no_free_block`, even with steady power, and no call gets it out of that. We saw it on 9 of 10,000 small chips, after eight short runs of power each.
- **Wear under frequent cuts** is spread by chance, so it evens out as the device ages. With the power that's asked for above, the worst block that we've measured had 6.75 times the mean. Every block over 4 times was on a device with the smallest reserve and at least two short runs for each long one.
- **Erase counts after cuts** are estimates, once a cut has interrupted an erase or a block's first program. The reported mean has ranged from 0.17 to 2.31 times the true one, and one block's count was out by 8.75 times the mean. Erases that are cut one after another leave no trace, so the report is often low.
- **Saves can pause** while the flash is reclaimed a little in each run. The longest stall that we've measured is 59 rounds, each with a long enough run. That was on a full device of 512 blocks of 64 pages with the smallest reserve, and runs of 5 and 129 operations.

Those are the worst that we found, and not bounds. Apart from that stall, they come from slow/survey.sh, which draws each device's reserve, gap, load and tear, and a round of up to nine short runs of power and a long one. Wear and errors are multiples of the true mean.

| Devices | Blocks | Pages in a block | Mean erases | Worst block | On the median device | Reported mean | Worst error in a block's count | Longest stall |
|-:|-:|-:|-:|-:|-:|-:|-:|-:|
| 3,000 | 100 | 1 to 16 | 200 | 4.43 | 1.19 | 0.17 to 1.51 | 2.31 | 20 rounds |
| 200 | 512 | 64 | 40 | 6.75 | 1.65 | 0.20 to 2.06 | 8.75 | 42 rounds |
| 100 | 512 | 64 | 200 | 3.67 | 1.21 | 0.24 to 2.31 | 3.17 | 31 rounds |

## Your own device
Provide the `Flash` port in flash.stet. Besides its geometry, reads, programs and erases, a device has to keep a count of its mounts, by which a Disk tells whether it's the latest.
- `count_mount()` adds one and returns the new count, and `mount_count()` returns the count. Neither can fail, even with the power off.
- Keep the count in memory, one for each device. It has to last as long as any Disk does, so a cut mustn't reset it.
- A provider that wraps another passes both on, with `forward count_mount, mount_count`.

A Disk asks once, as each call begins. If threads share a device, let only one at a time mount it, read or write.

## How it works
ftl.stet has the public types, and lists the files that have the rest of a Disk.
- **Writing.** Each write goes to a fresh page. Its 32 spare bytes hold the sector number, a sequence number, the block's erase count and checksums (tag.stet). A copy of damaged data is marked there, so that startup doesn't take it for a torn write.
- **A group** takes consecutive pages of one block, and all but the last are marked as pending (group.stet). Startup ignores pending pages unless a later page of their block ends the group. Copies of them are ordinary pages.
- **Starting a block** for new writes is the only time that a Disk reclaims or levels (new_block.stet).
- **Getting ready** starts the next block early, with the reclamation and leveling that a write would have done (getting_ready.stet). A stub's tag is marked so that it can't pass for a sector's, and startup looks for one only in a block that has no other tag.
- **Startup** reads the spare bytes, and takes each sector's newest page (scan.stet). If a cut left no block free, it goes back to the originals of the last copies (startup.stet).
- **Reclamation** copies out of the block with the fewest live pages, until three blocks are free (reclamation.stet). A block is erased only when it's about to be filled.
- **The next block** is the first that has no erase count, because it's new or a cut lost it. Otherwise it's the less worn of two free blocks that are drawn at random, so that no beat of cuts can keep hitting the same one. Once a Disk has programmed a device's worth of pages, it's the least worn. The dice are seeded by the sequence number, so a simulation still repeats exactly (wear_policy.stet and dice.stet).
- **Leveling.** When the next free block has had `wear_gap` more erases than some block that holds data, it's filled with the oldest such data (wear_policy.stet and cold_blocks.stet). After a lost count, the oldest data moves once whatever the counts say.
- **A Disk's first save** may have power for only itself or for leveling, so dice decide whether leveling goes ahead of it. Later writes and groups are followed by theirs.
- **A lost erase count** is taken to be that of the block that was written last, but at most one more than the other free blocks' mean. The block that lost it is the next to be used, so that it gets a count again (history.stet).

## Speed
These are the best of several runs of what `stet build` makes, on one core of a shared 2.5 GHz x86-64 machine, where a run can take twice as long. They include the simulated chip, and use the default options.

bench/controller.stet makes a million writes of a mixed load, with a read after every fourth, and a cut, a startup and a wear report every 2,000 programs and erases or so. More than half of its time goes on startups, which check every page's tag and the data of most blocks' last pages.

| Blocks | Pages in a block | Bytes in a page | Full | A tenth full | Peak memory | Of which the chip's contents |
|-:|-:|-:|-:|-:|-:|-:|
| 512 | 64 | 512 | 1.3 s | 0.5 s | 18 MiB | 17 MiB |
| 1,024 | 64 | 2,048 | 4.3 s | 1.4 s | 133 MiB | 130 MiB |
| 16,384 | 4 | 256 | 3.1 s | 1.2 s | 20 MiB | 18 MiB |

bench/million_writes.stet makes a million writes to a full device of 32,768 pages of 512 bytes.

| Writes | Time | Programs for each write | Erases of a block |
|-|-:|-:|-:|
| In order | 0.2 s | 1.00 | 31 to 32 |
| To 8 busy sectors | 0.2 s | 1.05 | 18 to 35 |
| 90% to a tenth of the sectors | 0.4 s | 2.91 | 81 to 98 |
| At random | 0.5 s | 2.65 | 77 to 85 |
| At random, with 907 cuts and startups | 1.0 s | 2.68 | 78 to 90 |

A larger reserve means less copying. With the smallest, 4 blocks, the random writes above take about 54 programs each.

bench/shapes.stet makes a million writes to 65,536 pages of one byte, in blocks of 1 to 4,096 pages and with gaps down to 1. Each takes under a second.

Unoptimized, under `stet run`, a million random writes to 32,768 pages take about 1 s with pages of 256 bytes, 1.5 s with 512 and 2.5 s with 1,024 (bench/page_sizes.stet).

A mount of that device takes 1 to 2 ms there, so with 1,500 cuts and mounts the writes take about 2.7 times as long (bench/mounts.stet).

## More that's proved
**Your data, in more detail.** The promises about it are proved a call at a time: a new device holds no sectors, startup finds just what the flash holds, and each call leaves it holding the old sectors or the new ones (`holds` in cuts.stet). On the same assumptions, each new page of a sector has a higher sequence number than any sector's intact tag on the flash.

**Startup on damaged flash.** As long as the flash reads the same each time, startup gives each sector its newest page that passes the checks below. After damage, that may be an older write or none, with no error (see [Limits](#limits)).
- The page's tag has to match its checksum.
- If it's the last tagged page of its block, so does its data, unless the page is marked as a copy of damaged data.
- If it's a pending page of a group, a later page of its block has to pass these checks and not be pending.

The one exception is when those pages leave no block free. Startup then leaves out the block that was written last, provided that this changes no sector's data checksum.

**Inside the Disk.** These hold whatever the flash does.
- A single write is acknowledged only after the flash has finished programming a page with its data, sector number and checksum, and the map points to that page.
- No block is erased while it's being filled, or while the map has a live page in it.
- A block's pages are programmed only after this Disk has finished erasing it, in order and once each.
- While any free block has no erase count in the Disk's records, it's one of those that's erased. Once the Disk's activity adds up to a device's worth of pages, it's the free block with the lowest count there, which after cuts needn't be the one that's really least worn. How blocks are drawn before that is only tested.
- Reclamation picks the block with the fewest live pages, of those that have any and aren't being filled.
- Each block's count of live pages is right, and the map's lists from sectors to pages and back agree.
- A torn tag is refused, and torn data doesn't match its checksum. An intact tag reads back as it was written.
- The CRCs are CRC-32C, given std's definition of that.

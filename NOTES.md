# Notes

## Open questions
- **Is the wear even enough with the smallest reserve and many short runs?** A long run with nothing to spare can move at most one block of cold data, while every short run erases one. So such a device has had a block at 6.75 times the mean after 40 erases a block, and 4.43 after 200. It evens out with age, and no device with a larger reserve went over 4.

The owner has settled these, and README.md gives the limits.
- **Settled:** A cut can spoil a page or a block that reads blank.
- **Settled:** Data is safe however short the runs of power are. Progress and even wear are promised only if the power now and then holds for a block's pages and four more operations.
- **Settled:** Decay, bad blocks and torn bits that read differently each time are outside the promises. The damage that's reported stays reported, and no write takes a second program.
- **Settled:** The estimate of a lost erase count is good enough. It's the chip's true wear that has to be spread.
- **Settled:** Unoptimized mounts have to be quick, since that's how users test their brownouts. For that and groups together, a built mount may take a third longer than it did before either.
- **Settled:** That third compares the same flash. The longer mounts of flash that was written in groups are fine.
- **Settled:** Getting ready may use one page of each block that it starts, also on a chip that has never been written.
- **Settled:** A save that waits for getting ready may need another block's pages of power.

## Rules that must always hold
1. A write that was acknowledged reads back until I replace it, wherever the power fails and whichever of the device's Disks I call. An earlier Disk never changes the flash or returns data.
2. A write that was interrupted leaves its sector wholly old or wholly new, and the sector doesn't change its mind later.
3. No block is erased while it holds the only copy of live data.
4. No page is written twice between two finished erases of its block.
5. No series of cuts leaves the device stuck: once the power holds, I can write every sector again, alone or in the largest group.
6. No few blocks take most of the wear, on a young device or an old one, even if some data never changes, I write nothing but groups, or I get ready for every write. The power has to hold now and then as in rule 13, whatever shorter runs come between.
7. Wherever the power fails, a group is wholly old or wholly new, and never changes its mind.
8. Each sector of an acknowledged group reads back until I replace that sector, whatever becomes of the others.
9. No block is erased while it holds the only copy of data that an unfinished group could fall back on.
10. The sectors that I got ready for take one program each and nothing else, however full the device is.
11. Getting ready changes no sector, wherever the power fails.
12. Until a cut interrupts an erase or a block's first program, the wear report is exact, even if I've never written.
13. If the power now and then holds for a block's pages, four more operations, a group's programs and, if I get ready, another block's pages, my saves keep getting through, whatever shorter runs come between.

## Other rules
- A sector number that's out of range, or data that isn't exactly one sector long, is refused and changes nothing.
- A stopped or finished Disk refuses any group, even an empty one. Next, a group is refused if it has more entries than a block has pages. Then its first faulty entry decides, by its sector number, then its size, and then whether an earlier entry named that sector.
- A refused or empty group programs and erases nothing, and leaves the Disk as it was. A group that fails for any reason but lost power changes no sector.
- Apart from reclamation and leveling, a group takes one program for each sector. Once it's acknowledged, each sector counts as one write in the activity.
- A group with one entry is the same as a single write.
- I can get ready for 0 sectors up to half a block's pages, rounded down. That covers the sectors that are written next on that Disk, singly or in groups, but not a group that goes past the number. Reads and refused calls use none of the room. Calls don't add up, and a smaller one doesn't take back a larger.
- If those writes would have needed nothing more, getting ready programs and erases nothing. Otherwise it gives up the rest of the block that's being filled. Its copies count in the activity, the one that starts the new block as reclamation, and it counts no writes. If there's nothing to copy, the block starts with a stub, which the activity doesn't count.
- A stopped or finished Disk refuses to get ready, even for 0. Next, a number that's out of range fails with `bad_sector_count`. A refused call changes nothing.
- If the power fails while getting ready, even in the leveling, that call fails with `PowerLost` and the Disk is stopped.
- The reserve isn't stored. A later mount may use another, but fails with `SectorLeftOut` if that would hide a sector that was written. A group that came out old was never written.
- If the power fails during the leveling that follows a write or a group, that is acknowledged, and the next call fails with `PowerLost`.
- Half the time, a Disk's first write or group also waits for any leveling that's due, unless I got ready for it. A cut there leaves it old.
- If a Disk has reclaimed a block's pages before its first save, no leveling follows that save, and getting ready for it levels only half the time.
- A startup that finds just one block with no tag moves a block of the oldest data at its first leveling. With a `wear_gap` over 16, it does so 16 times in that many. This can happen without a cut, when one new block is left.
- If the power fails during `read`, only that call fails. The Disk is still right about the flash, and works again once the power is back.
- A finished Disk fails with `mounted_again` even while the power is off, unless a cut had already stopped it.
- Once a cut has interrupted an erase or a block's first program, an erase may go uncounted, or the count is estimated. Until some block has been erased twice, a block with no tag counts as new.
- If every block holds the only copy of something, which no cut can cause, sectors can be read, and writes fail with `no_free_block`, as does getting ready for any.
- A device has fewer than 2^32 pages, and a page is under 512 MiB. An erase count has 31 bits and a sequence number 63, and overflowing either panics.

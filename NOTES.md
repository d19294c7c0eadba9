# Notes

## Rules that must always hold
1. A sector that was acknowledged, alone or in a group, reads back until I replace that sector. That's so wherever the power fails, whatever becomes of the rest of its group, and whichever of the device's Disks I call. An earlier Disk never changes the flash or returns data.
2. Wherever the power fails, a write or a group is wholly old or wholly new, and never changes its mind. Getting ready changes no sector.
3. No block is erased while it holds the only copy of live data, or of data that an unfinished group could fall back on.
4. No page is written twice between two finished erases of its block.
5. No series of cuts leaves the device stuck: once the power holds, I can write every sector again, alone or in the largest group.
6. My saves keep getting through if the power now and then holds for a block's pages, four more operations, a group's programs and, if I get ready, another block's pages. Any shorter runs may come between.
7. With that much power, no few blocks take most of the chip's true wear. That's so on a young device or an old one, even if some data never changes, I write nothing but groups, or I get ready for every write.
8. The sectors that I got ready for take one program each and nothing else, however full the device is.
9. Until a cut interrupts an erase or a block's first program, the wear report is exact, even if I've never written.

## Other rules
- A group with one entry is the same as a single write. Once a group is acknowledged, each of its sectors counts as one write in the activity.
- Getting ready may use one page of each block that it starts. The activity counts a copy there as reclamation, and doesn't count a stub. Getting ready counts no writes.
- The reserve isn't stored. A later mount may use another, but fails with `SectorLeftOut` if that would hide a sector that was written. A group that came out old was never written.
- If the power fails during the leveling that follows a write or a group, that is acknowledged, and the next call fails with `PowerLost`.
- Half the time, a Disk's first write or group also waits for any leveling that's due, unless I got ready for it. A cut there leaves it old.
- If a Disk has reclaimed a block's pages before its first save, no leveling follows that save, and getting ready for it levels only half the time.
- A startup that finds just one block with no count moves a block of the oldest data at its first leveling. With a `wear_gap` over 16, it does so 16 times in that many. This can happen without a cut, when one new block is left.
- Until some block has been erased twice, a block with no count is reported as new.
- If the power fails during `read`, only that call fails. The Disk is still right about the flash, and works again once the power is back.
- A finished Disk fails with `mounted_again` even while the power is off, unless a cut had already stopped it.
- If every block holds the only copy of something, which no cut can cause by itself, sectors can be read, and writes fail with `no_free_block`, as does getting ready for any.
- No write takes a second program, not even so that startup could tell damage from a cut.
- Mounts have to be quick under `stet run` too, since that's how users test their brownouts. On the same flash, a built mount may take a third longer than it did before the package had groups. Flash that was written in groups may take longer still.
- A device has fewer than 2^32 pages, and a page is under 512 MiB. An erase count has 31 bits and a sequence number 63, and overflowing either panics.

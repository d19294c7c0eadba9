# Notes

## Open questions
- **May a built mount be a fifth slower, so that an unoptimized one is quick?** `stet run` imitates the instruction that checks each tag, so a million writes with 1,463 mounts take 45 s there. With std's CRC they took 5 s, but a built mount then took at least 19% longer. Built programs may lose only a tenth of their speed, so we've kept the instruction.

The owner has settled these, and README.md gives the limits.
- **Settled:** A cut can spoil a page or a block that reads blank.
- **Settled:** Data is safe however short the runs of power are. Progress and even wear are promised only if the power now and then holds for a block's pages and four more operations.
- **Settled:** Decay, bad blocks and torn bits that read differently each time are outside the promises. The damage that's reported stays reported, and no write takes a second program.
- **Settled:** The estimate of a lost erase count is good enough.

## Rules that must always hold
1. A write that was acknowledged reads back until I replace it, wherever the power fails and whichever of the device's Disks I call. An earlier Disk never changes the flash or returns data.
2. A write that was interrupted leaves its sector wholly old or wholly new, and the sector doesn't change its mind later.
3. No block is erased while it holds the only copy of live data.
4. No page is written twice between two finished erases of its block.
5. No series of cuts leaves the device stuck: once the power holds, I can write every sector again.
6. Data that never changes doesn't leave a few blocks to take all the wear, if the power now and then holds for a block's pages and four more operations.

## Other rules
- A sector number that's out of range, or data that isn't exactly one sector long, is refused and changes nothing.
- The reserve isn't stored. A later mount may use another, but fails with `SectorLeftOut` if that would hide a sector that was written.
- If the power fails during the leveling that follows a write, the write is acknowledged, and the next call fails with `PowerLost`.
- If the power fails during `read`, only that call fails. The Disk is still right about the flash, and works again once the power is back.
- A finished Disk fails with `mounted_again` even while the power is off, unless a cut had already stopped it.
- Erase counts are exact until a cut interrupts an erase or a block's first program. Then an erase may go uncounted, or the count is estimated. Until some block has been erased twice, a block with no tag counts as new.
- If every block holds the only copy of something, which no cut can cause, sectors can be read, and writes fail with `no_free_block`.
- A device has fewer than 2^32 pages, and a page is under 512 MiB. An erase count has 31 bits and a sequence number 64, and overflowing either panics.

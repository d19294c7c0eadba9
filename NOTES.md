# Notes

## Open questions
- **Can a cut spoil a page without changing how it reads?** SPEC.md doesn't say. We assume that it can, as on real flash: a page that looks blank may have had its one write, and a block that looks blank may be half erased. So after a startup nothing is written to a block until it has been erased again. That costs the unused pages of the blocks that were being filled.
- **How short can the time between cuts be?** No data is lost however short it is. But since each startup begins a new block, writes and leveling need the power to hold, at least now and then, for a block's pages and four more programs or erases. If it never does, writes can stall even on a device that's a tenth full, and the attempts wear a few blocks. Interrupted leveling hastens that, by scattering cold data over part-filled blocks. Leveling could wait until the power has held for a while, but then a controller that writes little between startups would never be leveled.
- **Does flash decay, or have bad blocks?** SPEC.md speaks only of power cuts, so we assume that a page keeps its bits until its block is erased, even one that a cut tore. If a page's data changes anyway, reading it fails with `damaged`, wherever it's later copied. But damage to a tag, or to a page while it's the last one written in its block, looks like a torn write. The next startup then falls back on an older write or on none, with no error. Telling the two apart would take a second program for each write.
- **How exact must erase counts be after cuts?** SPEC.md leaves the estimate to us. With cuts every few blocks at irregular times, the worst block we've seen had 1.5 times the mean wear. A perfectly steady beat can make the same blocks lose their counts again and again. We've then seen a block with nearly 5 times the mean, and a report over 4 times too high. A running total of erases in each tag would make a lost count nearly exact, but needs a new layout.

## Rules that must always hold
1. A write that was acknowledged reads back until I replace it, wherever the power fails and whichever of the device's Disks I call. An earlier Disk never changes the flash or returns data.
2. A write that was interrupted leaves its sector wholly old or wholly new, and the sector doesn't change its mind later.
3. No block is erased while it holds the only copy of live data.
4. No page is written twice between two finished erases of its block.
5. No series of cuts leaves the device stuck: once the power holds, I can write every sector again.
6. Data that never changes doesn't leave a few blocks to take all the wear.

## Other rules
- A sector number that's out of range, or data that isn't exactly one sector long, is refused and changes nothing.
- The reserve isn't stored. A later mount may use another, but fails with `SectorLeftOut` if that would hide a sector that was written.
- If the power fails during the leveling that follows a write, the write is acknowledged, and the next call fails with `PowerLost`.
- If the power fails during `read`, only that call fails. The Disk is still right about the flash, and works again once the power is back.
- A finished Disk fails with `mounted_again` even while the power is off, unless a cut had already stopped it.
- Erase counts are exact until a cut interrupts an erase or a block's first program. Then an erase may go uncounted, or the count is estimated. Until some block has been erased twice, a block with no tag counts as new.
- If every block holds the only copy of something, which no cut can cause, sectors can be read, and writes fail with `no_free_block`.
- A device has fewer than 2^32 pages, and a page is under 512 MiB. An erase count has 31 bits and a sequence number 64, and overflowing either panics.

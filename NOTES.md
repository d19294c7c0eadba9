# Notes

## Open questions
- **Can a cut spoil a page without changing how it reads?** SPEC.md doesn't say. We assume that it can, as on real flash: a page that looks blank may have had its one write, and a block that looks blank may be half erased. So after a startup nothing is written to a block until it has been erased again. That costs the unused pages of the blocks that were being filled.
- **Does flash decay, or have bad blocks?** SPEC.md speaks only of power cuts, so we assume that a page keeps its bits until its block is erased.

## Rules that must always hold
1. A write that was acknowledged reads back until I replace it, wherever the power fails.
2. A write that was interrupted leaves its sector wholly old or wholly new, and the sector doesn't change its mind later.
3. No block is erased while it holds the only copy of live data.
4. No page is written twice between two finished erases of its block.
5. No series of cuts leaves the device stuck: once the power holds, I can write every sector again.
6. Data that never changes doesn't leave a few blocks to take all the wear.

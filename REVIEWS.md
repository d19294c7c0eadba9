# Reviews

## 2027-01-07, at fb4384b
I found two bugs, both in wear, and no lost data, wrong read, panic or hang.

I tried these from built callers, which aren't committed:
- 30,000 small devices against a plain list, with 80 startups each. They mixed writes, groups and `get_ready` with every kind of tear, blocks of 1 to 513 pages, all-ones data, and a reserve and a gap that changed between mounts. The sectors, the readied room, the activity, `SectorLeftOut` and the erase counts without cuts were always right.
- The true wear of some 5,000 devices, with cuts that were steady, irregular, mostly short, or timed from a brownout warning.
- A million sectors in each of 40 mixes of shape, gap, reserve and `get_ready`. They took about a second at most, except with the smallest reserve, where the slowest took 11 s.
- The README's example as an added package, the demo, and the gaps that are listed below.

### Bugs
Both start from a new chip of 512 blocks of 64 pages of 8 bytes, with seed 0 and the default options, on which every sector has been written once, in order. The true erases are `chip.erase_counts`. `wear_down` is this loop:

```stet
save = List.filled_by(5, sector => Entry { sector, data: "ring 001".bytes })
for _ in 0..startups {
  var disk = with Flash = edit chip { ftl.mount() }
  with Flash = edit chip { disk.get_ready(5) }
  for done in 1..=saves {
    // The power is steady until the warning that comes before the last save.
    if done == saves { chip.cut_power_after(last_operations, tear) }
    with Flash = edit chip {
      disk.write_group(save)
      disk.get_ready(5) catch PowerLost(_) {}
    }
  }

  chip.restore_power()
}
```

**1. One block takes 45 to 85 times the mean wear, though every run of power is long enough.**
- **Input:** `wear_down` with 50,000 startups, 24 saves, 7 last operations and no `tear`. Every startup finishes at least 126 programs and erases.
- **Right answer:** roughly even wear. SPEC.md asks for it, and rule 6 in NOTES.md promises it once the power holds for 73 operations. The owner accepted the estimates of lost counts, but the worst that README.md gives for them is about 10 times the mean.
- **What it did:** one block had 28,966 erases, against a mean of 393 and a median of 256. `wear()` said "239 to 327 erases a block". It doesn't even out: after 100,000 startups, that was 66,666 against a mean of 788.
- **It doesn't need groups or `get_ready`.** Repeat `cut_power_after(132, :random_bits)`, a mount, and writes to sector 0 until the cut, 50,000 times. One block had 14,070 erases against a mean of 310, and `wear()` said 154 to 171. A beat of 133 with `:nothing` gave the same ratio after 200,000 startups. Beats of 131 and 134 left the wear even. On 64 blocks, a beat of 132 gave under 7 times the mean, so small devices hide most of it.

**2. On a young device, three blocks take 99% of the erases, and the report says that no block has had more than one.**
- **Input:** `wear_down` with 20,000 startups, 12 saves, 5 or 6 last operations and `:random_bits`. With 6, `:nothing` does the same. Every save is acknowledged.
- **Right answer:** roughly even wear, and a report near the true mean of 79. Rule 6 covers getting ready for every write, and README.md says to call it after each save. Each startup only uses 62 or 63 operations, but the power would hold for any number before the warning. NOTES.md says that an untagged block counts as new only until some block has been erased twice.
- **What it did:** three blocks had 13,070, 13,268 and 13,365 erases, and the median block had 1. `wear()` said "0 to 1 erases a block, mean 1.0", so nothing warns the user.
- One save of 32 for each startup, with `get_ready(32)` and 32 last operations, put 9,800 erases or more on each of four blocks, with the same report. With no `tear`, the wear in the first case stayed under 3 times the mean.

### For the owner to decide
README.md names each of these gaps. I tried them, and each could hurt a user.
- **One flipped bit can silently undo or split an acknowledged save.** On 8 blocks of 8 pages, write sectors 0 and 1 as a group, "old" and then "new", and mount. With a bit of page 3's data or tag flipped, both read "old". With a bit of page 2's tag flipped, they read "old" and "new". There's no error. The last save before a cut is the one that's most exposed.
- **Short runs of power stop all writes, and go on wearing the flash.** On a full device of 64 blocks of 64 pages, with 40 operations for each startup, no random write got through after the tenth of 3,000 startups. The worst blocks had 739 erases, and the median had 1.
- **Irregular cuts can put the wear report much further out than README.md's 20% low to 7% high.** When nine startups in ten had at most 3 operations, and the tenth had all that's asked for, I saw reported means of 0.17 and of 9 times the true one.
- **A device that has never been written** took 1,000 erases on one block from 1,000 startups that each got ready, and reported none.

## 2027-01-07, at 221e372
The code is the same as in the review above, so I looked where that didn't, mostly at short and long runs of power that take turns. I found two more bugs, one in wear and one in progress, and no lost data, wrong read or panic.

I tried these from built callers, which aren't committed:
- Whether writes, groups and readied saves keep getting through, on some 14,000 devices. Each had up to nine short runs of power between runs that were as long as README.md asks, or longer. On some 4,000 of them I also looked at the true wear.
- One flipped bit in each page's tag or data in turn, after each of 2,000 cuts.
- With steady power: a million blocks, blocks of 16,384 pages, pages of 16 MiB, the largest gap and reserve, 100 million writes to one sector, a mount before every write, and flash that began full of zeros or junk tags. Every sector read back, and the erase counts were exact.
- Copying a Disk, by itself or in a list or a record, which doesn't compile.

### Bugs
Both start from a new chip with pages of 8 bytes and seed 0, on which every sector has been written once, in order, with "ring 000". The true erases are `chip.erase_counts`.

```stet
var rng = random.new(0)
for _ in 0..rounds {
  for operations in runs {
    chip.cut_power_after(operations, tear)
    with Flash = edit chip {
      var disk = ftl.mount(options)
      loop {
        if gets_ready { disk.get_ready(1) catch PowerLost(_) { break } }
        disk.write(rng.below(disk.sector_count), "ring 001") catch PowerLost(_) { break }
      }
    }

    chip.restore_power()
  }
}
```

**1. When short and long runs of power take turns, two blocks take half of all the erases.**
- **Input:** 512 blocks of 64 pages, the default options, no `get_ready`, runs of `[20, 69]`, the tear `:nothing` and 50,000 rounds.
- **Right answer:** roughly even wear. SPEC.md asks for it, and the owner settled that it's promised if the power now and then holds for a block's pages and four more operations. That's 68, or 69 with a group's one program, and every second run has it.
- **What it did:** two blocks had 49,895 and 49,896 erases, which is 127 times the mean of 391. No other block had more than 211. The two gain an erase in nearly every round, so it doesn't even out.
- **The report is right,** unlike in the two bugs above. `wear()` said "193 to 49896 erases a block, mean 391.2", so the Disk knows how worn those blocks are.
- **It doesn't need an exact beat.** Over 10,000 rounds, the worst block still had over 125 times the mean with no `tear`, or with 0 to 5 operations added to each run at random. Runs of `[20, 80]` gave 78 times. Runs of `[69]` and of `[20, 100]` left the wear even. Readied saves of five sectors gave 69 times with `[30, 30, 147]`.

**2. With the smallest reserve, a controller that gets ready before each save can stop saving for good, though the power holds for as long as README.md asks.**
- **Input:** 256 blocks of 8 pages, `reserve_blocks: 4`, `get_ready`, runs of `[5, 24]`, the tear `:everything` and 200,000 rounds.
- **Right answer:** saves keep getting through. README.md and NOTES.md promise progress with `get_ready` if the power now and then holds for two blocks' pages, four more operations and the save. That's 21, and every second run has 24.
- **What it did:** the last write was acknowledged in round 21,308. In the other 178,692 rounds, `get_ready` never once succeeded, so nothing was saved. Two blocks ended with over 180,000 erases each, against a median of 864. Afterward, a call and a write did succeed with steady power.
- The same runs without `get_ready`, or with the default reserve, were still saving after 50,000 rounds. So were runs of `[24]` alone, and runs with 0 or 1 operations added at random.
- Nine runs of 2 and then one of 23, with `:nothing`, saved nothing from round 4,225 to 50,000. On 512 blocks of 64 pages with a reserve of 4, readied saves of five sectors went up to 506 rounds without one, and then recovered. With the default reserve, the longest that I saw was 30 rounds.

### For the owner to decide
- **One flipped bit after a cut can leave the device unable to write, even with steady power.** Decay is outside the promises, and NOTES.md names `no_free_block`. But README.md's Limits only warn that damage can cost a sector or a group, and the package has no call that gets out of this. Fill 8 blocks of 8 pages as above, with the default options. Run the loop for four startups, with `random.new(902)`, no `get_ready` and `cut_power_after(rng.below(12), :nothing)`. Then have page 27 read with the low bit of spare byte 5 flipped. Every mount succeeds and every sector can be read, but every write fails with `no_free_block`. It's rare: 9 of my 2,000 cuts left such a page, and then only a few. A flipped bit in a page's data did it too.

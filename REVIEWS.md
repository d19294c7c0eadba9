# Reviews

## 2027-01-07, at fb4384b
I found two bugs, both in wear, and no lost data, wrong read, panic or hang.

I tried these from built callers, which aren't committed:
- 30,000 small devices against a plain list, with 80 startups each. They mixed writes, groups and `get_ready` with every kind of tear, blocks of 1 to 513 pages, all-ones data, and a reserve and a gap that changed between mounts. The sectors, the readied room, the activity, `SectorLeftOut` and the erase counts without cuts were always right.
- The true wear of some 5,000 devices, with cuts that were steady, irregular, mostly short, or timed from a brownout warning.
- A million sectors in each of 40 mixes of shape, gap, reserve and `get_ready`. They took about a second at most, except with the smallest reserve, where the slowest took 11 s.
- The README's example as an added package, the demo, and the gaps that are listed below.

### Bugs
Both start from a new chip of 512 blocks of 64 pages of 8 bytes, with seed 0 and the default options, on which every sector has been written once, in order. The true erases are `chip.erase_counts`. `wear_down` is this loop:

```stet
save = List.filled_by(5, sector => Entry { sector, data: "ring 001".bytes })
for _ in 0..startups {
  var disk = with Flash = edit chip { ftl.mount() }
  with Flash = edit chip { disk.get_ready(5) }
  for done in 1..=saves {
    // The power is steady until the warning that comes before the last save.
    if done == saves { chip.cut_power_after(last_operations, tear) }
    with Flash = edit chip {
      disk.write_group(save)
      disk.get_ready(5) catch PowerLost(_) {}
    }
  }

  chip.restore_power()
}
```

**1. One block takes 45 to 85 times the mean wear, though every run of power is long enough.**
- **Input:** `wear_down` with 50,000 startups, 24 saves, 7 last operations and no `tear`. Every startup finishes at least 126 programs and erases.
- **Right answer:** roughly even wear. SPEC.md asks for it, and rule 6 in NOTES.md promises it once the power holds for 73 operations. The owner accepted the estimates of lost counts, but the worst that README.md gives for them is about 10 times the mean.
- **What it did:** one block had 28,966 erases, against a mean of 393 and a median of 256. `wear()` said "239 to 327 erases a block". It doesn't even out: after 100,000 startups, that was 66,666 against a mean of 788.
- **It doesn't need groups or `get_ready`.** Repeat `cut_power_after(132, :random_bits)`, a mount, and writes to sector 0 until the cut, 50,000 times. One block had 14,070 erases against a mean of 310, and `wear()` said 154 to 171. A beat of 133 with `:nothing` gave the same ratio after 200,000 startups. Beats of 131 and 134 left the wear even. On 64 blocks, a beat of 132 gave under 7 times the mean, so small devices hide most of it.

**2. On a young device, three blocks take 99% of the erases, and the report says that no block has had more than one.**
- **Input:** `wear_down` with 20,000 startups, 12 saves, 5 or 6 last operations and `:random_bits`. With 6, `:nothing` does the same. Every save is acknowledged.
- **Right answer:** roughly even wear, and a report near the true mean of 79. Rule 6 covers getting ready for every write, and README.md says to call it after each save. Each startup only uses 62 or 63 operations, but the power would hold for any number before the warning. NOTES.md says that an untagged block counts as new only until some block has been erased twice.
- **What it did:** three blocks had 13,070, 13,268 and 13,365 erases, and the median block had 1. `wear()` said "0 to 1 erases a block, mean 1.0", so nothing warns the user.
- One save of 32 for each startup, with `get_ready(32)` and 32 last operations, put 9,800 erases or more on each of four blocks, with the same report. With no `tear`, the wear in the first case stayed under 3 times the mean.

### For the owner to decide
README.md names each of these gaps. I tried them, and each could hurt a user.
- **One flipped bit can silently undo or split an acknowledged save.** On 8 blocks of 8 pages, write sectors 0 and 1 as a group, "old" and then "new", and mount. With a bit of page 3's data or tag flipped, both read "old". With a bit of page 2's tag flipped, they read "old" and "new". There's no error. The last save before a cut is the one that's most exposed.
- **Short runs of power stop all writes, and go on wearing the flash.** On a full device of 64 blocks of 64 pages, with 40 operations for each startup, no random write got through after the tenth of 3,000 startups. The worst blocks had 739 erases, and the median had 1.
- **Irregular cuts can put the wear report much further out than README.md's 20% low to 7% high.** When nine startups in ten had at most 3 operations, and the tenth had all that's asked for, I saw reported means of 0.17 and of 9 times the true one.
- **A device that has never been written** took 1,000 erases on one block from 1,000 startups that each got ready, and reported none.

// Beats of cuts that are hard on saves or on wear. It fails if saves stall or the wear is uneven.
// The argument names the kind to run.

import ftl { Options }
import ./rounds { Trial, runs_of }

// `saves` is how many have to be acknowledged, where that's known.
fn check(title: Str, trial: Trial, rounds: Int, saves: Int? = none) -> Bool {
  outcome = trial.run(rounds)
  Console.print("{title}: {outcome}")
  outcome.is_even() and outcome.keeps_saving() and (saves is none or outcome.saves == saves)
}

fn short_and_long() -> List<Bool> {
  trial = Trial { round: runs_of([20, 69]), tear: :nothing }
  readied = Trial { ..trial, save_size: 5, gets_ready: true, round: runs_of([30, 30, 147]) }
  [
    check("20 and 69", trial, 5000),
    check("with drawn tears", Trial { ..trial, tear: none }, 5000),
    check("with jitter", Trial { ..trial, jitter: 5 }, 5000),
    check("20 and 80", Trial { ..trial, round: runs_of([20, 80]) }, 5000),
    check("30, 30 and 147", readied, 5000),
  ]
}

// Each startup writes the first sectors as a group, and gets ready again, until a warning comes.
fn warned(save_size: Int, saves: Int, last_operations: Int) -> Trial {
  Trial {
    busy: save_size,
    save_size,
    gets_ready: true,
    round: [:warned(saves, last_operations)],
    tear: :random_bits,
  }
}

fn last_saves() -> List<Bool> {
  [
    check("12 saves of 5", warned(5, 12, 6), 10_000, 120_000),
    check("with nothing torn", Trial { ..warned(5, 12, 6), tear: :nothing }, 10_000, 120_000),
    check("one save of 32", warned(32, 1, 32), 10_000, 10_000),
    check("24 saves of 5", Trial { ..warned(5, 24, 7), tear: none }, 10_000, 240_000),
    check("a tenth full", Trial { ..warned(5, 12, 6), percent_full: 10 }, 2000, 24_000),
  ]
}

fn tight_reserve() -> List<Bool> {
  trial = Trial {
    blocks: 256,
    pages_per_block: 8,
    options: Options { reserve_blocks: 4 },
    gets_ready: true,
    round: runs_of([5, 24]),
    tear: :everything,
  }

  nine_short = Trial { ..trial, round: runs_of([2, 2, 2, 2, 2, 2, 2, 2, 2, 23]), tear: :nothing }
  much_to_reclaim = Trial { options: trial.options, round: runs_of([5, 129]), tear: :nothing }
  no_time_to_level = Trial {
    options: trial.options,
    busy: 1,
    round: runs_of([13, 13, 68]),
    tear: :random_bits,
  }

  [
    check("5 and 24", trial, 40_000),
    check("nine of 2, and 23", nine_short, 10_000),
    check("13, 13 and 68", no_time_to_level, 10_000),
    check("5 and 129", much_to_reclaim, 10_000),
  ]
}

fn steady_beat() -> List<Bool> {
  [130, 131, 132, 133, 134].map(beat => {
    check("{beat}", Trial { busy: 1, round: runs_of([beat]), tear: :random_bits }, 10_000)
  })
}

fn main() {
  [kind] = Env.args() else panic("name a kind of beat")
  passed = match "{kind}" {
    "short_and_long" => short_and_long()
    "last_saves" => last_saves()
    "tight_reserve" => tight_reserve()
    "steady_beat" => steady_beat()
    else => panic("there's no such kind of beat")
  }

  if passed.has(false) { panic("saves stalled, or the wear is uneven") }
}

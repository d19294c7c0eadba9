// Beats of cuts that are hard on saves or on wear. It fails if saves stall or the wear is uneven.

import cores
import ftl { Options }
import ./rounds { Outcome, Trial, runs_of }

// `saves` is how many have to be acknowledged, where that's known.
data Beat { title: Text, trial: Trial, rounds: Int, saves: Int? }

fn Beat.new(title: Str, trial: Trial, rounds: Int, saves: Int? = none) -> Beat {
  Beat { title, trial, rounds, saves }
}

fn Beat.accepts(self, outcome: Outcome) -> Bool {
  outcome.is_even() and outcome.keeps_saving() and (@saves is none or outcome.saves == @saves)
}

// Short and long runs of power take turns on a large device.
fn short_and_long() -> List<Beat> {
  trial = Trial { round: runs_of([20, 69]), tear: :nothing }
  readied = Trial { ..trial, save_size: 5, gets_ready: true, round: runs_of([30, 30, 147]) }
  [
    Beat("20 and 69", trial, 5000),
    Beat("with drawn tears", Trial { ..trial, tear: none }, 5000),
    Beat("with jitter", Trial { ..trial, jitter: 5 }, 5000),
    Beat("20 and 80", Trial { ..trial, round: runs_of([20, 80]) }, 5000),
    Beat("30, 30 and 147", readied, 5000),
  ]
}

// Each startup writes the first sectors as a group, and gets ready again, until a warning comes.
fn warned(save_size: Int, saves: Int, last_operations: Int) -> Trial {
  Trial {
    busy: save_size,
    save_size,
    gets_ready: true,
    round: [:warned(saves, last_operations)],
    tear: :random_bits,
  }
}

// A young device's power fails just after each startup's last save.
fn last_saves() -> List<Beat> {
  [
    Beat("12 saves of 5", warned(5, 12, 6), 10_000, 120_000),
    Beat("with nothing torn", Trial { ..warned(5, 12, 6), tear: :nothing }, 10_000, 120_000),
    Beat("one save of 32", warned(32, 1, 32), 10_000, 10_000),
    Beat("24 saves of 5", Trial { ..warned(5, 24, 7), tear: none }, 10_000, 240_000),
    Beat("a tenth full", Trial { ..warned(5, 12, 6), percent_full: 10 }, 2000, 24_000),
  ]
}

// Short and long runs of power take turns with the smallest reserve.
fn tight_reserve() -> List<Beat> {
  trial = Trial {
    blocks: 256,
    pages_per_block: 8,
    options: Options { reserve_blocks: 4 },
    gets_ready: true,
    round: runs_of([5, 24]),
    tear: :everything,
  }

  nine_short = Trial { ..trial, round: runs_of([2, 2, 2, 2, 2, 2, 2, 2, 2, 23]), tear: :nothing }
  much_to_reclaim = Trial { options: trial.options, round: runs_of([5, 129]), tear: :nothing }
  no_time_to_level = Trial {
    options: trial.options,
    busy: 1,
    round: runs_of([13, 13, 68]),
    tear: :random_bits,
  }

  [
    Beat("5 and 24", trial, 40_000),
    Beat("nine of 2, and 23", nine_short, 10_000),
    Beat("13, 13 and 68", no_time_to_level, 10_000),
    Beat("5 and 129", much_to_reclaim, 10_000),
  ]
}

// A large device is cut after the same long run every time.
fn steady_beat() -> List<Beat> {
  [130, 131, 132, 133, 134].map(beat => {
    Beat("{beat}", Trial { busy: 1, round: runs_of([beat]), tear: :random_bits }, 10_000)
  })
}

fn main() {
  beats = short_and_long() + last_saves() + tight_reserve() + steady_beat()
  outcomes = cores.map(beats, beat => beat.trial.run(beat.rounds))
  var faults = 0
  for at, beat in beats {
    Console.print("{beat.title}: {outcomes[at]}")
    if not beat.accepts(outcomes[at]) { faults += 1 }
  }

  if faults > 0 { panic("saves stalled, or the wear is uneven") }
}

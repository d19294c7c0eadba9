// Beats of cuts that are hard on saves or on wear. It fails if saves stall or the wear is uneven.
// The argument names the kind to run.

import ftl { Options }
import ./rounds { Trial, runs_of }

fn check(title: Str, trial: Trial, rounds: Int) -> Bool {
  outcome = trial.run(rounds)
  Console.print("{title}: {outcome}")
  outcome.is_even() and outcome.keeps_saving()
}

fn tight_reserve() -> List<Bool> {
  trial = Trial {
    blocks: 256,
    pages_per_block: 8,
    options: Options { reserve_blocks: 4 },
    gets_ready: true,
    round: runs_of([5, 24]),
    tear: :everything,
  }

  nine_short = Trial { ..trial, round: runs_of([2, 2, 2, 2, 2, 2, 2, 2, 2, 23]), tear: :nothing }
  [check("5 and 24", trial, 40_000), check("nine of 2, and 23", nine_short, 10_000)]
}

fn main() {
  [kind] = Env.args() else panic("name a kind of beat")
  passed = match "{kind}" {
    "tight_reserve" => tight_reserve()
    else => panic("there's no such kind of beat")
  }

  if passed.has(false) { panic("saves stalled, or the wear is uneven") }
}

// Wears down many small devices through frequent cuts, each with its own shape, load and tear. It
// fails if the erases that the chip really had are uneven, or if the report is far from them.

import cores
import ftl { Options }
import random
import ftl/chip { Tear }
import ./draws { Load, pick }
import ./rounds { Outcome, Trial }

const devices = 200
const mean_erases = 300
const percent_close = 95

type Cuts = steady | irregular

fn draw(seed: Int, cuts: Cuts, load: Load) -> Trial {
  var rng = random.new(seed)
  per_block = max(load.least, pick(edit rng, [1, 2, 4, 8, 16]))
  device = Trial {
    blocks: 20 + rng.below(50),
    pages_per_block: per_block,
    options: Options { wear_gap: pick(edit rng, [1, 4, 16, 16]) },
    percent_full: pick(edit rng, [5, 10, 30, 50, 80, 100, 100]),
    least_in_use: load.least,
    seed,
    round: [],
    tear: none,
  }

  in_use = device.sectors_in_use()
  busy = min(in_use, pick(edit rng, [load.least, 8, in_use / 4 + load.least, in_use]))
  save_size = min(busy, load.draw_save_size(edit rng, per_block))

  // A faster beat leaves no time for leveling.
  fastest = per_block + 4 + if load == :singles { 0 } else { save_size }
  beat = fastest + rng.below(4 * (per_block + 1))
  (shortest, jitter) = match cuts {
    :steady => (beat, 0)
    :irregular => (0, 2 * beat - 1)
  }

  Trial {
    ..device,
    busy,
    save_size,
    saves_neighbors: true,
    gets_ready: load == :readied,
    round: [:of(shortest)],
    jitter,
    tear: Tear.all.get(rng.below(Tear.all.size + 3)),
  }
}

// Returns whether the least worn block, the most worn and the reported mean are all within this
// factor of the true mean.
fn is_within(outcome: Outcome, factor: F64) -> Bool {
  [outcome.least, outcome.most, outcome.reported_mean].all(ratio => 1.0 / factor <= ratio <= factor)
}

// A steady beat can make the same blocks lose their counts again and again, so it's allowed more.
table worst_factor(cuts: Cuts) -> F64 {
  :steady    => 5.0
  :irregular => 2.0
}

fn check(cuts: Cuts, load: Load) {
  trials = List.filled_by(devices, seed => draw(seed, cuts, load))
  outcomes = cores.map(trials, trial => trial.run(0, mean_erases))
  close = outcomes.count(outcome => is_within(outcome, 1.5))
  far = outcomes.count(outcome => not is_within(outcome, worst_factor(cuts)))
  title = "{load.name}, {cuts.name} cuts"
  Console.print("{title}: {close} of {devices} devices are close to even, and {far} far")
  if far > 0 or close < devices * percent_close / 100 { panic("the wear or its report is off") }
}

fn main() {
  for load in Load.all {
    for cuts in Cuts.all { check(cuts, load) }
  }
}

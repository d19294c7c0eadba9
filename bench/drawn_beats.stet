// Draws devices, loads and rounds of cuts. Each round has up to nine short runs of power, and then
// one that's as long as README.md asks. It fails if saves stall on any of them, or if by the
// chip's own counts any block has had more than four times the mean wear.

import ftl { Options }
import random
import ftl/chip { Tear }
import ./draws { Load, pick }
import ./rounds { Run, Trial }

const devices = 300
const mean_erases = 200

fn draw_round(edit rng: random.Rng, per_block: Int, save_size: Int, needed: Int) -> List<Run> {
  // The shortest runs end in a block's erase or its first programs.
  var round = List.filled_by(pick(edit rng, [0, 1, 1, 1, 2, 3, 9]), _ => {
    Run.of(rng.below(if rng.chance(0.5) { 4 } else { needed }))
  })

  if round.first() is some(first) and rng.chance(0.5) { round = round.map(_ => first) }
  if rng.chance(0.2) {
    saves = 2 + rng.below(3 * per_block / save_size)
    round.push(:warned(saves, save_size + rng.below(4)))
  } else {
    round.push(:of(needed + rng.below(pick(edit rng, [1, 1, 1, 1, 4, per_block, 8 * per_block]))))
  }

  round
}

// Its blocks have one of these numbers of pages.
pub fn draw(seed: Int, blocks: Int, block_sizes: [Int]) -> Trial {
  var rng = random.new(seed)
  per_block = pick(edit rng, block_sizes)
  load = if per_block == 1 { Load.singles } else { Load.all[rng.below(3)] }
  save_size = load.draw_save_size(edit rng, per_block)
  needed = match load {
    :singles => per_block + 4
    :groups => per_block + 4 + save_size
    :readied => 2 * per_block + 4 + save_size
  }

  Trial {
    blocks,
    pages_per_block: per_block,
    options: Options {
      reserve_blocks: pick(edit rng, [4, 4, 4, 6, blocks / 5, blocks / 5]),
      wear_gap: pick(edit rng, [1, 4, 16, 16]),
    },
    percent_full: pick(edit rng, [10, 80, 100, 100, 100, 100]),
    busy: if rng.chance(0.4) { none } else { pick(edit rng, [1, 1, per_block, 5 * per_block]) },
    save_size,
    gets_ready: load == :readied,
    round: draw_round(edit rng, per_block, save_size, needed),
    jitter: pick(edit rng, [0, 0, 0, 0, 3]),
    tear: Tear.all.get(rng.below(Tear.all.size + 2)),
  }
}

fn main() {
  var faults = 0
  for seed in 0..devices {
    trial = draw(seed, 100, [1, 2, 3, 4, 4, 8, 8, 16])
    outcome = trial.run(0, mean_erases)

    // A new block may be cut at the end of one round and in each short run, and then gets its turn.
    starts_evenly = outcome.most_while_young <= trial.round.size + 1
    if outcome.keeps_saving() and outcome.is_even() and starts_evenly { continue }
    Console.print("seed {seed}: {outcome}, for {trial}")
    faults += 1
  }

  Console.print("saves stalled or the wear was uneven on {faults} of {devices} devices")
  if faults > 0 { panic("saves stalled, or the wear is uneven") }
}

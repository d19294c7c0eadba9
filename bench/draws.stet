// What the benchmarks that draw their devices have in common.

import random

// A readied save is a group that's got ready for. `least` is the fewest pages in a block, and the
// fewest sectors, that a load needs.
pub table Load | least: Int {
  singles      | 1
  groups       | 2
  readied      | 2
}

pub fn Load.draw_save_size(self, edit rng: random.Rng, per_block: Int) -> Int {
  match self {
    :singles => 1
    :groups => rng.between(2, per_block)
    :readied => rng.between(1, per_block / 2)
  }
}

pub fn pick(edit rng: random.Rng, choices: [Int]) -> Int { choices[rng.below(choices.size)] }

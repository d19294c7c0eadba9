// Measures the figures in the README's Limits, on many more and larger devices than
// drawn_beats.stet has time for. It takes about twenty minutes on four cores.

import cores
import ./drawn_beats { draw }
import ./rounds { Outcome }

fn print_range(title: Str, outcomes: [Outcome], figure: fn(Outcome) -> F64) {
  sorted = outcomes.map(figure).sorted_by(value => value)
  [least, median, most] = [0, sorted.size / 2, sorted.size - 1].map(at => sorted[at].to_fixed(2))
    else panic("there are three places")
  Console.print("  {title}: {least} to {most}, median {median}")
}

fn survey(blocks: Int, block_sizes: [Int], devices: Int, mean_erases: Int) {
  trials = List.filled_by(devices, seed => draw(seed, blocks, block_sizes))
  outcomes = cores.map(trials, trial => trial.run(0, mean_erases))
  Console.print("{devices} devices of {blocks} blocks of {block_sizes}, to {mean_erases} erases")
  print_range("worst block", outcomes, outcome => outcome.most)
  print_range("reported mean", outcomes, outcome => outcome.reported_mean)
  print_range("worst error", outcomes, outcome => outcome.worst_error)
  print_range("longest stall", outcomes, outcome => F64(outcome.stall))
  for seed, outcome in outcomes {
    if outcome.is_even() and outcome.keeps_saving() { continue }
    Console.print("  seed {seed}: {outcome}, for {trials[seed]}")
  }
}

fn main() {
  survey(100, [1, 2, 3, 4, 4, 8, 8, 16], 3000, 200)
  survey(512, [64], 200, 40)
  survey(512, [64], 100, 200)
}

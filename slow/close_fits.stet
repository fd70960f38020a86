// Tries close fits up to README.md's limit of 15 columns, where a miss is too rare for the tests to
// find, and exits with 1 if there is one. It takes a few minutes:
//   stet build slow/close_fits.stet -o tmp/close_fits && tmp/close_fits

import lbfgs { minimise }
import random
import ../tests/regression { draw_close }

const fits = 20_000

fn reaches_minimum(seed: Int, column_count: Int) -> Bool {
  var rng = random.new(seed + 77_777_777)
  (ratio, size) = (10.0.powi(rng.below(11)), 10.0.powi(rng.below(13)))
  fit = draw_close(seed, column_count, ratio, size, size / 10.0.powi(rng.below(18)))
  outcome = minimise(fit.zeros(), w => fit.evaluate(w))
  fit.close_end(outcome, size) == :at_minimum
}

fn main() -> u8 {
  var code: u8 = 0
  for column_count in [3, 6, 10, 15] {
    var misses = List<Int>()
    for seed in 0..fits {
      if not reaches_minimum(seed, column_count) { misses.push(seed) }
    }

    Console.print("{column_count} columns: {misses.size} of {fits} missed {misses}")
    if not misses.is_empty() { code = 1 }
  }

  code
}

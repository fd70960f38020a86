// Measures how far apart a fit's scales may be, for the table in README.md, and exits with 1 if a
// fit within the stated limit goes wrong. It takes a few minutes:
//   stet build slow/scales.stet -o tmp/scales && tmp/scales

import lbfgs { minimise }
import ../tests/regression { regression_end }
import ./tally { tally_scales }

fn main() -> u8 {
  tally_scales([3, 6, 10, 15, 20], [4, 8, 10, 12, 16], (_, regression) => {
    outcome = minimise(regression.zeros(), w => regression.evaluate(w))
    [regression_end(outcome, regression.least_value())]
  })
}

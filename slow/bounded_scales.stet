// Measures how far apart the scales of a fit with bounds may be, for the table in README.md, and
// exits with 1 if a fit within the stated limit goes wrong. It takes about twenty minutes:
//   stet build slow/bounded_scales.stet -o tmp/bounded_scales && tmp/bounded_scales

import ../tests/bounded_fit { draw_bounds }
import ../tests/regression { regression_end }
import ./tally { tally_scales }

fn main() -> u8 {
  tally_scales([3, 6, 10, 15], [4, 8, 10, 12, 16], (seed, regression) => {
    fit = draw_bounds(seed, regression)
    [regression_end(fit.solve(), fit.least_value())]
  })
}

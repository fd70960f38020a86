// Checks that the limit in README.md holds for each stage of a run whose bounds are changed, and
// exits with 1 if one goes wrong. It takes about ten minutes:
//   stet build slow/staged_fits.stet -o tmp/staged_fits && tmp/staged_fits

import ../tests/bounded_fit { draw_bounds }
import ../tests/regression { regression_end }
import ./tally { tally_scales }

fn main() -> u8 {
  tally_scales([3, 6, 10, 15], [4, 8, 10], (seed, regression) => {
    stages = draw_bounds(seed, regression).solve_in_stages(seed)
    stages.map(stage => regression_end(stage.outcome, stage.fit.least_value()))
  })
}

// Checks that the limit in README.md holds for each stage of a run whose bounds are changed, and
// exits with 1 if one goes wrong. It takes about ten minutes:
//   stet build slow/staged_fits.stet -o tmp/staged_fits && tmp/staged_fits

import ../tests/bounded_fit { draw_bounds }
import ../tests/regression { Model, draw, regression_end }

const fits = 1000

fn main() -> u8 {
  Console.print("Of {fits} runs' stages: stopped as if at the minimum but weren't / another reason")
  var code: u8 = 0
  for column_count in [3, 6, 10, 15] {
    for digits in [4, 8, 10] {
      var wrong = List<Int>(), unfinished = List<Int>()
      for seed in 0..fits {
        fit = draw_bounds(seed, draw(seed, Model.all[seed % 3], column_count, 10.0.powi(digits)))
        for stage in fit.solve_in_stages(seed) {
          end = regression_end(stage.outcome, stage.fit.least_value())
          if end == :unfinished { unfinished.push(seed) } else if end == :short { wrong.push(seed) }
        }
      }

      seeds = wrong + unfinished
      Console.print(
        "{column_count} columns, 1e{digits} apart: {wrong.size} / {unfinished.size} {seeds}"
      )
      if not seeds.is_empty() { code = 1 }
    }
  }

  code
}

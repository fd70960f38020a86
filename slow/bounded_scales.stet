// Measures how far apart the scales of a fit with bounds may be, for the table in README.md, and
// exits with 1 if a fit within the stated limit goes wrong. It takes about twenty minutes:
//   stet build slow/bounded_scales.stet -o tmp/bounded_scales && tmp/bounded_scales

import ../tests/bounded_fit { draw_bounds }
import ../tests/regression { Model, draw, regression_end }

const fits = 1000

fn main() -> u8 {
  Console.print("Of {fits} fits: stopped as if at the minimum but weren't / gave another reason")
  var code: u8 = 0
  for column_count in [3, 6, 10, 15] {
    for digits in [4, 8, 10, 12, 16] {
      var wrong = List<Int>(), unfinished = List<Int>()
      for seed in 0..fits {
        fit = draw_bounds(seed, draw(seed, Model.all[seed % 3], column_count, 10.0.powi(digits)))
        end = regression_end(fit.solve(), fit.least_value())
        if end == :unfinished { unfinished.push(seed) } else if end == :short { wrong.push(seed) }
      }

      seeds = wrong + unfinished
      Console.print(
        "{column_count} columns, 1e{digits} apart: {wrong.size} / {unfinished.size} {seeds}"
      )
      if column_count <= 15 and digits <= 10 and not seeds.is_empty() { code = 1 }
    }
  }

  code
}

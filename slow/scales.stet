// Measures how far apart a fit's scales may be, for the table in README.md, and exits with 1 if a
// fit within the stated limit goes wrong. It takes a few minutes:
//   stet build slow/scales.stet -o tmp/scales && tmp/scales

import lbfgs { minimise }
import ../tests/regression { Model, draw, regression_end }

const fits = 1000

fn main() -> u8 {
  Console.print("Of {fits} fits: stopped as if at the minimum but weren't / gave another reason")
  var code: u8 = 0
  for column_count in [3, 6, 10, 15, 20] {
    for digits in [4, 8, 10, 12, 16] {
      var wrong = 0, unfinished = 0
      for seed in 0..fits {
        regression = draw(seed, Model.all[seed % 3], column_count, 10.0.powi(digits))
        outcome = minimise(regression.zeros(), w => regression.evaluate(w))
        end = regression_end(outcome, regression.least_value())
        if end == :unfinished { unfinished += 1 } else if end == :short { wrong += 1 }
      }

      Console.print("{column_count} columns, 1e{digits} apart: {wrong} / {unfinished}")
      if column_count <= 15 and digits <= 10 and wrong + unfinished > 0 { code = 1 }
    }
  }

  code
}

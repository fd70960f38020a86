// Poisson rates, each fitted to a count and an exposure.

import lbfgs { Evaluation }
import random

type Point = List<F64>

pub data Rates { counts: Point, exposures: Point }

pub fn Rates.ones(self) -> Point { @counts.map(_ => 1.0) }

pub fn Rates.evaluate(self, rates: [F64]) -> Evaluation<Point> {
  var value = 0.0, gradient = List.filled(rates.size, 0.0)
  for i, x in rates {
    value += @exposures[i] * x - @counts[i] * x.ln()
    gradient[i] = @exposures[i] - @counts[i] / x
  }

  Evaluation { value, gradient }
}

pub fn Rates.least_value(self) -> F64 {
  @evaluate(List.filled_by(@counts.size, i => @counts[i] / @exposures[i])).value
}

// Each count and exposure is a whole number with up to `digits` digits after its first. With an
// even seed, they're all powers of ten.
pub fn draw_rates(seed: Int, size: Size, digits: Int) -> Rates {
  var rng = random.new(seed)
  numbers = List.filled_by(2 * size, _ => if seed % 2 == 0 {
    10.0.powi(rng.below(digits + 1))
  } else {
    10.0.pow(F64(digits) * rng.float()).round()
  })

  Rates { counts: numbers[..size], exposures: numbers[size..] }
}

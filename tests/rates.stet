// Poisson rates, each fitted to a count and an exposure.

import lbfgs { Evaluation }

type Point = List<F64>

pub data Rates { counts: Point, exposures: Point }

pub fn Rates.ones(self) -> Point { @counts.map(_ => 1.0) }

pub fn Rates.evaluate(self, rates: [F64]) -> Evaluation<Point> {
  var value = 0.0, gradient = List.filled(rates.size, 0.0)
  for i, x in rates {
    value += @exposures[i] * x - @counts[i] * x.ln()
    gradient[i] = @exposures[i] - @counts[i] / x
  }

  Evaluation { value, gradient }
}

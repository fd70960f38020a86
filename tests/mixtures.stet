// The free energy of a mixture, in which some amounts are only traces.

import lbfgs { Evaluation }

type Point = List<F64>

// Each amount is best at exp(-energy).
pub data Mixture { energies: Point }

pub fn Mixture.ones(self) -> Point { @energies.map(_ => 1.0) }

pub fn Mixture.evaluate(self, amounts: [F64]) -> Evaluation<Point> {
  var value = 0.0, gradient = List.filled(amounts.size, 0.0)
  for i, x in amounts {
    value += x * (x.ln() - 1.0 + @energies[i])
    gradient[i] = x.ln() + @energies[i]
  }

  Evaluation { value, gradient }
}

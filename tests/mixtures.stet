// The free energy of a mixture, in which some amounts are only traces.

import lbfgs { Evaluation }
import random

type Point = List<F64>

// Each amount is best at exp(-energy).
pub data Mixture { energies: Point }

pub fn Mixture.ones(self) -> Point { @energies.map(_ => 1.0) }

pub fn Mixture.evaluate(self, amounts: [F64]) -> Evaluation<Point> {
  var value = 0.0, gradient = List.filled(amounts.size, 0.0)
  for i, x in amounts {
    value += x * (x.ln() - 1.0 + @energies[i])
    gradient[i] = x.ln() + @energies[i]
  }

  Evaluation { value, gradient }
}

// The least value with each amount at least `floor`.
pub fn Mixture.least_value(self, floor: F64) -> F64 {
  @evaluate(@energies.map(energy => max(floor, (-energy).exp()))).value
}

// The first amount is best at 1 to 150, and the rest at 1 or less, with energies up to `greatest`.
// With an even seed, those are whole numbers.
pub fn draw_mixture(seed: Int, size: Size, greatest: F64) -> Mixture {
  var rng = random.new(seed)
  energies = List.filled_by(size, i => rng.float() * if i == 0 { -5.0 } else { greatest })
  Mixture {
    energies: if seed % 2 == 0 { energies.map(energy => energy.round()) } else { energies },
  }
}

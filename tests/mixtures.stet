// The free energy of a mixture, in which some amounts are only traces.

import lbfgs { Evaluation }
import random

type Point = List<F64>

// Each amount is best at exp(-energy).
pub data Mixture { energies: Point }

pub fn Mixture.ones(self) -> Point { @energies.map(_ => 1.0) }

pub fn Mixture.evaluate(self, amounts: [F64]) -> Evaluation<Point> {
  var value = 0.0, gradient = List.filled(amounts.size, 0.0)
  for i, x in amounts {
    value += x * (x.ln() - 1.0 + @energies[i])
    gradient[i] = x.ln() + @energies[i]
  }

  Evaluation { value, gradient }
}

// The least value with each amount at least `floor`.
pub fn Mixture.least_value(self, floor: F64) -> F64 {
  @evaluate(@energies.map(energy => max(floor, (-energy).exp()))).value
}

// The first amount is best at 1 to 150, and the rest at 1 or less, with energies up to `greatest`.
// With an even seed, those are whole numbers.
pub fn draw_mixture(seed: Int, size: Size, greatest: F64) -> Mixture {
  var rng = random.new(seed)
  energies = List.filled_by(size, i => rng.float() * if i == 0 { -5.0 } else { greatest })
  Mixture {
    energies: if seed % 2 == 0 { energies.map(energy => energy.round()) } else { energies },
  }
}

// A mixture with a penalty that holds the sum of its amounts, each times its weight, near a total.
pub data HeldMixture { mixture: Mixture, weights: Point, total: F64, stiffness: F64 }

fn HeldMixture.excess(self, amounts: [F64]) -> F64 {
  List.filled_by(amounts.size, i => @weights[i] * amounts[i]).sum() - @total
}

pub fn HeldMixture.evaluate(self, amounts: [F64]) -> Evaluation<Point> {
  var sum = @mixture.evaluate(amounts)
  excess = @excess(amounts)
  sum.value += @stiffness * excess * excess / 2.0
  for i, weight in @weights { sum.gradient[i] += @stiffness * excess * weight }
  sum
}

// The penalty adds the same price to each unit of weight's energy, and this bisects for that price.
pub fn HeldMixture.least_value(self, floor: F64) -> F64 {
  var low = -100.0, high = 100.0, best = Point()
  for _ in 0..100 {
    price = (low + high) / 2.0
    best = List.filled_by(@weights.size, i => {
      max(floor, (-@mixture.energies[i] - price * @weights[i]).exp())
    })

    if price < @stiffness * @excess(best) { low = price } else { high = price }
  }

  @evaluate(best).value
}

// Two amounts are large, and the rest have energies up to `greatest`. The stiffness is up to 1e6.
pub fn draw_held_mixture(seed: Int, size: Size, greatest: F64) -> HeldMixture {
  var rng = random.new(seed)
  energies = List.filled_by(size, i => rng.float() * if i < 2 { -2.0 } else { greatest })
  weights = energies.map(_ => F64(1 + rng.below(3)))
  HeldMixture {
    mixture: Mixture { energies },
    weights,
    total: 3.0,
    stiffness: 1e6.pow(rng.float()),
  }
}

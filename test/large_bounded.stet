// Minimises a bowl of a million variables, about half of which end on their bounds.

import lbfgs { Bounds, Evaluation, minimise_within }

const size = 1_000_000

fn bowl(x: [F64], centre: [F64]) -> Evaluation<List<F64>> {
  var value = 0.0, gradient = List.filled(x.size, 0.0)
  for i in 0..x.size {
    (weight, miss) = (F64(1 + i % 10), x[i] - centre[i])
    value += weight * miss * miss
    gradient[i] = 2.0 * weight * miss
  }

  Evaluation { value, gradient }
}

fn main() -> u8 {
  centre = List.filled_by(size, i => F64(i).sin())
  bounds = Bounds { lower: List.filled(size, 0.0), upper: List.filled(size, F64.infinity()) }
  began = Clock.monotonic()
  outcome = minimise_within(bounds, List.filled(size, 1.0), x => bowl(x, centre))
  Console.print("{outcome.iterations} iterations in {Clock.monotonic() - began}: {outcome.stop}")
  if outcome.stop is not :small_gradient | :precision_limit or outcome.iterations > 200 { return 1 }

  for i, x in outcome.point {
    if not x.is_near(max(centre[i], 0.0), if centre[i] < -0.01 { 0.0 } else { 0.01 }) { return 1 }
  }

  0
}

// Minimises Rosenbrock's function of a million variables.

import lbfgs { Evaluation, minimise }

const size = 1_000_000

fn rosenbrock(x: List<F64>) -> Evaluation<List<F64>> {
  var value = 0.0, gradient = List.filled(x.size, 0.0)
  for i in 0..x.size by 2 {
    (off_floor, off_end) = (x[i + 1] - x[i] * x[i], 1.0 - x[i])
    value += 100.0 * off_floor * off_floor + off_end * off_end
    gradient[i] = -400.0 * x[i] * off_floor - 2.0 * off_end
    gradient[i + 1] = 200.0 * off_floor
  }

  Evaluation { value, gradient }
}

fn main() -> u8 {
  start = List.filled_by(size, i => if i % 2 == 0 { -1.2 - 0.001 * F64(i).sin() } else { 1.0 })
  began = Clock.monotonic()
  outcome = minimise(start, rosenbrock)
  Console.print("{outcome.iterations} iterations in {Clock.monotonic() - began}: {outcome.stop}")
  is_solved = outcome.stop == :small_gradient and outcome.point.all(x => x.is_near(1.0, 1e-5))
  if is_solved { 0 } else { 1 }
}

// Objectives for the tests. Most are from Moré, Garbow and Hillstrom (1981), and their minimum
// is 0.

import lbfgs { Bounds, Evaluation, LineSearch }
import random

pub type Point = List<F64>

pub fn at(value: F64, take gradient: Point) -> Evaluation<Point> { Evaluation { value, gradient } }

pub fn expect_within(bounds: Bounds<Point>, point: Point) {
  for i, x in point { expect bounds.lower[i] <= x <= bounds.upper[i] }
}

pub table Problem | start: [F64]          | minimum: [F64] {
  rosenbrock      | [-1.2, 1.0]           | [1.0, 1.0]
  beale           | [1.0, 1.0]            | [3.0, 0.5]
  badly_scaled    | [1.0, 1.0]            | [1e6, 2e-6]
  singular        | [3.0, -1.0, 0.0, 1.0] | [0.0, 0.0, 0.0, 0.0]
  barrier         | [0.001, 30.0, 0.2]    | [1.0, 1.0, 1.0]
}

pub fn Problem.evaluate(self, x: Point) -> Evaluation<Point> {
  match self {
    :rosenbrock =>
      squares([at(10.0 * (x[1] - x[0] * x[0]), [-20.0 * x[0], 10.0]), at(1.0 - x[0], [-1.0, 0.0])])
    :beale => squares([
      at(1.5 - x[0] * (1.0 - x[1]), [x[1] - 1.0, x[0]]),
      at(2.25 - x[0] * (1.0 - x[1].powi(2)), [x[1].powi(2) - 1.0, 2.0 * x[0] * x[1]]),
      at(2.625 - x[0] * (1.0 - x[1].powi(3)), [x[1].powi(3) - 1.0, 3.0 * x[0] * x[1].powi(2)]),
    ])
    :badly_scaled => squares([
      at(x[0] - 1e6, [1.0, 0.0]),
      at(x[1] - 2e-6, [0.0, 1.0]),
      at(x[0] * x[1] - 2.0, [x[1], x[0]]),
    ])
    :singular => {
      (a, b) = (x[1] - 2.0 * x[2], x[0] - x[3])
      squares([
        at(x[0] + 10.0 * x[1], [1.0, 10.0, 0.0, 0.0]),
        at(2.0 * (x[2] - x[3]), [0.0, 0.0, 2.0, -2.0]),
        at(a * a, [0.0, 2.0 * a, -4.0 * a, 0.0]),
        at(3.0 * b * b, [6.0 * b, 0.0, 0.0, -6.0 * b]),
      ])
    }
    // This is NaN unless every coordinate is positive.
    :barrier => at(x.sum(t => t - 1.0 - t.ln()), x.map(t => 1.0 - 1.0 / t))
  }
}

fn squares(terms: [Evaluation<Point>]) -> Evaluation<Point> {
  size = terms[0].gradient.size
  gradient = List.filled_by(size, i => terms.sum(term => 2.0 * term.value * term.gradient[i]))
  at(terms.sum(term => term.value * term.value), gradient)
}

// Rosenbrock's function, but with wild values and gradients at a third of all points.
pub fn hostile(x: Point, seed: u32) -> Evaluation<Point> {
  var honest = Problem.rosenbrock.evaluate(x)
  if x == [-1.2, 1.0] { return honest }

  wild = [F64.nan(), F64.infinity(), -F64.infinity(), 0.0, 1e300, -1e300, 1e-320, x[0]]
  var rng = random.new(Int((x[0].bits() ^ x[1].bits()) >> 2) + seed)
  if rng.below(6) == 0 { honest.value = wild[rng.below(wild.size)] }
  if rng.below(6) == 0 { honest.gradient[rng.below(2)] = wild[rng.below(wild.size)] }
  honest
}

pub fn each_line_search() -> LineSearch {
  each(
    LineSearch {},
    LineSearch { curvature: 0.05 },
    LineSearch { sufficient_decrease: 0.45, curvature: 0.5 },
  )
}

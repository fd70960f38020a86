// Near a minimum, rounding hides any further fall in the value, often before the gradient is small.

import lbfgs { Evaluation, LineSearch, Options, minimise }
import random
import ./problems { Point, Problem, at }

const exact = Options { gradient_tolerance: 0.0 }

// The squared errors of a line.
fn misfit(line: Point, rows: [(F64, F64)]) -> Evaluation<Point> {
  var total = at(0.0, [0.0, 0.0])
  for (x, y) in rows {
    error = line[0] + line[1] * x - y
    total.value += error * error
    total.gradient[0] += 2.0 * error
    total.gradient[1] += 2.0 * error * x
  }

  total
}

// The value at the minimum is about 1e13.
fn check_rough_fit(seed: u32) {
  var rng = random.new(seed)
  rows = List.filled_by(200, i => (F64(i), 3e4 * F64(i) + 1e6 * rng.float()))
  outcome = minimise([0.0, 0.0].list(), line => misfit(line, rows), exact)
  expect outcome.stop == :precision_limit or outcome.gradient == [0.0, 0.0]

  slope = rows.sum(((x, y)) => (x - 99.5) * y) / rows.sum(((x, _)) => (x - 99.5) * (x - 99.5))
  intercept = rows.sum(((_, y)) => y) / 200.0 - slope * 99.5
  expect outcome.value <= misfit([intercept, slope], rows).value * (1.0 + 1e-11)
}

test "a fit that's as good as floats allow isn't called a failure" (seed: u32) {
  check_rough_fit(seed)
}

// Here noisy values keep the search from landing on a level slope.
test "even if every trial overshoots" { check_rough_fit(10) }

test "nor is a fit whose errors are all rounding" (seed: u32) {
  var rng = random.new(seed)
  (intercept, slope) = (1e9 * (1.0 + rng.float()), 1e7 * (1.0 + rng.float()))
  rows = List.filled_by(200, i => (F64(i), slope.mul_add(F64(i), intercept)))
  outcome = minimise([0.0, 0.0].list(), line => misfit(line, rows), exact)
  expect outcome.stop == :precision_limit or outcome.gradient == [0.0, 0.0]
  expect outcome.point[0].is_near(intercept, 1e-2) and outcome.point[1].is_near(slope, 1e-4)
}

// Rosenbrock's function plus 1, with an error of up to `noise` in its value.
fn noisy(x: Point, noise: F64, seed: u32) -> Evaluation<Point> {
  var rng = random.new(Int((x[0].bits() ^ x[1].bits()) >> 2) + seed)
  usual = Problem.rosenbrock.evaluate(x)
  at(usual.value + 1.0 + noise * rng.float(), usual.gradient)
}

test "a noisier objective can say how precise it is" (seed: u32) {
  options = Options { ..exact, line_search: LineSearch { precision: 1e-7 } }
  outcome = minimise([-1.2, 1.0].list(), x => noisy(x, 1e-8, seed), options)
  expect outcome.stop == :precision_limit or outcome.gradient == [0.0, 0.0]
  expect outcome.point.all(t => t.is_near(1.0, 0.01)) and outcome.evaluations < 150
}

test "a first step that's too short to change the value isn't the limit" {
  far = 1e9
  outcome =
    minimise([0.0].list(), x => at(1e30 + (x[0] - far) * (x[0] - far), [2.0 * (x[0] - far)]))

  expect outcome.point[0].is_near(far, 0.02 * far)
}

test "nor is a wrong gradient" {
  offset = each(0.0, 1.0, 1e6)
  factor = each(-1.0, 1e6)
  outcome = minimise([3.0].list(), x => at(offset + x[0] * x[0], [factor * 2.0 * x[0]]))
  expect outcome.stop == :line_search_failed(:no_wolfe_step) and outcome.point == [3.0]
}

test "nor is a narrow valley whose floor falls for ever" {
  outcome = minimise([0.0, 1e-7].list(), p => {
    across = 1e8 * p[1]
    at(50.0 - 1e-3 * p[0] + across.hypot(1.0), [-1e-3, 1e8 * across / across.hypot(1.0)])
  })

  expect outcome.stop == :line_search_failed(:still_steep)
}

// The gradient checker, where bounds leave it little room.

import lbfgs { Bounds, BoundsError }
import lbfgs/gradient_check { Verdict, check_gradient, check_gradient_within }
import ./bounded_fit { draw_bounds }
import ./problems { Point, Problem, at, expect_within }
import ./regression { Model, draw }
import ./verdicts { verdict_after_cancelling, verdict_between }

const inf = F64.infinity()

fn verdict_in_corner(direction: Point, slip: F64 = 0.0) -> Verdict {
  bounds = Bounds<Point> { lower: [0.0, 0.0], upper: [inf, inf] }
  check_gradient_within(
    bounds,
    [0.0, 0.0],
    p => {
      expect_within(bounds, p)
      (x, y) = (p[0], p[1])
      at(x * x + 3.0 * x + y * y + 2.0 * y, [2.0 * x + 3.0 + slip, 2.0 * y + 2.0])
    },
    [direction],
  ).verdict
}

test "a direction is measured from the side that has room" {
  expect verdict_in_corner([1.0, 0.0]) == :agrees
  expect verdict_in_corner([-1.0, 0.0]) == :agrees
  expect verdict_in_corner([0.0, 1.0]) == :agrees
  expect verdict_in_corner([each(1.0, -1.0), 0.0], slip: 1.0) == :disagrees
}

test "and is inconclusive if neither has" { expect verdict_in_corner([1.0, -1.0]) == :inconclusive }

test "it refuses what a run does, before any evaluation" {
  (lower, upper) = each((2.0, 1.0), (F64.nan(), 1.0), (inf, inf))
  expect verdict_between(lower, upper, 5.0, _ => panic("it's refused")) fails BoundsError.bad_bounds
  expect verdict_between(
    0.0,
    1.0,
    -1e-300,
    _ => panic("it's refused"),
  ) fails BoundsError.start_outside
}

test "a little room on one side is enough" {
  (less, more) = (each(0.0, 1e-16, 1e-12, 1e-6), each(1e-6, 1e-3, inf))
  (below, above) = each((less, more), (more, less))
  expect verdict_between(0.3 - below, 0.3 + above, 0.3, x => (x.exp(), x.exp())) == :agrees
  expect verdict_between(0.3 - below, 0.3 + above, 0.3, x => (x.exp(), 1.001 * x.exp()))
    == :disagrees
}

test "with too little, a gradient is neither passed nor blamed" {
  (upper, slope) = (each(0.0, 5e-324, 1e-20), each(0.0, 1.0))
  expect verdict_between(0.0, upper, 0.0, x => (x.exp() - 1.0, slope)) == :inconclusive
  expect verdict_between(0.0, upper, 0.0, x => (x.exp() - 1.0 + x, 2.0)) == :inconclusive
}

test "a power that has no curvature to speak of at its bound isn't blamed" {
  power = each(1.01, 1.1, 1.5)
  expect verdict_between(0.0, inf, 0.0, x => (x + x.pow(power), 1.0 + power * x.pow(power - 1.0)))
    != :disagrees
}

// A one-sided difference has eight times the rounding error, which costs about a digit.
test "nor is a value that has lost 11 digits, and with 4 lost a slip is still found" (seed: u32) {
  expect verdict_after_cancelling(seed, 11.0, slip: 1.0, is_on_bound: true) != :disagrees
  expect verdict_after_cancelling(seed, 4.0, slip: 1.1, is_on_bound: true) == :disagrees
}

test "nor is a fit, where it ends" (seed: u32, model: Model) {
  fit = draw_bounds(seed, draw(seed, model, 3, 1e8))
  check = check_gradient_within(fit.bounds, fit.solve().point, w => {
    expect_within(fit.bounds, w)
    fit.regression.evaluate(w)
  }, fit.regression.directions())

  expect check.verdict != :disagrees
}

test "infinite bounds give the same check as none" {
  problem = each(Problem.all)
  point = problem.start.list()
  expect check_gradient_within(Bounds<Point>.infinite(point), point, x => problem.evaluate(x), [
    point,
  ]) == check_gradient(point, x => problem.evaluate(x), [point])
}

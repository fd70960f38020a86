// Follows runs a step at a time, and checks the rules with none of the package's own arithmetic.

import lbfgs { Budget, Evaluation, LineSearch, Minimiser, Options, Sample, minimise }
import random
import ./problems { Point, Problem, at, each_line_search, hostile }

// Runs to the end, and returns how many steps it took.
fn check_each_step(
  start: Point,
  objective: fn(Point) -> Evaluation<Point>,
  options: Options,
) -> Int {
  budget = Budget { iterations: 60, evaluations: 400 }
  var minimiser = Minimiser<Point>.new(start, objective, options, budget), calls = 1
  loop {
    before = copy minimiser.current
    stop = minimiser.step(x => {
      calls += 1
      objective(x)
    })

    after = minimiser.current
    expect objective(after.point) == at(after.value, after.gradient)
    expect minimiser.evaluations.used == calls <= 400 and minimiser.iterations.used <= 60
    if stop is not none {
      expect after == before
      return minimiser.iterations.used
    }

    check_step(before, after, options.line_search)
  }
}

fn check_step(before: Sample<Point>, after: Sample<Point>, rules: LineSearch) {
  var slope_before = 0.0, slope_after = 0.0
  for i, x in after.point {
    expect x.is_finite() and after.gradient[i].is_finite()
    slope_before += before.gradient[i] * (x - before.point[i])
    slope_after += after.gradient[i] * (x - before.point[i])
  }

  expect after.value.is_finite() and after.value < before.value
  expect after.value <= before.value + rules.sufficient_decrease * slope_before
  expect slope_after.abs() <= rules.curvature * -slope_before
}

test "every step on a standard problem is a Wolfe step" {
  problem = each(Problem.all)
  options = Options { gradient_tolerance: 0.0, line_search: each_line_search() }
  expect check_each_step(problem.start.list(), x => problem.evaluate(x), options) >= 4
}

test "the rules hold whatever the objective returns" (seed: u32) {
  _ = check_each_step([-1.2, 1.0], x => hostile(x, seed), Options {})
}

// Scaling by a power of two is exact, so the paths have to match to the bit.
test "the path doesn't depend on the units of the value or the point" {
  value_unit = 1.0.ldexp(each(-700, 0, 700))
  point_unit = 1.0.ldexp(each(-200, 0, 200))
  gradient_unit = value_unit / point_unit
  plain = minimise([-1.2, 1.0].list(), x => Problem.rosenbrock.evaluate(x))
  rescaled = minimise(
    [-1.2 * point_unit, point_unit].list(),
    x => {
      usual = Problem.rosenbrock.evaluate(x.map(t => t / point_unit))
      at(usual.value * value_unit, usual.gradient.map(g => g * gradient_unit))
    },
    Options { gradient_tolerance: 1e-6 * gradient_unit, first_step: point_unit },
  )

  expect rescaled.stop == :small_gradient and rescaled.evaluations == plain.evaluations
  expect rescaled.point == plain.point.map(t => t * point_unit)
}

test "it reaches the minimum from random starts" (seed: u32) {
  var rng = random.new(seed)
  start = List.filled_by(2, _ => 200.0 * rng.float() - 100.0)
  outcome = minimise(start, x => Problem.rosenbrock.evaluate(x))
  expect outcome.stop == :small_gradient and outcome.point.all(t => t.is_near(1.0, 1e-4))
}

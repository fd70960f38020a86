// Follows runs with no bounds a step at a time.

import lbfgs { Bounds, Budget, Evaluation, Minimiser, Options, minimise }
import random
import ./problems { Point, Problem, at, each_line_search, hostile }
import ./steps { check_each_step }

// Runs to the end of a small budget, and returns how many steps it took.
fn check_short_run(
  start: Point,
  objective: fn(Point) -> Evaluation<Point>,
  options: Options,
) -> Int {
  budget = Budget { iterations: 60, evaluations: 400 }
  var run = Minimiser<Point>.new(start, objective, options, budget)
  expect run.options == options and run.evaluations.used == 1

  everywhere = Bounds {
    lower: start.map(_ => -F64.infinity()),
    upper: start.map(_ => F64.infinity()),
  }

  _ = check_each_step(edit run, everywhere, objective)
  expect run.evaluations.used <= 400 and run.iterations.used <= 60
  run.iterations.used
}

test "every step on a standard problem is a Wolfe step" {
  problem = each(Problem.all)
  options = Options { gradient_tolerance: 0.0, line_search: each_line_search() }
  expect check_short_run(problem.start.list(), x => problem.evaluate(x), options) >= 4
}

test "the rules hold whatever the objective returns" (seed: u32) {
  _ = check_short_run([-1.2, 1.0], x => hostile(x, seed), Options {})
}

// Scaling by a power of two is exact, so the paths have to match to the bit.
test "the path doesn't depend on the units of the value or the point" {
  value_unit = 1.0.ldexp(each(-700, 0, 700))
  point_unit = 1.0.ldexp(each(-200, 0, 200))
  gradient_unit = value_unit / point_unit
  plain = minimise([-1.2, 1.0].list(), x => Problem.rosenbrock.evaluate(x))
  rescaled = minimise(
    [-1.2 * point_unit, point_unit].list(),
    x => {
      usual = Problem.rosenbrock.evaluate(x.map(t => t / point_unit))
      at(usual.value * value_unit, usual.gradient.map(g => g * gradient_unit))
    },
    Options { gradient_tolerance: 1e-6 * gradient_unit, first_step: point_unit },
  )

  expect rescaled.stop == :small_gradient and rescaled.evaluations == plain.evaluations
  expect rescaled.point == plain.point.map(t => t * point_unit)
}

test "it reaches the minimum from random starts" (seed: u32) {
  var rng = random.new(seed)
  start = List.filled_by(2, _ => 200.0 * rng.float() - 100.0)
  outcome = minimise(start, x => Problem.rosenbrock.evaluate(x))
  expect outcome.stop == :small_gradient and outcome.point.all(t => t.is_near(1.0, 1e-4))
}

// Small runs with bounds, whose answers are known.

import lbfgs { Bounds, BoundsError, Evaluation, NotFinite, Outcome, minimise_within }
import ./atoms { Xyz, energy }
import ./ends { says_minimum }
import ./problems { Point, Problem, at, expect_within }

const inf = F64.infinity()

fn solve(
  bounds: Bounds<Point>,
  start: Point,
  objective: fn(Point) -> Evaluation<Point>,
) -> Outcome<Point> {
  outcome = minimise_within(bounds, start, x => {
    expect_within(bounds, x)
    objective(x)
  })

  expect says_minimum(outcome.stop)
  outcome
}

test "a variable ends exactly on its bound, where only the free gradient is zero" {
  bounds = Bounds<Point> { lower: [0.0, -inf], upper: [inf, inf] }
  outcome = solve(bounds, [1.0, 0.0], p => {
    (x, y) = (p[0] + 1.0, p[1] - 3.0)
    at(x * x + y * y, [2.0 * x, 2.0 * y])
  })

  expect outcome.point[0] == 0.0 and outcome.point[1].is_near(3.0, 1e-5)
  expect outcome.gradient[0] == 2.0
  expect bounds.free_gradient(outcome.point, outcome.gradient)[0] == 0.0
}

test "Rosenbrock's valley is followed as far as a bound allows" {
  bounds = Bounds<Point> { lower: [-inf, -inf], upper: [0.5, inf] }
  outcome = solve(bounds, [-1.2, 1.0], p => Problem.rosenbrock.evaluate(p))
  expect outcome.point[0] == 0.5 and outcome.point[1].is_near(0.25, 1e-5)
}

fn ramp(lower: F64, upper: F64, start: F64) -> Outcome<F64> {
  minimise_within(Bounds { lower, upper }, start, x => {
    expect lower <= x <= upper
    Evaluation { value: 1.0 + x, gradient: 1.0 }
  })
}

test "a slope that never flattens ends on its bound, with a small gradient" {
  outcome = ramp(0.1, 0.7, 0.7)
  expect outcome.stop == :small_gradient and outcome.point == 0.1
}

test "a run that starts there stops at once" {
  outcome = ramp(0.1, 0.7, 0.1)
  expect outcome.stop == :small_gradient and outcome.iterations == 0 and outcome.evaluations == 1
}

test "a bound that's too near to lower the value is the precision limit" {
  outcome = ramp(0.0, inf, 1e-30)
  expect outcome.stop == :precision_limit and outcome.point == 1e-30
}

test "even if the value there has cancelled to zero" {
  outcome =
    solve(Bounds { lower: [0.0], upper: [inf] }, [1e-30], p => at(p[0].exp() - 1.0, [p[0].exp()]))
  expect outcome.stop == :precision_limit
}

// In floats, 1.1 - 1 is a little more than 0.1.
test "rounding doesn't leave a variable just short of its bound" {
  lower = F64(each(0..50)) / 10.0
  outcome = solve(
    Bounds { lower: [lower], upper: [inf] },
    [lower + 1.0],
    p => at(100.0 + (p[0] + 1.0).powi(2), [2.0 * (p[0] + 1.0)]),
  )
  expect outcome.stop == :small_gradient and outcome.point == [lower]
}

fn refused(lower: F64, upper: F64, start: F64) {
  _ = minimise_within(Bounds { lower, upper }, start, _ => panic("nothing is evaluated"))
}

test "bad bounds, and a start that's outside, are refused before any evaluation" {
  (lower, upper) = each((2.0, 1.0), (F64.nan(), 1.0), (inf, inf))
  expect refused(lower, upper, 5.0) fails BoundsError.bad_bounds
  expect refused(0.0, 1.0, -1e-300) fails BoundsError.start_outside
  expect refused(0.0, 1.0, inf) fails NotFinite.point
}

test "two atoms stay put while a third relaxes" {
  (first, second) = (Xyz {}, Xyz { x: 1.5 })
  bounds = Bounds {
    lower: [first, second, Xyz { x: -inf, y: 0.0, z: -inf }],
    upper: [first, second, Xyz { x: inf, y: inf, z: inf }],
  }

  outcome = minimise_within(bounds, [first, second, Xyz { x: 0.7, y: 1.0 }], atoms => {
    expect atoms[0] == first and atoms[1] == second and atoms[2].y >= 0.0
    energy(atoms)
  })

  Xyz { x, y, z } = outcome.point[2]
  expect says_minimum(outcome.stop)
  expect (x - 0.75).hypot(y - 0.835117).hypot(z) <= 1e-5
  expect outcome.value.is_near(-2.3203366, 1e-6)
}

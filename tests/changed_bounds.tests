// Small runs whose bounds are changed between steps, and whose answers are known.

import bytes
import lbfgs { BoundedMinimiser, Bounds, BoundsError, Budget, Evaluation, SearchFailure, Stop }
import ./atoms { Xyz, energy }
import ./ends { says_minimum }
import ./problems { Point, Problem, at, expect_within }

type Run = BoundedMinimiser<Point>

const inf = F64.infinity()

fn bowl(p: Point) -> Evaluation<Point> {
  (x, y) = (p[0] + 1.0, p[1] - 3.0)
  at(x * x + y * y, [2.0 * x, 2.0 * y])
}

fn x_between(low: F64, high: F64) -> Bounds<Point> {
  Bounds { lower: [low, -inf], upper: [high, inf] }
}

test "a run that had a small gradient goes on to a wider bound, and so do its counts" {
  var run = Run.new(x_between(0.0, inf), [1.0, 0.0], bowl)
  expect run.run(bowl) == :small_gradient and run.current().point[0] == 0.0
  expect run.iterations().used == 2 and run.evaluations().used == 3

  before = copy run.current()
  run.set_bounds(x_between(-0.5, inf))
  expect run.current() == before and run.free_gradient()[0] == 2.0
  expect run.iterations().used == 2 and run.evaluations().used == 3

  var steps = 0, calls = 0
  loop {
    stop = run.step(p => {
      calls += 1
      bowl(p)
    })

    if stop is some(why) {
      expect says_minimum(why)
      break
    }

    steps += 1
  }

  expect run.current().point[0] == -0.5 and run.current().point[1].is_near(3.0, 1e-5)
  expect run.iterations().used == 2 + steps and run.evaluations().used == 3 + calls
}

test "an atom that was held is let go" {
  (first, second) = (Xyz {}, Xyz { x: 1.5 })
  var bounds = Bounds {
    lower: [first, second, Xyz { x: -inf, y: 0.0, z: -inf }],
    upper: [first, second, Xyz { x: inf, y: inf, z: inf }],
  }

  start = [first, second, Xyz { x: 0.7, y: 1.0 }]
  var run = BoundedMinimiser<[Xyz; 3]>.new(bounds, start, energy_with_first_held)
  expect run.run(energy_with_first_held) == :small_gradient

  (bounds.lower[1].x, bounds.upper[1].x) = (-inf, inf)
  run.set_bounds(bounds)
  expect says_minimum(run.run(energy_with_first_held)) and run.current().value.is_near(-3.0, 1e-6)
  for (i, j) in [(0, 1), (0, 2), (1, 2)] {
    (a, b) = (run.current().point[i], run.current().point[j])
    expect (a.x - b.x).hypot(a.y - b.y).hypot(a.z - b.z).is_near(1.122462, 1e-5)
  }
}

fn energy_with_first_held(atoms: [Xyz; 3]) -> Evaluation<[Xyz; 3]> {
  expect atoms[0] == Xyz {}
  energy(atoms)
}

fn valley(p: Point) -> Evaluation<Point> { Problem.rosenbrock.evaluate(p) }

// Runs down the valley until it stops, and returns each point that was tried, and the reason.
fn finish(edit run: Run) -> (List<Point>, Stop) {
  var trials = List<Point>()
  stop = run.run(p => {
    trials.push(p)
    valley(p)
  })

  (trials, stop)
}

test "infinite bounds can be made finite, and the new ones are saved" {
  var run = Run.new(x_between(-inf, inf), [-1.2, 1.0], valley)
  for _ in 0..5 { expect run.step(valley) is none }
  run.set_bounds(x_between(-inf, 0.5))
  var restored = bytes.try_decode<Run>(bytes.encode(run)) else panic("it reads back")

  (trials, stop) = finish(edit run)
  expect says_minimum(stop) and trials.all(p => p[0] <= 0.5)
  expect run.current().point[0] == 0.5 and run.current().point[1].is_near(0.25, 1e-5)
  expect finish(edit restored) == (trials, stop)
}

test "the same bounds after every iteration leave the path as it was" {
  var run = Run.new(x_between(-inf, 0.5), [-1.2, 1.0], valley), unbroken = copy run
  var trials = List<Point>()
  loop {
    stop = run.step(p => {
      trials.push(p)
      valley(p)
    })

    if stop is some(why) {
      expect (trials, why) == finish(edit unbroken)
      return
    }

    run.set_bounds(x_between(-inf, 0.5))
  }
}

fn ramp(x: F64) -> Evaluation<F64> { Evaluation { value: 1.0 + x, gradient: 1.0 } }

test "a refused change leaves the run as it was" {
  var run = BoundedMinimiser<F64>.new(Bounds { lower: 0.1, upper: 0.7 }, 0.7, ramp)
  saved = bytes.encode(run)
  expect run.set_bounds(Bounds { lower: 2.0, upper: 1.0 }) fails :bad_bounds
  expect run.set_bounds(Bounds { lower: F64.nan(), upper: 1.0 }) fails :bad_bounds
  expect run.set_bounds(Bounds { lower: 0.0, upper: 0.5 }) fails :start_outside
  expect run.set_bounds(Bounds { lower: 0.7.nextafter(1.0), upper: 1.0 }) fails :start_outside
  expect bytes.encode(run) == saved
  expect says_minimum(run.run(ramp)) and run.current().point == 0.1
}

test "bad bounds come first, even if an earlier variable is left outside" {
  var run = Run.new(x_between(0.0, inf), [1.0, 0.0], bowl)
  expect run.set_bounds(Bounds { lower: [2.0, inf], upper: [3.0, inf] }) fails :bad_bounds
}

test "a variable can be fixed where it is, before the first step" {
  var run = BoundedMinimiser<F64>.new(Bounds { lower: 0.1, upper: 0.7 }, 0.7, ramp)
  run.set_bounds(Bounds { lower: 0.7, upper: 0.7 })
  expect run.run(ramp) == :small_gradient and run.current().point == 0.7
  expect run.iterations().used == 0 and run.evaluations().used == 1
}

test "a spent budget is still spent" {
  (budget, spent) = each(
    (Budget { iterations: 3 }, Stop.iterations_spent),
    (Budget { evaluations: 4 }, Stop.evaluations_spent),
  )

  var run = Run.new(x_between(-inf, 0.5), [-1.2, 1.0], valley, budget: budget)
  expect run.run(valley) == spent

  run.set_bounds(x_between(-inf, inf))
  expect run.run(_ => panic("nothing is evaluated")) == spent

  run.set_budget(Budget {})
  expect says_minimum(run.run(valley))
  expect (run.current().point[0] - 1.0).hypot(run.current().point[1] - 1.0) <= 1e-4
}

// The bound is too near for a move to it to lower the value.
fn at_precision_limit() -> BoundedMinimiser<F64> {
  var run = BoundedMinimiser<F64>.new(Bounds { lower: 0.0, upper: inf }, 1e-30, ramp)
  expect run.run(ramp) == :precision_limit
  run
}

test "a run at the precision limit goes on within wider bounds" {
  var run = at_precision_limit()
  run.set_bounds(Bounds { lower: -0.5, upper: inf })
  expect run.run(ramp) == :small_gradient and run.current().point == -0.5
}

test "but it stays stopped if they're the same as numbers, or are refused" {
  var run = at_precision_limit()
  saved = bytes.encode(run)
  run.set_bounds(Bounds { lower: each(0.0, -0.0), upper: inf })
  expect run.set_bounds(Bounds { lower: -1.0, upper: 0.0 }) fails :start_outside
  expect run.set_bounds(Bounds { lower: -1.0, upper: -2.0 }) fails :bad_bounds
  expect bytes.encode(run) == saved
  expect run.run(_ => panic("it has given up")) == :precision_limit
}

test "or if its budget is spent too" {
  var run = at_precision_limit()
  run.set_budget(Budget { iterations: 0, evaluations: 1 })
  expect run.run(_ => panic("it has given up")) == :precision_limit
}

test "it searches again within narrower bounds, or if it's given its old ones back" {
  var run = at_precision_limit()
  for lower_bounds in [[0.0].list(), [-1.0, 0.0].list()] {
    used = run.evaluations().used
    for lower in lower_bounds { run.set_bounds(Bounds { lower, upper: 1.0 }) }
    expect run.run(ramp) == :precision_limit and run.current().point == 1e-30
    expect run.evaluations().used > used
  }
}

test "a run whose line search failed goes on within narrower bounds" {
  (edge, why) = each((inf, SearchFailure.still_steep), (3.0, SearchFailure.not_finite))
  var run = Run.new(x_between(-inf, inf), [0.0, 0.0], p => slope_up_to(edge, p))
  expect run.run(p => slope_up_to(edge, p)) == :line_search_failed(why)

  run.set_bounds(x_between(-inf, 2.0))
  expect run.run(p => slope_up_to(edge, p)) == :small_gradient
  expect run.current().point == [2.0, 0.0]
}

fn slope_up_to(edge: F64, p: Point) -> Evaluation<Point> {
  at(if p[0] < edge { -p[0] } else { F64.nan() }, [-1.0, 0.0])
}

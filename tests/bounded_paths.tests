// Follows runs with bounds a step at a time, and checks the rules with none of the package's own
// arithmetic.

import bytes
import lbfgs {
  BoundedMinimiser, Bounds, Budget, Evaluation, LineSearch, Options, Sample, Stop, minimise,
  minimise_within,
}
import random
import ./ends { says_minimum }
import ./problems { Point, Problem, at, each_line_search, expect_within, hostile }
import ./regression { Model, draw }

const inf = F64.infinity()

fn free_gradient(bounds: Bounds<Point>, sample: Sample<Point>) -> Point {
  List.filled_by(sample.point.size, i => {
    slope = sample.gradient[i]
    downhill_bound = if slope > 0.0 { bounds.lower[i] } else { bounds.upper[i] }
    if sample.point[i] == downhill_bound { 0.0 } else { slope }
  })
}

fn check_each_step(
  bounds: Bounds<Point>,
  start: Point,
  objective: fn(Point) -> Evaluation<Point>,
  options: Options = Options {},
) -> Stop {
  var run = BoundedMinimiser<Point>.new(bounds, start, objective, options)
  expect run.options() == options and run.evaluations().used == 1
  loop {
    if checked_step(edit run, bounds, objective) is some(stop) { return stop }
  }
}

fn checked_step(
  edit run: BoundedMinimiser<Point>,
  bounds: Bounds<Point>,
  objective: fn(Point) -> Evaluation<Point>,
) -> Stop? {
  (before, options) = (copy run.current(), run.options())
  var calls = run.evaluations().used
  stop = run.step(x => {
    calls += 1
    expect_within(bounds, x)
    objective(x)
  })

  (after, free) = (run.current(), free_gradient(bounds, before))
  expect_within(bounds, after.point)
  expect objective(after.point) == at(after.value, after.gradient)
  expect run.free_gradient() == free_gradient(bounds, after)
  expect run.evaluations().used == calls
  expect (stop == :small_gradient) == (free.sum(g => g * g).sqrt() <= options.gradient_tolerance)
  if stop is none {
    check_step(bounds, before, after, options.line_search)
  } else {
    expect after == before
  }

  stop
}

fn check_step(
  bounds: Bounds<Point>,
  before: Sample<Point>,
  after: Sample<Point>,
  rules: LineSearch,
) {
  free = free_gradient(bounds, after)
  var slope_before = 0.0, slope_after = 0.0, free_slope = 0.0, lands = false
  for i, x in after.point {
    expect x.is_finite() and after.gradient[i].is_finite()
    change = x - before.point[i]
    slope_before += before.gradient[i] * change
    slope_after += after.gradient[i] * change
    free_slope += free[i] * change
    if change != 0.0 and (x == bounds.lower[i] or x == bounds.upper[i]) { lands = true }
  }

  expect after.value.is_finite() and after.value < before.value
  expect after.value <= before.value + rules.sufficient_decrease * slope_before
  if lands {
    expect free_slope >= rules.curvature * slope_before
  } else {
    expect slope_after.abs() <= rules.curvature * -slope_before
  }
}

// Each side of each variable has no bound, or one that's at the start, very near it or further off.
fn bounds_around(start: Point, seed: u32) -> Bounds<Point> {
  var rng = random.new(seed)
  Bounds { lower: start.map(x => x - gap(edit rng)), upper: start.map(x => x + gap(edit rng)) }
}

fn gap(edit rng: random.Rng) -> F64 {
  [inf, 0.0, 1e-20.pow(rng.float()), rng.float(), 3.0 * rng.float()][rng.below(5)]
}

test "every step meets its conditions, and a minimum on a bound isn't a failure" (seed: u32) {
  problem = each(Problem.all)
  (start, options) = (problem.start.list(), Options { line_search: each_line_search() })
  stop = check_each_step(bounds_around(start, seed), start, x => problem.evaluate(x), options)
  expect says_minimum(stop)
}

test "even if the objective curves down" (seed: u32) {
  var rng = random.new(seed)
  weights = List.filled_by(25, _ => 2.0 * rng.float() - 1.0)
  start = List.filled_by(5, _ => rng.float())
  Bounds { lower, upper } = bounds_around(start, seed)
  box = Bounds { lower: lower.map(x => max(x, -5.0)), upper: upper.map(x => min(x, 5.0)) }
  stop = check_each_step(
    box,
    start,
    x => {
      var total = at(0.0, List.filled(5, 0.0))
      for k, weight in weights {
        total.value += weight * x[k / 5] * x[k % 5]
        total.gradient[k / 5] += weight * x[k % 5]
        total.gradient[k % 5] += weight * x[k / 5]
      }

      total
    },
    Options { line_search: each_line_search() },
  )

  expect says_minimum(stop)
}

test "the rules hold whatever the objective returns" (seed: u32) {
  _ = check_each_step(bounds_around([-1.2, 1.0], seed), [-1.2, 1.0], x => hostile(x, seed))
}

// Each stage has new bounds around the point that the run has come to, and takes up to this many
// steps. The last has bounds of its own too, and goes on to the end.
fn check_stages(
  start: Point,
  seed: u32,
  stages: [(u32, StepCount)],
  objective: fn(Point) -> Evaluation<Point>,
) -> Stop {
  var run = BoundedMinimiser<Point>.new(Bounds<Point>.infinite(start), start, objective)
  for (stage_seed, steps) in stages {
    bounds = bounds_around(run.current().point, stage_seed)
    run.set_bounds(bounds)
    for _ in 0..steps { _ = checked_step(edit run, bounds, objective) }

    saved = bytes.encode(run)
    run.set_bounds(bounds)
    expect bytes.encode(run) == saved
  }

  bounds = bounds_around(run.current().point, seed)
  run.set_bounds(bounds)
  loop {
    if checked_step(edit run, bounds, objective) is some(stop) { return stop }
  }
}

type StepCount = Int where 0 <= it <= 20

test "they hold for the latest bounds, however often those are changed" (
  seed: u32,
  stages: List<(u32, StepCount)>,
) {
  problem = each(Problem.all)
  stop = check_stages(problem.start.list(), seed, stages, x => problem.evaluate(x))
  expect says_minimum(stop)
}

test "even with a wild objective" (seed: u32, stages: List<(u32, StepCount)>) {
  _ = check_stages([-1.2, 1.0], seed, stages, x => hostile(x, seed))
}

test "many variables reach and leave their bounds in one step" {
  bounds = Bounds { lower: List.filled(100, 0.0), upper: List.filled(100, inf) }
  start = List.filled_by(100, i => 0.01 * F64(i % 2))
  outcome = minimise_within(
    bounds,
    start,
    x => {
      misses = List.filled_by(100, i => x[i] - if i % 2 == 0 { 0.1 } else { -0.1 })
      at(misses.sum(miss => miss * miss) / 2.0, misses)
    },
    budget: Budget { iterations: 1 },
  )

  for i, x in outcome.point { expect (x == 0.0) == (start[i] > 0.0) }
}

fn check_same_calls(start: Point, objective: fn(Point) -> Evaluation<Point>) {
  everywhere = Bounds { lower: start.map(_ => -inf), upper: start.map(_ => inf) }
  var plain_calls = List<List<u64>>(), calls = List<List<u64>>()
  plain = minimise(start, x => {
    plain_calls.push(x.map(t => t.bits()))
    objective(x)
  })

  outcome = minimise_within(everywhere, start, x => {
    calls.push(x.map(t => t.bits()))
    objective(x)
  })

  expect calls == plain_calls and outcome == plain
}

test "infinite bounds give the same calls as none" {
  problem = each(Problem.all)
  check_same_calls(problem.start.list(), x => problem.evaluate(x))
}

test "even with surveys, or a wild objective" (seed: u32, model: Model) {
  fit = draw(seed, model, 4, each(1e-8, 1e8))
  check_same_calls(fit.zeros(), w => fit.evaluate(w))
  check_same_calls([-1.2, 1.0], x => hostile(x, seed))
}

test "or with no minimum" { check_same_calls([0.0], x => at(-x[0], [-1.0])) }

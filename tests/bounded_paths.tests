// Follows runs with bounds a step at a time.

import bytes
import lbfgs {
  BoundedMinimiser, Bounds, Budget, Evaluation, Options, Stop, minimise, minimise_within,
}
import random
import ./ends { says_minimum }
import ./problems { Point, Problem, at, each_line_search, hostile }
import ./regression { Model, draw }
import ./steps { check_each_step, checked_step }

const inf = F64.infinity()

fn check_run(
  bounds: Bounds<Point>,
  start: Point,
  objective: fn(Point) -> Evaluation<Point>,
  options: Options = Options {},
) -> Stop {
  var run = BoundedMinimiser<Point>.new(bounds, start, objective, options)
  expect run.options() == options and run.evaluations().used == 1
  check_each_step(edit run, bounds, objective)
}

// Each side of each variable has no bound, or one that's at the start, very near it or further off.
fn bounds_around(start: Point, seed: u32) -> Bounds<Point> {
  var rng = random.new(seed)
  Bounds { lower: start.map(x => x - gap(edit rng)), upper: start.map(x => x + gap(edit rng)) }
}

fn gap(edit rng: random.Rng) -> F64 {
  [inf, 0.0, 1e-20.pow(rng.float()), rng.float(), 3.0 * rng.float()][rng.below(5)]
}

test "every step meets its conditions, and a minimum on a bound isn't a failure" (seed: u32) {
  problem = each(Problem.all)
  (start, options) = (problem.start.list(), Options { line_search: each_line_search() })
  stop = check_run(bounds_around(start, seed), start, x => problem.evaluate(x), options)
  expect says_minimum(stop)
}

test "even if the objective curves down" (seed: u32) {
  var rng = random.new(seed)
  weights = List.filled_by(25, _ => 2.0 * rng.float() - 1.0)
  start = List.filled_by(5, _ => rng.float())
  Bounds { lower, upper } = bounds_around(start, seed)
  box = Bounds { lower: lower.map(x => max(x, -5.0)), upper: upper.map(x => min(x, 5.0)) }
  stop = check_run(
    box,
    start,
    x => {
      var total = at(0.0, List.filled(5, 0.0))
      for k, weight in weights {
        total.value += weight * x[k / 5] * x[k % 5]
        total.gradient[k / 5] += weight * x[k % 5]
        total.gradient[k % 5] += weight * x[k / 5]
      }

      total
    },
    Options { line_search: each_line_search() },
  )

  expect says_minimum(stop)
}

test "the rules hold whatever the objective returns" (seed: u32) {
  _ = check_run(bounds_around([-1.2, 1.0], seed), [-1.2, 1.0], x => hostile(x, seed))
}

// Each stage has new bounds around the point that the run has come to, and takes up to this many
// steps. The last has bounds of its own too, and goes on to the end.
fn check_stages(
  start: Point,
  seed: u32,
  stages: [(u32, StepCount)],
  objective: fn(Point) -> Evaluation<Point>,
) -> Stop {
  var run = BoundedMinimiser<Point>.new(Bounds<Point>.infinite(start), start, objective)
  for (stage_seed, steps) in stages {
    bounds = bounds_around(run.current().point, stage_seed)
    run.set_bounds(bounds)
    for _ in 0..steps { _ = checked_step(edit run, bounds, objective) }

    saved = bytes.encode(run)
    run.set_bounds(bounds)
    expect bytes.encode(run) == saved
  }

  bounds = bounds_around(run.current().point, seed)
  run.set_bounds(bounds)
  check_each_step(edit run, bounds, objective)
}

type StepCount = Int where 0 <= it <= 20

test "they hold for the latest bounds, however often those are changed" (
  seed: u32,
  stages: List<(u32, StepCount)>,
) {
  problem = each(Problem.all)
  stop = check_stages(problem.start.list(), seed, stages, x => problem.evaluate(x))
  expect says_minimum(stop)
}

test "even with a wild objective" (seed: u32, stages: List<(u32, StepCount)>) {
  _ = check_stages([-1.2, 1.0], seed, stages, x => hostile(x, seed))
}

test "many variables reach and leave their bounds in one step" {
  bounds = Bounds { lower: List.filled(100, 0.0), upper: List.filled(100, inf) }
  start = List.filled_by(100, i => 0.01 * F64(i % 2))
  outcome = minimise_within(
    bounds,
    start,
    x => {
      misses = List.filled_by(100, i => x[i] - if i % 2 == 0 { 0.1 } else { -0.1 })
      at(misses.sum(miss => miss * miss) / 2.0, misses)
    },
    budget: Budget { iterations: 1 },
  )

  for i, x in outcome.point { expect (x == 0.0) == (start[i] > 0.0) }
}

fn check_same_calls(start: Point, objective: fn(Point) -> Evaluation<Point>) {
  everywhere = Bounds { lower: start.map(_ => -inf), upper: start.map(_ => inf) }
  var plain_calls = List<List<u64>>(), calls = List<List<u64>>()
  plain = minimise(start, x => {
    plain_calls.push(x.map(t => t.bits()))
    objective(x)
  })

  outcome = minimise_within(everywhere, start, x => {
    calls.push(x.map(t => t.bits()))
    objective(x)
  })

  expect calls == plain_calls and outcome == plain
}

test "infinite bounds give the same calls as none" {
  problem = each(Problem.all)
  check_same_calls(problem.start.list(), x => problem.evaluate(x))
}

test "even with surveys, or a wild objective" (seed: u32, model: Model) {
  fit = draw(seed, model, 4, each(1e-8, 1e8))
  check_same_calls(fit.zeros(), w => fit.evaluate(w))
  check_same_calls([-1.2, 1.0], x => hostile(x, seed))
}

test "or with no minimum" { check_same_calls([0.0], x => at(-x[0], [-1.0])) }

// Checks the rules on each step of a run, with none of the package's own arithmetic.

import lbfgs {
  Boundable, BoundedMinimiser, Bounds, Evaluation, LineSearch, Minimiser, Options, Sample, Stop,
  Vector,
}
import ./problems { Point, at, expect_within }

// A run with bounds or without.
pub trait Run<V> {
  take_step(edit self, objective: fn(V) -> Evaluation<V>) -> Stop?
  view(self) -> View<V>
}

// What a run tells its user between steps.
pub data View<V> {
  options: Options,
  current: Sample<V>,
  free_gradient: V,
  iterations: Int,
  evaluations: Int,
}

pub Minimiser<V: Vector> is Run<V> {
  fn take_step(edit self, objective: fn(V) -> Evaluation<V>) -> Stop? { @step(objective) }

  fn view(self) -> View<V> {
    View {
      options: @options,
      current: @current,
      free_gradient: @current.gradient,
      iterations: @iterations.used,
      evaluations: @evaluations.used,
    }
  }
}

pub BoundedMinimiser<V: Boundable> is Run<V> {
  fn take_step(edit self, objective: fn(V) -> Evaluation<V>) -> Stop? { @step(objective) }

  fn view(self) -> View<V> {
    View {
      options: @options(),
      current: @current(),
      free_gradient: @free_gradient(),
      iterations: @iterations().used,
      evaluations: @evaluations().used,
    }
  }
}

// Runs to the end. For a run with no bounds, give infinite ones.
pub fn check_each_step<R: Run<Point>>(
  edit run: R,
  bounds: Bounds<Point>,
  objective: fn(Point) -> Evaluation<Point>,
) -> Stop {
  loop {
    if checked_step(edit run, bounds, objective) is some(stop) { return stop }
  }
}

pub fn checked_step<R: Run<Point>>(
  edit run: R,
  bounds: Bounds<Point>,
  objective: fn(Point) -> Evaluation<Point>,
) -> Stop? {
  before = run.view()
  var calls = 0
  stop = run.take_step(x => {
    calls += 1
    expect_within(bounds, x)
    objective(x)
  })

  after = run.view()
  Sample { point, value, gradient } = after.current
  expect_within(bounds, point)
  expect objective(point) == at(value, gradient)
  expect after.free_gradient == free_gradient(bounds, after.current)
  expect after.evaluations == before.evaluations + calls
  expect after.iterations == before.iterations + Int(stop is none)

  free_length = free_gradient(bounds, before.current).sum(g => g * g).sqrt()
  expect (stop == :small_gradient) == (free_length <= before.options.gradient_tolerance)
  if stop is none {
    check_step(bounds, before.current, after.current, before.options.line_search)
  } else {
    expect after.current == before.current
  }

  stop
}

fn check_step(
  bounds: Bounds<Point>,
  before: Sample<Point>,
  after: Sample<Point>,
  rules: LineSearch,
) {
  free = free_gradient(bounds, after)
  var slope_before = 0.0, slope_after = 0.0, free_slope = 0.0, lands = false
  for i, x in after.point {
    expect x.is_finite() and after.gradient[i].is_finite()
    change = x - before.point[i]
    slope_before += before.gradient[i] * change
    slope_after += after.gradient[i] * change
    free_slope += free[i] * change
    if change != 0.0 and (x == bounds.lower[i] or x == bounds.upper[i]) { lands = true }
  }

  expect after.value.is_finite() and after.value < before.value
  expect after.value <= before.value + rules.sufficient_decrease * slope_before
  if lands {
    expect free_slope >= rules.curvature * slope_before
  } else {
    expect slope_after.abs() <= rules.curvature * -slope_before
  }
}

fn free_gradient(bounds: Bounds<Point>, sample: Sample<Point>) -> Point {
  List.filled_by(sample.point.size, i => {
    slope = sample.gradient[i]
    downhill_bound = if slope > 0.0 { bounds.lower[i] } else { bounds.upper[i] }
    if sample.point[i] == downhill_bound { 0.0 } else { slope }
  })
}

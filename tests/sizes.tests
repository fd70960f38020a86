// A gradient or a bound that's a List of the wrong size causes a panic.

import lbfgs { BoundedMinimiser, Bounds, Budget, minimise, minimise_within }
import sim
import tasks
import ./problems { Point, at }

fn run_panics(start: Point, gradient: Point, budget: Budget = Budget {}) -> Bool {
  sim.allow_panics(1)
  _ = tasks.isolated(
    () => minimise(start, _ => at(0.0, gradient), budget: budget)
  ) catch tasks.StopReport(_) {
    return true
  }

  false
}

test "a gradient that was never filled in isn't taken for a minimum" {
  expect run_panics([3.0, 4.0], [])
}

test "a run panics just when the sizes differ, however soon it would stop" {
  (size, gradient_size) = (each(0..4), each(0..4))
  (start, gradient) = (List.filled(size, 1.0), List.filled(gradient_size, each(0.0, 1.0)))
  budget = each(Budget {}, Budget { iterations: 0 }, Budget { evaluations: 1 })
  expect run_panics(start, gradient, budget) == (size != gradient_size)
}

fn bounded_run_panics(bounds: Bounds<Point>, start: Point) -> Bool {
  sim.allow_panics(1)
  tasks.isolated(() => {
    _ = minimise_within(bounds, start, x => at(0.0, x)) catch _ {}
  }) catch tasks.StopReport(_) {
    return true
  }

  false
}

test "so does a run with bounds, even if it would have been refused" {
  (size, lower_size, upper_size) = (each(0..3), each(0..3), each(0..3))
  (lower, start) = each((0.0, 0.0), (2.0, 0.0), (0.0, 5.0), (0.0, F64.nan()))
  bounds = Bounds { lower: List.filled(lower_size, lower), upper: List.filled(upper_size, 1.0) }
  expect bounded_run_panics(bounds, List.filled(size, start))
    == (lower_size != size or upper_size != size)
}

fn change_panics(bounds: Bounds<Point>, start: Point) -> Bool {
  sim.allow_panics(1)
  tasks.isolated(() => {
    var run = BoundedMinimiser<Point>.new(Bounds<Point>.infinite(start), start, x => at(0.0, x))
    run.set_bounds(bounds) catch _ {}
  }) catch tasks.StopReport(_) {
    return true
  }

  false
}

test "and so does a change of bounds" {
  (size, lower_size, upper_size) = (each(0..3), each(0..3), each(0..3))
  (lower, start) = each((0.0, 0.0), (2.0, 0.0), (0.0, 5.0))
  bounds = Bounds { lower: List.filled(lower_size, lower), upper: List.filled(upper_size, 1.0) }
  expect change_panics(bounds, List.filled(size, start))
    == (lower_size != size or upper_size != size)
}

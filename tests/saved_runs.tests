// The package's first version wrote the files in saved_runs/, and the numbers here are what it
// printed. Users have files like them, so never write them again to make a test pass.

import bytes
import lbfgs { BoundedMinimiser, Bounds, LineSearch, Meter, Minimiser, Options, Stop }
import ./problems { Point, Problem }

// Five steps down Rosenbrock's valley, with a full history, and no option or limit at its default.
const paused: [u8] = embed "saved_runs/paused.bin"

const precision_limit: [u8] = embed "saved_runs/precision_limit.bin"
const still_steep: [u8] = embed "saved_runs/still_steep.bin"
const not_finite: [u8] = embed "saved_runs/not_finite.bin"
const no_wolfe_step: [u8] = embed "saved_runs/no_wolfe_step.bin"

fn open(saved: [u8]) -> Minimiser<Point> {
  bytes.try_decode<Minimiser<Point>>(saved) else panic("an earlier version's run doesn't open")
}

test "an earlier version's run opens with its own options, place and counts" {
  run = open(paused)
  line_search = LineSearch {
    sufficient_decrease: 1e-3,
    curvature: 0.8,
    max_trials: 40,
    precision: 1e-13,
  }

  expect run.options
    == Options { gradient_tolerance: 1e-7, history_size: 3, first_step: 0.5, line_search }
  expect run.current.point == [-0.9997932865111153, 0.9822558972318648]
  expect run.current.value == 4.029208569219759
  expect run.current.gradient == [-10.930440984039041, -3.466143704166469]
  expect run.iterations == Meter { used: 5, limit: 500 }
  expect run.evaluations == Meter { used: 7, limit: 900 }
}

// These steps replace the whole history, so they depend on what each of its fields means.
test "it goes on as that version did, and reaches the minimum" {
  var run = open(paused)
  for [x, y] in [
    [-0.9440894356340097, 0.8558132818552809],
    [-0.8564214312806755, 0.6842153995880871],
    [-0.7112790531248427, 0.4689563865459315],
    [-0.6121244514725809, 0.3765813766478223],
  ] {
    expect run.step(p => Problem.rosenbrock.evaluate(p)) is none
    expect run.current.point == [x, y]
  }

  expect run.run(p => Problem.rosenbrock.evaluate(p)) == :small_gradient
  expect run.current.point.all(t => t.is_near(1.0, 1e-6))
}

fn reason_in(saved: [u8]) -> Stop? {
  var run = open(saved)
  run.step(_ => panic("it has given up"))
}

test "a run that had given up still has the same reason" {
  expect reason_in(precision_limit) == :precision_limit
  expect reason_in(still_steep) == :line_search_failed(:still_steep)
  expect reason_in(not_finite) == :line_search_failed(:not_finite)
  expect reason_in(no_wolfe_step) == :line_search_failed(:no_wolfe_step)
}

test "a run is written as it was then, so that version can open it too" {
  saved = each(paused, precision_limit, still_steep, not_finite, no_wolfe_step)
  expect bytes.encode(open(saved)) == saved
}

test "it opens as a run with bounds too, which has none, and goes the same way" {
  saved = each(paused, precision_limit, still_steep, not_finite, no_wolfe_step)
  var run = bytes.try_decode<BoundedMinimiser<Point>>(saved) else panic("it doesn't open")
  var plain = open(saved)
  expect run.bounds.lower == plain.current.point.map(_ => -F64.infinity())
  expect run.bounds.upper == plain.current.point.map(_ => F64.infinity())
  expect run.options() == plain.options
  expect run.run(p => Problem.rosenbrock.evaluate(p))
    == plain.run(p => Problem.rosenbrock.evaluate(p))
  expect run.current() == plain.current and run.evaluations() == plain.evaluations
}

test "a run with bounds can't be opened as one without" {
  bounds = Bounds<Point> { lower: [0.0, 0.0], upper: [0.5, 0.5] }
  run = BoundedMinimiser<Point>.new(bounds, [0.0, 0.0], p => Problem.rosenbrock.evaluate(p))
  expect bytes.try_decode<Minimiser<Point>>(bytes.encode(run)) is none
}

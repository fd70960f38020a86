// A trace amount is too small to change the value, and mustn't keep the others from their minimum.

import bytes
import lbfgs { BoundedMinimiser, Bounds, Budget }
import ./ends { end_of, minimise_above, says_minimum }
import ./mixtures { Mixture, draw_held_mixture, draw_mixture }
import ./problems { Point }

fn check_mixture(take energies: Point, least: F64) {
  mixture = Mixture { energies }
  outcome = minimise_above(1e-15, mixture.ones(), x => mixture.evaluate(x))
  expect end_of(outcome, least) == :at_minimum and outcome.point[0].is_near(2.718282, 1e-4)
}

test "the main amount is right beside a trace" { check_mixture([-1.0, 10.0, 31.0], -2.71832722839) }

test "bounds are the way round for traces that stop a run with none" {
  check_mixture([-1.0, 31.0], -2.71828182846)
  check_mixture([-1.0, 10.0, 18.0, 20.0], -2.71832724568)
}

type AmountCount = Int where 2 <= it <= 15

// The bound has this many places, down to about the smallest float.
type Places = Int where 15 <= it <= 323

test "any mixture reaches its minimum, however small its traces and its bound are" (
  seed: u32,
  size: AmountCount,
  places: Places,
) {
  (mixture, floor) = (draw_mixture(seed, size, each(20.0, 35.0, 700.0)), 0.1.pow(F64(places)))
  outcome = minimise_above(floor, mixture.ones(), x => {
    expect x.all(amount => amount >= floor)
    mixture.evaluate(x)
  })

  expect end_of(outcome, mixture.least_value(floor)) == :at_minimum
}

fn check_held_mixture(seed: Int, size: AmountCount, greatest: F64, floor: F64) {
  held = draw_held_mixture(seed, size, greatest)
  outcome = minimise_above(floor, held.mixture.ones(), x => {
    expect x.all(amount => amount >= floor)
    held.evaluate(x)
  })

  expect end_of(outcome, held.least_value(floor)) == :at_minimum
}

test "a trace doesn't hide the valley between amounts whose total is held" {
  check_held_mixture(112, 5, 100.0, each(1e-15, 1e-50))
}

test "and a stiff total doesn't hide a trace that should be larger" {
  check_held_mixture(183, 15, 100.0, 1e-300)
}

test "whatever the traces and the bound are" (seed: u32, size: AmountCount, places: Places) {
  check_held_mixture(seed, size, each(35.0, 100.0), 0.1.pow(F64(places)))
}

// A run on this makes both kinds of survey, and balances its variables.
const deep_trace = Mixture { energies: [-1.0, 10.0, 60.0] }

fn begin_deep_trace() -> BoundedMinimiser<Point> {
  bounds = Bounds { lower: List.filled(3, 1e-50), upper: List.filled(3, F64.infinity()) }
  BoundedMinimiser<Point>.new(bounds, deep_trace.ones(), x => deep_trace.evaluate(x))
}

test "wherever its evaluations run out, a run resumes to the same point" {
  begun = begin_deep_trace()
  var unbroken = copy begun
  stop = unbroken.run(x => deep_trace.evaluate(x))
  for evaluations in 1..unbroken.evaluations().used {
    var paused = copy begun, calls = 1
    paused.set_budget(Budget { evaluations })
    early_stop = paused.run(x => {
      calls += 1
      deep_trace.evaluate(x)
    })

    expect early_stop == :evaluations_spent and calls == evaluations
    var resumed =
      bytes.try_decode<BoundedMinimiser<Point>>(bytes.encode(paused)) else panic("it reads back")
    resumed.set_budget(Budget {})
    expect resumed.run(x => deep_trace.evaluate(x)) == stop
      and resumed.current() == unbroken.current()
  }
}

data Interrupted {}

test "and so it does wherever its objective fails" {
  var unbroken = begin_deep_trace()
  stop = unbroken.run(x => deep_trace.evaluate(x))
  expect says_minimum(stop)
  expect unbroken.current().value.is_near(-2.71832722839, 1e-10)

  for failing_call in 2..=unbroken.evaluations().used {
    var run = begin_deep_trace(), calls = 1
    expect run.run(x => {
      calls += 1
      if calls == failing_call { fail Interrupted {} }
      deep_trace.evaluate(x)
    }) fails Interrupted {}

    expect calls == failing_call and run.evaluations().used == calls
    expect run.run(x => deep_trace.evaluate(x)) == stop and run.current() == unbroken.current()
    expect run.iterations() == unbroken.iterations()
  }
}

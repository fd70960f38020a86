// A lower bound that only keeps a logarithm finite doesn't change the minimum, however tiny it is.

import bytes
import lbfgs { BoundedMinimiser, Bounds, Evaluation, Options, minimise_within }
import random
import ./ends { end_of, minimise_above, says_minimum }
import ./problems { Point, at }
import ./rate_fits { check_rates }
import ./rates { Rates, draw_rates }

test "a rate doesn't stay on its bound, or keep another from its minimum" {
  fit = Rates { counts: [1.0, 300.0], exposures: [100.0, 10.0] }
  check_rates(fit, 1e-50, -714.754044313, [0.01, 30.0], tolerance: 1e-3)
}

test "or get a right gradient blamed" {
  fit = Rates { counts: [1.0], exposures: [500.0] }
  check_rates(fit, 1e-50, 7.21460809842, [0.002], tolerance: 1e-3)
}

test "even if the bound is far smaller still" {
  fit = Rates { counts: [1.0, 1000.0], exposures: [500.0, 50.0] }
  check_rates(fit, each(1e-100, 1e-300), -1988.51766546, [0.002, 20.0], tolerance: 1e-3)
}

type VariableCount = Int where 1 <= it <= 6

// The bound has this many places, down to about the smallest float.
type Places = Int where 10 <= it <= 323

fn tiny(places: Places) -> F64 { 0.1.pow(F64(places)) }

test "any rates reach their minimum above any such bound" (
  seed: u32,
  size: VariableCount,
  places: Places,
) {
  fit = draw_rates(seed, size, 3)
  outcome = minimise_above(tiny(places), fit.ones(), x => {
    expect x.all(rate => rate >= tiny(places))
    fit.evaluate(x)
  })

  expect end_of(outcome, fit.least_value()) == :at_minimum
}

// The binomial loss of a chance for each pair of counts.
fn chances(hits: Point, misses: Point, chance: Point) -> Evaluation<Point> {
  var total = at(0.0, [])
  for i, p in chance {
    total.value -= hits[i] * p.ln() + misses[i] * (-p).log1p()
    total.gradient.push(misses[i] / (1.0 - p) - hits[i] / p)
  }

  total
}

test "so do chances" (seed: u32, size: VariableCount, places: Places) {
  Rates { counts: hits, exposures: misses } = draw_rates(seed, size, 3)
  bounds = Bounds { lower: List.filled(size, tiny(places)), upper: List.filled(size, 1.0 - 1e-16) }
  outcome = minimise_within(bounds, List.filled(size, 0.5), p => chances(hits, misses, p))
  best = List.filled_by(size, i => hits[i] / (hits[i] + misses[i]))
  expect end_of(outcome, chances(hits, misses, best).value) == :at_minimum
}

// The Poisson loss of counts whose means are sums of the rates, each times its row's exposure.
fn summed_rates(rows: [(Point, F64)], rates: Point) -> Evaluation<Point> {
  var total = at(0.0, rates.map(_ => 0.0))
  for (exposures, count) in rows {
    mean = List.filled_by(rates.size, j => exposures[j] * rates[j]).sum()
    total.value += mean - count * mean.ln()
    for j, exposure in exposures { total.gradient[j] += exposure * (1.0 - count / mean) }
  }

  total
}

// Each count is just what the best rates predict, so those are known.
test "and rates that are only counted together" (seed: u32, size: VariableCount, places: Places) {
  var rng = random.new(seed)
  best = List.filled_by(size, _ => 1e3.pow(2.0 * rng.float() - 1.0))
  rows = List.filled_by(4 * size, i => {
    exposures = List.filled_by(size, j => if j == i % size or (i >= size and rng.below(3) == 0) {
      (1.0 + 9.0 * rng.float()) / best[j]
    } else {
      0.0
    })

    (exposures, List.filled_by(size, j => exposures[j] * best[j]).sum())
  })

  // A large rate with few counts has a tiny slope, which the default tolerance would stop at.
  bounds = Bounds { lower: best.map(_ => tiny(places)), upper: best.map(_ => F64.infinity()) }
  options = Options { gradient_tolerance: 0.0 }
  outcome = minimise_within(bounds, best.map(_ => 1.0), x => summed_rates(rows, x), options)
  expect end_of(outcome, summed_rates(rows, best).value) == :at_minimum
}

// Any lower, and the gradient there isn't finite, so the start is refused.
type StartingPlaces = Places where it <= 300

test "a rate can even start on its bound" (seed: u32, size: VariableCount, places: StartingPlaces) {
  var rng = random.new(seed + 1)
  (fit, floor) = (draw_rates(seed, size, 3), tiny(places))
  start = List.filled_by(size, _ => if rng.below(2) == 0 { floor } else { 1.0 })
  expect end_of(minimise_above(floor, start, x => fit.evaluate(x)), fit.least_value())
    == :at_minimum
}

// An earlier version wrote this, so never write it again to make the test pass.
const on_tiny_bound: [u8] = embed "saved_runs/on_tiny_bound.bin"

test "a run that was saved on its bound leaves it" {
  fit = Rates { counts: [1.0, 1000.0], exposures: [500.0, 50.0] }
  var run = bytes.try_decode<BoundedMinimiser<Point>>(on_tiny_bound) else panic("it doesn't open")
  expect run.current().point[0] == 1e-300
  expect says_minimum(run.run(x => fit.evaluate(x)))
  expect run.current().value.is_near(-1988.51766546, 1e-7)
}

// However far apart their sizes are, rates have to end at their counts over their exposures.

import ./ends { end_of, minimise_above }
import ./problems { Point }
import ./rates { Rates, draw_rates }

// Each rate has to be within `tolerance` of its best, as a fraction of that.
pub fn check_rates(fit: Rates, floor: F64?, least: F64, best: Point, tolerance: F64) {
  outcome = minimise_above(floor, fit.ones(), x => fit.evaluate(x))
  expect end_of(outcome, least) == :at_minimum
  for i, x in best { expect outcome.point[i].is_near(x, tolerance * x) }
}

test "rates from a millionth to a million are all right" {
  fit = Rates { counts: [1e6, 1.0, 1e6, 100.0, 1.0], exposures: [10.0, 1e6, 1.0, 10.0, 1e4] }
  floor = each(none, some(1e-10))
  check_rates(fit, floor, -23_328_541.2556, [1e5, 1e-6, 1e6, 10.0, 1e-4], tolerance: 0.02)
}

test "even one that has only a few counts" {
  fit = Rates { counts: [10.0, 1.0, 1e5, 1e5], exposures: [1.0, 1e6, 1e4, 1.0] }
  floor = each(none, some(1e-10))
  check_rates(fit, floor, -1_181_549.26614, [10.0, 1e-6, 10.0, 1e5], tolerance: 0.02)
}

type RateCount = Int where 1 <= it <= 15
type Digits = Int where 0 <= it <= 8

fn check_drawn_rates(seed: Int, size: RateCount, digits: Digits) {
  fit = draw_rates(seed, size, digits)
  floor = each(none, some(1e-10), some(1e-300))
  outcome = minimise_above(floor, fit.ones(), x => fit.evaluate(x))

  // Beyond README.md's limit for no bounds, a search may run out of trials while it's backing away
  // from negative rates. It has to say so.
  if floor is none and digits > 6 and outcome.stop == :line_search_failed(:not_finite) { return }
  expect end_of(outcome, fit.least_value()) == :at_minimum
}

test "any rates reach their minimum, with bounds or without" (
  seed: u32,
  size: RateCount,
  digits: Digits,
) {
  check_drawn_rates(seed, size, digits)
}

// Some of these crawl between one survey and the next.
test "even if there are more of them than the history can hold" {
  check_drawn_rates(each(0..60), 15, 6)
}

// One rate is a little off, and its slope is slight beside the value.
test "or if what's left to gain is only just over ten digits" { check_drawn_rates(4150, 8, 8) }

test "a run that can't back away from negative rates doesn't blame rounding" {
  check_drawn_rates(242, 12, 8)
}

// However far apart their sizes are, rates have to end at their counts over their exposures.

import ./ends { end_of, minimise_above }
import ./problems { Point }
import ./rates { Rates }

fn check_rates(fit: Rates, least: F64, best: Point) {
  outcome = minimise_above(each(none, some(1e-10)), fit.ones(), x => fit.evaluate(x))
  expect end_of(outcome, least) == :at_minimum
  for i, x in best { expect outcome.point[i].is_near(x, 0.02 * x) }
}

test "rates from a millionth to a million are all right" {
  fit = Rates { counts: [1e6, 1.0, 1e6, 100.0, 1.0], exposures: [10.0, 1e6, 1.0, 10.0, 1e4] }
  check_rates(fit, -23_328_541.2556, [1e5, 1e-6, 1e6, 10.0, 1e-4])
}

test "even one that has only a few counts" {
  fit = Rates { counts: [10.0, 1.0, 1e5, 1e5], exposures: [1.0, 1e6, 1e4, 1.0] }
  check_rates(fit, -1_181_549.26614, [10.0, 1e-6, 10.0, 1e5])
}

// A lower bound that only keeps a logarithm finite doesn't change the minimum, however tiny it is.

import ./ends { end_of, minimise_above }
import ./problems { Point }
import ./rates { Rates }

fn check_rates(fit: Rates, floor: F64, least: F64, best: Point) {
  outcome = minimise_above(floor, fit.ones(), x => fit.evaluate(x))
  expect end_of(outcome, least) == :at_minimum
  for i, x in best { expect outcome.point[i].is_near(x, 1e-3 * x) }
}

test "a rate doesn't stay on its bound, or keep another from its minimum" {
  fit = Rates { counts: [1.0, 300.0], exposures: [100.0, 10.0] }
  check_rates(fit, 1e-50, -714.754044313, [0.01, 30.0])
}

test "or get a right gradient blamed" {
  check_rates(Rates { counts: [1.0], exposures: [500.0] }, 1e-50, 7.21460809842, [0.002])
}

test "even if the bound is far smaller still" {
  fit = Rates { counts: [1.0, 1000.0], exposures: [500.0, 50.0] }
  check_rates(fit, each(1e-100, 1e-300), -1988.51766546, [0.002, 20.0])
}

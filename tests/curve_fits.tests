// A curve's parameters make a narrow valley that bends, and a fit has to follow it to the end.

import ./curves { least_for_thermistor, thermistor }
import ./ends { end_of, minimise_above }
import ./problems { Point }

fn check_thermistor(floor: F64?, start: Point) {
  outcome = minimise_above(floor, start, p => thermistor.evaluate(p))
  expect end_of(outcome, least_for_thermistor) == :at_minimum
  for j, best in [0.00496995, 6279.44, 348.235] {
    expect outcome.point[j].is_near(best, 1e-3 * best)
  }
}

test "a thermistor's fit doesn't stop partway along its valley" {
  check_thermistor(none, [0.001, 8000.0, 273.0])
  check_thermistor(0.0, [0.01, 10000.0, 273.0])
}

test "from any round start, with bounds or without" {
  a = each(0.001, 0.01, 0.1, 1.0)
  b = each(1000.0, 2000.0, 4000.0, 6000.0, 8000.0, 10000.0)
  c = each(200.0, 250.0, 273.0, 300.0)
  check_thermistor(none, [a, b, c])
  check_thermistor(0.0, [a, b, c])
}

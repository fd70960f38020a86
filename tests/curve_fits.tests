// A curve's parameters make a narrow valley that bends, and a fit has to follow it to the end.

import random
import ./curves { Shape, draw_curve, least_for_thermistor, thermistor }
import ./ends { end_of, minimise_above }
import ./problems { Point }

fn check_thermistor(floor: F64?, start: Point) {
  outcome = minimise_above(floor, start, p => thermistor.evaluate(p))
  expect end_of(outcome, least_for_thermistor) == :at_minimum
  for j, best in [0.00496995, 6279.44, 348.235] {
    expect outcome.point[j].is_near(best, 1e-3 * best)
  }
}

test "a thermistor's fit doesn't stop partway along its valley" {
  check_thermistor(none, [0.001, 8000.0, 273.0])
  check_thermistor(0.0, [0.01, 10000.0, 273.0])
}

test "from any round start, with bounds or without" {
  a = each(0.001, 0.01, 0.1, 1.0)
  b = each(1000.0, 2000.0, 4000.0, 6000.0, 8000.0, 10000.0)
  c = each(200.0, 250.0, 273.0, 300.0)
  check_thermistor(none, [a, b, c])
  check_thermistor(0.0, [a, b, c])
}

test "or from anywhere between them" (seed: u32) {
  var rng = random.new(seed)
  start: Point = [1e-3.pow(rng.float()), 1000.0 + 9000.0 * rng.float(), 200.0 + 100.0 * rng.float()]
  check_thermistor(each(none, some(0.0)), start)
}

test "a curve of any shape ends where the Gauss-Newton method does" (seed: u32, shape: Shape) {
  curve = draw_curve(seed, shape)
  expect curve.solve(has_bounds: true) == :at_minimum

  // With no bound on its rate, a decay can go flat, and that's a local minimum.
  if shape != :decay { expect curve.solve(has_bounds: false) == :at_minimum }
}

// Curves for the tests to fit, by the sum of their squared errors, and a way to their minimum that
// shares nothing with the package.

import lbfgs { Bounds, Evaluation, minimise, minimise_within }
import random
import ./ends { End, end_of }
import ./regression { Regression, Row }

type Point = List<F64>

// Readings are taken from `first` to `last`. A drawn curve's parameters are from `low` to `high`.
pub table Shape | first: F64 | last: F64 | low: [F64]             | high: [F64] {
  thermistor    | 50.0       | 120.0     | [0.001, 5000.0, 250.0] | [0.1, 7000.0, 350.0]
  power_law     | 1000.0     | 10000.0   | [1e-3, 1.5]            | [1.0, 3.0]
  diode         | 0.5        | 0.7       | [1e-6, 0.026]          | [1e-3, 0.046]
  decay         | 0.0        | 50.0      | [1e5, 0.03, 5e4]       | [1e6, 0.13, 5e5]
  growth        | 0.0        | 100.0     | [1e3, 20.0, 0.07]      | [1e7, 500.0, 0.17]
}

// The curve's height at t, with its derivative by each parameter.
fn Shape.at(self, p: [F64], t: F64) -> Evaluation<Point> {
  match self {
    :thermistor => {
      (u, e) = (t + p[2], (p[1] / (t + p[2])).exp())
      Evaluation { value: p[0] * e, gradient: [e, p[0] * e / u, -p[0] * e * p[1] / (u * u)] }
    }
    :power_law => {
      e = t.pow(p[1])
      Evaluation { value: p[0] * e, gradient: [e, p[0] * e * t.ln()] }
    }
    :diode => {
      e = (t / p[1]).exp()
      Evaluation { value: p[0] * (e - 1.0), gradient: [e - 1.0, -p[0] * e * t / (p[1] * p[1])] }
    }
    :decay => {
      e = (-p[1] * t).exp()
      Evaluation { value: p[0] * e + p[2], gradient: [e, -p[0] * e * t, 1.0] }
    }
    :growth => {
      e = (-p[2] * t).exp()
      part = 1.0 / (1.0 + p[1] * e)
      slope = p[0] * e * part * part
      Evaluation { value: p[0] * part, gradient: [part, -slope, slope * p[1] * t] }
    }
  }
}

pub data CurveFit { shape: Shape, readings: List<(F64, F64)> }

pub fn CurveFit.evaluate(self, parameters: [F64]) -> Evaluation<Point> {
  var value = 0.0, gradient = List.filled(parameters.size, 0.0)
  for (t, reading) in @readings {
    height = @shape.at(parameters, t)
    error = height.value - reading
    value += error * error
    for j, slope in height.gradient { gradient[j] += 2.0 * error * slope }
  }

  Evaluation { value, gradient }
}

const ohms = [35000.0, 24000.0, 16000.0, 12000.0, 8300.0, 6000.0, 4400.0, 3300.0]

// A real thermistor's resistance, from 50 to 120 degrees.
pub const thermistor = CurveFit {
  shape: :thermistor,
  readings: List.filled_by(ohms.size, i => (50.0 + 10.0 * F64(i), ohms[i])),
}

pub const least_for_thermistor = 427_321.023579

pub data DrawnCurve { fit: CurveFit, start: Point, least_value: F64 }

// With bounds, each parameter is at least 0, and a decay can't be over by the second reading.
pub fn DrawnCurve.solve(self, has_bounds: Bool) -> End {
  var bounds = Bounds { lower: @start.map(_ => 0.0), upper: @start.map(_ => F64.infinity()) }
  if @fit.shape == :decay { bounds.upper[1] = 1.0 }
  outcome = if has_bounds {
    minimise_within(bounds, @start, p => @fit.evaluate(p))
  } else {
    minimise(@start, p => @fit.evaluate(p))
  }

  end_of(outcome, @least_value)
}

// It has 8 to 19 readings, which are off by up to 0.1% to 1%. The start is within a factor of 1.3
// of each true parameter but the first, which is chosen to bring the curve to the readings.
pub fn draw_curve(seed: Int, shape: Shape) -> DrawnCurve {
  var rng = random.new(seed)
  truth = List.filled_by(shape.low.size, j => {
    shape.low[j] * (shape.high[j] / shape.low[j]).pow(rng.float())
  })

  (count, scatter) = (8 + rng.below(12), 0.01 * 0.1.pow(rng.float()))
  readings = List.filled_by(count, i => {
    t = shape.first + (shape.last - shape.first) * F64(i) / F64(count - 1)
    (t, shape.at(truth, t).value * (1.0 + scatter * (2.0 * rng.float() - 1.0)))
  })

  var start = truth.map(p => p * 1.3.pow(2.0 * rng.float() - 1.0))
  start[0] *= readings.sum(((_, y)) => y) / readings.sum(((t, _)) => shape.at(start, t).value)

  fit = CurveFit { shape, readings }
  DrawnCurve { least_value: fit.least_value_near(truth), fit, start }
}

// The Gauss-Newton method, which the parameters' scales don't affect.
fn CurveFit.least_value_near(self, guess: Point) -> F64 {
  var best = copy guess, least = @evaluate(guess).value, fraction = 1.0
  while fraction > 1e-6 {
    rows = @readings.map(((t, reading)) => {
      height = @shape.at(best, t)
      Row { columns: height.gradient, response: reading - height.value }
    })

    tangent = Regression { model: :least_squares, rows }
    step = tangent.newton_step(tangent.zeros())
    trial = List.filled_by(best.size, j => best[j] + fraction * step[j])
    value = @evaluate(trial).value
    if value < least { (best, least, fraction) = (trial, value, 1.0) } else { fraction /= 2.0 }
  }

  least
}

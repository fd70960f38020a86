// Curves for the tests to fit, by the sum of their squared errors.

import lbfgs { Evaluation }

type Point = List<F64>

pub type Shape = thermistor

// The curve's height at t, with its derivative by each parameter.
fn Shape.at(self, p: [F64], t: F64) -> Evaluation<Point> {
  match self {
    :thermistor => {
      (u, e) = (t + p[2], (p[1] / (t + p[2])).exp())
      Evaluation { value: p[0] * e, gradient: [e, p[0] * e / u, -p[0] * e * p[1] / (u * u)] }
    }
  }
}

pub data CurveFit { shape: Shape, readings: List<(F64, F64)> }

pub fn CurveFit.evaluate(self, parameters: [F64]) -> Evaluation<Point> {
  var value = 0.0, gradient = List.filled(parameters.size, 0.0)
  for (t, reading) in @readings {
    height = @shape.at(parameters, t)
    error = height.value - reading
    value += error * error
    for j, slope in height.gradient { gradient[j] += 2.0 * error * slope }
  }

  Evaluation { value, gradient }
}

const ohms = [35000.0, 24000.0, 16000.0, 12000.0, 8300.0, 6000.0, 4400.0, 3300.0]

// A real thermistor's resistance, from 50 to 120 degrees.
pub const thermistor = CurveFit {
  shape: :thermistor,
  readings: List.filled_by(ohms.size, i => (50.0 + 10.0 * F64(i), ohms[i])),
}

pub const least_for_thermistor = 427_321.023579

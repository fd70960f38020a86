// README.md gives a way round each of its limits. These show that they work.

import lbfgs { Bounds, Evaluation, Options, Vector, minimise, minimise_within }
import math { tau }
import lbfgs/gradient_check { check_gradient }
import ./atoms { Xyz, energy }
import ./ends { says_minimum }
import ./problems { Point, at }

const no_tolerance = Options { gradient_tolerance: 0.0 }

test "with no gradient tolerance, a column of timestamps gets its slope" {
  outcome = minimise([0.0, 0.0].list(), w => {
    var total = at(0.0, [0.0, 0.0])
    for i in 0..20 {
      t = 1.7e9 + F64(i)
      error = w[0] + w[1] * t - 0.01 * F64(i)
      total.value += error * error
      total.gradient[0] += 2.0 * error
      total.gradient[1] += 2.0 * error * t
    }

    total
  }, no_tolerance)

  expect says_minimum(outcome.stop)
  expect outcome.point[1].is_near(0.01, 1e-6)
}

// The variables are a normal distribution's mean, and the logarithm of its deviation.
test "and large responses get their mean" {
  outcome = minimise([0.0, 0.0].list(), p => {
    var total = at(0.0, [0.0, 0.0])
    weight = (-2.0 * p[1]).exp()
    for y in [1e7, 2e7, 3e7] {
      error = y - p[0]
      total.value += p[1] + error * error * weight / 2.0
      total.gradient[0] -= error * weight
      total.gradient[1] += 1.0 - error * error * weight
    }

    total
  }, no_tolerance)

  expect says_minimum(outcome.stop)
  expect outcome.point[0].is_near(2e7, 1000.0) and outcome.point[1].is_near(15.915363, 1e-4)
}

test "with a bound that's far away, a straight slope is followed to its penalty" {
  outcome = minimise_within(Bounds { lower: -1e9, upper: F64.infinity() }, 0.0, x => {
    excess = max(x - 10_000.0, 0.0)
    Evaluation { value: -x + 1e6 * excess * excess, gradient: -1.0 + 2e6 * excess }
  })

  expect says_minimum(outcome.stop)
  expect outcome.point.is_near(10_000.0000005, 1e-7)
}

// This is in joules, for places in metres.
fn argon_energy(atoms: [Xyz; 3]) -> Evaluation<[Xyz; 3]> {
  (epsilon, sigma) = (1.65e-21, 3.4e-10)
  var reduced = atoms
  Vector.scale(edit reduced, 1.0 / sigma)
  var total = energy(reduced)
  total.value *= epsilon
  Vector.scale(edit total.gradient, epsilon / sigma)
  total
}

test "with a first step and a tolerance to suit, a molecule relaxes in metres" {
  start = [Xyz {}, Xyz { x: 5e-10 }, Xyz { x: 2e-10, y: 3e-10 }]
  outcome = minimise(start, argon_energy, Options { first_step: 1e-11, gradient_tolerance: 1e-18 })
  expect says_minimum(outcome.stop)
  expect outcome.value.is_near(-4.95e-21, 1e-30)
  for (i, j) in [(0, 1), (0, 2), (1, 2)] {
    (a, b) = (outcome.point[i], outcome.point[j])
    expect (a.x - b.x).hypot(a.y - b.y).hypot(a.z - b.z).is_near(3.81637e-10, 1e-14)
  }
}

test "along a direction of one period, a check finds a periodic term that was left out" {
  check = check_gradient(
    2000.3,
    x => Evaluation { value: x + 100.0 * (tau * x).sin(), gradient: 1.0 },
    [1.0],
  )

  expect check.verdict == :disagrees
  expect check.directions[0].measured is some(measured) and measured.slope.is_near(-193.16, 0.005)
}

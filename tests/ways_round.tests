// README.md gives a way round each of its limits. These show that they work.

import lbfgs { Bounds, Evaluation, LineSearch, Options, Vector, minimise, minimise_within }
import math { tau }
import lbfgs/gradient_check { check_gradient }
import ./atoms { Xyz, energy }
import ./ends { says_minimum }
import ./problems { Point, at }
import ./regression { Model, draw, regression_end }

const no_tolerance = Options { gradient_tolerance: 0.0 }

test "with no gradient tolerance, a column of timestamps gets its slope" {
  outcome = minimise([0.0, 0.0].list(), w => {
    var total = at(0.0, [0.0, 0.0])
    for i in 0..20 {
      t = 1.7e9 + F64(i)
      error = w[0] + w[1] * t - 0.01 * F64(i)
      total.value += error * error
      total.gradient[0] += 2.0 * error
      total.gradient[1] += 2.0 * error * t
    }

    total
  }, no_tolerance)

  expect says_minimum(outcome.stop)
  expect outcome.point[1].is_near(0.01, 1e-6)
}

// The variables are a normal distribution's mean, and the logarithm of its deviation.
test "and large responses get their mean" {
  outcome = minimise([0.0, 0.0].list(), p => {
    var total = at(0.0, [0.0, 0.0])
    weight = (-2.0 * p[1]).exp()
    for y in [1e7, 2e7, 3e7] {
      error = y - p[0]
      total.value += p[1] + error * error * weight / 2.0
      total.gradient[0] -= error * weight
      total.gradient[1] += 1.0 - error * error * weight
    }

    total
  }, no_tolerance)

  expect says_minimum(outcome.stop)
  expect outcome.point[0].is_near(2e7, 1000.0) and outcome.point[1].is_near(15.915363, 1e-4)
}

test "with a bound that's far away, a straight slope is followed to its penalty" {
  outcome = minimise_within(Bounds { lower: -1e9, upper: F64.infinity() }, 0.0, x => {
    excess = max(x - 10_000.0, 0.0)
    Evaluation { value: -x + 1e6 * excess * excess, gradient: -1.0 + 2e6 * excess }
  })

  expect says_minimum(outcome.stop)
  expect outcome.point.is_near(10_000.0000005, 1e-7)
}

// This is in joules, for places in metres.
fn argon_energy(atoms: [Xyz; 3]) -> Evaluation<[Xyz; 3]> {
  (epsilon, sigma) = (1.65e-21, 3.4e-10)
  var reduced = atoms
  Vector.scale(edit reduced, 1.0 / sigma)
  var total = energy(reduced)
  total.value *= epsilon
  Vector.scale(edit total.gradient, epsilon / sigma)
  total
}

test "with a first step and a tolerance to suit, a molecule relaxes in metres" {
  start = [Xyz {}, Xyz { x: 5e-10 }, Xyz { x: 2e-10, y: 3e-10 }]
  outcome = minimise(start, argon_energy, Options { first_step: 1e-11, gradient_tolerance: 1e-18 })
  expect says_minimum(outcome.stop)
  expect outcome.value.is_near(-4.95e-21, 1e-30)
  for (i, j) in [(0, 1), (0, 2), (1, 2)] {
    (a, b) = (outcome.point[i], outcome.point[j])
    expect (a.x - b.x).hypot(a.y - b.y).hypot(a.z - b.z).is_near(3.81637e-10, 1e-14)
  }
}

// With the default first step, this reaches its minimum and then reports a failed line search.
test "a first step to suit lets a run on a tiny variable say that it's at its minimum" {
  outcome = minimise(
    0.0,
    x => {
      miss = 1e18 * x - 1.0
      Evaluation { value: miss.cosh(), gradient: 1e18 * miss.sinh() }
    },
    Options { first_step: 1e-18 },
  )

  expect says_minimum(outcome.stop) and outcome.point.is_near(1e-18, 1e-24)
}

// With 30, about one in seven of these reaches its minimum and then blames its gradient.
test "40 trials in a search are enough for columns that are 1e10 apart" {
  seed = each(0..100)
  fit = draw(seed, Model.all[seed % 3], 3 + seed % 4, 1e10)
  options = Options { line_search: LineSearch { max_trials: 40 } }
  outcome = minimise(fit.zeros(), w => fit.evaluate(w), options)
  expect regression_end(outcome, fit.least_value()) == :at_minimum
}

test "along a direction of one period, a check finds a periodic term that was left out" {
  check = check_gradient(
    2000.3,
    x => Evaluation { value: x + 100.0 * (tau * x).sin(), gradient: 1.0 },
    [1.0],
  )

  expect check.verdict == :disagrees
  expect check.directions[0].measured is some(measured) and measured.slope.is_near(-193.16, 0.005)
}

test "and along one that's as short as a faint ripple, it finds that" {
  check = check_gradient(
    1.0,
    x => Evaluation { value: x * x + 1e-10 * (1e10 * x).sin(), gradient: 2.0 * x },
    [1e-10],
  )

  expect check.verdict == :disagrees
}

test "with log1p, a logistic loss keeps the digits that a check needs" {
  check = check_gradient(
    35.0,
    z => Evaluation { value: (-z).exp().log1p(), gradient: -1.0 / (1.0 + z.exp()) },
    [1.0],
  )

  expect check.verdict == :agrees
}

// Twelve firms, fitted to their age and a revenue of up to about a hundred million.

import bytes
import lbfgs { BoundedMinimiser, Bounds, Budget, Minimiser, Outcome, minimise, minimise_within }
import random
import ./ends { says_minimum }
import ./problems { Point, expect_within }
import ./regression { Model, Regression, Row }

const ages = [25, 32, 38, 41, 47, 52, 58, 63, 29, 36, 44, 67]
const millions = [12, 45, 23, 80, 31, 67, 18, 54, 72, 39, 26, 91]
const staff = [31, 44, 40, 58, 55, 61, 57, 74, 47, 49, 43, 88]
const exports = [0, 0, 1, 0, 0, 1, 1, 1, 0, 1, 0, 1]
const sites = [1, 2, 2, 3, 3, 4, 5, 9, 1, 3, 2, 12]

// Revenue is counted in units of this many dollars.
fn firms(model: Model, unit: F64 = 1.0) -> Regression {
  responses = match model {
    :least_squares => staff
    :logistic => exports
    :poisson => sites
  }

  rows = List.filled_by(12, i => Row {
    columns: [1.0, F64(ages[i]), F64(millions[i]) * 1e6 / unit],
    response: F64(responses[i]),
  })

  Regression { model, rows }
}

// The value and the coefficients, with revenue in dollars.
table answer(model: Model) -> (F64, [F64; 3]) {
  :least_squares => (54.57835196, [3.900309, 0.8522277, 2.631024e-7])
  :logistic      => (5.51675781, [-5.737667, 0.1452047, -1.347096e-8])
  :poisson       => (-29.54905639, [-1.393949, 0.05157092, 4.496323e-9])
}

fn fit(regression: Regression, budget: Budget = Budget {}) -> Outcome<Point> {
  minimise(regression.zeros(), w => regression.evaluate(w), budget: budget)
}

fn check_fit(regression: Regression, unit: F64 = 1.0) {
  outcome = fit(regression)
  (value, [a, b, c]) = answer(regression.model)
  expect says_minimum(outcome.stop)
  expect outcome.value.is_near(value, 1e-6)
  for j, right in [a, b, c * unit] { expect outcome.point[j].is_near(right, 0.01 * right.abs()) }
}

test "each fit reaches its minimum, in dimes, dollars, thousands or millions" {
  unit = each(0.1, 1.0, 1e3, 1e6)
  check_fit(firms(each(Model.all), unit), unit)
}

test "the order of the firms doesn't matter" (seed: u32) {
  var rng = random.new(seed), regression = firms(each(Model.all))
  rng.shuffle(edit regression.rows)
  check_fit(regression)
}

test "a fit that's saved and restored after every iteration accepts the same points" {
  regression = firms(each(Model.all))
  var unbroken = Minimiser<Point>.new(regression.zeros(), w => regression.evaluate(w))
  var saved = bytes.encode(unbroken)
  loop {
    var restored = bytes.try_decode<Minimiser<Point>>(saved) else panic("it reads back")
    stop = restored.step(w => regression.evaluate(w))
    expect stop == unbroken.step(w => regression.evaluate(w))
    expect restored.current == unbroken.current
    if stop is not none { break }
    saved = bytes.encode(restored)
  }
}

test "any smaller budget is kept to, and the fit resumes to the same point" {
  regression = firms(each(Model.all))
  unbroken = fit(regression)
  for evaluations in 1..unbroken.evaluations {
    var paused = Minimiser<Point>.new(
      regression.zeros(),
      w => regression.evaluate(w),
      budget: Budget { evaluations },
    )
    var calls = 1
    stop = paused.run(w => {
      calls += 1
      regression.evaluate(w)
    })

    expect stop == :evaluations_spent and calls == evaluations
    paused.set_budget(Budget {})
    expect paused.run(w => regression.evaluate(w)) == unbroken.stop
    expect paused.current.point == unbroken.point
  }
}

// Age and revenue can't count against a firm, and a year adds at most half a person.
fn signs(model: Model) -> Bounds<Point> {
  inf = F64.infinity()
  Bounds {
    lower: [-inf, 0.0, 0.0],
    upper: [inf, if model == :least_squares { 0.5 } else { inf }, inf],
  }
}

table bounded_answer(model: Model) -> (F64, [F64; 3]) {
  :least_squares => (164.97474344, [16.730308, 0.5, 3.230041e-7])
  :logistic      => (5.59693098, [-6.069166, 0.1390905, 0.0])
  :poisson       => (-29.54905639, [-1.393949, 0.05157092, 4.496323e-9])
}

fn check_bounded_fit(regression: Regression) {
  bounds = signs(regression.model)
  outcome = minimise_within(bounds, regression.zeros(), w => {
    expect_within(bounds, w)
    regression.evaluate(w)
  })

  (value, coefficients) = bounded_answer(regression.model)
  expect says_minimum(outcome.stop)
  expect outcome.value.is_near(value, 1e-6)
  for j, right in coefficients {
    is_exact = right == bounds.lower[j] or right == bounds.upper[j]
    expect outcome.point[j].is_near(right, if is_exact { 0.0 } else { 0.01 * right.abs() })
  }
}

test "each fit reaches the least value that its bounds allow" {
  check_bounded_fit(firms(each(Model.all)))
}

test "in any order of the firms" (seed: u32) {
  var rng = random.new(seed), regression = firms(each(Model.all))
  rng.shuffle(edit regression.rows)
  check_bounded_fit(regression)
}

test "a fit keeps its bounds and its path if it's saved and restored after every iteration" {
  regression = firms(each(Model.all))
  bounds = signs(regression.model)
  var unbroken =
    BoundedMinimiser<Point>.new(bounds, regression.zeros(), w => regression.evaluate(w))
  var saved = bytes.encode(unbroken)
  loop {
    var restored = bytes.try_decode<BoundedMinimiser<Point>>(saved) else panic("it reads back")
    stop = restored.step(w => regression.evaluate(w))
    expect stop == unbroken.step(w => regression.evaluate(w))
    expect restored.current() == unbroken.current() and restored.bounds == bounds
    if stop is not none { break }
    saved = bytes.encode(restored)
  }
}

test "or if its budget runs out anywhere" {
  regression = firms(each(Model.all))
  bounds = signs(regression.model)
  unbroken = minimise_within(bounds, regression.zeros(), w => regression.evaluate(w))
  budgets = List.filled_by(unbroken.evaluations - 1, i => Budget { evaluations: i + 1 })
    + List.filled_by(unbroken.iterations, i => Budget { iterations: i })

  for budget in budgets {
    var paused = BoundedMinimiser<Point>.new(
      bounds,
      regression.zeros(),
      w => regression.evaluate(w),
      budget: budget,
    )
    var calls = 1
    stop = paused.run(w => {
      calls += 1
      regression.evaluate(w)
    })

    expect (stop == :evaluations_spent and calls == budget.evaluations)
      or (stop == :iterations_spent and paused.iterations().used == budget.iterations)
    paused.set_budget(Budget {})
    expect paused.run(w => regression.evaluate(w)) == unbroken.stop
    expect paused.current().point == unbroken.point
  }
}

// Whatever units its columns are in, a fit has to end where Newton's method does.

import lbfgs { Options, minimise }
import ./ends { end_of }
import ./regression { Model, draw, regression_end }

type ColumnCount = Int where 2 <= it <= 6
type Digits = Int where 0 <= it <= 10

fn check_fit(seed: Int, model: Model, column_count: Int, ratio: F64) {
  regression = draw(seed, model, column_count, ratio)
  outcome = minimise(regression.zeros(), w => regression.evaluate(w))
  expect regression_end(outcome, regression.least_value()) == :at_minimum
}

test "a fit reaches its minimum, however far apart its scales are" (
  seed: u32,
  model: Model,
  column_count: ColumnCount,
  digits: Digits,
) {
  check_fit(seed, model, column_count, 10.0.powi(digits))
}

test "even if one of its columns barely varies" { check_fit(4041, :least_squares, 6, 1e4) }

// These have three large columns, which are hard to keep out of the later directions.
test "even if several of its columns are large" {
  seed = each(388, 1076, 1159)
  check_fit(seed, Model.all[seed % 3], 6, 1e10)
}

// Left to its history, each of these crawls until its iterations are spent.
test "even if it has more scales than the history can hold" {
  seed = each(16, 51)
  check_fit(seed, Model.all[seed % 3], 10, 1e4)
}

// Along the line of minima, only rounding changes the value, and a run mustn't follow that.
fn check_redundant_fit(seed: u32, model: Model) {
  var regression = draw(seed, model, 3, 1e8)
  for i, edit row in regression.rows { row.columns[1] = F64(i % 2) }
  var redundant = copy regression
  for edit row in redundant.rows { row.columns.push(1.0 - row.columns[1]) }

  outcome = minimise(redundant.zeros(), w => redundant.evaluate(w))
  expect regression_end(outcome, regression.least_value()) == :at_minimum
}

test "an indicator column and its opposite don't spoil a fit" (seed: u32, model: Model) {
  check_redundant_fit(seed, model)
}

test "even if rounding looks like a parabola at one probe" {
  check_redundant_fit(1644463282, :poisson)
}

test "or like a steady slope" {
  check_redundant_fit(each(10107, 107070, 128112), :least_squares)
}

// A tiny column's slope is tiny too, so a small gradient says little here. The precision limit
// still has to mean the minimum, whatever the tolerance is.
fn check_tiny_columns(seed: Int, model: Model, column_count: Int, digits: Int) {
  regression = draw(seed, model, column_count, 10.0.powi(-digits))
  options = Options { gradient_tolerance: each(1e-6, 0.0) }
  outcome = minimise(regression.zeros(), w => regression.evaluate(w), options)
  if outcome.stop == :small_gradient and options.gradient_tolerance > 0.0 { return }

  expect end_of(outcome, regression.least_value()) == :at_minimum
}

test "columns that are far smaller than 1 don't stop a fit short" (
  seed: u32,
  model: Model,
  column_count: ColumnCount,
  digits: Digits,
) {
  check_tiny_columns(seed, model, column_count, digits)
}

test "even if their slopes are a thousandth of the tolerance" {
  seed = each(0..40)
  check_tiny_columns(seed, Model.all[seed % 3], 6, 10)
}

// Each has a column that's fitted already and too gently curved to measure, and then a smaller one.
test "even if a survey can't reach their curvature" {
  seed = each(641, 1133, 1567, 1671)
  check_tiny_columns(seed, Model.all[seed % 3], 3, 10)
}

test "even if the fall that's out of reach is slight, or is far from a parabola" {
  seed = each(4132, 11221, 943, 9097)
  check_tiny_columns(seed, Model.all[seed % 3], 2, 10)
}

// The number here is how many they took when there was only one kind of survey.
test "fits take no more than a tenth more evaluations than they used to" {
  var total = 0
  for seed in 0..300 {
    regression = draw(seed, Model.all[seed % 3], 2 + seed % 5, 10.0.powi(seed % 11))
    total += minimise(regression.zeros(), w => regression.evaluate(w)).evaluations
  }

  expect total <= 40_656 * 11 / 10
}

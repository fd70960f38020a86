// When a fit's errors are tiny beside its responses, its value has far fewer good digits than a
// float holds. It still has to reach its minimum, and say so.

import lbfgs { minimise }
import ./ends { end_of, says_minimum }
import ./regression { Regression, Row, draw_close }

// Each firm is worth exactly five billion dollars, plus a million for each year of its age, plus
// twice its revenue.
test "a formula that fits exactly is found" {
  ages = [25.0, 32.0, 38.0, 41.0, 47.0, 52.0, 58.0, 63.0]
  revenues = [12e7, 45e7, 23e7, 80e7, 31e7, 67e7, 18e7, 54e7]
  rows = List.filled_by(8, i => Row {
    columns: [1.0, ages[i], revenues[i]],
    response: 5e9 + 1e6 * ages[i] + 2.0 * revenues[i],
  })

  fit = Regression { model: :least_squares, rows }
  outcome = minimise(fit.zeros(), w => fit.evaluate(w))
  expect says_minimum(outcome.stop)
  expect outcome.value < 1e-9
}

test "a line that fits to four digits doesn't get its gradient blamed" {
  first = 1e6 * F64(each(40..100))
  extras = [25e3, 32e3, 38e3, 41e3, 47e3, 52e3, 58e3, 63e3]
  rows = List.filled_by(8, year => Row {
    columns: [1.0, F64(year)],
    response: first + 5e5 * F64(year) + extras[year],
  })

  fit = Regression { model: :least_squares, rows }
  outcome = minimise(fit.zeros(), w => fit.evaluate(w))
  expect end_of(outcome, fit.least_value()) == :at_minimum
}

fn check_close_fit(fit: Regression, size: F64) {
  outcome = minimise(fit.zeros(), w => fit.evaluate(w))
  expect fit.close_end(outcome, size) == :at_minimum
}

type ColumnCount = Int where 2 <= it <= 6
type Digits = Int where 0 <= it <= 10
type SizeDigits = Int where 0 <= it <= 12
type ExplainedDigits = Int where 0 <= it <= 17

test "a fit reaches its minimum, however large its responses and however small its errors" (
  seed: u32,
  column_count: ColumnCount,
  scale_digits: Digits,
  size_digits: SizeDigits,
  explained_digits: ExplainedDigits,
) {
  size = 10.0.powi(size_digits)
  scatter = size / 10.0.powi(explained_digits)
  check_close_fit(draw_close(seed, column_count, 10.0.powi(scale_digits), size, scatter), size)
}

test "even if it has more large columns than the history has steps" {
  (seed, ratio, scatter) = each((3880, 1e8, 1e-2), (11649, 1e9, 1e-6))
  check_close_fit(draw_close(seed, 15, ratio, 1e9, scatter), 1e9)
}

test "even if the last of its fall is less than the noise that was measured" {
  check_close_fit(draw_close(5647, 15, 1e7, 1e11, 1e-6), 1e11)
}

// An objective can round far worse than its value's size suggests. That may leave a check
// inconclusive, but it's no reason to blame the gradient.

import lbfgs { Evaluation, minimise }
import lbfgs/gradient_check { Verdict, check_gradient }
import ./regression { Regression, Row, draw_close }
import ./verdicts { verdict_after_cancelling }

// Fits, and then checks the gradient at the outcome, as README.md says to.
fn verdict_after(fit: Regression) -> Verdict {
  outcome = minimise(fit.zeros(), w => fit.evaluate(w))
  check_gradient(outcome.point, w => fit.evaluate(w), fit.directions()).verdict
}

test "a line that fits exactly doesn't get its gradient blamed" {
  slope = F64(each(1..50)) / 10.0
  rows =
    List.filled_by(30, i => Row { columns: [1.0, F64(i + 1)], response: 32.0 + slope * F64(i + 1) })

  expect verdict_after(Regression { model: :least_squares, rows }) != :disagrees
}

test "nor does a logistic loss that's written the plain way" {
  margin = 20.0 + F64(each(0..50)) / 10.0
  check = check_gradient(
    margin,
    z => Evaluation { value: (1.0 + (-z).exp()).ln(), gradient: -1.0 / (1.0 + z.exp()) },
    [1.0],
  )

  expect check.verdict != :disagrees
}

type ColumnCount = Int where 2 <= it <= 6
type Digits = Int where 0 <= it <= 10
type ExplainedDigits = Int where 0 <= it <= 17

test "nor does any fit, however close it is" (
  seed: u32,
  column_count: ColumnCount,
  scale_digits: Digits,
  size_digits: Digits,
  explained_digits: ExplainedDigits,
) {
  size = 10.0.powi(size_digits)
  scatter = size / 10.0.powi(explained_digits)
  fit = draw_close(seed, column_count, 10.0.powi(scale_digits), size, scatter)
  expect verdict_after(fit) != :disagrees
}

test "nor does a value that has lost 11 digits, and with 5 lost a slip is still found" (seed: u32) {
  expect verdict_after_cancelling(seed, 11.0, slip: 1.0, is_on_bound: false) != :disagrees
  expect verdict_after_cancelling(seed, 5.0, slip: 1.1, is_on_bound: false) == :disagrees
}

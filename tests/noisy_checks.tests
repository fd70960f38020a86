// An objective can round far worse than its value's size suggests. That may leave a check
// inconclusive, but it's no reason to blame the gradient.

import lbfgs { Evaluation, minimise }
import lbfgs/gradient_check { Verdict, check_gradient }
import ./regression { Regression, Row }

// Fits, and then checks the gradient at the outcome, as README.md says to.
fn verdict_after(fit: Regression) -> Verdict {
  outcome = minimise(fit.zeros(), w => fit.evaluate(w))
  directions = List.filled_by(outcome.point.size, j => {
    var direction = fit.zeros()
    direction[j] = 1.0 / fit.rows[0].columns[j]
    direction
  })

  check_gradient(outcome.point, w => fit.evaluate(w), directions).verdict
}

test "a line that fits exactly doesn't get its gradient blamed" {
  slope = F64(each(1..50)) / 10.0
  rows =
    List.filled_by(30, i => Row { columns: [1.0, F64(i + 1)], response: 32.0 + slope * F64(i + 1) })

  expect verdict_after(Regression { model: :least_squares, rows }) != :disagrees
}

test "nor does a logistic loss that's written the plain way" {
  margin = 20.0 + F64(each(0..50)) / 10.0
  check = check_gradient(
    margin,
    z => Evaluation { value: (1.0 + (-z).exp()).ln(), gradient: -1.0 / (1.0 + z.exp()) },
    [1.0],
  )

  expect check.verdict != :disagrees
}

// With a wrong gradient, a run can stop as if at the minimum. README.md says how to find that out.

import lbfgs { Evaluation, minimise }
import lbfgs/gradient_check { Verdict, check_gradient }
import ./ends { end_of }
import ./regression { Model, Regression, draw }

// Adds w + 1 to the gradient's part for one coefficient w.
fn slipped(fit: Regression, column: Int, weights: List<F64>) -> Evaluation<List<F64>> {
  var evaluation = fit.evaluate(weights)
  evaluation.gradient[column] += weights[column] + 1.0
  evaluation
}

// Each direction changes one coefficient, by 1 over the size of its column.
fn verdict_at(
  point: List<F64>,
  fit: Regression,
  objective: fn(List<F64>) -> Evaluation<List<F64>>,
) -> Verdict {
  directions = List.filled_by(point.size, j => {
    var direction = fit.zeros()
    direction[j] = 1.0 / fit.rows[0].columns[j]
    direction
  })

  check = check_gradient(point, objective, directions) catch _ { panic("an outcome is finite") }
  check.verdict
}

test "where a slip stops a fit short of its minimum, checking the gradient there finds it" {
  ratio = each(1.0, 1e2, 1e4, 1e8)
  var misled = 0
  for seed in 0..300 {
    fit = draw(seed, Model.all[seed % 3], 3, ratio)
    column = seed / 3 % 3
    outcome = minimise(fit.zeros(), w => slipped(fit, column, w))
    if end_of(outcome, fit.least_value(), tolerance: 1e-3) == :short {
      misled += 1
      expect verdict_at(outcome.point, fit, w => slipped(fit, column, w)) == :disagrees
    }
  }

  // If this ever fails, README.md's warning may be out of date.
  expect misled > 0
}

test "that check doesn't blame a right gradient" {
  ratio = each(1.0, 1e2, 1e4, 1e8)
  for seed in 0..300 {
    fit = draw(seed, Model.all[seed % 3], 3, ratio)
    outcome = minimise(fit.zeros(), w => fit.evaluate(w))
    expect verdict_at(outcome.point, fit, w => fit.evaluate(w)) != :disagrees
  }
}

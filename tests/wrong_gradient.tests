// With a wrong gradient, a run can stop as if at the minimum. README.md says how to find that out.

import lbfgs { Evaluation, minimise }
import lbfgs/gradient_check { check_gradient }
import ./ends { end_of }
import ./regression { Model, Regression, draw }

// Adds w + 1 to the gradient's part for one coefficient w.
fn slipped(fit: Regression, column: Int, weights: List<F64>) -> Evaluation<List<F64>> {
  var evaluation = fit.evaluate(weights)
  evaluation.gradient[column] += weights[column] + 1.0
  evaluation
}

test "where a slip stops a fit short of its minimum, checking the gradient there finds it" {
  ratio = each(1.0, 1e2, 1e4, 1e8)
  var misled = 0
  for seed in 0..300 {
    fit = draw(seed, Model.all[seed % 3], 3, ratio)
    column = seed / 3 % 3
    outcome = minimise(fit.zeros(), w => slipped(fit, column, w))
    if end_of(outcome, fit.least_value(), tolerance: 1e-3) == :short {
      misled += 1
      expect check_gradient(outcome.point, w => slipped(fit, column, w), fit.directions()).verdict
        == :disagrees
    }
  }

  // If this ever fails, README.md's warning may be out of date.
  expect misled > 0
}

test "that check doesn't blame a right gradient" {
  ratio = each(1.0, 1e2, 1e4, 1e8)
  for seed in 0..300 {
    fit = draw(seed, Model.all[seed % 3], 3, ratio)
    outcome = minimise(fit.zeros(), w => fit.evaluate(w))
    expect check_gradient(outcome.point, w => fit.evaluate(w), fit.directions()).verdict
      != :disagrees
  }
}

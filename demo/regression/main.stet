// Fits a logistic regression: how does the chance of passing an exam grow with hours of study?

import lbfgs { Evaluation, minimise }
import lbfgs/gradient_check { check_gradient }

const hours_of_failures = [0.5, 0.75, 1.0, 1.25, 1.5, 1.75, 2.0, 2.5, 3.0, 3.5]
const hours_of_passes = [1.75, 2.25, 2.75, 3.25, 4.0, 4.25, 4.5, 4.75, 5.0, 5.5]

// The negative log-likelihood of an intercept and a slope.
fn loss(weights: [F64; 2]) -> Evaluation<[F64; 2]> {
  var total = Evaluation { value: 0.0, gradient: [0.0, 0.0] }
  for (group, sign) in [(hours_of_failures, 1.0), (hours_of_passes, -1.0)] {
    for hours in group {
      // These are the log-odds of the result that didn't happen.
      against = sign * (weights[0] + weights[1] * hours)
      total.value += max(against, 0.0) + (-against.abs()).exp().log1p()

      slope = sign / (1.0 + (-against).exp())
      total.gradient[0] += slope
      total.gradient[1] += slope * hours
    }
  }

  total
}

fn main() {
  check = check_gradient([0.3, 0.2], loss, [[1.0, 0.0], [0.0, 1.0]])
  Console.print("gradient check: {check.verdict}")

  fit = minimise([0.0, 0.0], loss)
  Console.print("stopped because {fit.stop}")
  Console.print("log-odds = {fit.point[0].to_fixed(4)} + {fit.point[1].to_fixed(4)} * hours")
}

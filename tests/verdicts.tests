// Checks the gradient of a function of one variable, which returns its value and slope.

import lbfgs { Bounds, Evaluation }
import random
import lbfgs/gradient_check { CheckOptions, Verdict, check_gradient, check_gradient_within }

pub fn verdict_at(
  x: F64,
  curve: fn(F64) -> (F64, F64),
  options: CheckOptions = CheckOptions {},
) -> Verdict {
  check = check_gradient(x, t => {
    (value, gradient) = curve(t)
    Evaluation { value, gradient }
  }, [1.0], options) catch _ {
    panic("the point is finite")
  }

  check.verdict
}

pub fn verdict_between(lower: F64, upper: F64, x: F64, curve: fn(F64) -> (F64, F64)) -> Verdict {
  var calls = 0
  check = check_gradient_within(
    Bounds { lower, upper },
    x,
    t => {
      expect lower <= t <= upper
      calls += 1
      (value, gradient) = curve(t)
      Evaluation { value, gradient }
    },
    [1.0],
  )

  expect calls <= 1 + 2 * 14
  check.verdict
}

// Checks exp(x), rounded by way of a number that has up to `digits` more digits, and perhaps with
// a term beside it that keeps all its digits.
pub fn verdict_after_cancelling(seed: u32, digits: F64, slip: F64, is_on_bound: Bool) -> Verdict {
  var rng = random.new(seed)
  (x, large, weight) = (rng.float(), 10.0.pow(digits * rng.float()), F64(rng.below(2)))
  if not is_on_bound {
    return verdict_at(x, t => cancelling(t, large, weight, slip))
  }

  (lower, upper) = if rng.below(2) == 0 { (x, F64.infinity()) } else { (-F64.infinity(), x) }
  verdict_between(lower, upper, x, t => cancelling(t, large, weight, slip))
}

fn cancelling(x: F64, large: F64, weight: F64, slip: F64) -> (F64, F64) {
  (((large + x.exp()) - large) + weight * x * x, slip * x.exp() + weight * 2.0 * x)
}

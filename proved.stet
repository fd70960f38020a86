// A generic function is proved for the types that the package gives it. This file gives it the
// usual one, with an objective that isn't known. The package's users can't import it.

import bytes { Bytes }
import ./gradient_check { CheckOptions, GradientCheck, check_gradient }
import ./lbfgs { Budget, Evaluation, Minimiser, Options, Outcome, minimise }

pub fn minimise_list(
  start: List<F64>,
  objective: fn(List<F64>) -> Evaluation<List<F64>>,
  options: Options,
  budget: Budget,
) -> Outcome<List<F64>> {
  minimise(start, objective, options, budget)
}

pub fn check_list(
  point: List<F64>,
  objective: fn(List<F64>) -> Evaluation<List<F64>>,
  directions: [List<F64>],
  options: CheckOptions,
) -> GradientCheck {
  check_gradient(point, objective, directions, options)
}

// `stet accept` only records a generic type where another holds it. With this one on record, every
// build checks that it could still read a saved run.
pub data SavedRun is Bytes { minimiser: Minimiser<List<F64>> }

type Run = Minimiser<List<F64>>

// Every bit of a run comes back, so whatever it goes on to do is the same.
pub proof fn saving_loses_nothing(run: Run) {
  claim bytes.try_decode<Run>(bytes.encode(run)) is some(restored) and identical(restored, run)
}

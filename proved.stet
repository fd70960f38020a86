// A generic function is proved for the types that the package gives it. This file gives it the
// usual one, with an objective that isn't known. The package's users can't import it.

import bytes { Bytes }
import ./gradient_check { CheckOptions, GradientCheck, check_gradient, check_gradient_within }
import ./lbfgs {
  BoundedMinimiser, Bounds, Budget, Evaluation, Minimiser, Options, Outcome, minimise,
  minimise_within,
}

pub fn minimise_list(
  start: List<F64>,
  objective: fn(List<F64>) -> Evaluation<List<F64>>,
  options: Options,
  budget: Budget,
) -> Outcome<List<F64>> {
  minimise(start, objective, options, budget)
}

pub fn check_list(
  point: List<F64>,
  objective: fn(List<F64>) -> Evaluation<List<F64>>,
  directions: [List<F64>],
  options: CheckOptions,
) -> GradientCheck {
  check_gradient(point, objective, directions, options)
}

pub fn minimise_list_within(
  bounds: Bounds<List<F64>>,
  start: List<F64>,
  objective: fn(List<F64>) -> Evaluation<List<F64>>,
  options: Options,
  budget: Budget,
) -> Outcome<List<F64>> {
  minimise_within(bounds, start, objective, options, budget)
}

pub fn check_list_within(
  bounds: Bounds<List<F64>>,
  point: List<F64>,
  objective: fn(List<F64>) -> Evaluation<List<F64>>,
  directions: [List<F64>],
  options: CheckOptions,
) -> GradientCheck {
  check_gradient_within(bounds, point, objective, directions, options)
}

// `stet accept` only records a generic type where another holds it. With these on record, every
// build checks that it could still read a saved run.
pub data SavedRun is Bytes { minimiser: Minimiser<List<F64>> }
pub data SavedBoundedRun is Bytes { minimiser: BoundedMinimiser<List<F64>> }

type Run = Minimiser<List<F64>>

// Every bit of a run comes back, so whatever it goes on to do is the same.
pub proof fn saving_loses_nothing(run: Run) {
  claim bytes.try_decode<Run>(bytes.encode(run)) is some(restored) and identical(restored, run)
}

// A run that's paused by a smaller budget of iterations, and then given the full one, ends in the
// same state as an unbroken run, for the same reason. The full budget may end at any iteration, so
// that's the same path. `Minimiser.run` claims that it leaves a run where `after_all_steps` does.
pub proof fn pausing_changes_nothing(
  run: Run,
  short: Budget,
  full: Budget,
  objective: fn(List<F64>) -> Evaluation<List<F64>>,
) {
  require short.iterations <= full.iterations, short.evaluations == full.evaluations
  decreases max(full.iterations - run.iterations.used, 0)

  claim if with_budget(run, short).after_all_steps(objective) is some((paused, stop))
      and with_budget(run, full).after_all_steps(objective) is some(unbroken) {
    resumed = with_budget(paused, full)
    if stop == :iterations_spent {
      identical(resumed.after_all_steps(objective), some(unbroken))
    } else {
      identical((resumed, stop), unbroken)
    }
  }

  a_step_ignores_its_limit(run, short, full, objective)
  if with_budget(run, full).after_step(objective) is some((next, none)) {
    pausing_changes_nothing(next, short, full, objective)
  }
}

// Under the smaller budget, a step either changes nothing or does just what it would have.
proof fn a_step_ignores_its_limit(
  run: Run,
  short: Budget,
  full: Budget,
  objective: fn(List<F64>) -> Evaluation<List<F64>>,
) {
  require short.iterations <= full.iterations, short.evaluations == full.evaluations

  claim if with_budget(run, short).after_step(objective) is some((paused, stop)) {
    if stop == :iterations_spent {
      identical(paused, with_budget(run, short))
    } else if with_budget(run, full).after_step(objective) is some((next, expected)) {
      stop == expected
        and identical(paused, with_budget(next, short))
        and identical(next, with_budget(next, full))
    }
  }
}

fn with_budget(run: Run, budget: Budget) -> Run {
  var changed = copy run
  changed.set_budget(budget)
  changed
}

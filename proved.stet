// What's proved of the package as a whole, grouped by subject.
//
// A generic function is proved for the types that the package gives it. This file gives it the
// usual one, with an objective that isn't known. The package's users can't import it.

import bytes { Bytes }
import ./core/balance { balance }
import ./core/bounds as limits { check_start }
import ./core/coordinate
import ./core/line_search { LineSearch, search }
import ./core/meter { Meter }
import ./core/noise { Noise, measure_noise }
import ./core/objective as objectives { Sample, first_sample, sample_at }
import ./core/region { Everywhere, Region, sample_within }
import ./core/survey { Plan, survey }
import ./core/vector { Boundable, combined }
import ./gradient_check { CheckOptions, GradientCheck, check_gradient, check_gradient_within }
import ./lbfgs {
  BoundedMinimiser, Bounds, BoundsError, Budget, Evaluation, Minimiser, Options, Outcome, minimise,
  minimise_within,
}

type Point = List<F64>
type Run = Minimiser<Point>

// ---- Runs and checks keep the claims in lbfgs.stet and gradient_check.stet ----

pub fn minimise_list(
  start: Point,
  objective: fn(Point) -> Evaluation<Point>,
  options: Options,
  budget: Budget,
) -> Outcome<Point> {
  minimise(start, objective, options, budget)
}

pub fn check_list(
  point: Point,
  objective: fn(Point) -> Evaluation<Point>,
  directions: [Point],
  options: CheckOptions,
) -> GradientCheck {
  check_gradient(point, objective, directions, options)
}

// ---- The objective is only called within the bounds ----

// `sample_within` keeps its point inside, and the claims below say which samples are taken by it.
// That nothing calls the objective directly, without taking a sample, is only tested.
pub fn sample_list_within(
  bounds: Bounds<Point>,
  point: Point,
  objective: fn(Point) -> Evaluation<Point>,
) -> Point {
  proved require is_within(bounds, bounds.lower)
  claim before sample_at<Point>(tried) { is_within(bounds, tried) } except [objective]
  claim is_within(bounds, result)

  sample_within(bounds, point, objective).point
}

// After its start, a run only takes samples by `sample_within`.
pub fn minimise_list_within(
  bounds: Bounds<Point>,
  start: Point,
  objective: fn(Point) -> Evaluation<Point>,
  options: Options,
  budget: Budget,
) -> Outcome<Point> {
  claim never uses sample_at except [first_sample, sample_within, objective]

  minimise_within(bounds, start, objective, options, budget)
}

// A step keeps to the bounds that the run has now, whichever ones its history was made under. It
// gives those to each of its four kinds of search, and takes no other sample.
pub fn step_list_within(
  edit run: BoundedMinimiser<Point>,
  objective: fn(Point) -> Evaluation<Point>,
) {
  claim never uses sample_at except [sample_within, objective]
  claim never uses sample_within except [search, survey, balance, measure_noise, objective]
  claim before search<Point, Bounds<Point>>(_, used) { identical(used, old run.bounds) } except [
    objective,
  ]
  claim before survey<Point, Bounds<Point>>(_, used) { identical(used, old run.bounds) } except [
    objective,
  ]
  claim before balance<Point, Bounds<Point>>(_, used) { identical(used, old run.bounds) } except [
    objective,
  ]
  claim before measure_noise<Point, Bounds<Point>>(used) {
    identical(used, old run.bounds)
  } except [objective]

  claim sample_within<Point, Everywhere> never called except [objective]

  _ = run.step(objective)
}

// Each of those four keeps to the bounds that it's given. They're claimed one at a time, since the
// claim is too large to prove for a whole step.

pub fn search_list_within(
  rules: LineSearch,
  bounds: Bounds<Point>,
  from: Sample<Point>,
  direction: Point,
  noise: F64,
  edit meter: Meter,
  objective: fn(Point) -> Evaluation<Point>,
) {
  claim before sample_within<Point, Bounds<Point>>(used) { identical(used, bounds) } except [
    objective,
  ]

  _ = search(rules, bounds, from, direction, noise, edit meter, objective)
}

pub fn survey_list_within(
  plan: Plan,
  bounds: Bounds<Point>,
  from: Sample<Point>,
  noise: Noise,
  edit meter: Meter,
  objective: fn(Point) -> Evaluation<Point>,
) {
  proved require plan.first_step > 0.0
  claim before sample_within<Point, Bounds<Point>>(used) { identical(used, bounds) } except [
    objective,
  ]

  _ = survey(plan, bounds, from, noise, edit meter, objective)
}

pub fn balance_list_within(
  rules: LineSearch,
  bounds: Bounds<Point>,
  from: Sample<Point>,
  first_step: F64,
  noise: F64,
  edit meter: Meter,
  objective: fn(Point) -> Evaluation<Point>,
) {
  claim before sample_within<Point, Bounds<Point>>(used) { identical(used, bounds) } except [
    objective,
  ]

  _ = balance(rules, bounds, from, first_step, noise, edit meter, objective)
}

pub fn measure_list_noise_within(
  bounds: Bounds<Point>,
  from: Sample<Point>,
  edit meter: Meter,
  objective: fn(Point) -> Evaluation<Point>,
) {
  claim before sample_within<Point, Bounds<Point>>(used) { identical(used, bounds) } except [
    objective,
  ]

  _ = measure_noise(bounds, from, edit meter, objective)
}

// A gradient check starts inside its bounds, and gives them to each later sample.
pub fn check_list_within(
  bounds: Bounds<Point>,
  point: Point,
  objective: fn(Point) -> Evaluation<Point>,
  directions: [Point],
  options: CheckOptions,
) -> GradientCheck {
  claim never uses sample_at except [first_sample, sample_within, objective]
  claim before first_sample<Point>(first) { is_within(bounds, first) } except [objective]
  claim before sample_within<Point, Bounds<Point>>(used) { identical(used, bounds) } except [
    objective,
  ]

  claim sample_within<Point, Everywhere> never called except [objective]

  proof an_accepted_start_is_inside(bounds, point)
  check_gradient_within(bounds, point, objective, directions, options)
}

pub proof fn an_accepted_start_is_inside(bounds: Bounds<Point>, start: Point) {
  claim if check_start(start, bounds) returns _ { is_within(bounds, start) }

  if outside_marks(bounds, start) returns marks {
    a_mark_is_found(marks)
    prove marks.size == start.size
      and bounds.lower.size == start.size
      and bounds.upper.size == start.size
    prove every i in 0..start.size {
      marks[i] < 0.0 or bounds.lower[i] <= start[i] <= bounds.upper[i]
    }
  }
}

// ---- A change of bounds is refused exactly when it should be ----

// One that's refused, or that gives a run the bounds it has, changes nothing. Bounds are compared
// by `==`, so -0 in place of 0 is no change.
pub fn set_list_bounds(edit run: BoundedMinimiser<Point>, bounds: Bounds<Point>) {
  claim succeeds == (are_usable(bounds) and is_within(bounds, run.current().point))
  claim (fails BoundsError.bad_bounds) == not are_usable(bounds)
  claim if succeeds { run.bounds == bounds }
  claim if fails or bounds == old run.bounds { identical(run, old run) }

  run.set_bounds(bounds)
}

// ---- The free gradient, and landing on a bound, are what README.md says ----

// The claims on steps and stops share `free_gradient` and `lands` with the code. These two say what
// those are.
pub proof fn the_free_gradient_drops_blocked_slopes(
  bounds: Bounds<Point>,
  point: Point,
  gradient: Point,
) {
  claim if bounds.free_gradient(point, gradient) returns free {
    free.size == point.size and every i in 0..point.size {
      is_blocked = (gradient[i] > 0.0 and point[i] == bounds.lower[i])
        or (gradient[i] < 0.0 and point[i] == bounds.upper[i])
      identical(free[i], if is_blocked { 0.0 } else { gradient[i] })
    }
  }
}

pub proof fn landing_is_moving_onto_a_bound(bounds: Bounds<Point>, from: Point, to: Point) {
  require from.size == to.size and bounds.lower.size == to.size and bounds.upper.size == to.size

  claim bounds.lands(from, to) == any i in 0..to.size {
    from[i] != to[i]
      and to[i].is_finite()
      and (to[i] == bounds.lower[i] or to[i] == bounds.upper[i])
  }

  if on_bound_marks(bounds, to) returns resting and moved_marks(resting, from, to) returns marks {
    a_mark_is_found(marks)
    prove resting.size == to.size and marks.size == to.size
    prove every i in 0..to.size {
      (resting[i] < 0.0)
        == (to[i].is_finite() and (to[i] == bounds.lower[i] or to[i] == bounds.upper[i]))
    }

    prove every i in 0..to.size { (marks[i] < 0.0) == (resting[i] < 0.0 and from[i] != to[i]) }
  }
}

// ---- Saving and pausing change nothing ----

// `stet accept` only records a generic type where another holds it. With these on record, every
// build checks that it could still read a saved run.
pub data SavedRun is Bytes { minimiser: Minimiser<Point> }
pub data SavedBoundedRun is Bytes { minimiser: BoundedMinimiser<Point> }

// Every bit of a run comes back, so whatever it goes on to do is the same.
pub proof fn saving_loses_nothing(run: Run) {
  claim bytes.try_decode<Run>(bytes.encode(run)) is some(restored) and identical(restored, run)
}

pub proof fn saving_keeps_the_bounds(run: BoundedMinimiser<Point>) {
  claim bytes.try_decode<BoundedMinimiser<Point>>(bytes.encode(run)) is some(restored)
    and identical(restored, run)
}

// A run that's paused by a smaller budget of iterations, and then given the full one, ends in the
// same state as an unbroken run, for the same reason. The full budget may end at any iteration, so
// that's the same path. `Minimiser.run` claims that it leaves a run where `after_all_steps` does.
pub proof fn pausing_changes_nothing(
  run: Run,
  short: Budget,
  full: Budget,
  objective: fn(Point) -> Evaluation<Point>,
) {
  require short.iterations <= full.iterations, short.evaluations == full.evaluations
  decreases max(full.iterations - run.iterations.used, 0)

  claim if with_budget(run, short).after_all_steps(objective) is some((paused, stop))
      and with_budget(run, full).after_all_steps(objective) is some(unbroken) {
    resumed = with_budget(paused, full)
    if stop == :iterations_spent {
      identical(resumed.after_all_steps(objective), some(unbroken))
    } else {
      identical((resumed, stop), unbroken)
    }
  }

  a_step_ignores_its_limit(run, short, full, objective)
  if with_budget(run, full).after_step(objective) is some((next, none)) {
    pausing_changes_nothing(next, short, full, objective)
  }
}

// ---- The terms and lemmas that those use ----

// The point has the bounds' size, and each coordinate is between its pair.
spec fn is_within(bounds: Bounds<Point>, point: [F64]) -> Bool {
  bounds.lower.size == point.size
    and bounds.upper.size == point.size
    and every i in 0..point.size { bounds.lower[i] <= point[i] <= bounds.upper[i] }
}

// Each pair allows some finite number.
spec fn are_usable(bounds: Bounds<Point>) -> Bool {
  Bounds { lower, upper } = bounds
  lower.size == upper.size and every i in 0..lower.size {
    lower[i] <= upper[i] and lower[i] < F64.infinity() and upper[i] > -F64.infinity()
  }
}

fn with_budget(run: Run, budget: Budget) -> Run {
  var changed = copy run
  changed.set_budget(budget)
  changed
}

// Under the smaller budget, a step either changes nothing or does just what it would have.
proof fn a_step_ignores_its_limit(
  run: Run,
  short: Budget,
  full: Budget,
  objective: fn(Point) -> Evaluation<Point>,
) {
  require short.iterations <= full.iterations, short.evaluations == full.evaluations

  claim if with_budget(run, short).after_step(objective) is some((paused, stop)) {
    if stop == :iterations_spent {
      identical(paused, with_budget(run, short))
    } else if with_budget(run, full).after_step(objective) is some((next, expected)) {
      stop == expected
        and identical(paused, with_budget(next, short))
        and identical(next, with_budget(next, full))
    }
  }

  // The two runs differ only in a limit that the search for a step isn't given.
  (a, b) = (with_budget(run, short), with_budget(run, full))
  prove identical(a.options, b.options) and identical(a.current, b.current)
  prove identical(with_budget(a, full), b)
    and a.evaluations == b.evaluations
    and a.iterations.used == b.iterations.used
}

proof fn a_mark_is_found(marks: Point) {
  claim (least_in(marks) < 0.0) == any i in 0..marks.size { marks[i] < 0.0 }
}

// A proof can't name a rule or a List's member, so the steps above use these.

fn least_in(list: Point) -> F64 { list.least_coordinate() }

fn outside_marks(bounds: Bounds<Point>, point: Point) -> Point {
  combined(point, bounds.lower, bounds.upper, coordinate.is_outside)
}

fn on_bound_marks(bounds: Bounds<Point>, point: Point) -> Point {
  combined(point, bounds.lower, bounds.upper, coordinate.is_on_a_bound)
}

fn moved_marks(marks: Point, from: Point, to: Point) -> Point {
  combined(marks, from, to, coordinate.and_moved)
}

// Compares an objective's gradient with finite differences of its value.

pub module

import ./core/bounds as limits { check_start }
import ./core/objective { Sample, first_sample }
import ./core/region { Everywhere, Region, sample_within }
import ./core/vector { difference, moved, norm, scaled }
import ./lbfgs { Boundable, Bounds, BoundsError, Evaluation, NotFinite, Vector }

pub data CheckOptions {
  // Two slopes agree if they differ by at most this fraction of the gradient's slope, plus
  // absolute_tolerance. A slope of zero can only be confirmed by the second.
  relative_tolerance: F64 = 1e-5,
  absolute_tolerance: F64 = 0.0,

  // The first step is this multiple of the direction. Each later one is a quarter as long.
  first_step: F64 = 0.01,
  max_steps: Size = 14,

  // The objective's rounding error is taken to be at least this fraction of its value.
  precision: F64 = 1e-14,
}
  where 0.0 <= relative_tolerance < 1.0 and 0.0 <= absolute_tolerance < F64.infinity(),
    0.0 < first_step < F64.infinity() and max_steps >= 2 and 0.0 <= precision < 1.0

// A check is inconclusive if the differences were too rough to tell.
pub type Verdict = agrees | disagrees | inconclusive

// A slope that was measured from the objective's values, and an estimate of its error.
pub data Measurement { slope: F64, error: F64 }

pub data DirectionCheck {
  verdict: Verdict,
  gradient_slope: F64,     // The gradient's dot product with the direction.
  measured: Measurement?,  // This is none if no slope could be measured.
}

// `directions` is in the caller's order. The verdict is `disagrees` if any of theirs is, and
// `agrees` if there's at least one and they all agree.
pub data GradientCheck { verdict: Verdict, directions: List<DirectionCheck> }

// Checks the gradient at a point. Each direction should be about as long as a change that makes a
// real difference to the objective, and costs at most 2 * max_steps evaluations.
pub fn check_gradient<V: Vector, E>(
  point: V,
  objective: fn(V) -> Evaluation<V> fails E,
  directions: [V],
  options: CheckOptions = CheckOptions {},
) -> GradientCheck fails E | NotFinite {
  claim if succeeds { result.directions.size == directions.size }

  // A pass means that something was checked, and that every slope was really measured.
  claim if succeeds and result.verdict is :agrees {
    directions.size > 0 and every check in result.directions { is_confirmed(check, options) }
  }

  check_in(Everywhere {}, point, objective, directions, options)
}

// The same, but the objective is only called within the bounds. A direction is measured from one
// side if it only has room there, and is inconclusive if it has room on neither.
pub fn check_gradient_within<V: Boundable, E>(
  bounds: Bounds<V>,
  point: V,
  objective: fn(V) -> Evaluation<V> fails E,
  directions: [V],
  options: CheckOptions = CheckOptions {},
) -> GradientCheck fails E | NotFinite | BoundsError {
  claim if succeeds { result.directions.size == directions.size }
  claim if succeeds and result.verdict is :agrees {
    directions.size > 0 and every check in result.directions { is_confirmed(check, options) }
  }

  check_start(point, bounds)
  check_in(bounds, point, objective, directions, options)
}

fn check_in<V: Vector, R: Region<V>, E>(
  region: R,
  point: V,
  objective: fn(V) -> Evaluation<V> fails E,
  directions: [V],
  options: CheckOptions,
) -> GradientCheck fails E | NotFinite {
  centre = first_sample(point, objective)
  checks =
    directions.map(direction => check_direction(region, centre, direction, objective, options))
  GradientCheck { verdict: overall_verdict(checks), directions: checks }
}

fn overall_verdict(checks: [DirectionCheck]) -> Verdict {
  if checks.any(check => check.verdict == :disagrees) { return :disagrees }
  if checks.is_empty() or checks.any(check => check.verdict != :agrees) { return :inconclusive }
  :agrees
}

const shrinkage = 0.25

// Long steps are spoiled by curvature, and short ones by rounding. No one step suits every
// objective, so this goes down a ladder of them.
fn check_direction<V: Vector, R: Region<V>, E>(
  region: R,
  centre: Sample<V>,
  direction: V,
  objective: fn(V) -> Evaluation<V> fails E,
  options: CheckOptions,
) -> DirectionCheck fails E {
  claim if succeeds and result.verdict is :agrees { is_confirmed(result, options) }

  gradient_slope = centre.gradient.dot(direction)
  tolerance = options.relative_tolerance * gradient_slope.abs() + options.absolute_tolerance
  ahead = region.room(centre.point, 1.0, direction)
  behind = region.room(centre.point, -1.0, direction)
  first_step = min(options.first_step, max(ahead, behind))
  var rungs = List<Rung>(), previous: Difference? = none
  for i in 0..options.max_steps {
    step = first_step * shrinkage.powi(i)
    latest = if step <= min(ahead, behind) {
      central_difference(region, centre, direction, step, objective, options.precision)
    } else {
      signed_step = if ahead >= behind { step } else { -step }
      one_sided_difference(region, centre, direction, signed_step, objective, options.precision)
    }

    // The bounds may have ruled out every step that's long enough to change the value.
    is_cut_short = i == 0 and first_step < options.first_step
    if is_cut_short and latest is some(longest) and longest.is_flat() { break }

    if previous is some(coarse) and latest is some(fine) {
      measured = measurement(coarse, fine)
      if measured.confirms(gradient_slope, tolerance) {
        return DirectionCheck { verdict: :agrees, gradient_slope, measured }
      }

      has_stalled = fine.is_flat() and not coarse.is_flat()
      rungs.push(Rung { step, measured, jitter: fine.jitter, has_stalled })
    }

    previous = latest
  }

  var check = unconfirmed(gradient_slope, tolerance, allowing_for_noise(rungs))

  // With room for only the shorter half of the usual steps, a whole term of the value may be lost
  // in rounding.
  if first_step < options.first_step * shrinkage.powi(options.max_steps / 2) {
    check.verdict = :inconclusive
  }

  check
}

// A measurement that didn't confirm the gradient. It `has_stalled` if its step didn't change the
// value at all, though the one before did.
data Rung { step: F64, measured: Measurement, jitter: F64, has_stalled: Bool }

// Among a dozen noisy measurements, some look sharp by luck. But a step has all the noise that the
// shorter ones show, in the value and in the gradient, so this adds that to its error.
fn allowing_for_noise(rungs: [Rung]) -> List<Measurement> {
  // Steps that are lost in rounding the value agree perfectly, on a slope of zero.
  stall = rungs.find_where(rung => rung.has_stalled) else rungs.size
  usable = rungs.first_items(stall + 1)

  // The last has no shorter one, so it's taken to be as rough as the one before.
  var measurements = List<Measurement>(), noise = 0.0, jitter = 0.0
  if usable is [.., before, last] {
    (noise, jitter) = (before.measured.error * last.step, before.jitter)
  }

  for rung in reverse usable {
    noise = max(noise, rung.measured.error * rung.step)
    jitter = max(jitter, rung.jitter)
    measurements.push(Measurement { ..rung.measured, error: noise / rung.step + jitter })
  }

  measurements
}

// Judges a slope that no measurement confirmed, by the sharpest of them.
fn unconfirmed(gradient_slope: F64, tolerance: F64, measurements: [Measurement]) -> DirectionCheck {
  sharpest = measurements.min_by(measured => measured.error)
    else return DirectionCheck { verdict: :inconclusive, gradient_slope, measured: none }

  // Differences can look sharp and be wrong, as when they step right over a narrow peak. So the
  // gradient isn't blamed if another measurement takes its side against the sharpest.
  is_disputed = measurements.any(
    other => other.allows(gradient_slope, tolerance) and not other.allows(sharpest.slope, 0.0)
  )

  // An error is only an estimate, so a near miss isn't enough either.
  is_wrong =
    not sharpest.allows(gradient_slope, tolerance + 3.0 * sharpest.error) and not is_disputed
  verdict: Verdict = if is_wrong { :disagrees } else { :inconclusive }
  DirectionCheck { verdict, gradient_slope, measured: sharpest }
}

// Whether every slope that this may stand for is within the tolerance of the given one.
fn Measurement.confirms(self, slope: F64, tolerance: F64) -> Bool {
  slope.is_finite() and (@slope - slope).abs() + @error <= tolerance
}

// Whether any of them is.
fn Measurement.allows(self, slope: F64, tolerance: F64) -> Bool {
  (@slope - slope).abs() <= @error + tolerance
}

// `bend` is half of the slope ahead of the point minus the slope behind it. `jitter` is how far
// the gradient's slope at the point is from the mean of its slopes at the two ends.
data Difference { slope: F64, bend: F64, rounding: F64, jitter: F64 }

fn Difference.is_flat(self) -> Bool { @slope == 0.0 and @bend == 0.0 }

// Over steps that are short enough, the slope stays the same and the bend shrinks with the step.
// Any departure from that counts as error. The bend is what shows a kink or a narrow peak, which
// both steps may straddle.
fn measurement(coarse: Difference, fine: Difference) -> Measurement {
  roughness = (fine.slope - coarse.slope).abs() + (fine.bend - shrinkage * coarse.bend).abs()
  Measurement { slope: fine.slope, error: fine.rounding + roughness }
}

// Returns none if the step is lost in rounding the point, or the objective isn't finite at both of
// its ends.
fn central_difference<V: Vector, R: Region<V>, E>(
  region: R,
  centre: Sample<V>,
  direction: V,
  step: F64,
  objective: fn(V) -> Evaluation<V> fails E,
  precision: F64,
) -> Difference? fails E {
  (front, back) = (moved(centre.point, step, direction), moved(centre.point, -step, direction))

  // How far the direction that's really taken is from the one that was asked for.
  drift = difference(scaled(difference(front, back), 0.5 / step), direction)
  if not (norm(drift) < 0.5 * norm(direction)) { return none }

  (ahead, behind) =
    (sample_within(region, front, objective), sample_within(region, back, objective))
  slope = (ahead.value - behind.value) / (2.0 * step)
  bend = ((ahead.value - centre.value) - (centre.value - behind.value)) / (2.0 * step)
  largest = max(ahead.value.abs(), behind.value.abs())
  rounding = precision * largest / step + centre.gradient.dot(drift).abs()
  if not (slope + bend + rounding).is_finite() { return none }

  // A gradient that isn't finite at an end says nothing about its noise.
  mean_slope = (ahead.gradient.dot(direction) + behind.gradient.dot(direction)) / 2.0
  jitter = (mean_slope - centre.gradient.dot(direction)).abs()
  Difference { slope, bend, rounding, jitter: if jitter.is_finite() { jitter } else { 0.0 } }
}

// The same, from the parabola through the point, half of the step and all of it. The step is
// negative if the room is behind the point.
fn one_sided_difference<V: Vector, R: Region<V>, E>(
  region: R,
  centre: Sample<V>,
  direction: V,
  step: F64,
  objective: fn(V) -> Evaluation<V> fails E,
  precision: F64,
) -> Difference? fails E {
  (middle, end) = (moved(centre.point, step / 2.0, direction), moved(centre.point, step, direction))
  taken = moved(difference(centre.point, end), 4.0, difference(middle, centre.point))
  drift = difference(scaled(taken, 1.0 / step), direction)
  if not (norm(drift) < 0.5 * norm(direction)) { return none }

  (near, far) = (sample_within(region, middle, objective), sample_within(region, end, objective))
  (near_rise, far_rise) = (near.value - centre.value, far.value - centre.value)
  slope = (4.0 * near_rise - far_rise) / step
  bend = 2.0 * (far_rise - 2.0 * near_rise) / step.abs()

  // The three values have weights of 3, 4 and 1 in the slope.
  largest = max(centre.value.abs(), max(near.value.abs(), far.value.abs()))
  rounding = 8.0 * precision * largest / step.abs() + centre.gradient.dot(drift).abs()
  if not (slope + bend + rounding).is_finite() { return none }

  mean_slope = (centre.gradient.dot(direction) + far.gradient.dot(direction)) / 2.0
  jitter = (mean_slope - near.gradient.dot(direction)).abs()
  Difference { slope, bend, rounding, jitter: if jitter.is_finite() { jitter } else { 0.0 } }
}

// The measured slope, with all of its estimated error, is within the tolerance of the gradient's.
spec fn is_confirmed(check: DirectionCheck, options: CheckOptions) -> Bool {
  check.measured is some(measured)
    and check.gradient_slope.is_finite()
    and (measured.slope - check.gradient_slope).abs() + measured.error
      <= options.relative_tolerance * check.gradient_slope.abs() + options.absolute_tolerance
}

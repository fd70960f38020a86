// Looks for a way down that the usual directions miss.
//
// When variables have very different scales, the objective is a narrow valley. The gradient points
// almost straight across it, where there's nothing to gain, however far the floor falls. So a
// survey stays at one point, measures how the gradient changes along a series of conjugate
// directions, and builds a quadratic model from that. No probe has to lower the value, so rounding
// doesn't end it.
//
// It only proposes a direction: core/line_search decides whether there's a step to take.

import ./history { Pair }
import ./line_search { LineSearch, Meter, Step }
import ./objective { Evaluation, Sample }
import ./region { Region, sample_within }
import ./vector { Vector, difference, moved, norm, scale_by_ratio, scaled }

// A displacement, and how far the value should fall over it.
data Lead<V> { displacement: V, fall: F64 }

// A direction to search in is `unfinished` if the survey stopped at max_directions. It's `faint` if
// only the gradients show a fall along it, so a step that's found there needs `is_real_fall`.
pub type Survey<V> = promising(V) | unfinished(V) | faint(V) | nothing | out_of_evaluations

// In exact arithmetic, a survey would need one for each variable. This bounds its cost in a large
// problem, and leaves room for rounding in a small one.
const max_directions = 100

// The first probe is `first_step` long, and none is longer than both that and the point itself.
// At most `capacity` pairs are kept, besides the latest. It looks no further once the gradient
// that's left unexplained is negligible. `measured_noise` is as it is for a line search.
pub fn survey<V: Vector, R: Region<V>, E>(
  rules: LineSearch,
  region: R,
  from: Sample<V>,
  first_step: F64,
  negligible_gradient: F64,
  capacity: Size,
  edit meter: Meter,
  objective: fn(V) -> Evaluation<V> fails E,
  measured_noise: F64 = 0.0,
) -> Survey<V> fails E {
  proved require first_step > 0.0
  claim if succeeds and result is :out_of_evaluations { meter.used >= meter.limit }
  claim meter.limit == old meter.limit
  claim old meter.used <= meter.used <= max(old meter.used, meter.limit)

  least_noise = max(rules.precision, F64.epsilon()) * from.value.abs()
  noise = max(measured_noise, least_noise)
  negligible = max(negligible_gradient, F64.epsilon() * norm(from.gradient))
  var model = Model<V>.new(from.gradient, capacity)
  reach = max(first_step, norm(from.point))
  var prober = Prober<V> { noise, reach, max_trials: rules.max_trials, length: first_step }
  var directions = 0, last_resort: Survey<V> = :nothing
  while directions < max_directions {
    decreases max_directions - directions

    // With the claim on Prober, this is what bounds every probe.
    invariant identical(prober.reach, max(first_step, norm(from.point)))

    if not (norm(model.gradient) > negligible) { break }
    direction = model.next_direction() else break
    match take prober.measure(region, from, direction, edit meter, objective) {
      :curved(pair) => if not model.add(pair) { break }
      :still_falling(displacement) => {
        last_resort = :faint(displacement)
        break
      }
      :unclear => break
      :out_of_evaluations => return :out_of_evaluations
    }

    directions += 1
  }

  // The model leaves out a floor that's straight or curves down, but a probe sees it fall.
  best = if prober.lowest is some(lowest) and lowest.fall > model.minimum.fall {
    lowest
  } else {
    model.minimum
  }

  // The measured noise errs on the high side, so a smaller fall than that is still worth a search.
  if not (best.fall > least_noise) { return last_resort }
  if directions < max_directions {
    :promising(best.displacement)
  } else {
    :unfinished(best.displacement)
  }
}

// Rounding can give a gradient a steady slope along a level line, and far enough out it lowers the
// value too. But that fall is slight, and isn't the one that the slopes at the two ends predict.
pub fn is_real_fall<V: Vector>(from: Sample<V>, step: Step<V>) -> Bool {
  fall = from.value - step.to.value
  slopes = from.gradient.dot(step.displacement) + step.to.gradient.dot(step.displacement)
  fall > 1e-6 * from.value.abs() or (fall + slopes / 2.0).abs() <= 0.01 * fall
}

// A quadratic that matches the objective along the directions that have been measured.
type Model<V: Vector> {
  minimum: Lead<V>,
  gradient: V,  // This is at the minimum.
  capacity: Size,

  // Each one's displacement is at right angles to every other's change in gradient.
  pairs: List<Pair<V>>,
}

fn Model.new(gradient: V, capacity: Size) -> Model<V> {
  minimum = Lead { displacement: scaled(gradient, 0.0), fall: 0.0 }
  Model { minimum, gradient, capacity, pairs: [] }
}

// Returns a unit vector that's downhill from the minimum, and conjugate to the earlier directions.
fn Model.next_direction(self) -> V? {
  var direction = scaled(@gradient, -1.0)

  // What rounding leaves of a sharply curved direction can swamp a gentle one, so this goes twice.
  for _ in 0..2 {
    for pair in @pairs {
      direction.add_scaled(-pair.gradient_change.dot(direction) / pair.curvature, pair.displacement)
    }
  }

  length = norm(direction)
  if not (0.0 < length < F64.infinity()) { return none }
  scale_by_ratio(edit direction, 1.0, length)
  direction
}

// Adds a direction, and moves the minimum. Returns false, and does neither, if over a tenth of its
// curvature belongs to the earlier ones. Rounding chose such a direction, so there are no more.
fn Model.add(edit self, take measured: Pair<V>) -> Bool {
  var latest = measured, overlap = 0.0
  for pair in @pairs {
    share = pair.displacement.dot(latest.gradient_change) / pair.curvature
    latest.gradient_change.add_scaled(-share, pair.gradient_change)
    overlap += share * share * pair.curvature
  }

  if not (overlap <= 0.1 * latest.curvature) { return false }

  // The first directions are the most sharply curved, so they're the ones that mustn't creep back.
  @pairs.truncate(@capacity)
  @pairs.push(latest)

  // Going over the earlier pairs too takes out what rounding has left along them.
  for pair in reverse @pairs {
    step = -pair.displacement.dot(@gradient) / pair.curvature
    @gradient.add_scaled(step, pair.gradient_change)
    @minimum.displacement.add_scaled(step, pair.displacement)
    @minimum.fall += step * step * pair.curvature / 2.0
  }

  true
}

type Prober<V: Vector> {
  noise: F64,  // How much of the value may be rounding error.
  reach: F64,  // No probe is longer, or one along a flat direction would grow without end.
  max_trials: Size,
  length: F64,              // Each direction begins with the length that the last one ended with.
  lowest: Lead<V>? = none,  // The probe that fell furthest, of those that the gradients bear out.
}
  claim @length >= 0.0 and not (@length > @reach)

// A direction is `still_falling` if its curvature is out of reach, but its slope promises a fall.
type Shape<V> = curved(Pair<V>) | still_falling(V) | unclear | out_of_evaluations

// These are multiples of the value's noise. A smaller curvature or fall could be rounding, and so
// could a larger curvature's agreement with the values.
const least_curvature = 1e2
const greatest_curvature = 1e14
const least_fall = 1e4

// The ratio between the lengths of one probe and the next.
const growth = 10.0

// Tries ever shorter probes, and then ever longer ones, for one that's long enough to rise above
// rounding, and short enough to fit a parabola.
fn Prober.measure<V: Vector, R: Region<V>, E>(
  edit self,
  region: R,
  from: Sample<V>,
  direction: V,
  edit meter: Meter,
  objective: fn(V) -> Evaluation<V> fails E,
) -> Shape<V> fails E {
  claim identical(@reach, old @reach)
  claim if succeeds and result is :out_of_evaluations { meter.used >= meter.limit }
  claim meter.limit == old meter.limit
  claim old meter.used <= meter.used <= max(old meter.used, meter.limit)

  var is_growing = false, shorter_error = 0.0, shorter_curvature = 0.0
  for _ in 0..@max_trials {
    if meter.is_spent() { return :out_of_evaluations }
    meter.used += 1
    to = @probe(region, from.point, direction, objective)
    displacement = difference(to.point, from.point)
    gradient_change = difference(to.gradient, from.gradient)
    curvature = displacement.dot(gradient_change)
    fall = from.value - to.value

    // On a parabola, the two gradients give the fall exactly.
    slope = from.gradient.dot(displacement)
    error = (fall + slope + curvature / 2.0).abs()

    // Rounding grows with a probe's length, so the shorter one before is a second look at it.
    is_borne_out = @is_harmless(max(error, growth * shorter_error), curvature)
    is_measurable = least_curvature * @noise < curvature < greatest_curvature * @noise
    if is_measurable and is_borne_out {
      return :curved(Pair { displacement, gradient_change, curvature })
    }

    fall_to_beat = @lowest?.fall else least_fall * @noise
    if fall_to_beat < fall < F64.infinity() and @is_harmless(error, fall) {
      @lowest = Lead { displacement, fall }
    }

    can_grow = @length * growth <= @reach
    if is_growing and not can_grow {
      if not (error <= @noise) { break }

      // A column of tiny numbers curves too gently for the values to show, but the gradients do.
      if has_grown(growth * growth, shorter_curvature, curvature) {
        return :curved(Pair { displacement, gradient_change, curvature })
      }

      if slope < 0.0 and not @is_harmless(-slope, curvature.abs()) {
        return :still_falling(displacement)
      }

      break
    }

    if can_grow and curvature.abs() <= least_curvature * @noise { is_growing = true }
    if is_growing and not (curvature.abs() < greatest_curvature * @noise) { break }
    if is_growing { (shorter_error, shorter_curvature) = (error, curvature) }
    @length *= if is_growing { growth } else { 1.0 / growth }
  }

  :unclear
}

// A survey only calls the objective here, where the claim on Prober has to hold.
fn Prober.probe<V: Vector, R: Region<V>, E>(
  self,
  region: R,
  from: V,
  unit_direction: V,
  objective: fn(V) -> Evaluation<V> fails E,
) -> Sample<V> fails E {
  sample_within(region, moved(from, @length, unit_direction), objective)
}

// Whether something positive has grown by about this factor, which rounding error seldom does.
fn has_grown(factor: F64, from: F64, to: F64) -> Bool {
  0.9 * factor * from < to < 1.1 * factor * from
}

// Where the curvature is `size`, a slope that's off by `error` promises a fall of about
// error² / size that isn't there. That has to be within the noise.
fn Prober.is_harmless(self, error: F64, size: F64) -> Bool { error <= @noise.sqrt() * size.sqrt() }

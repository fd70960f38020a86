// Looks for a way down that a trace amount hides, by moving each variable on its own.
//
// Under a logarithm, a tiny variable's slope can turn round within a move that's far too short to
// change the value. It then spoils any direction that it's part of. But it has almost no effect on
// the others, so they can all seek the place where their own slope changes sign, at the same time.
// Each strides there by ever larger factors, and then bisects.
//
// Only a run with bounds can reach its variables one at a time.

import ./line_search { LineSearch }
import ./meter { Meter, counted_sample, is_within_limit }
import ./objective { Evaluation, Sample }
import ./proposal { Proposal, reach_from }
import ./region { Region }
import ./vector { Vector, difference, norm }

// A stride is a change in the logarithm of a variable's size. The first is too short to take one
// out of a narrow valley. It takes 26 trials for a stride to span every float, and the rest bisect
// that to about four digits.
const first_stride = 1e-12
const growth = 4.0
const trials = 48

// A displacement would lose a variable to rounding if it shrank by much more.
const least_fraction = 1e-12

// No trial is beyond `reach_from` the point. A fall has to be more than `noise`.
pub fn balance<V: Vector, R: Region<V>, E>(
  rules: LineSearch,
  region: R,
  from: Sample<V>,
  first_step: F64,
  noise: F64,
  edit meter: Meter,
  objective: fn(V) -> Evaluation<V> fails E,
) -> Proposal<V> fails E {
  claim if succeeds and result is :out_of_evaluations { meter.used >= meter.limit }
  claim is_within_limit(meter, old meter)

  var strides = copy from.point
  region.combine(edit strides, from.point, from.gradient, sign_of_downhill)

  // The strides are 1 long for now, so this shares the reach among the variables that will move.
  share = reach_from(from.point, first_step) / norm(strides)
  strides.scale(first_stride)

  var at = copy from, longest = first_stride, proposal: Proposal<V> = :nothing
  var fall_to_beat = noise
  for _ in 0..trials {
    region.combine(edit at.point, strides, from.point, after_stride(_, _, _, share))
    at = counted_sample(region, at.point, edit meter, objective) else return :out_of_evaluations

    // Off a steep wall, the lowest trial may be too far away for a sufficient decrease.
    displacement = difference(at.point, from.point)
    fall = from.value - at.value
    is_sufficient = fall >= -rules.sufficient_decrease * from.gradient.dot(displacement)
    if is_sufficient and fall_to_beat < fall < F64.infinity() {
      (proposal, fall_to_beat) = (:promising(displacement), fall)
    }

    region.combine(edit strides, at.point, at.gradient, next_stride(_, _, _, longest))
    longest *= growth
  }

  proposal
}

// The rest are rules for `Region.combine`.

// This is 1 if downhill is away from zero, and -1 if it's towards it.
fn sign_of_downhill(_stride: F64, x: F64, slope: F64) -> F64 { -x.sign() * slope.sign() }

// A stride that's the `longest` has never passed its variable's place.
fn next_stride(stride: F64, x: F64, slope: F64, longest: F64) -> F64 {
  if not (stride * sign_of_downhill(stride, x, slope) > 0.0) { return -stride / 2.0 }
  if stride.abs() == longest { stride * growth } else { stride / 2.0 }
}

// A variable keeps its sign, and stays within half its own size and half its share of the reach.
fn after_stride(x: F64, stride: F64, start: F64, share: F64) -> F64 {
  if stride == 0.0 { return x }
  (size, leeway) = (start.abs(), (start.abs() + share) / 2.0)
  least = max(size - leeway, least_fraction * size)
  min(max(x.abs() * stride.exp(), least), size + leeway).copysign(start)
}

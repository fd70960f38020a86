// The rounding error in the objective's value, as it's assumed and as it's measured.
//
// A value's size doesn't tell how precise it is. A sum of squared errors, for one, is only as
// precise as the far larger numbers that were subtracted to get those errors.

import ./meter { Meter, counted_sample, is_within_limit }
import ./objective { Evaluation, Sample }
import ./region { Region }
import ./vector { Vector, difference, moved }

// How much of a change in value near some point may be rounding error.
pub data Noise { assumed: F64, measured: F64 }

// What `precision` allows for, which is all that a run goes by until it measures the noise.
pub fn assumed_noise(precision: F64, value: F64) -> F64 { precision * value.abs() }

// The measured noise counts in place of the assumed if it's more.
pub fn Noise.level(self) -> F64 { max(@measured, @assumed) }

// Moving the point by these fractions of itself changes the last few bits of every coordinate,
// whatever its scale. That changes how the objective rounds, and hardly anything else.
const nudges = [1e-15, -2e-15, 4e-15, -8e-15, 1.6e-14, -3.2e-14]

// A few nudges are unlikely to meet the worst case.
const margin = 3.0

// Returns how much of a change in value near this point may be rounding error, or none if the
// evaluations run out.
pub fn measure_noise<V: Vector, R: Region<V>, E>(
  region: R,
  from: Sample<V>,
  edit meter: Meter,
  objective: fn(V) -> Evaluation<V> fails E,
) -> F64? fails E {
  claim if succeeds and result is none { meter.used >= meter.limit }
  claim is_within_limit(meter, old meter)

  var noise = 0.0
  for nudge in nudges {
    to = try counted_sample(region, moved(from.point, nudge, from.point), edit meter, objective)

    // Over so short a way, the slopes at the two ends give the true change.
    displacement = difference(to.point, from.point)
    change = (from.gradient.dot(displacement) + to.gradient.dot(displacement)) / 2.0
    error = margin * (to.value - from.value - change).abs()
    if noise < error < F64.infinity() { noise = error }
  }

  noise
}

// Looks for a way down that the usual directions miss.
//
// When variables have very different scales, the objective is a narrow valley. The gradient points
// almost straight across it, where there's nothing to gain, however far the floor falls. So a
// survey stays at one point, measures how the gradient changes along a series of conjugate
// directions, and builds a quadratic model from that. No probe has to lower the value, so rounding
// doesn't end it.
//
// core/prober measures each direction, and core/model keeps the quadratic.

import ./line_search { LineSearch }
import ./meter { Meter, is_within_limit }
import ./model { Model }
import ./noise { Noise, assumed_noise }
import ./objective { Evaluation, Sample }
import ./prober { Prober, Probing }
import ./proposal { Proposal, reach_from }
import ./region { Region }
import ./vector { Vector, norm }

// A survey is `blocked` if it couldn't measure its way past a gradient that may hide a real fall.
pub data Report<V> { proposal: Proposal<V>, is_blocked: Bool = false }

// In exact arithmetic, a survey would need one for each variable. This bounds its cost in a large
// problem, and leaves room for rounding in a small one.
pub const max_directions = 100

// This is a multiple of the value's noise. By default, it leaves ten digits of the value right.
const slight_fall = 1e2

// The first probe is `first_step` long, and none is longer than both that and the point itself.
// At most `capacity` pairs are kept, besides the latest. It looks no further once the gradient
// that's left unexplained is negligible.
pub fn survey<V: Vector, R: Region<V>, E>(
  rules: LineSearch,
  region: R,
  from: Sample<V>,
  first_step: F64,
  negligible_gradient: F64,
  capacity: Size,
  given_noise: Noise,
  edit meter: Meter,
  objective: fn(V) -> Evaluation<V> fails E,
  probing: Probing = :wide,
) -> Report<V> fails E {
  proved require first_step > 0.0
  claim if succeeds and result.proposal is :out_of_evaluations { meter.used >= meter.limit }
  claim is_within_limit(meter, old meter)

  noise = with_last_bit(given_noise, from.value)
  negligible = max(negligible_gradient, F64.epsilon() * region.free_length(from))
  var model = Model<V, R>.new(region.moves_from(from.point), from.gradient, capacity)
  reach = reach_from(from.point, first_step)
  var prober = Prober<V>.new(probing, noise.level(), rules.max_trials, first_step, reach)

  // Behind a gradient this short, a parabola whose minimum is within reach hides only a slight
  // fall.
  harmless_gradient = 2.0 * slight_fall * noise.level() / reach
  is_weighted = probing == :close and region.has_edge()
  var directions = 0, last_resort: Proposal<V> = :nothing, is_blocked = true
  while directions < max_directions {
    decreases max_directions - directions

    // With the claim on Prober, this is what bounds every probe.
    invariant identical(prober.reach, max(first_step, norm(from.point)))

    var downhill = model.downhill()
    unexplained = norm(downhill)
    if is_blocked and unexplained <= harmless_gradient {
      is_blocked = model.free_length() > harmless_gradient
    }

    if is_weighted {
      region.combine(edit downhill, from.point, from.point, weighted(_, _, _, reach))
    }

    var has_more = false
    if unexplained > negligible and model.conjugate(downhill) is some(direction) {
      match take prober.measure(region, from, direction, edit meter, objective) {
        :curved(pair) => has_more = model.add(pair)
        :cramped(change) => has_more = model.slide(direction, prober.length, change)
        :still_falling(displacement) => {
          last_resort = :faint(displacement)
          has_more = model.slide(direction, prober.straight_length, none)
        }
        :unclear => has_more = model.slide(direction, prober.straight_length, none)
        :out_of_evaluations => return Report { proposal: :out_of_evaluations }
      }
    }

    if not has_more and not model.release() { break }

    // The probes begin again too, since narrow bounds may have cut the last one to almost nothing.
    if model.is_empty() { prober.begin_again() }
    directions += 1
  }

  // The model leaves out a floor that's straight or curves down, but a probe sees it fall.
  best = if prober.lowest is some(lowest) and lowest.fall > model.minimum.fall {
    lowest
  } else {
    model.minimum
  }

  // The measured noise errs on the high side, so a smaller fall than that is still worth a search.
  is_finished = directions < max_directions
  proposal: Proposal<V> = if not (best.fall > noise.assumed) {
    last_resort
  } else if is_finished {
    :promising(best.displacement)
  } else {
    :unfinished(best.displacement)
  }

  Report { proposal, is_blocked: is_blocked and is_finished }
}

// The other searches only allow for noise, so they can do with none. But a survey sizes its probes
// in multiples of it, and with none it could measure no curvature. So even if `precision` is zero,
// it assumes that the value's last bit is rounded.
fn with_last_bit(noise: Noise, value: F64) -> Noise {
  Noise { ..noise, assumed: max(noise.assumed, assumed_noise(F64.epsilon(), value)) }
}

// Weighs a variable's slope by the square of its size. So the large variables are measured first,
// before a trace that's too small for any probe can end the survey. Zero is no size to go by.
fn weighted(slope: F64, x: F64, _b: F64, reach: F64) -> F64 {
  if x == 0.0 { slope } else { slope * (x / reach) * (x / reach) }
}

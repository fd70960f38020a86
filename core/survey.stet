// Looks for a way down that the usual directions miss.
//
// When variables have very different scales, the objective is a narrow valley. The gradient points
// almost straight across it, where there's nothing to gain, however far the floor falls. So a
// survey stays at one point, measures how the gradient changes along a series of conjugate
// directions, and builds a quadratic model from that. No probe has to lower the value, so rounding
// doesn't end it.
//
// core/prober measures each direction, and core/model keeps the quadratic.

import ./meter { Meter, is_within_limit }
import ./model { Model }
import ./noise { Noise, assumed_noise }
import ./objective { Evaluation, Sample }
import ./prober { Prober, Probing }
import ./proposal { Proposal, reach_from }
import ./region { Region }
import ./vector { Vector, norm }

pub data Plan {
  probing: Probing = :wide,
  first_step: F64,   // The first probe's length.
  max_trials: Size,  // The most probes in one direction.
  capacity: Size,    // The most directions that the model keeps, besides the latest.

  // It looks no further once the gradient that's left unexplained is this short.
  negligible_gradient: F64,

  // Whether its best lead is dropped if it stops at max_directions.
  must_finish: Bool,
}

// A survey is `blocked` if it couldn't measure its way past a gradient that may hide a real fall.
pub data Report<V> { proposal: Proposal<V>, is_blocked: Bool = false }

// In exact arithmetic, a survey would need one for each variable. This bounds its cost in a large
// problem, and leaves room for rounding in a small one.
pub const max_directions = 100

// This is a multiple of the value's noise. By default, it leaves ten digits of the value right.
const slight_fall = 1e2

// No probe is longer than both the first one and the point itself.
pub fn survey<V: Vector, R: Region<V>, E>(
  plan: Plan,
  region: R,
  from: Sample<V>,
  given_noise: Noise,
  edit meter: Meter,
  objective: fn(V) -> Evaluation<V> fails E,
) -> Report<V> fails E {
  proved require plan.first_step > 0.0
  claim if succeeds and result.proposal is :out_of_evaluations { meter.used >= meter.limit }
  claim is_within_limit(meter, old meter)

  noise = with_last_bit(given_noise, from.value)
  reach = reach_from(from.point, plan.first_step)
  negligible = max(plan.negligible_gradient, F64.epsilon() * region.free_length(from))

  // Behind a gradient this short, a parabola whose minimum is within reach hides only a slight
  // fall.
  harmless = 2.0 * slight_fall * noise.level() / reach
  is_weighted = plan.probing == :close and region.has_edge()

  var model = Model<V, R>.new(region.moves_from(from.point), from.gradient, plan.capacity)
  var prober = Prober<V>.new(plan.probing, noise.level(), plan.max_trials, plan.first_step, reach)
  var directions = 0, last_resort: Proposal<V> = :nothing, has_got_through = false
  while directions < max_directions {
    decreases max_directions - directions

    // With the claim on Prober, this is what bounds every probe.
    invariant identical(prober.reach, max(plan.first_step, norm(from.point)))

    var downhill = model.downhill()
    unexplained = norm(downhill)

    // It's through once only a harmless gradient is left, even counting the variables it holds.
    has_got_through =
      has_got_through or (unexplained <= harmless and not (model.free_length() > harmless))

    if is_weighted {
      region.combine(edit downhill, from.point, from.point, weighted(_, _, _, reach))
    }

    var has_more = false
    if unexplained > negligible and model.conjugate(downhill) is some(direction) {
      match take prober.measure(region, from, direction, edit meter, objective) {
        :curved(pair) => has_more = model.add(pair)
        :cramped(change) => has_more = model.slide(direction, prober.length, change)
        :still_falling(displacement) => {
          last_resort = :faint(displacement)
          has_more = model.slide(direction, prober.straight_length, none)
        }
        :unclear => has_more = model.slide(direction, prober.straight_length, none)
        :out_of_evaluations => return Report { proposal: :out_of_evaluations }
      }
    }

    if not has_more and not model.release() { break }

    // The probes begin again too, since narrow bounds may have cut the last one to almost nothing.
    if model.is_empty() { prober.begin_again() }
    directions += 1
  }

  // The model leaves out a floor that's straight or curves down, but a probe sees it fall.
  best = if prober.lowest is some(lowest) and lowest.fall > model.minimum.fall {
    lowest
  } else {
    model.minimum
  }

  // The measured noise errs on the high side, so a smaller fall than that is still worth a search.
  is_finished = directions < max_directions
  proposal: Proposal<V> = if not (best.fall > noise.assumed) {
    last_resort
  } else if is_finished or not plan.must_finish {
    :promising(best.displacement)
  } else {
    :nothing
  }

  Report { proposal, is_blocked: is_finished and not has_got_through }
}

// The other searches only allow for noise, so they can do with none. But a survey sizes its probes
// in multiples of it, and with none it could measure no curvature. So even if `precision` is zero,
// it assumes that the value's last bit is rounded.
fn with_last_bit(noise: Noise, value: F64) -> Noise {
  Noise { ..noise, assumed: max(noise.assumed, assumed_noise(F64.epsilon(), value)) }
}

// Weighs a variable's slope by the square of its size. So the large variables are measured first,
// before a trace that's too small for any probe can end the survey. Zero is no size to go by.
fn weighted(slope: F64, x: F64, _b: F64, reach: F64) -> F64 {
  if x == 0.0 { slope } else { slope * (x / reach) * (x / reach) }
}

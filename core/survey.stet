// Looks for a way down that the usual directions miss.
//
// When variables have very different scales, the objective is a narrow valley. The gradient points
// almost straight across it, where there's nothing to gain, however far the floor falls. So a
// survey stays at one point, measures how the gradient changes along a series of conjugate
// directions, and builds a quadratic model from that. No probe has to lower the value, so rounding
// doesn't end it.
//
// A wide survey's probes are long enough for the values to bear out each curvature. That's too long
// where a valley bends, or a logarithm is near zero. A close survey takes the gradients' word for
// it, so its probes can be far shorter.
//
// With bounds, the model's minimum stays within them. A variable that it takes to a bound is held
// there, and the directions begin again without it. When the rest have nothing more to give, it's
// the model's gradient that says which variables to let go. The objective's can't: off the valley's
// floor, a large column's slope may have either sign.

import ./history { Pair }
import ./line_search { LineSearch }
import ./meter { Meter, counted_sample, is_within_limit }
import ./noise { Noise, assumed_noise }
import ./objective { Evaluation, Sample }
import ./proposal { Proposal, reach_from }
import ./region { Region }
import ./vector { Vector, difference, moved, norm, scale_by_ratio, scaled }

// A displacement, and how far the value should fall over it.
data Lead<V> { displacement: V, fall: F64 }

pub type Probing = wide | close

// A survey is `blocked` if it couldn't measure its way past a gradient that may hide a real fall.
pub data Report<V> { proposal: Proposal<V>, is_blocked: Bool = false }

// In exact arithmetic, a survey would need one for each variable. This bounds its cost in a large
// problem, and leaves room for rounding in a small one.
pub const max_directions = 100

// This is a multiple of the value's noise. By default, it leaves ten digits of the value right.
const slight_fall = 1e2

// The first probe is `first_step` long, and none is longer than both that and the point itself.
// At most `capacity` pairs are kept, besides the latest. It looks no further once the gradient
// that's left unexplained is negligible.
pub fn survey<V: Vector, R: Region<V>, E>(
  rules: LineSearch,
  region: R,
  from: Sample<V>,
  first_step: F64,
  negligible_gradient: F64,
  capacity: Size,
  given_noise: Noise,
  edit meter: Meter,
  objective: fn(V) -> Evaluation<V> fails E,
  probing: Probing = :wide,
) -> Report<V> fails E {
  proved require first_step > 0.0
  claim if succeeds and result.proposal is :out_of_evaluations { meter.used >= meter.limit }
  claim is_within_limit(meter, old meter)

  noise = with_last_bit(given_noise, from.value)
  negligible = max(negligible_gradient, F64.epsilon() * region.free_length(from))
  var model = Model<V, R>.new(region.moves_from(from.point), from.gradient, capacity)
  reach = reach_from(from.point, first_step)
  var prober = Prober<V> {
    noise: noise.level(),
    reach,
    max_trials: rules.max_trials,
    length: first_step,
  }

  // Behind a gradient this short, a parabola whose minimum is within reach hides only a slight
  // fall.
  harmless_gradient = 2.0 * slight_fall * noise.level() / reach
  is_weighted = probing == :close and region.has_edge()
  var directions = 0, last_resort: Proposal<V> = :nothing, is_blocked = true
  while directions < max_directions {
    decreases max_directions - directions

    // With the claim on Prober, this is what bounds every probe.
    invariant identical(prober.reach, max(first_step, norm(from.point)))

    var downhill = model.downhill_on(model.face)
    unexplained = norm(downhill)
    if is_blocked and unexplained <= harmless_gradient {
      is_blocked = norm(model.downhill_on(model.free_face())) > harmless_gradient
    }

    if is_weighted {
      region.combine(edit downhill, from.point, from.point, weighted(_, _, _, reach))
    }

    var has_more = false
    if unexplained > negligible and model.conjugate(downhill) is some(direction) {
      shape = match probing {
        :wide => prober.measure(region, from, direction, edit meter, objective)
        :close => prober.measure_closely(region, from, direction, edit meter, objective)
      }

      match take shape {
        :curved(pair) => has_more = model.add(pair)
        :cramped(change) => has_more = model.slide(direction, prober.length, change)
        :still_falling(displacement) => {
          last_resort = :faint(displacement)
          has_more = model.slide(direction, prober.straight_length, none)
        }
        :unclear => has_more = model.slide(direction, prober.straight_length, none)
        :out_of_evaluations => return Report { proposal: :out_of_evaluations }
      }
    }

    if not has_more and not model.release() { break }

    // The probes begin again too, since narrow bounds may have cut the last one to almost nothing.
    if model.pairs.is_empty() { prober.length = first_step }
    directions += 1
  }

  // The model leaves out a floor that's straight or curves down, but a probe sees it fall.
  best = if prober.lowest is some(lowest) and lowest.fall > model.minimum.fall {
    lowest
  } else {
    model.minimum
  }

  // The measured noise errs on the high side, so a smaller fall than that is still worth a search.
  is_finished = directions < max_directions
  proposal: Proposal<V> = if not (best.fall > noise.assumed) {
    last_resort
  } else if is_finished {
    :promising(best.displacement)
  } else {
    :unfinished(best.displacement)
  }

  Report { proposal, is_blocked: is_blocked and is_finished }
}

// The other searches only allow for noise, so they can do with none. But a survey sizes its probes
// in multiples of it, and with none it could measure no curvature. So even if `precision` is zero,
// it assumes that the value's last bit is rounded.
fn with_last_bit(noise: Noise, value: F64) -> Noise {
  Noise { ..noise, assumed: max(noise.assumed, assumed_noise(F64.epsilon(), value)) }
}

// Weighs a variable's slope by the square of its size. So the large variables are measured first,
// before a trace that's too small for any probe can end the survey. Zero is no size to go by.
fn weighted(slope: F64, x: F64, _b: F64, reach: F64) -> F64 {
  if x == 0.0 { slope } else { slope * (x / reach) * (x / reach) }
}

// A quadratic that matches the objective along the directions that have been measured.
type Model<V: Vector, R: Region<V>> {
  minimum: Lead<V>,
  gradient: V,  // This is at the minimum.
  capacity: Size,

  // Each one's displacement is at right angles to every other's change in gradient.
  pairs: List<Pair<V>>,

  moves: R,  // The displacements that the bounds allow.
  face: R,  // The same, with the variables that are held on a bound fixed there.
  fall_at_release: F64? = none,  // The fall when variables were last let go.
}

fn Model.new(take moves: R, gradient: V, capacity: Size) -> Model<V, R> {
  minimum = Lead { displacement: scaled(gradient, 0.0), fall: 0.0 }
  face = moves.face(minimum.displacement, scaled(gradient, -1.0))
  Model { minimum, gradient, capacity, pairs: [], moves, face }
}

// Holds just the variables that downhill would take past a bound.
fn Model.free_face(self) -> R { @moves.face(@minimum.displacement, scaled(@gradient, -1.0)) }

// Straight downhill from the minimum, apart from the variables that a face holds.
fn Model.downhill_on(self, face: R) -> V {
  var downhill = scaled(@gradient, -1.0)
  face.drop_fixed(edit downhill)
  downhill
}

// Makes a unit vector of a direction, which is conjugate to the earlier ones.
fn Model.conjugate(self, take downhill: V) -> V? {
  var direction = downhill

  // What rounding leaves of a sharply curved direction can swamp a gentle one, so this goes twice.
  for _ in 0..2 {
    for pair in @pairs {
      direction.add_scaled(-pair.gradient_change.dot(direction) / pair.curvature, pair.displacement)
    }
  }

  length = norm(direction)
  if not (0.0 < length < F64.infinity()) { return none }
  scale_by_ratio(edit direction, 1.0, length)
  direction
}

// Adds a direction, and moves the minimum. Returns false, and does neither, if over a tenth of its
// curvature belongs to the earlier ones. Rounding chose such a direction, so there are no more.
fn Model.add(edit self, take measured: Pair<V>) -> Bool {
  var latest = measured, overlap = 0.0
  for pair in @pairs {
    share = pair.displacement.dot(latest.gradient_change) / pair.curvature
    latest.gradient_change.add_scaled(-share, pair.gradient_change)
    overlap += share * share * pair.curvature
  }

  if not (overlap <= 0.1 * latest.curvature) { return false }

  // The first directions are the most sharply curved, so they're the ones that mustn't creep back.
  @pairs.truncate(@capacity)
  @pairs.push(latest)

  // Going over the earlier pairs too takes out what rounding has left along them.
  for i in reverse 0..@pairs.size {
    pair = @pairs[i]
    whole = -pair.displacement.dot(@gradient) / pair.curvature
    room = @face.room(@minimum.displacement, whole, pair.displacement)
    step = if room < 1.0 { whole * room } else { whole }
    @gradient.add_scaled(step, pair.gradient_change)
    @minimum.fall += step * (2.0 * whole - step) * pair.curvature / 2.0
    if room < 1.0 {
      @land(room, scaled(pair.displacement, whole))
      break
    }

    @minimum.displacement.add_scaled(step, pair.displacement)
  }

  true
}

// Follows a direction that's too gently curved to measure, if a bound is within about `length`.
// Returns whether one was. `change` is the gradient's over that length, unless it's negligible.
fn Model.slide(edit self, direction: V, length: F64, change: V?) -> Bool {
  room = @face.room(@minimum.displacement, 1.0, direction)
  if not (room <= 2.0 * length) { return false }

  @minimum.fall -= room * @gradient.dot(direction)
  if change is some(whole) { @gradient.add_scaled(room / length, whole) }
  @land(room, direction)
  true
}

// Moves the minimum as far as the first bound, and holds that variable there.
fn Model.land(edit self, room: F64, heading: V) {
  @minimum.displacement.add_scaled(room, heading)
  @face.confine(edit @minimum.displacement)
  @face = @face.face(@minimum.displacement, heading)
  @pairs.clear()
}

// Lets go of each variable that downhill would take off its bound, and returns whether there were
// any. If the last ones gained nothing, rounding chose them, and it would do so for ever.
fn Model.release(edit self) -> Bool {
  if @fall_at_release is some(before) and not (@minimum.fall > before) { return false }
  face = @free_face()
  if not face.frees_more_than(@face) { return false }
  @face = face
  @fall_at_release = @minimum.fall
  @pairs.clear()
  true
}

type Prober<V: Vector> {
  noise: F64,  // How much of the value may be rounding error.
  reach: F64,  // No probe is longer, or one along a flat direction would grow without end.
  max_trials: Size,
  length: F64,              // Each direction begins with the length that the last one ended with.
  lowest: Lead<V>? = none,  // The probe that fell furthest, of those that the gradients bear out.

  // For this far along the latest direction, the curvature is within the noise.
  straight_length: F64 = 0.0,
}
  claim @length >= 0.0 and not (@length > @reach)

// A direction is `still_falling` if its curvature is out of reach, but its slope promises a fall.
// It's `cramped` if the bounds are too narrow for its curvature to show, and then has the
// gradient's change across them.
type Shape<V> = curved(Pair<V>) | cramped(V) | still_falling(V) | unclear | out_of_evaluations

// These are multiples of the value's noise. A smaller curvature or fall could be rounding, and so
// could a larger curvature's agreement with the values.
const least_curvature = 1e2
const greatest_curvature = 1e14
const least_fall = 1e4

// The ratio between the lengths of one probe and the next.
const growth = 10.0

fn Prober.shorten(edit self) { @length *= 1.0 / growth }

fn Prober.lengthen(edit self) {
  require @length * growth <= @reach

  @length *= growth
}

// Tries ever shorter probes, and then ever longer ones, for one that's long enough to rise above
// rounding, and short enough to fit a parabola.
fn Prober.measure<V: Vector, R: Region<V>, E>(
  edit self,
  region: R,
  from: Sample<V>,
  direction: V,
  edit meter: Meter,
  objective: fn(V) -> Evaluation<V> fails E,
) -> Shape<V> fails E {
  claim identical(@reach, old @reach)
  claim if succeeds and result is :out_of_evaluations { meter.used >= meter.limit }
  claim is_within_limit(meter, old meter)

  width = region.width(direction)
  @straight_length = 0.0
  var is_growing = false, shorter_error = 0.0, shorter_curvature = 0.0
  for _ in 0..@max_trials {
    if 0.0 <= width < @length { @length = width }
    attempt = @chord(region, from, direction, edit meter, objective)
    Chord { pair, fall, slope, is_shifted } = match take attempt {
      :measured(chord) => chord
      :too_far if is_growing => break
      :too_far => {
        @shorten()
        continue
      }
      :out_of_evaluations => return :out_of_evaluations
    }

    // On a parabola, the two gradients give the fall exactly.
    Pair { displacement, gradient_change, curvature } = take pair
    error = (fall + slope + curvature / 2.0).abs()

    // Rounding grows with a probe's length, so the shorter one before is a second look at it.
    is_borne_out = @is_harmless(max(error, growth * shorter_error), curvature)
    is_measurable = least_curvature * @noise < curvature < greatest_curvature * @noise
    if is_measurable and is_borne_out {
      return :curved(Pair { displacement, gradient_change, curvature })
    }

    fall_to_beat = @lowest?.fall else least_fall * @noise
    if not is_shifted and fall_to_beat < fall < F64.infinity() and @is_harmless(error, fall) {
      @lowest = Lead { displacement, fall }
    }

    is_straight = curvature.abs() <= least_curvature * @noise
    if is_straight and @length == width { return :cramped(gradient_change) }
    if is_straight { @straight_length = @length / growth }

    can_grow = @length * growth <= @reach and @length < width
    if is_growing and not can_grow {
      if not (error <= @noise) { break }

      // A column of tiny numbers curves too gently for the values to show, but the gradients do.
      if has_grown(growth * growth, shorter_curvature, curvature) {
        return :curved(Pair { displacement, gradient_change, curvature })
      }

      if slope < 0.0 and not @is_harmless(-slope, curvature.abs()) {
        return :still_falling(displacement)
      }

      break
    }

    if can_grow and is_straight { is_growing = true }
    if is_growing and not (curvature.abs() < greatest_curvature * @noise) { break }
    if is_growing { (shorter_error, shorter_curvature) = (error, curvature) }
    if is_growing { @lengthen() } else { @shorten() }
  }

  :unclear
}

// A close probe's curvature is between these multiples of the value's noise. That's about midway,
// in digits, between the gradient's own rounding and the value's whole size.
const least_close_curvature = 1e-7
const greatest_close_curvature = 1e-4

// Tries ever shorter probes, and then ever longer ones, for one with such a curvature.
fn Prober.measure_closely<V: Vector, R: Region<V>, E>(
  edit self,
  region: R,
  from: Sample<V>,
  direction: V,
  edit meter: Meter,
  objective: fn(V) -> Evaluation<V> fails E,
) -> Shape<V> fails E {
  claim identical(@reach, old @reach)
  claim if succeeds and result is :out_of_evaluations { meter.used >= meter.limit }
  claim is_within_limit(meter, old meter)

  width = region.width(direction)
  @straight_length = 0.0
  var is_growing = false
  for _ in 0..@max_trials {
    if 0.0 <= width < @length { @length = width }
    attempt = @chord(region, from, direction, edit meter, objective)
    if attempt is :out_of_evaluations { return :out_of_evaluations }
    if attempt is :measured(Chord { pair, fall, .. })
        and fall.is_finite()
        and pair.curvature.abs() <= greatest_close_curvature * @noise {
      if pair.curvature.abs() > least_close_curvature * @noise { return :curved(bent_upward(pair)) }
      if @length == width { return :cramped(pair.gradient_change) }
      @straight_length = @length / growth
      if not (@length * growth <= @reach) { break }
      is_growing = true
    } else if is_growing {
      break
    }

    if is_growing { @lengthen() } else { @shorten() }
  }

  :unclear
}

// Just off a bent valley's floor, the way along it can curve down. The model's step is still
// downhill, and about as long as it should be, if it takes that curve to be upward.
fn bent_upward<V: Vector>(pair: Pair<V>) -> Pair<V> {
  gradient_change = scaled(pair.gradient_change, pair.curvature.sign())
  Pair { displacement: pair.displacement, gradient_change, curvature: pair.curvature.abs() }
}

// What one probe shows. `slope` is the gradient's at its start, along its whole displacement. If it
// `is_shifted`, that start isn't the point itself.
data Chord<V> { pair: Pair<V>, fall: F64, slope: F64, is_shifted: Bool }

type Attempt<V> = measured(Chord<V>) | too_far | out_of_evaluations

// Makes one probe of the current length.
fn Prober.chord<V: Vector, R: Region<V>, E>(
  self,
  region: R,
  from: Sample<V>,
  direction: V,
  edit meter: Meter,
  objective: fn(V) -> Evaluation<V> fails E,
) -> Attempt<V> fails E {
  claim if succeeds and result is :out_of_evaluations { meter.used >= meter.limit }
  claim is_within_limit(meter, old meter)

  // Near a bound there may be no room on either side of the point, so the probe is moved over.
  var shifted: Sample<V>? = none
  if region.start_with_room(from.point, @length, direction) is some(point) {
    shifted = counted_sample(region, point, edit meter, objective)
    if shifted is none { return :out_of_evaluations }
  }

  start = shifted else from
  is_shifted = shifted is not none
  if is_shifted and not @is_on_same_parabola(from, start) { return :too_far }

  // A probe is only made here, so the claim on Prober bounds its length.
  end = moved(from.point, @length, direction)
  to = counted_sample(region, end, edit meter, objective) else return :out_of_evaluations
  displacement = difference(to.point, start.point)
  gradient_change = difference(to.gradient, start.gradient)
  (curvature, slope) = (displacement.dot(gradient_change), start.gradient.dot(displacement))
  pair = Pair { displacement, gradient_change, curvature }
  :measured(Chord { pair, fall: start.value - to.value, slope, is_shifted })
}

// A probe that starts too far from the point would measure some other place's curvature.
fn Prober.is_on_same_parabola(self, from: Sample<V>, to: Sample<V>) -> Bool {
  displacement = difference(to.point, from.point)
  (before, after) = (from.gradient.dot(displacement), to.gradient.dot(displacement))
  error = (to.value - from.value - (before + after) / 2.0).abs()
  error.is_finite() and error <= @noise + 0.01 * (after - before).abs()
}

// Whether something positive has grown by about this factor, which rounding error seldom does.
fn has_grown(factor: F64, from: F64, to: F64) -> Bool {
  0.9 * factor * from < to < 1.1 * factor * from
}

// Where the curvature is `size`, a slope that's off by `error` promises a fall of about
// error² / size that isn't there. That has to be within the noise.
fn Prober.is_harmless(self, error: F64, size: F64) -> Bool { error <= @noise.sqrt() * size.sqrt() }

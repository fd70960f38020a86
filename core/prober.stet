// Measures the objective's curvature along one direction at a time, for a survey.

import ./history { Pair }
import ./meter { Meter, counted_sample, is_within_limit }
import ./model { Lead }
import ./objective { Evaluation, Sample }
import ./region { Region }
import ./vector { Vector, difference, moved, scaled }

// A wide survey's probes are long enough for the values to bear out each curvature. That's too long
// where a valley bends, or a logarithm is near zero. A close survey takes the gradients' word for
// it, so its probes can be far shorter.
pub type Probing = wide | close

pub type Prober<V: Vector> {
  noise: F64,  // How much of the value may be rounding error.
  max_trials: Size,
  first_length: F64,

  // No probe is longer, or one along a flat direction would grow without end.
  pub readonly reach: F64,

  // Each direction begins with the length that the last one ended with.
  pub readonly length: F64,

  // For this far along the latest direction, the curvature is within the noise.
  pub readonly straight_length: F64 = 0.0,

  // The probe that fell furthest, of those that the gradients bear out.
  pub readonly lowest: Lead<V>? = none,
}
  claim @length >= 0.0 and not (@length > @reach)
  claim @first_length >= 0.0 and not (@first_length > @reach)

pub fn Prober.new(noise: F64, max_trials: Size, first_length: F64, reach: F64) -> Prober<V> {
  proved require first_length >= 0.0 and not (first_length > reach)

  Prober { noise, max_trials, first_length, reach, length: first_length }
}

pub fn Prober.begin_again(edit self) { @length = @first_length }

// A direction is `still_falling` if its curvature is out of reach, but its slope promises a fall.
// It's `cramped` if the bounds are too narrow for its curvature to show, and then has the
// gradient's change across them.
pub type Shape<V> = curved(Pair<V>) | cramped(V) | still_falling(V) | unclear | out_of_evaluations

// These are multiples of the value's noise. A smaller curvature or fall could be rounding, and so
// could a larger curvature's agreement with the values.
const least_curvature = 1e2
const greatest_curvature = 1e14
const least_fall = 1e4

// The ratio between the lengths of one probe and the next.
const growth = 10.0

fn Prober.shorten(edit self) { @length *= 1.0 / growth }

fn Prober.lengthen(edit self) {
  require @length * growth <= @reach

  @length *= growth
}

// Tries ever shorter probes, and then ever longer ones, for one that's long enough to rise above
// rounding, and short enough to fit a parabola.
pub fn Prober.measure<V: Vector, R: Region<V>, E>(
  edit self,
  region: R,
  from: Sample<V>,
  direction: V,
  edit meter: Meter,
  objective: fn(V) -> Evaluation<V> fails E,
) -> Shape<V> fails E {
  claim identical(@reach, old @reach)
  claim if succeeds and result is :out_of_evaluations { meter.used >= meter.limit }
  claim is_within_limit(meter, old meter)

  width = region.width(direction)
  @straight_length = 0.0
  var is_growing = false, shorter_error = 0.0, shorter_curvature = 0.0
  for _ in 0..@max_trials {
    if 0.0 <= width < @length { @length = width }
    attempt = @chord(region, from, direction, edit meter, objective)
    Chord { pair, fall, slope, is_shifted } = match take attempt {
      :measured(chord) => chord
      :too_far if is_growing => break
      :too_far => {
        @shorten()
        continue
      }
      :out_of_evaluations => return :out_of_evaluations
    }

    // On a parabola, the two gradients give the fall exactly.
    Pair { displacement, gradient_change, curvature } = take pair
    error = (fall + slope + curvature / 2.0).abs()

    // Rounding grows with a probe's length, so the shorter one before is a second look at it.
    is_borne_out = @is_harmless(max(error, growth * shorter_error), curvature)
    is_measurable = least_curvature * @noise < curvature < greatest_curvature * @noise
    if is_measurable and is_borne_out {
      return :curved(Pair { displacement, gradient_change, curvature })
    }

    fall_to_beat = @lowest?.fall else least_fall * @noise
    if not is_shifted and fall_to_beat < fall < F64.infinity() and @is_harmless(error, fall) {
      @lowest = Lead { displacement, fall }
    }

    is_straight = curvature.abs() <= least_curvature * @noise
    if is_straight and @length == width { return :cramped(gradient_change) }
    if is_straight { @straight_length = @length / growth }

    can_grow = @length * growth <= @reach and @length < width
    if is_growing and not can_grow {
      if not (error <= @noise) { break }

      // A column of tiny numbers curves too gently for the values to show, but the gradients do.
      if has_grown(growth * growth, shorter_curvature, curvature) {
        return :curved(Pair { displacement, gradient_change, curvature })
      }

      if slope < 0.0 and not @is_harmless(-slope, curvature.abs()) {
        return :still_falling(displacement)
      }

      break
    }

    if can_grow and is_straight { is_growing = true }
    if is_growing and not (curvature.abs() < greatest_curvature * @noise) { break }
    if is_growing { (shorter_error, shorter_curvature) = (error, curvature) }
    if is_growing { @lengthen() } else { @shorten() }
  }

  :unclear
}

// A close probe's curvature is between these multiples of the value's noise. That's about midway,
// in digits, between the gradient's own rounding and the value's whole size.
const least_close_curvature = 1e-7
const greatest_close_curvature = 1e-4

// Tries ever shorter probes, and then ever longer ones, for one with such a curvature.
pub fn Prober.measure_closely<V: Vector, R: Region<V>, E>(
  edit self,
  region: R,
  from: Sample<V>,
  direction: V,
  edit meter: Meter,
  objective: fn(V) -> Evaluation<V> fails E,
) -> Shape<V> fails E {
  claim identical(@reach, old @reach)
  claim if succeeds and result is :out_of_evaluations { meter.used >= meter.limit }
  claim is_within_limit(meter, old meter)

  width = region.width(direction)
  @straight_length = 0.0
  var is_growing = false
  for _ in 0..@max_trials {
    if 0.0 <= width < @length { @length = width }
    attempt = @chord(region, from, direction, edit meter, objective)
    if attempt is :out_of_evaluations { return :out_of_evaluations }
    if attempt is :measured(Chord { pair, fall, .. })
        and fall.is_finite()
        and pair.curvature.abs() <= greatest_close_curvature * @noise {
      if pair.curvature.abs() > least_close_curvature * @noise { return :curved(bent_upward(pair)) }
      if @length == width { return :cramped(pair.gradient_change) }
      @straight_length = @length / growth
      if not (@length * growth <= @reach) { break }
      is_growing = true
    } else if is_growing {
      break
    }

    if is_growing { @lengthen() } else { @shorten() }
  }

  :unclear
}

// Just off a bent valley's floor, the way along it can curve down. The model's step is still
// downhill, and about as long as it should be, if it takes that curve to be upward.
fn bent_upward<V: Vector>(pair: Pair<V>) -> Pair<V> {
  gradient_change = scaled(pair.gradient_change, pair.curvature.sign())
  Pair { displacement: pair.displacement, gradient_change, curvature: pair.curvature.abs() }
}

// What one probe shows. `slope` is the gradient's at its start, along its whole displacement. If it
// `is_shifted`, that start isn't the point itself.
data Chord<V> { pair: Pair<V>, fall: F64, slope: F64, is_shifted: Bool }

type Attempt<V> = measured(Chord<V>) | too_far | out_of_evaluations

// Makes one probe of the current length.
fn Prober.chord<V: Vector, R: Region<V>, E>(
  self,
  region: R,
  from: Sample<V>,
  direction: V,
  edit meter: Meter,
  objective: fn(V) -> Evaluation<V> fails E,
) -> Attempt<V> fails E {
  claim if succeeds and result is :out_of_evaluations { meter.used >= meter.limit }
  claim is_within_limit(meter, old meter)

  // Near a bound there may be no room on either side of the point, so the probe is moved over.
  var shifted: Sample<V>? = none
  if region.start_with_room(from.point, @length, direction) is some(point) {
    shifted = counted_sample(region, point, edit meter, objective)
    if shifted is none { return :out_of_evaluations }
  }

  start = shifted else from
  is_shifted = shifted is not none
  if is_shifted and not @is_on_same_parabola(from, start) { return :too_far }

  // A probe is only made here, so the claim on Prober bounds its length.
  end = moved(from.point, @length, direction)
  to = counted_sample(region, end, edit meter, objective) else return :out_of_evaluations
  displacement = difference(to.point, start.point)
  gradient_change = difference(to.gradient, start.gradient)
  (curvature, slope) = (displacement.dot(gradient_change), start.gradient.dot(displacement))
  pair = Pair { displacement, gradient_change, curvature }
  :measured(Chord { pair, fall: start.value - to.value, slope, is_shifted })
}

// A probe that starts too far from the point would measure some other place's curvature.
fn Prober.is_on_same_parabola(self, from: Sample<V>, to: Sample<V>) -> Bool {
  displacement = difference(to.point, from.point)
  (before, after) = (from.gradient.dot(displacement), to.gradient.dot(displacement))
  error = (to.value - from.value - (before + after) / 2.0).abs()
  error.is_finite() and error <= @noise + 0.01 * (after - before).abs()
}

// Whether something positive has grown by about this factor, which rounding error seldom does.
fn has_grown(factor: F64, from: F64, to: F64) -> Bool {
  0.9 * factor * from < to < 1.1 * factor * from
}

// Where the curvature is `size`, a slope that's off by `error` promises a fall of about
// error² / size that isn't there. That has to be within the noise.
fn Prober.is_harmless(self, error: F64, size: F64) -> Bool { error <= @noise.sqrt() * size.sqrt() }

// Measures the objective's curvature along one direction at a time, for a survey.

import ./history { Pair }
import ./meter { Meter, counted_sample, is_within_limit }
import ./model { Lead }
import ./objective { Evaluation, Sample }
import ./region { Region }
import ./vector { Vector, difference, moved, scaled }

// A wide survey's probes are long enough for the values to bear out each curvature. That's too long
// where a valley bends, or a logarithm is near zero. A close survey takes the gradients' word for
// it, so its probes can be far shorter.
pub type Probing = wide | close

pub type Prober<V: Vector> {
  probing: Probing,
  noise: F64,  // How much of the value may be rounding error.
  max_trials: Size,
  first_length: F64,

  // No probe is longer, or one along a flat direction would grow without end.
  pub readonly reach: F64,

  // Each direction begins with the length that the last one ended with.
  pub readonly length: F64,

  // For this far along the latest direction, the curvature is within the noise.
  pub readonly straight_length: F64 = 0.0,

  // The probe that fell furthest, of those that the gradients bear out.
  pub readonly lowest: Lead<V>? = none,
}
  claim @length >= 0.0 and not (@length > @reach)
  claim @first_length >= 0.0 and not (@first_length > @reach)

pub fn Prober.new(
  probing: Probing,
  noise: F64,
  max_trials: Size,
  first_length: F64,
  reach: F64,
) -> Prober<V> {
  proved require first_length >= 0.0 and not (first_length > reach)

  Prober { probing, noise, max_trials, first_length, reach, length: first_length }
}

pub fn Prober.begin_again(edit self) { @length = @first_length }

// A direction is `still_falling` if its curvature is out of reach, but its slope promises a fall.
// It's `cramped` if the bounds are too narrow for its curvature to show, and then has the
// gradient's change across them.
pub type Shape<V> = curved(Pair<V>) | cramped(V) | still_falling(V) | unclear | out_of_evaluations

// The ratio between the lengths of one probe and the next.
const growth = 10.0

// Tries ever shorter probes along a unit direction, and then ever longer ones, until one shows its
// shape.
pub fn Prober.measure<V: Vector, R: Region<V>, E>(
  edit self,
  region: R,
  from: Sample<V>,
  direction: V,
  edit meter: Meter,
  objective: fn(V) -> Evaluation<V> fails E,
) -> Shape<V> fails E {
  claim identical(@reach, old @reach)
  claim if succeeds and result is :out_of_evaluations { meter.used >= meter.limit }
  claim is_within_limit(meter, old meter)

  width = region.width(direction)
  @straight_length = 0.0
  var shorter: Reading? = none  // This is the last probe's, once they've begun to grow.
  for _ in 0..@max_trials {
    if 0.0 <= width < @length { @length = width }
    verdict: Verdict<V> = match take @chord(region, from, direction, edit meter, objective) {
      :measured(chord) => match @probing {
        :wide => @judge_wide(chord, width, shorter)
        :close => @judge_close(chord, width)
      }
      :too_far => :too_long
      :out_of_evaluations => return :out_of_evaluations
    }

    match take verdict {
      :shows(shape) => return shape
      :too_short(reading) => {
        if not @lengthen() { return :unclear }
        shorter = reading
      }
      :too_long if shorter is none => @shorten()
      :too_long => return :unclear
    }
  }

  :unclear
}

type Verdict<V> = shows(Shape<V>) | too_short(Reading) | too_long

fn Prober.shorten(edit self) { @length *= 1.0 / growth }

// Returns false, and does nothing, if the probe would then be out of reach.
fn Prober.lengthen(edit self) -> Bool {
  if not @can_lengthen() { return false }
  @length *= growth
  true
}

fn Prober.can_lengthen(self) -> Bool { @length * growth <= @reach }

// These are multiples of the value's noise. A smaller curvature or fall could be rounding, and so
// could a larger curvature's agreement with the values.
const least_curvature = 1e2
const greatest_curvature = 1e14
const least_fall = 1e4

// A wide probe has to be long enough to rise above rounding, and short enough to fit a parabola.
// `width` is the longest that the bounds allow.
fn Prober.judge_wide(edit self, take chord: Chord<V>, width: F64, shorter: Reading?) -> Verdict<V> {
  reading = chord.reading()
  if @is_borne_out(reading, shorter) { return :shows(:curved(take chord.pair)) }
  if @is_lowest(chord) {
    @lowest = Lead { displacement: chord.pair.displacement, fall: chord.fall }
  }

  is_straight = reading.curvature.abs() <= least_curvature * @noise
  if is_straight and @length == width { return :shows(:cramped(take chord.pair.gradient_change)) }
  if is_straight { @straight_length = @length / growth }

  // The probes begin to grow at the first straight one that has room to.
  can_grow = @can_lengthen() and @length < width
  if shorter is none and not (is_straight and can_grow) { return :too_long }
  if shorter is some(before) and not can_grow { return :shows(@shape_of_longest(chord, before)) }

  is_in_range = reading.curvature.abs() < greatest_curvature * @noise
  if is_in_range { :too_short(reading) } else { :shows(:unclear) }
}

// Whether a curvature is measurable, and the values agree with it. Rounding grows with a probe's
// length, so the shorter one before is a second look at it.
fn Prober.is_borne_out(self, reading: Reading, shorter: Reading?) -> Bool {
  error = max(reading.error, growth * (shorter?.error else 0.0))
  least_curvature * @noise < reading.curvature < greatest_curvature * @noise
    and @is_harmless(error, reading.curvature)
}

// Whether a probe from the point itself has fallen further than any before, as the gradients say.
fn Prober.is_lowest(self, chord: Chord<V>) -> Bool {
  fall_to_beat = @lowest?.fall else least_fall * @noise
  not chord.is_shifted
    and fall_to_beat < chord.fall < F64.infinity()
    and @is_harmless(chord.reading().error, chord.fall)
}

// What a wide probe shows if it can grow no longer, and the values still haven't borne out a curve.
fn Prober.shape_of_longest(self, take chord: Chord<V>, shorter: Reading) -> Shape<V> {
  Reading { curvature, error } = chord.reading()
  if not (error <= @noise) { return :unclear }

  // A column of tiny numbers curves too gently for the values to show, but the gradients do.
  if has_grown(growth * growth, shorter.curvature, curvature) { return :curved(take chord.pair) }

  is_falling = chord.slope < 0.0 and not @is_harmless(-chord.slope, curvature.abs())
  if is_falling { :still_falling(take chord.pair.displacement) } else { :unclear }
}

// Whether something positive has grown by about this factor, which rounding error seldom does.
fn has_grown(factor: F64, from: F64, to: F64) -> Bool {
  0.9 * factor * from < to < 1.1 * factor * from
}

// Where the curvature is `size`, a slope that's off by `error` promises a fall of about
// error² / size that isn't there. That has to be within the noise.
fn Prober.is_harmless(self, error: F64, size: F64) -> Bool { error <= @noise.sqrt() * size.sqrt() }

// A close probe's curvature is between these multiples of the value's noise. That's about midway,
// in digits, between the gradient's own rounding and the value's whole size.
const least_close_curvature = 1e-7
const greatest_close_curvature = 1e-4

fn Prober.judge_close(edit self, take chord: Chord<V>, width: F64) -> Verdict<V> {
  size = chord.pair.curvature.abs()
  if not (chord.fall.is_finite() and size <= greatest_close_curvature * @noise) { return :too_long }
  if size > least_close_curvature * @noise { return :shows(:curved(bent_upward(chord.pair))) }
  if @length == width { return :shows(:cramped(take chord.pair.gradient_change)) }

  @straight_length = @length / growth
  :too_short(chord.reading())
}

// Just off a bent valley's floor, the way along it can curve down. The model's step is still
// downhill, and about as long as it should be, if it takes that curve to be upward.
fn bent_upward<V: Vector>(pair: Pair<V>) -> Pair<V> {
  gradient_change = scaled(pair.gradient_change, pair.curvature.sign())
  Pair { displacement: pair.displacement, gradient_change, curvature: pair.curvature.abs() }
}

// What one probe shows. `slope` is the gradient's at its start, along its whole displacement. If it
// `is_shifted`, that start isn't the point itself.
data Chord<V> { pair: Pair<V>, fall: F64, slope: F64, is_shifted: Bool }

// A chord's curvature, and how far its fall is from a parabola's.
data Reading { curvature: F64, error: F64 }

// On a parabola, the two gradients give the fall exactly.
fn Chord.reading(self) -> Reading {
  Reading { curvature: @pair.curvature, error: (@fall + @slope + @pair.curvature / 2.0).abs() }
}

type Attempt<V> = measured(Chord<V>) | too_far | out_of_evaluations

// Makes one probe of the current length.
fn Prober.chord<V: Vector, R: Region<V>, E>(
  self,
  region: R,
  from: Sample<V>,
  direction: V,
  edit meter: Meter,
  objective: fn(V) -> Evaluation<V> fails E,
) -> Attempt<V> fails E {
  claim if succeeds and result is :out_of_evaluations { meter.used >= meter.limit }
  claim is_within_limit(meter, old meter)

  // Near a bound there may be no room on either side of the point, so the probe is moved over.
  var shifted: Sample<V>? = none
  if region.start_with_room(from.point, @length, direction) is some(point) {
    shifted = counted_sample(region, point, edit meter, objective)
    if shifted is none { return :out_of_evaluations }
  }

  start = shifted else from
  is_shifted = shifted is not none
  if is_shifted and not @is_on_same_parabola(from, start) { return :too_far }

  // A probe is only made here, so the claim on Prober bounds its length.
  end = moved(from.point, @length, direction)
  to = counted_sample(region, end, edit meter, objective) else return :out_of_evaluations
  displacement = difference(to.point, start.point)
  gradient_change = difference(to.gradient, start.gradient)
  (curvature, slope) = (displacement.dot(gradient_change), start.gradient.dot(displacement))
  pair = Pair { displacement, gradient_change, curvature }
  :measured(Chord { pair, fall: start.value - to.value, slope, is_shifted })
}

// A probe that starts too far from the point would measure some other place's curvature.
fn Prober.is_on_same_parabola(self, from: Sample<V>, to: Sample<V>) -> Bool {
  displacement = difference(to.point, from.point)
  (before, after) = (from.gradient.dot(displacement), to.gradient.dot(displacement))
  error = (to.value - from.value - (before + after) / 2.0).abs()
  error.is_finite() and error <= @noise + 0.01 * (after - before).abs()
}

// Searches along a direction's path for a step that meets the strong Wolfe conditions, or the weak
// ones if it moves a variable onto a bound.

import bytes { Bytes }
import ./bracket { Bracket, Probe }
import ./meter { Meter, counted_sample, is_within_limit }
import ./objective { Evaluation, Sample, is_finite_sample, is_true_sample }
import ./region { Region }
import ./vector { Vector, difference, norm }

pub data LineSearch {
  // A step has to lower the value by this fraction of what the gradient predicts. It's often c1.
  sufficient_decrease: F64 = 1e-4,

  // It has to flatten the slope to this fraction of what it was. It's often c2.
  curvature: F64 = 0.9,

  // The most evaluations that one search may make.
  max_trials: Size = 50,

  // A change of up to this fraction of the value, or of the point, may be only rounding error.
  precision: F64 = 1e-12,
} where 0.0 < sufficient_decrease < curvature < 1.0, max_trials >= 1 and 0.0 <= precision < 1.0

pub type SearchFailure = still_steep | not_finite | no_wolfe_step

SearchFailure is Bytes

SearchFailure is Shown {
  fn text(self) -> Text {
    match self {
      :still_steep => "the slope never flattened, so there may be no minimum"
      :not_finite => "the objective stopped being finite before its slope flattened"
      :no_wolfe_step => "no step met the Wolfe conditions, so the gradient may be wrong"
    }
  }
}

// `displacement` is the new point minus the old.
pub data Step<V> { to: Sample<V>, displacement: V }

// Why there's no step to take in some direction.
pub type DeadEnd = precision_limit | failed(SearchFailure)

pub type Finding<V> = found(Step<V>) | dead_end(DeadEnd) | out_of_evaluations

// A logarithm makes a wall of a tiny bound. The value barely rises there, so a step onto it can be
// a Wolfe step, but the slope is so steep that only the shortest steps can leave. So a step is a
// last resort if it lands with a rise that's this many times as steep as its first fall.
const greatest_rebound = 1e4

// The first trial is from.point + direction. As a method, this would be exported with LineSearch.
// A change in value of up to `noise` may be only rounding error.
pub fn search<V: Vector, R: Region<V>, E>(
  rules: LineSearch,
  region: R,
  from: Sample<V>,
  direction: V,
  noise: F64,
  edit meter: Meter,
  objective: fn(V) -> Evaluation<V> fails E,
) -> Finding<V> fails E {
  claim if succeeds and result is :found(step) { is_wolfe_step(rules, region, from, step.to) }
  claim if succeeds and result is :found(step) { is_true_sample(step.to, objective) }
  claim if succeeds and result is :found(step) {
    identical(step.displacement, difference(step.to.point, from.point))
  }

  claim if succeeds and result is :found(step) {
    step.to.value < from.value and is_finite_sample(step.to)
  }

  claim if succeeds and result is :out_of_evaluations { meter.used >= meter.limit }
  claim is_within_limit(meter, old meter)

  start = Probe { step: 0.0, value: from.value, slope: region.path_slope(from, direction) }
  if not (start.slope < 0.0 and start.is_finite()) { return :dead_end(:failed(:no_wolfe_step)) }

  end = region.path_end(from.point, direction)
  var bracket = Bracket { short: start }, step = 1.0, is_minimum_adjacent = false
  var short_estimates = 0, last_resort: Step<V>? = none
  for trial in 1..=rules.max_trials {
    invariant if last_resort is some(landing) {
      is_wolfe_step(rules, region, from, landing.to)
        and is_true_sample(landing.to, objective)
        and identical(landing.displacement, difference(landing.to.point, from.point))
        and landing.to.value < from.value
        and is_finite_sample(landing.to)
    }

    // A path that ends has a lowest point, however far away that is.
    is_last_chance = 1 < trial and trial == rules.max_trials and bracket.long is none
    if step > end or (is_last_chance and end.is_finite()) { step = end }
    point = region.path_point(from.point, step, direction)
    to = counted_sample(region, point, edit meter, objective) else return :out_of_evaluations

    // Rounding can make the real displacement differ from step * direction, so the real one is
    // what gets judged.
    displacement = difference(to.point, from.point)
    before = Probe { step: 0.0, value: from.value, slope: from.gradient.dot(displacement) }
    lands = region.lands(from.point, to.point)
    slope = if lands { region.free_slope(to, displacement) } else { to.gradient.dot(displacement) }
    after = Probe { step: 1.0, value: to.value, slope }
    rebound = if lands { to.gradient.dot(displacement) } else { 0.0 }
    if rules.accepts(before, after, lands) {
      if not is_finite_sample(to) {
        // The slopes are finite, but the point's length or the gradient's overflows.
        bracket.long = Probe { step, value: F64.infinity(), slope: F64.infinity() }
        step = bracket.next_step() else break
        continue
      }

      if rebound <= greatest_rebound * -before.slope { return :found(Step { to, displacement }) }
      last_resort = Step { to, displacement }
    }

    // The path's slope leaves out a variable that has stopped, even if it has run up a wall.
    has_overshot = rebound > before.slope.abs()
    path_slope = if has_overshot { rebound / step } else { region.path_slope(to, direction) }
    probe = Probe { step, value: to.value, slope: path_slope }

    // Once some variables have stopped, the slope at the start is no measure of the others'.
    is_falling = if lands { probe.slope < 0.0 } else { rules.is_steep(before, after) }
    if after.is_finite() and before.slope < 0.0 and not is_falling {
      // The line's minimum is about this close, or closer.
      if is_lost_in_rounding(before, after, noise) { return :dead_end(:precision_limit) }
      scale = if lands { max(norm(from.point), norm(direction)) } else { norm(from.point) }
      if norm(displacement) <= rules.precision * scale { is_minimum_adjacent = true }
    }

    is_short = if lands {
      is_falling and before.slope <= 0.0 and rules.has_fallen(before, after, noise)
    } else {
      rules.is_steep(start, probe) and rules.has_fallen(start, probe, noise)
    }

    if is_short and probe.is_finite() { bracket.short = probe } else { bracket.long = probe }

    // Bounds can leave a straight slope that ends in a wall, and estimates only creep up on that.
    if is_short and bracket.long is not none { short_estimates += 1 }
    step = bracket.next_step(halves: short_estimates >= 3 and region.has_edge()) else break
  }

  if take last_resort is some(landing) { return :found(landing) }

  // This doesn't end the search early, since a step that's tiny beside the whole point can still
  // matter to its smaller coordinates.
  if is_minimum_adjacent { return :dead_end(:precision_limit) }

  long = bracket.long else return :dead_end(:failed(:still_steep))
  :dead_end(:failed(if long.is_finite() { :no_wolfe_step } else { :not_finite }))
}

// Here and in is_lost_in_rounding, the slopes are along the whole step.
fn LineSearch.accepts(self, start: Probe, probe: Probe, lands: Bool) -> Bool {
  // The value is also compared directly, since a small enough decrease rounds away in the ceiling.
  probe.is_finite()
    and probe.value < start.value
    and probe.value <= @ceiling(start.value, start.slope)
    and start.slope < 0.0
    and if lands { probe.slope >= @curvature * start.slope } else { @is_level(start, probe) }
}

// Whether the change in value, and the fall that the gradient predicts, may both be only rounding.
fn is_lost_in_rounding(start: Probe, probe: Probe, noise: F64) -> Bool {
  -start.slope <= noise and (probe.value - start.value).abs() <= noise
}

// A rise that may be only rounding is ignored here, since the slope is then the better guide.
fn LineSearch.has_fallen(self, start: Probe, probe: Probe, noise: F64) -> Bool {
  probe.value <= @ceiling(start.value, probe.step * start.slope) + noise
}

// The highest value that counts as a sufficient decrease.
fn LineSearch.ceiling(self, value: F64, predicted_change: F64) -> F64 {
  value + @sufficient_decrease * predicted_change
}

fn LineSearch.is_steep(self, start: Probe, probe: Probe) -> Bool {
  probe.slope < @curvature * start.slope
}

fn LineSearch.is_level(self, start: Probe, probe: Probe) -> Bool {
  probe.slope.abs() <= @curvature * start.slope.abs()
}

// What a line search guarantees of the step that it finds.
pub spec fn is_sound_step<V: Vector, R: Region<V>, E>(
  rules: LineSearch,
  region: R,
  from: Sample<V>,
  step: Step<V>,
  objective: fn(V) -> Evaluation<V> fails E,
) -> Bool {
  is_wolfe_step(rules, region, from, step.to)
    and step.to.value < from.value
    and is_finite_sample(step.to)
    and is_true_sample(step.to, objective)
    and identical(step.displacement, difference(step.to.point, from.point))
}

// The Wolfe conditions, as a user would check them from the two ends of a step.
pub spec fn is_wolfe_step<V: Vector, R: Region<V>>(
  rules: LineSearch,
  region: R,
  from: Sample<V>,
  to: Sample<V>,
) -> Bool {
  displacement = difference(to.point, from.point)
  slope_before = from.gradient.dot(displacement)
  slope_before < 0.0
    and to.value <= from.value + rules.sufficient_decrease * slope_before
    and if region.lands(from.point, to.point) {
      region.free_slope(to, displacement) >= rules.curvature * slope_before
    } else {
      to.gradient.dot(displacement).abs() <= rules.curvature * slope_before.abs()
    }
}

// Searches along a direction's path for a step that meets the strong Wolfe conditions, or the weak
// ones if it moves a variable onto a bound.
//
// The plain search tries a step, judges it, and narrows a bracket until one is accepted. Bounds add
// three things. A trial stops at the path's end, one that lands on a bound has a judge of its own,
// and a bracket that only creeps is halved.

import bytes { Bytes }
import ./bracket { Bracket, Probe }
import ./meter { Meter, counted_sample, is_within_limit }
import ./objective { Evaluation, Sample, is_finite_sample, is_true_sample }
import ./region { Region }
import ./vector { Vector, difference, norm }

pub data LineSearch {
  // A step has to lower the value by this fraction of what the gradient predicts. It's often c1.
  sufficient_decrease: F64 = 1e-4,

  // It has to flatten the slope to this fraction of what it was. It's often c2.
  curvature: F64 = 0.9,

  // The most evaluations that one search may make.
  max_trials: Size = 50,

  // A change of up to this fraction of the value, or of the point, may be only rounding error.
  precision: F64 = 1e-12,
} where 0.0 < sufficient_decrease < curvature < 1.0, max_trials >= 1 and 0.0 <= precision < 1.0

pub type SearchFailure = still_steep | not_finite | no_wolfe_step

SearchFailure is Bytes

SearchFailure is Shown {
  fn text(self) -> Text {
    match self {
      :still_steep => "the slope never flattened, so there may be no minimum"
      :not_finite => "the objective stopped being finite before its slope flattened"
      :no_wolfe_step => "no step met the Wolfe conditions, so the gradient may be wrong"
    }
  }
}

// `displacement` is the new point minus the old.
pub data Step<V> { to: Sample<V>, displacement: V }

// Why there's no step to take in some direction.
pub type DeadEnd = precision_limit | failed(SearchFailure)

pub type Finding<V> = found(Step<V>) | dead_end(DeadEnd) | out_of_evaluations

// The first trial is from.point + direction. As a method, this would be exported with LineSearch.
// A change in value of up to `noise` may be only rounding error.
pub fn search<V: Vector, R: Region<V>, E>(
  rules: LineSearch,
  region: R,
  from: Sample<V>,
  direction: V,
  noise: F64,
  edit meter: Meter,
  objective: fn(V) -> Evaluation<V> fails E,
) -> Finding<V> fails E {
  claim if succeeds and result is :found(step) {
    is_sound_step(rules, region, from, step, objective)
  }

  claim if succeeds and result is :out_of_evaluations { meter.used >= meter.limit }
  claim is_within_limit(meter, old meter)

  start = Probe { step: 0.0, value: from.value, slope: region.path_slope(from, direction) }
  if not (start.slope < 0.0 and start.is_finite()) { return :dead_end(:failed(:no_wolfe_step)) }

  line = Line<V, R> { rules, region, from, direction, start, noise }
  end = region.path_end(from.point, direction)
  var bracket = Bracket { short: start }, step = 1.0
  var is_minimum_adjacent = false, last_resort: Step<V>? = none
  for count in 1..=rules.max_trials {
    invariant if last_resort is some(landing) {
      is_sound_step(rules, region, from, landing, objective)
    }

    step = within_path(step, end, bracket, count, rules.max_trials)
    point = region.path_point(from.point, step, direction)
    to = counted_sample(region, point, edit meter, objective) else return :out_of_evaluations

    // Rounding can make the real displacement differ from step * direction, so the real one is
    // what gets judged.
    lands = region.lands(from.point, to.point)
    trial = Step { displacement: difference(to.point, from.point), to }
    verdict = if lands { line.judge_landing(trial, step) } else { line.judge(trial, step) }
    miss = match verdict {
      :accepted => return :found(trial)
      :lost_in_rounding => return :dead_end(:precision_limit)
      :missed(miss) => miss
      :last_resort(miss) => {
        last_resort = trial
        miss
      }
    }

    if miss.is_minimum_adjacent { is_minimum_adjacent = true }
    bracket.narrow(miss.probe, miss.is_short)

    // Bounds can leave a straight slope that ends in a wall, and estimates only creep up on that.
    step = bracket.next_step(halves: bracket.is_creeping() and region.has_edge()) else break
  }

  if take last_resort is some(landing) { return :found(landing) }

  // This doesn't end the search early, since a step that's tiny beside the whole point can still
  // matter to its smaller coordinates.
  if is_minimum_adjacent { return :dead_end(:precision_limit) }

  long = bracket.long else return :dead_end(:failed(:still_steep))
  :dead_end(:failed(if long.is_finite() { :no_wolfe_step } else { :not_finite }))
}

// What a search's trials are judged against. `start` has the slope along the direction's path.
data Line<V: Vector, R: Region<V>> {
  rules: LineSearch,
  region: read R,
  from: read Sample<V>,
  direction: read V,
  start: Probe,
  noise: F64,
}

// Only a trial that lands on a bound can be a `last_resort`.
type Verdict = accepted | lost_in_rounding | missed(Miss) | last_resort(Miss)

// What a trial says of where to try next. The minimum is adjacent if it's no further off than the
// trial, and the trial barely moved the point.
data Miss { probe: Probe, is_short: Bool = false, is_minimum_adjacent: Bool = false }

// Judges a trial by the strong Wolfe conditions.
fn Line.judge(self, trial: Step<V>, step: F64) -> Verdict {
  claim if result is :accepted | :last_resort(_) { @may_take(trial, lands: false) }

  Step { to, displacement } = trial
  (before, after) = @ends_of(trial, to.gradient.dot(displacement))
  if @rules.has_decreased(before, after) and @rules.is_level(before, after) {
    return if is_finite_sample(to) { :accepted } else { overflowed(step) }
  }

  // If the slope has flattened or turned, the line's minimum is about this close, or closer.
  is_far_enough = is_finite_descent(before, after) and not @rules.is_steep(before, after)
  if is_far_enough and is_lost_in_rounding(before, after, @noise) { return :lost_in_rounding }

  probe = Probe { step, value: to.value, slope: @region.path_slope(to, @direction) }
  :missed(Miss {
    probe,
    is_short: @rules.is_steep(@start, probe) and @rules.has_fallen(@start, probe, @noise),
    is_minimum_adjacent: is_far_enough and @is_tiny(displacement, norm(@from.point)),
  })
}

// A trial's two ends, with their slopes along its whole displacement.
fn Line.ends_of(self, trial: Step<V>, slope_after: F64) -> (Probe, Probe) {
  before = Probe { step: 0.0, value: @from.value, slope: @from.gradient.dot(trial.displacement) }
  (before, Probe { step: 1.0, value: trial.to.value, slope: slope_after })
}

fn Line.is_tiny(self, displacement: V, scale: F64) -> Bool {
  norm(displacement) <= @rules.precision * scale
}

// This is for a trial whose slopes are finite, but whose point's length or gradient's overflows.
fn overflowed(step: F64) -> Verdict {
  :missed(Miss { probe: Probe { step, value: F64.infinity(), slope: F64.infinity() } })
}

// Whether a trial set off downhill, and ended where the objective is finite.
fn is_finite_descent(before: Probe, after: Probe) -> Bool {
  before.slope < 0.0 and after.is_finite()
}

// The sufficient decrease. The values are also compared directly, since a small enough decrease
// rounds away in the ceiling.
fn LineSearch.has_decreased(self, before: Probe, after: Probe) -> Bool {
  is_finite_descent(before, after)
    and after.value < before.value
    and after.value <= @ceiling(before.value, before.slope)
}

// Whether the change in value, and the fall that the gradient predicts, may both be only rounding.
fn is_lost_in_rounding(before: Probe, after: Probe, noise: F64) -> Bool {
  -before.slope <= noise and (after.value - before.value).abs() <= noise
}

// A rise that may be only rounding is ignored here, since the slope is then the better guide.
fn LineSearch.has_fallen(self, start: Probe, probe: Probe, noise: F64) -> Bool {
  probe.value <= @ceiling(start.value, probe.step * start.slope) + noise
}

// The highest value that counts as a sufficient decrease.
fn LineSearch.ceiling(self, value: F64, predicted_change: F64) -> F64 {
  value + @sufficient_decrease * predicted_change
}

fn LineSearch.is_steep(self, start: Probe, probe: Probe) -> Bool {
  probe.slope < @curvature * start.slope
}

fn LineSearch.is_level(self, start: Probe, probe: Probe) -> Bool {
  probe.slope.abs() <= @curvature * start.slope.abs()
}

// These are what bounds add.

// No trial goes past the path's end. A path that ends has a lowest point, however far away that is,
// so if every earlier trial was short, the last goes all the way.
fn within_path(step: F64, end: F64, bracket: Bracket, count: Int, max_trials: Size) -> F64 {
  is_last_chance = 1 < count and count == max_trials and bracket.long is none
  if step > end or (is_last_chance and end.is_finite()) { end } else { step }
}

// A logarithm makes a wall of a tiny bound. The value barely rises there, so a step onto it can be
// a Wolfe step, but the slope is so steep that only the shortest steps can leave. So a step is a
// last resort if it lands with a rise that's this many times as steep as its first fall.
const greatest_rebound = 1e4

// Judges a trial that moves a variable onto a bound, by the weak Wolfe conditions.
fn Line.judge_landing(self, trial: Step<V>, step: F64) -> Verdict {
  claim if result is :accepted | :last_resort(_) { @may_take(trial, lands: true) }

  Step { to, displacement } = trial
  (before, after) = @ends_of(trial, @region.free_slope(to, displacement))
  rebound = to.gradient.dot(displacement)
  is_wolfe = @rules.has_decreased(before, after) and after.slope >= @rules.curvature * before.slope
  if is_wolfe and not is_finite_sample(to) { return overflowed(step) }
  if is_wolfe and rebound <= greatest_rebound * -before.slope { return :accepted }

  // The path's slope leaves out a variable that has stopped, even if it has run up a wall.
  has_overshot = rebound > before.slope.abs()
  slope = if has_overshot { rebound / step } else { @region.path_slope(to, @direction) }

  // Once some variables have stopped, the slope at the start is no measure of the others'.
  is_falling = slope < 0.0
  is_far_enough = is_finite_descent(before, after) and not is_falling
  if is_far_enough and is_lost_in_rounding(before, after, @noise) { return :lost_in_rounding }

  miss = Miss {
    probe: Probe { step, value: to.value, slope },
    is_short: is_falling and before.slope <= 0.0 and @rules.has_fallen(before, after, @noise),
    is_minimum_adjacent: is_far_enough
      and @is_tiny(displacement, max(norm(@from.point), norm(@direction))),
  }

  if is_wolfe { :last_resort(miss) } else { :missed(miss) }
}

// The claims above are written in terms of these, which are never compiled.

// What a line search guarantees of the step that it finds.
pub spec fn is_sound_step<V: Vector, R: Region<V>, E>(
  rules: LineSearch,
  region: R,
  from: Sample<V>,
  step: Step<V>,
  objective: fn(V) -> Evaluation<V> fails E,
) -> Bool {
  is_wolfe_step(rules, region, from, step.to)
    and step.to.value < from.value
    and is_finite_sample(step.to)
    and is_true_sample(step.to, objective)
    and identical(step.displacement, difference(step.to.point, from.point))
}

// A judge's part of that, for a trial of its own kind. Claiming it keeps the search's proof short.
spec fn Line.may_take(self, trial: Step<V>, lands: Bool) -> Bool {
  Step { to, displacement } = trial
  if @region.lands(@from.point, to.point) != lands { return true }
  if not identical(displacement, difference(to.point, @from.point)) { return true }
  is_wolfe_step(@rules, @region, @from, to) and to.value < @from.value and is_finite_sample(to)
}

// The Wolfe conditions, as a user would check them from the two ends of a step.
pub spec fn is_wolfe_step<V: Vector, R: Region<V>>(
  rules: LineSearch,
  region: R,
  from: Sample<V>,
  to: Sample<V>,
) -> Bool {
  displacement = difference(to.point, from.point)
  slope_before = from.gradient.dot(displacement)
  slope_before < 0.0
    and to.value <= from.value + rules.sufficient_decrease * slope_before
    and if region.lands(from.point, to.point) {
      region.free_slope(to, displacement) >= rules.curvature * slope_before
    } else {
      to.gradient.dot(displacement).abs() <= rules.curvature * slope_before.abs()
    }
}

// What bounds do to one variable. Each `pub` function here is a rule for `Boundable.combine`.

// A mark is negative for yes, so a vector's least coordinate says whether any variable has one.
fn mark_if(condition: Bool) -> F64 {
  if condition { -1.0 } else { 0.0 }
}

// A trial that has overflowed isn't on an infinite bound.
fn is_on(x: F64, bound: F64) -> Bool { x == bound and bound.is_finite() }

// These mark variables.

pub fn has_bad_bounds(_x: F64, low: F64, high: F64) -> F64 {
  mark_if(not (low <= high and low < F64.infinity() and high > -F64.infinity()))
}

pub fn has_a_bound(_x: F64, low: F64, high: F64) -> F64 {
  mark_if(low.is_finite() or high.is_finite())
}

pub fn differs(_x: F64, a: F64, b: F64) -> F64 { mark_if(a != b) }

pub fn is_outside(x: F64, low: F64, high: F64) -> F64 { mark_if(not (low <= x <= high)) }

pub fn is_on_a_bound(x: F64, low: F64, high: F64) -> F64 {
  mark_if(is_on(x, low) or is_on(x, high))
}

pub fn and_moved(mark: F64, from: F64, to: F64) -> F64 { mark_if(mark < 0.0 and from != to) }
pub fn and_stayed(mark: F64, from: F64, to: F64) -> F64 { mark_if(mark < 0.0 and from == to) }
pub fn is_stopped(ahead: F64, x: F64, rate: F64) -> F64 { mark_if(is_on(x, ahead) and rate != 0.0) }

pub fn is_freed(width: F64, old_low: F64, old_high: F64) -> F64 {
  mark_if(width > 0.0 and old_low == old_high)
}

// These make bounds.

pub fn no_lower_bound(_x: F64, _a: F64, _b: F64) -> F64 { -F64.infinity() }

pub fn bound_ahead(rate: F64, low: F64, high: F64) -> F64 {
  if rate < 0.0 { low } else { high }
}

pub fn fixed_if_marked(bound: F64, mark: F64, x: F64) -> F64 {
  if mark < 0.0 { x } else { bound }
}

// These place a point.

// Unlike `clamp`, this doesn't let a NaN through.
pub fn nearest_between(x: F64, low: F64, high: F64) -> F64 {
  if x >= high { high } else if x > low { x } else { low }
}

// A move that only rounding keeps from a bound goes all the way, since the rest would be too short
// for a step of its own to lower the value.
pub fn rounded_onto(x: F64, start: F64, bound: F64) -> F64 {
  if (x - bound).abs() < 16.0 * F64.epsilon() * (start - bound).abs() { bound } else { x }
}

// These leave a variable out of a gradient or a direction.

pub fn free_of_lower(slope: F64, x: F64, low: F64) -> F64 {
  if x == low and slope > 0.0 { 0.0 } else { slope }
}

pub fn free_of_upper(slope: F64, x: F64, high: F64) -> F64 {
  if x == high and slope < 0.0 { 0.0 } else { slope }
}

pub fn unless_blocked(rate: F64, free_slope: F64, slope: F64) -> F64 {
  if free_slope == slope { rate } else { 0.0 }
}

pub fn unless_stopped(ahead: F64, x: F64, rate: F64) -> F64 {
  if is_on(x, ahead) { 0.0 } else { rate }
}

pub fn unless_fixed(rate: F64, low: F64, high: F64) -> F64 {
  if low == high { 0.0 } else { rate }
}

pub fn change_unless_marked(mark: F64, from: F64, to: F64) -> F64 {
  if mark < 0.0 { 0.0 } else { to - from }
}

// These measure the way to a bound. They err on the long side, so that rounding can't leave a
// variable just short of it.

const overshoot = 1.0 + 4.0 * F64.epsilon()

pub fn gap_to(bound: F64, x: F64, _b: F64) -> F64 { (bound - x) * overshoot }

// The multiple of `rate` that covers the gap.
pub fn time_to_reach(bound: F64, x: F64, rate: F64) -> F64 {
  if rate == 0.0 { return F64.infinity() }
  if x == bound {
    0.0
  } else {
    ((bound - x) / rate).abs() * overshoot + F64.smallest_normal()
  }
}

// This is negated, so that the least one is the last.
pub fn minus_time_to_stop(bound: F64, x: F64, rate: F64) -> F64 {
  if rate == 0.0 { 0.0 } else { -time_to_reach(bound, x, rate) }
}

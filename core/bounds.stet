// The user's limits on each variable.

import ./objective { NotFinite }
import ./vector { Boundable, any_coordinate, norm }

// Each has the point's shape. A bound may be infinite, and equal bounds fix a variable.
pub data Bounds<V> { lower: V, upper: V }

// Leaves every variable of a point of this shape unbounded.
pub fn Bounds.infinite<V: Boundable>(shape: V) -> Bounds<V> {
  var bounds = Bounds { lower: shape, upper: shape }
  bounds.lower.combine(shape, shape, (_, _, _) => -F64.infinity())
  bounds.upper.combine(shape, shape, (_, _, _) => F64.infinity())
  bounds
}

pub type BoundsError = bad_bounds | start_outside

BoundsError is Shown {
  fn text(self) -> Text {
    match self {
      :bad_bounds => "a bound is NaN, or a pair of them allows no finite number"
      :start_outside => "the starting point is outside the bounds"
    }
  }
}

// Refuses bounds that can't be used, and then a start that can't.
pub fn check_start<V: Boundable>(start: V, bounds: Bounds<V>) fails NotFinite | BoundsError {
  Bounds { lower, upper } = bounds
  if any_coordinate(start, lower, upper, (_, low, high) => not allows_a_number(low, high)) {
    fail BoundsError.bad_bounds
  }

  if not norm(start).is_finite() { fail NotFinite.point }
  if any_coordinate(start, lower, upper, (x, low, high) => not (low <= x <= high)) {
    fail BoundsError.start_outside
  }
}

fn allows_a_number(low: F64, high: F64) -> Bool {
  low <= high and low < F64.infinity() and high > -F64.infinity()
}

// Returns the gradient, with zero for each variable that's on a bound which downhill would take it
// past.
pub fn Bounds.free_gradient<V: Boundable>(self, point: V, gradient: V) -> V {
  var free = copy gradient
  free.combine(point, @lower, (slope, x, low) => if x == low and slope > 0.0 { 0.0 } else { slope })
  free.combine(point, @upper, (slope, x, high) => if x == high and slope < 0.0 {
    0.0
  } else {
    slope
  })

  free
}

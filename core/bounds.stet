// The user's limits on each variable.

import ./coordinate
import ./objective { NotFinite }
import ./vector { Boundable, marks_any, norm, scaled }

// Each has the point's shape. A bound may be infinite, and equal bounds fix a variable.
pub data Bounds<V> { lower: V, upper: V }

// Leaves every variable of a point of this shape unbounded.
pub fn Bounds.infinite<V: Boundable>(shape: V) -> Bounds<V> {
  var lower = copy shape
  lower.combine(shape, shape, coordinate.no_lower_bound)
  Bounds { upper: scaled(lower, -1.0), lower }
}

pub type BoundsError = bad_bounds | start_outside

BoundsError is Shown {
  fn text(self) -> Text {
    match self {
      :bad_bounds => "a bound is NaN, or a pair of them allows no finite number"
      :start_outside => "the starting point is outside the bounds"
    }
  }
}

// Refuses bounds that can't be used, and then a start that can't.
pub fn check_start<V: Boundable>(start: V, bounds: Bounds<V>) fails NotFinite | BoundsError {
  check_usable(start, bounds)
  if not norm(start).is_finite() { fail NotFinite.point }
  check_inside(start, bounds)
}

// This also panics if the bounds don't have the point's shape.
pub fn check_usable<V: Boundable>(point: V, bounds: Bounds<V>) fails BoundsError {
  if marks_any(point, bounds.lower, bounds.upper, coordinate.has_bad_bounds) { fail :bad_bounds }
}

pub fn check_inside<V: Boundable>(point: V, bounds: Bounds<V>) fails BoundsError {
  if marks_any(point, bounds.lower, bounds.upper, coordinate.is_outside) { fail :start_outside }
}

// A Boundable needn't have `==`.
pub fn are_same<V: Boundable>(a: Bounds<V>, b: Bounds<V>) -> Bool {
  not marks_any(a.lower, a.lower, b.lower, coordinate.differs)
    and not marks_any(a.upper, a.upper, b.upper, coordinate.differs)
}

// Returns the gradient, with zero for each variable that's on a bound which downhill would take it
// past.
pub fn Bounds.free_gradient<V: Boundable>(self, point: V, gradient: V) -> V {
  var free = copy gradient
  free.combine(point, @lower, coordinate.free_of_lower)
  free.combine(point, @upper, coordinate.free_of_upper)
  free
}

// Where a run may go. The searches are written once, for any region, and each of its members does
// nothing by default. So a run with no bounds pays nothing for them, and needs only a Vector.

import ./bounds { Bounds }
import ./coordinate
import ./objective { Evaluation, Sample, sample_at }
import ./vector {
  Boundable, Vector, combined, difference, least_of, marks_any, moved, norm, scaled,
}

pub trait Region<V: Vector>: Owned + Copy {
  // Whether any bound is finite.
  has_edge(self) -> Bool uses nothing { false }

  // Applies a rule as `Boundable.combine` does. It's only for a region that has an edge.
  combine(self, edit _x: V, _a: V, _b: V, take _rule: fn(F64, F64, F64) -> F64) uses nothing {}

  // Moves a point to the nearest one that's inside.
  confine(self, edit _point: V) uses nothing {}

  // Whether a step moves a variable onto a bound.
  lands(self, _from: V, _to: V) -> Bool uses nothing { false }

  // The free gradient's length.
  free_length(self, at: Sample<V>) -> F64 uses nothing { norm(at.gradient) }

  // The direction that `choose` makes of the free gradient, with the blocked variables left out.
  free_direction(self, at: Sample<V>, choose: fn(V) -> V) -> V uses nothing { choose(at.gradient) }

  // How the gradient changed over a step, apart from the variables that stayed on a bound. So the
  // history learns the curvature of the problem that's left when those are fixed.
  gradient_change(self, from: Sample<V>, to: Sample<V>) -> V uses nothing {
    difference(to.gradient, from.gradient)
  }

  // The free gradient's dot product with a step.
  free_slope(self, at: Sample<V>, step: V) -> F64 uses nothing { at.gradient.dot(step) }

  // A direction's path is a line, except that each variable stays on the bound that it comes to.
  // This is a point along it, which is still to be confined.
  path_point(self, from: V, step: F64, direction: V) -> V uses nothing {
    moved(from, step, direction)
  }

  // The slope with which a direction's path leaves a point.
  path_slope(self, at: Sample<V>, direction: V) -> F64 uses nothing { at.gradient.dot(direction) }

  // The multiple of a direction at which its path ends, since every variable has stopped.
  path_end(self, _point: V, _direction: V) -> F64 uses nothing { F64.infinity() }

  // The multiple of factor * direction that first takes a variable to a bound.
  room(self, _point: V, _factor: F64, _direction: V) -> F64 uses nothing { F64.infinity() }

  // The greatest multiple of a direction that fits inside, wherever it starts.
  width(self, _direction: V) -> F64 uses nothing { F64.infinity() }

  // Where a move has to start instead, if there's no room for it at this point.
  start_with_room(self, _point: V, _factor: F64, _direction: V) -> V? uses nothing { none }

  // The region of the moves that can be made from a point.
  moves_from(self, _point: V) -> Self uses nothing { copy self }

  // The face that's left by fixing each variable that a direction would take past the bound it's
  // on.
  face(self, _point: V, _direction: V) -> Self uses nothing { copy self }

  // Sets a direction's part for each fixed variable to zero.
  drop_fixed(self, edit _direction: V) uses nothing {}

  // Whether this frees a variable that the other fixes.
  frees_more_than(self, _other: Self) -> Bool uses nothing { false }
}

pub data Everywhere {}

pub Everywhere is Region

pub Bounds<V: Boundable> is Region<V> {
  fn has_edge(self) -> Bool { marks_any(@lower, @lower, @upper, coordinate.has_a_bound) }

  fn combine(self, edit x: V, a: V, b: V, take rule: fn(F64, F64, F64) -> F64) {
    x.combine(a, b, rule)
  }

  fn confine(self, edit point: V) { point.combine(@lower, @upper, coordinate.nearest_between) }

  fn lands(self, from: V, to: V) -> Bool {
    marks_any(on_bound_marks(self, to), from, to, coordinate.and_moved)
  }

  fn free_length(self, at: Sample<V>) -> F64 { norm(@free_gradient(at.point, at.gradient)) }

  fn free_direction(self, at: Sample<V>, choose: fn(V) -> V) -> V {
    free = @free_gradient(at.point, at.gradient)
    var direction = choose(free)
    direction.combine(free, at.gradient, coordinate.unless_blocked)
    direction
  }

  fn gradient_change(self, from: Sample<V>, to: Sample<V>) -> V {
    var change = on_bound_marks(self, to.point)
    change.combine(from.point, to.point, coordinate.and_stayed)
    change.combine(from.gradient, to.gradient, coordinate.change_unless_marked)
    change
  }

  fn free_slope(self, at: Sample<V>, step: V) -> F64 {
    @free_gradient(at.point, at.gradient).dot(step)
  }

  fn path_point(self, from: V, step: F64, direction: V) -> V {
    var to = moved(from, step, direction)
    to.combine(from, @lower, coordinate.rounded_onto)
    to.combine(from, @upper, coordinate.rounded_onto)
    to
  }

  fn path_slope(self, at: Sample<V>, direction: V) -> F64 {
    var moving = bounds_ahead(self, direction)
    moving.combine(at.point, direction, coordinate.unless_stopped)
    at.gradient.dot(moving)
  }

  fn path_end(self, point: V, direction: V) -> F64 {
    -least_of(bounds_ahead(self, direction), point, direction, coordinate.minus_time_to_stop)
  }

  fn room(self, point: V, factor: F64, direction: V) -> F64 {
    heading = scaled(direction, factor)
    least_of(bounds_ahead(self, heading), point, heading, coordinate.time_to_reach)
  }

  fn width(self, direction: V) -> F64 {
    least_of(@upper, @lower, direction, coordinate.time_to_reach)
  }

  fn start_with_room(self, point: V, factor: F64, direction: V) -> V? {
    wanted = moved(point, factor, direction)
    if not marks_any(wanted, @lower, @upper, coordinate.is_outside) { return none }
    var end = copy wanted
    @confine(edit end)
    moved(point, 1.0, difference(end, wanted))
  }

  fn moves_from(self, point: V) -> Bounds<V> {
    var moves = copy self
    moves.lower.combine(point, point, coordinate.gap_to)
    moves.upper.combine(point, point, coordinate.gap_to)
    moves
  }

  fn face(self, point: V, direction: V) -> Bounds<V> {
    var face = copy self, marks = bounds_ahead(self, direction)
    marks.combine(point, direction, coordinate.is_stopped)
    face.lower.combine(marks, point, coordinate.fixed_if_marked)
    face.upper.combine(marks, point, coordinate.fixed_if_marked)
    face
  }

  fn drop_fixed(self, edit direction: V) {
    direction.combine(@lower, @upper, coordinate.unless_fixed)
  }

  fn frees_more_than(self, other: Bounds<V>) -> Bool {
    marks_any(difference(@upper, @lower), other.lower, other.upper, coordinate.is_freed)
  }
}

// Evaluates the objective at the nearest point that's inside. All but the start's evaluation come
// through here.
pub fn sample_within<V: Vector, R: Region<V>, E>(
  region: R,
  take point: V,
  objective: fn(V) -> Evaluation<V> fails E,
) -> Sample<V> fails E {
  var inside = point
  region.confine(edit inside)
  sample_at(inside, objective)
}

fn on_bound_marks<V: Boundable>(bounds: Bounds<V>, point: V) -> V {
  combined(point, bounds.lower, bounds.upper, coordinate.is_on_a_bound)
}

// Has the bound that each variable is heading for.
fn bounds_ahead<V: Boundable>(bounds: Bounds<V>, direction: V) -> V {
  combined(direction, bounds.lower, bounds.upper, coordinate.bound_ahead)
}

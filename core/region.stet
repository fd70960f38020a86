// Where a run may go. The searches are written once, for any region, and each of its members does
// nothing by default. So a run with no bounds pays nothing for them, and needs only a Vector.

import ./bounds { Bounds }
import ./objective { Evaluation, Sample, sample_at }
import ./vector {
  Boundable, Vector, any_coordinate, difference, each_coordinate, moved, norm, scaled,
}

pub trait Region<V: Vector>: Owned + Copy {
  // Whether any bound is finite.
  has_edge(self) -> Bool uses nothing { false }

  // Moves a point to the nearest one that's inside.
  confine(self, edit _point: V) uses nothing {}

  // Whether a step moves a variable onto a bound.
  lands(self, _from: V, _to: V) -> Bool uses nothing { false }

  // The free gradient's length.
  free_length(self, at: Sample<V>) -> F64 uses nothing { norm(at.gradient) }

  // The direction that `choose` makes of the free gradient, with the blocked variables left out.
  free_direction(self, at: Sample<V>, choose: fn(V) -> V) -> V uses nothing { choose(at.gradient) }

  // How the gradient changed over a step, apart from the variables that stayed on a bound. So the
  // history learns the curvature of the problem that's left when those are fixed.
  gradient_change(self, from: Sample<V>, to: Sample<V>) -> V uses nothing {
    difference(to.gradient, from.gradient)
  }

  // The free gradient's dot product with a step.
  free_slope(self, at: Sample<V>, step: V) -> F64 uses nothing { at.gradient.dot(step) }

  // A direction's path is a line, except that each variable stays on the bound that it comes to.
  // This is a point along it, which is still to be confined.
  path_point(self, from: V, step: F64, direction: V) -> V uses nothing {
    moved(from, step, direction)
  }

  // The slope with which a direction's path leaves a point.
  path_slope(self, at: Sample<V>, direction: V) -> F64 uses nothing { at.gradient.dot(direction) }

  // The multiple of a direction at which its path ends, since every variable has stopped.
  path_end(self, _point: V, _direction: V) -> F64 uses nothing { F64.infinity() }

  // The multiple of factor * direction that first takes a variable to a bound.
  room(self, _point: V, _factor: F64, _direction: V) -> F64 uses nothing { F64.infinity() }

  // The greatest multiple of a direction that fits inside, wherever it starts.
  width(self, _direction: V) -> F64 uses nothing { F64.infinity() }

  // Where a move has to start instead, if there's no room for it at this point.
  start_with_room(self, _point: V, _factor: F64, _direction: V) -> V? uses nothing { none }

  // The region of the moves that can be made from a point.
  moves_from(self, _point: V) -> Self uses nothing { copy self }

  // The face that's left by fixing each variable that a direction would take past the bound it's
  // on.
  face(self, _point: V, _direction: V) -> Self uses nothing { copy self }

  // Sets a direction's part for each fixed variable to zero.
  drop_fixed(self, edit _direction: V) uses nothing {}

  // Whether this frees a variable that the other fixes.
  frees_more_than(self, _other: Self) -> Bool uses nothing { false }
}

pub data Everywhere {}

pub Everywhere is Region

pub Bounds<V: Boundable> is Region<V> {
  fn has_edge(self) -> Bool {
    any_coordinate(@lower, @upper, @upper, (low, high, _) => low.is_finite() or high.is_finite())
  }

  fn confine(self, edit point: V) { point.combine(@lower, @upper, nearest_between) }

  fn lands(self, from: V, to: V) -> Bool {
    any_coordinate(on_bound_marks(self, to), from, to, (mark, x, end) => mark == 1.0 and x != end)
  }

  fn free_length(self, at: Sample<V>) -> F64 { norm(@free_gradient(at.point, at.gradient)) }

  fn free_direction(self, at: Sample<V>, choose: fn(V) -> V) -> V {
    free = @free_gradient(at.point, at.gradient)
    var direction = choose(free)
    direction.combine(free, at.gradient, (rate, kept, slope) => if kept == slope {
      rate
    } else {
      0.0
    })

    direction
  }

  fn gradient_change(self, from: Sample<V>, to: Sample<V>) -> V {
    var change = on_bound_marks(self, to.point)
    change.combine(from.point, to.point, (mark, x, end) => if x == end { mark } else { 0.0 })
    change.combine(from.gradient, to.gradient, (mark, before, after) => {
      if mark == 1.0 { 0.0 } else { after - before }
    })

    change
  }

  fn free_slope(self, at: Sample<V>, step: V) -> F64 {
    @free_gradient(at.point, at.gradient).dot(step)
  }

  fn path_point(self, from: V, step: F64, direction: V) -> V {
    var to = moved(from, step, direction)
    to.combine(from, @lower, rounded_onto)
    to.combine(from, @upper, rounded_onto)
    to
  }

  fn path_slope(self, at: Sample<V>, direction: V) -> F64 {
    var moving = bounds_ahead(self, direction)
    moving.combine(at.point, direction, (bound, x, rate) => if is_on(x, bound) {
      0.0
    } else {
      rate
    })

    at.gradient.dot(moving)
  }

  fn path_end(self, point: V, direction: V) -> F64 {
    var end = 0.0
    each_coordinate(bounds_ahead(self, direction), point, direction, (bound, x, rate) => {
      if rate != 0.0 { end = max(end, multiple_to_cover(bound - x, rate)) }
    })

    end
  }

  fn room(self, point: V, factor: F64, direction: V) -> F64 {
    heading = scaled(direction, factor)
    least_multiple(point, bounds_ahead(self, heading), heading)
  }

  fn width(self, direction: V) -> F64 { least_multiple(@lower, @upper, direction) }

  fn start_with_room(self, point: V, factor: F64, direction: V) -> V? {
    wanted = moved(point, factor, direction)
    var end = copy wanted
    @confine(edit end)
    if not any_coordinate(end, wanted, wanted, (x, y, _) => x != y) { return none }
    moved(point, 1.0, difference(end, wanted))
  }

  fn moves_from(self, point: V) -> Bounds<V> {
    var moves = copy self
    moves.lower.combine(point, point, (low, x, _) => (low - x) * overshoot)
    moves.upper.combine(point, point, (high, x, _) => (high - x) * overshoot)
    moves
  }

  fn face(self, point: V, direction: V) -> Bounds<V> {
    var face = copy self
    var stops = bounds_ahead(self, direction)
    stops.combine(point, direction, (bound, x, rate) => if x == bound and rate != 0.0 {
      1.0
    } else {
      0.0
    })

    face.lower.combine(stops, point, (low, mark, x) => if mark == 1.0 { x } else { low })
    face.upper.combine(stops, point, (high, mark, x) => if mark == 1.0 { x } else { high })
    face
  }

  fn drop_fixed(self, edit direction: V) {
    direction.combine(@lower, @upper, (rate, low, high) => if low == high { 0.0 } else { rate })
  }

  fn frees_more_than(self, other: Bounds<V>) -> Bool {
    any_coordinate(
      difference(@upper, @lower),
      other.lower,
      other.upper,
      (width, low, high) => width > 0.0 and low == high,
    )
  }
}

// Evaluates the objective at the nearest point that's inside. All but the start's evaluation come
// through here.
pub fn sample_within<V: Vector, R: Region<V>, E>(
  region: R,
  take point: V,
  objective: fn(V) -> Evaluation<V> fails E,
) -> Sample<V> fails E {
  var inside = point
  region.confine(edit inside)
  sample_at(inside, objective)
}

// Unlike `clamp`, this doesn't let a NaN through.
fn nearest_between(x: F64, low: F64, high: F64) -> F64 {
  if x >= high { high } else if x > low { x } else { low }
}

// A move that only rounding keeps from a bound goes all the way, since the rest would be too short
// for a step of its own to lower the value.
fn rounded_onto(x: F64, start: F64, bound: F64) -> F64 {
  if (x - bound).abs() < 16.0 * F64.epsilon() * (start - bound).abs() { bound } else { x }
}

// A trial that has overflowed isn't on an infinite bound.
fn is_on(x: F64, bound: F64) -> Bool { x == bound and bound.is_finite() }

// Has 1 for each variable that's on a bound, and 0 for the rest.
fn on_bound_marks<V: Boundable>(bounds: Bounds<V>, point: V) -> V {
  var marks = copy point
  marks.combine(bounds.lower, bounds.upper, (x, low, high) => {
    if is_on(x, low) or is_on(x, high) { 1.0 } else { 0.0 }
  })

  marks
}

// Has the bound that each variable is heading for.
fn bounds_ahead<V: Boundable>(bounds: Bounds<V>, direction: V) -> V {
  var ahead = copy direction
  ahead.combine(bounds.lower, bounds.upper, (rate, low, high) => if rate < 0.0 {
    low
  } else {
    high
  })

  ahead
}

// The least multiple of a direction that covers some variable's distance between two points.
fn least_multiple<V: Boundable>(from: V, take to: V, direction: V) -> F64 {
  var least = F64.infinity()
  each_coordinate(to, from, direction, (end, x, rate) => {
    if rate != 0.0 { least = min(least, multiple_to_cover(end - x, rate)) }
  })

  least
}

// A move to a bound errs on the long side, so that rounding can't leave it just short.
const overshoot = 1.0 + 4.0 * F64.epsilon()

fn multiple_to_cover(gap: F64, rate: F64) -> F64 {
  if gap == 0.0 { 0.0 } else { (gap / rate).abs() * overshoot + F64.smallest_normal() }
}

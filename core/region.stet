// Where a run may go. The searches are written once, for any region, and each of its members does
// nothing by default. So a run with no bounds pays nothing for them, and needs only a Vector.

import ./bounds { Bounds }
import ./objective { Evaluation, Sample, sample_at }
import ./vector { Boundable, Vector, any_coordinate, difference, each_coordinate, norm }

pub trait Region<V: Vector>: Owned + Copy {
  // Moves a point to the nearest one that's inside.
  confine(self, edit _point: V) uses nothing {}

  // Whether a step moves a variable onto a bound.
  lands(self, _from: V, _to: V) -> Bool uses nothing { false }

  // The free gradient's length.
  free_length(self, at: Sample<V>) -> F64 uses nothing { norm(at.gradient) }

  // The direction that `choose` makes of the free gradient, with the blocked variables left out.
  free_direction(self, at: Sample<V>, choose: fn(V) -> V) -> V uses nothing { choose(at.gradient) }

  // How the gradient changed over a step, apart from the variables that stayed on a bound. So the
  // history learns the curvature of the problem that's left when those are fixed.
  gradient_change(self, from: Sample<V>, to: Sample<V>) -> V uses nothing {
    difference(to.gradient, from.gradient)
  }

  // The free gradient's dot product with a step.
  free_slope(self, at: Sample<V>, step: V) -> F64 uses nothing { at.gradient.dot(step) }

  // A direction's path is a line, except that each variable stays on the bound that it comes to.
  // This is the slope with which that path leaves a point.
  path_slope(self, at: Sample<V>, direction: V) -> F64 uses nothing { at.gradient.dot(direction) }

  // The multiple of a direction at which its path ends, since every variable has stopped.
  path_end(self, _point: V, _direction: V) -> F64 uses nothing { F64.infinity() }
}

pub data Everywhere {}

pub Everywhere is Region

pub Bounds<V: Boundable> is Region<V> {
  fn confine(self, edit point: V) { point.combine(@lower, @upper, nearest_between) }

  fn lands(self, from: V, to: V) -> Bool {
    any_coordinate(on_bound_marks(self, to), from, to, (mark, x, end) => mark == 1.0 and x != end)
  }

  fn free_length(self, at: Sample<V>) -> F64 { norm(@free_gradient(at.point, at.gradient)) }

  fn free_direction(self, at: Sample<V>, choose: fn(V) -> V) -> V {
    free = @free_gradient(at.point, at.gradient)
    var direction = choose(free)
    direction.combine(free, at.gradient, (rate, kept, slope) => if kept == slope {
      rate
    } else {
      0.0
    })

    direction
  }

  fn gradient_change(self, from: Sample<V>, to: Sample<V>) -> V {
    var change = on_bound_marks(self, to.point)
    change.combine(from.point, to.point, (mark, x, end) => if x == end { mark } else { 0.0 })
    change.combine(from.gradient, to.gradient, (mark, before, after) => {
      if mark == 1.0 { 0.0 } else { after - before }
    })

    change
  }

  fn free_slope(self, at: Sample<V>, step: V) -> F64 {
    @free_gradient(at.point, at.gradient).dot(step)
  }

  fn path_slope(self, at: Sample<V>, direction: V) -> F64 {
    var moving = bounds_ahead(self, direction)
    moving.combine(at.point, direction, (bound, x, rate) => if is_on(x, bound) {
      0.0
    } else {
      rate
    })

    at.gradient.dot(moving)
  }

  fn path_end(self, point: V, direction: V) -> F64 {
    var end = 0.0
    each_coordinate(bounds_ahead(self, direction), point, direction, (bound, x, rate) => {
      if rate != 0.0 { end = max(end, multiple_to_cover(bound - x, rate)) }
    })

    end
  }
}

// Evaluates the objective at the nearest point that's inside. All but the start's evaluation come
// through here.
pub fn sample_within<V: Vector, R: Region<V>, E>(
  region: R,
  take point: V,
  objective: fn(V) -> Evaluation<V> fails E,
) -> Sample<V> fails E {
  var inside = point
  region.confine(edit inside)
  sample_at(inside, objective)
}

// Unlike `clamp`, this doesn't let a NaN through.
fn nearest_between(x: F64, low: F64, high: F64) -> F64 {
  if x >= high { high } else if x > low { x } else { low }
}

// A trial that has overflowed isn't on an infinite bound.
fn is_on(x: F64, bound: F64) -> Bool { x == bound and bound.is_finite() }

// Has 1 for each variable that's on a bound, and 0 for the rest.
fn on_bound_marks<V: Boundable>(bounds: Bounds<V>, point: V) -> V {
  var marks = copy point
  marks.combine(bounds.lower, bounds.upper, (x, low, high) => {
    if is_on(x, low) or is_on(x, high) { 1.0 } else { 0.0 }
  })

  marks
}

// Has the bound that each variable is heading for.
fn bounds_ahead<V: Boundable>(bounds: Bounds<V>, direction: V) -> V {
  var ahead = copy direction
  ahead.combine(bounds.lower, bounds.upper, (rate, low, high) => if rate < 0.0 {
    low
  } else {
    high
  })

  ahead
}

// This errs on the long side, so that rounding can't leave a variable just short of its bound.
fn multiple_to_cover(gap: F64, rate: F64) -> F64 {
  if gap == 0.0 { return 0.0 }
  (gap / rate).abs() * (1.0 + 4.0 * F64.epsilon()) + F64.smallest_normal()
}

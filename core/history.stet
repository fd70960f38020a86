// The last few steps, which stand in for the inverse of the objective's Hessian.

import bytes { Bytes }
import ./vector { Vector, moved, norm, scale_by_ratio, scaled }

// These are s, y and s·y in the literature.
pub data Pair<V> { displacement: V, gradient_change: V, curvature: F64 }

pub type History<V: Vector> {
  pub readonly capacity: Size,
  pairs: List<Pair<V>>,  // The oldest is first.

  // Before the pairs update it, the inverse Hessian is s·y / y·y of the newest, times the identity.
  // That may not fit in a float, so it's kept as the ratio of these, which are s·y / |y| and |y|.
  distance: F64,
  change: F64,
}
  claim @pairs.size <= @capacity

pub History<V: Vector + Bytes<For>> is Bytes

pub fn History.new(capacity: Size) -> History<V> {
  History { capacity, pairs: [], distance: 1.0, change: 1.0 }
}

pub fn History.is_empty(self) -> Bool { @pairs.is_empty() }

// Whether it began with the latest step. A history with room for only one can't tell.
pub fn History.is_fresh(self) -> Bool { @pairs.size == 1 and @capacity > 1 }

pub fn History.clear(edit self) {
  claim @pairs.size == 0

  @pairs.clear()
}

// Adds a step, and forgets the oldest if there are too many.
pub fn History.remember(edit self, take displacement: V, take gradient_change: V) {
  claim @is_after_step(old self, old displacement, old gradient_change)

  // Dividing by a curvature of zero, or of the wrong sign, would spoil every later direction.
  claim if every pair in old @pairs { pair.curvature > 0.0 } {
    every pair in @pairs { pair.curvature > 0.0 }
  }

  curvature = displacement.dot(gradient_change)
  change = norm(gradient_change)
  distance = curvature / change

  // A Wolfe step's curvature is positive, unless the arithmetic overflows or rounds it away. Such a
  // pair would make later directions point uphill.
  if not (distance > 0.0 and distance.is_finite()) { return }

  @distance = distance
  @change = change
  @pairs.push(Pair { displacement, gradient_change, curvature })
  if @pairs.size > @capacity { @pairs.remove(0) }
}

// Returns the quasi-Newton step, by the two-loop recursion (Nocedal and Wright, algorithm 7.4).
pub fn History.direction(self, gradient: V) -> V {
  claim identical(result, @inverse_hessian_times(@pairs.size, scaled(gradient, -1.0)))

  var direction = scaled(gradient, -1.0), weights = List.filled(@pairs.size, 0.0)
  spec downhill = direction
  for i in reverse 0..@pairs.size {
    invariant identical(direction, @passed_down_to(i, downhill))
    invariant every j in i..@pairs.size {
      identical(weights[j], weight_of(@pairs[j], @passed_down_to(j + 1, downhill)))
    }

    pair = @pairs[i]
    weights[i] = pair.displacement.dot(direction) / pair.curvature
    direction.add_scaled(-weights[i], pair.gradient_change)
  }

  scale_by_ratio(edit direction, @distance, @change)
  for i, pair in @pairs {
    invariant identical(direction, @inverse_hessian_times(i, @passed_down_to(i, downhill)))

    overlap = pair.gradient_change.dot(direction) / pair.curvature
    direction.add_scaled(weights[i] - overlap, pair.displacement)
  }

  direction
}

// The claims above are written in terms of these, which are never compiled.

// It has the latest steps, up to this one, and takes its scale from this one. But a step whose
// curvature for each unit of |y| isn't positive and finite has changed nothing.
pub spec fn History.is_after_step(self, earlier: History<V>, s: V, y: V) -> Bool {
  distance = s.dot(y) / norm(y)
  if not (0.0 < distance < F64.infinity()) { return identical(self, earlier) }

  all = earlier.pairs + [Pair { displacement: s, gradient_change: y, curvature: s.dot(y) }]
  identical(@pairs, all[max(all.size - @capacity, 0)..])
    and @capacity == earlier.capacity
    and identical(@distance, distance)
    and identical(@change, norm(y))
}

// Multiplies q by the inverse Hessian that the oldest `count` pairs give. Each updates the one
// before, H, to (I - s y' / s·y) H (I - y s' / s·y) + s s' / s·y, which is BFGS's formula.
spec fn History.inverse_hessian_times(self, count: Int, q: V) -> V {
  require 0 <= count <= @pairs.size
  decreases count

  if count == 0 { return times_ratio(q, @distance, @change) }
  Pair { displacement: s, gradient_change: y, curvature } = @pairs[count - 1]
  weight = s.dot(q) / curvature
  r = @inverse_hessian_times(count - 1, moved(q, -weight, y))
  moved(r, weight - y.dot(r) / curvature, s)
}

// What the recursion above makes of q by the time that it's down to `count` pairs.
spec fn History.passed_down_to(self, count: Int, q: V) -> V {
  require 0 <= count <= @pairs.size
  decreases @pairs.size - count

  if count == @pairs.size { return q }
  above = @passed_down_to(count + 1, q)
  moved(above, -weight_of(@pairs[count], above), @pairs[count].gradient_change)
}

spec fn weight_of<V: Vector>(pair: Pair<V>, q: V) -> F64 {
  pair.displacement.dot(q) / pair.curvature
}

spec fn times_ratio<V: Vector>(vector: V, numerator: F64, denominator: F64) -> V {
  var product = copy vector
  scale_by_ratio(edit product, numerator, denominator)
  product
}

pub spec fn History.cleared(self) -> History<V> {
  var empty = copy self
  empty.clear()
  empty
}

// The last few steps, which stand in for the inverse of the objective's Hessian.

import bytes { Bytes }
import ./vector { Vector, norm, scale_by_ratio, scaled }

// These are s, y and s·y in the literature.
pub data Pair<V> { displacement: V, gradient_change: V, curvature: F64 }

pub type History<V: Vector> {
  pub readonly capacity: Size,
  pairs: Deque<Pair<V>>,  // The oldest is first.

  // Before the pairs update it, the inverse Hessian is s·y / y·y of the newest, times the identity.
  // That may not fit in a float, so it's kept as the ratio of these, which are s·y / |y| and |y|.
  distance: F64,
  change: F64,
}
  claim @pairs.size <= @capacity

pub History<V: Vector + Bytes<For>> is Bytes

pub fn History.new(capacity: Size) -> History<V> {
  History { capacity, pairs: Deque<Pair<V>>(), distance: 1.0, change: 1.0 }
}

pub fn History.is_empty(self) -> Bool { @pairs.is_empty() }

pub fn History.clear(edit self) { @pairs.clear() }

// Adds a step, and forgets the oldest if there are too many.
pub fn History.remember(edit self, take displacement: V, take gradient_change: V) {
  curvature = displacement.dot(gradient_change)
  change = norm(gradient_change)
  distance = curvature / change

  // A Wolfe step's curvature is positive, unless the arithmetic overflows or rounds it away. Such a
  // pair would make later directions point uphill.
  if not (distance > 0.0 and distance.is_finite()) { return }

  @distance = distance
  @change = change
  @pairs.push_back(Pair { displacement, gradient_change, curvature })
  if @pairs.size > @capacity { @pairs.pop_front() }
}

// Returns the quasi-Newton step, by the two-loop recursion (Nocedal and Wright, algorithm 7.4).
pub fn History.direction(self, gradient: V) -> V {
  var direction = scaled(gradient, -1.0), weights = List.filled(@pairs.size, 0.0)
  for i in reverse 0..@pairs.size {
    pair = @pairs[i]
    weights[i] = pair.displacement.dot(direction) / pair.curvature
    direction.add_scaled(-weights[i], pair.gradient_change)
  }

  scale_by_ratio(edit direction, @distance, @change)
  for i, pair in @pairs {
    overlap = pair.gradient_change.dot(direction) / pair.curvature
    direction.add_scaled(weights[i] - overlap, pair.displacement)
  }

  direction
}

// What the package needs of its user's vectors, and the arithmetic that it builds from that.

import math
import type_parts { Array }

// A point, a direction or a gradient. All the vectors of one problem must have the same shape.
pub trait Vector: Owned + Copy {
  add(edit self, other: Self) uses nothing
  scale(edit self, factor: F64) uses nothing
  dot(self, other: Self) -> F64 uses nothing

  // Adds factor times other. Most of the minimiser's own time goes here, so a large vector should
  // replace this default with one that makes no copy.
  add_scaled(edit self, factor: F64, other: Self) uses nothing {
    var scaled = copy other
    scaled.scale(factor)
    @add(scaled)
  }
}

pub F64 is Vector {
  fn add(edit self, other: F64) { self += other }
  fn scale(edit self, factor: F64) { self *= factor }
  fn dot(self, other: F64) -> F64 { self * other }
  fn add_scaled(edit self, factor: F64, other: F64) { self += factor * other }
}

pub List<T: Vector> is Vector {
  fn add(edit self, other: List<T>) { add_items(edit self, 1.0, other) }
  fn scale(edit self, factor: F64) { scale_items(edit self, factor) }
  fn dot(self, other: List<T>) -> F64 { dot_items(self, other) }
  fn add_scaled(edit self, factor: F64, other: List<T>) { add_items(edit self, factor, other) }
}

pub Array<T: Vector, n> is Vector {
  fn add(edit self, other: [T; n]) { add_items(edit self, 1.0, other) }
  fn scale(edit self, factor: F64) { scale_items(edit self, factor) }
  fn dot(self, other: [T; n]) -> F64 { dot_items(self, other) }
  fn add_scaled(edit self, factor: F64, other: [T; n]) { add_items(edit self, factor, other) }
}

simd fn add_items<T: Vector>(edit items: [T], factor: F64, others: [T]) {
  if items.size != others.size { sizes_differ() }
  for i in 0..items.size { items[i].add_scaled(factor, others[i]) }
}

simd fn scale_items<T: Vector>(edit items: [T], factor: F64) {
  for edit item in items { item.scale(factor) }
}

simd fn dot_items<T: Vector>(items: [T], others: [T]) -> F64 {
  if items.size != others.size { sizes_differ() }
  math.sum_of_pairs(items, others, (item, other) => item.dot(other))
}

fn sizes_differ() -> never {
  panic("a gradient or a direction isn't the same size as the point")
}

// A vector whose coordinates can be reached one at a time, which is what bounds need.
pub trait Boundable: Vector {
  // Replaces each coordinate x with rule(x, a's, b's). The rule is a stored function, since a proof
  // can't follow a closure into a type that it doesn't know.
  combine(edit self, a: Self, b: Self, take rule: fn(F64, F64, F64) -> F64) uses nothing

  least_coordinate(self) -> F64 uses nothing
}

pub F64 is Boundable {
  fn combine(edit self, a: F64, b: F64, take rule: fn(F64, F64, F64) -> F64) {
    self = rule(self, a, b)
  }

  fn least_coordinate(self) -> F64 { self }
}

pub List<T: Boundable> is Boundable {
  fn combine(edit self, a: List<T>, b: List<T>, take rule: fn(F64, F64, F64) -> F64) {
    combine_items(edit self, a, b, rule)
  }

  fn least_coordinate(self) -> F64 { least_of_items(self) }
}

pub Array<T: Boundable, n> is Boundable {
  fn combine(edit self, a: [T; n], b: [T; n], take rule: fn(F64, F64, F64) -> F64) {
    combine_items(edit self, a, b, rule)
  }

  fn least_coordinate(self) -> F64 { least_of_items(self) }
}

fn combine_items<T: Boundable>(
  edit items: [T],
  a: [T],
  b: [T],
  take rule: fn(F64, F64, F64) -> F64,
) {
  if items.size != a.size or items.size != b.size {
    panic("a bound, a gradient or a direction isn't the same size as the point")
  }

  for i in 0..items.size { items[i].combine(a[i], b[i], rule) }
}

fn least_of_items<T: Boundable>(items: [T]) -> F64 {
  claim every item in items { not (item.least_coordinate() < result) }
  claim result == F64.infinity() or any item in items { item.least_coordinate() == result }

  var least = F64.infinity()
  for i, item in items {
    // These are the two claims, for the items so far.
    invariant every j in 0..i { not (items[j].least_coordinate() < least) }
    invariant least == F64.infinity() or any j in 0..i { items[j].least_coordinate() == least }

    x = item.least_coordinate()
    if x < least { least = x }
  }

  least
}

pub fn combined<V: Boundable>(take a: V, b: V, c: V, take rule: fn(F64, F64, F64) -> F64) -> V {
  var results = a
  results.combine(b, c, rule)
  results
}

// Returns the least that a rule makes of the three vectors' coordinates for any one variable.
pub fn least_of<V: Boundable>(take a: V, b: V, c: V, take rule: fn(F64, F64, F64) -> F64) -> F64 {
  combined(a, b, c, rule).least_coordinate()
}

// Whether a rule from core/coordinate marks any variable.
pub fn marks_any<V: Boundable>(take a: V, b: V, c: V, take rule: fn(F64, F64, F64) -> F64) -> Bool {
  least_of(a, b, c, rule) < 0.0
}

// Returns start + factor * direction.
pub fn moved<V: Vector>(start: V, factor: F64, direction: V) -> V {
  var end = copy start
  end.add_scaled(factor, direction)
  end
}

pub fn difference<V: Vector>(to: V, from: V) -> V { moved(to, -1.0, from) }

pub fn scaled<V: Vector>(take vector: V, factor: F64) -> V {
  var product = vector
  product.scale(factor)
  product
}

// Scales by numerator / denominator, even if that quotient would overflow or underflow.
pub fn scale_by_ratio<V: Vector>(edit vector: V, numerator: F64, denominator: F64) {
  ratio = numerator / denominator
  if 1e-280 < ratio.abs() < 1e280 {
    vector.scale(ratio)
    return
  }

  (top, top_exponent) = numerator.frexp()
  (bottom, bottom_exponent) = denominator.frexp()
  exponent = top_exponent - bottom_exponent
  vector.scale((top / bottom).ldexp(exponent / 2))
  vector.scale(1.0.ldexp(exponent - exponent / 2))
}

// A power of two, so scaling by it is exact. It brings any square back into an F64's range.
const rescaling = 2.0.powi(600)

// Returns the Euclidean length, even if its square would overflow or underflow. Otherwise a
// gradient of 1e-170 would pass for zero, and one of 1e170 for infinite.
pub fn norm<V: Vector>(vector: V) -> F64 {
  square = vector.dot(vector)
  if 1e-280 < square < 1e280 { return square.sqrt() }

  factor = if square < 1.0 { rescaling } else { 1.0 / rescaling }
  rescaled = scaled(vector, factor)
  rescaled.dot(rescaled).sqrt() / factor
}

// What the user's objective returns.

import ./vector { Vector, norm }

pub data Evaluation<V> { value: F64, gradient: V }

// A point, with what the objective returned there.
pub data Sample<V> { point: V, value: F64, gradient: V }

// Whether a run could start from this sample.
pub fn is_finite_sample<V: Vector>(sample: Sample<V>) -> Bool {
  sample.value.is_finite() and norm(sample.point).is_finite() and norm(sample.gradient).is_finite()
}

// Every call of the user's objective is made here.
pub fn sample_at<V: Owned, E>(take point: V, objective: fn(V) -> Evaluation<V> fails E) -> Sample<V>
    fails E {
  Evaluation { value, gradient } = objective(point)
  Sample { point, value, gradient }
}

// What wasn't finite at the point that the caller gave.
pub type NotFinite = point | value | gradient

NotFinite is Shown {
  fn text(self) -> Text { "the starting {@name} isn't finite" }
}

// Evaluates the objective at a point that the caller gave, and refuses one that can't be used.
pub fn first_sample<V: Vector, E>(
  take point: V,
  objective: fn(V) -> Evaluation<V> fails E,
) -> Sample<V> fails E | NotFinite {
  if not norm(point).is_finite() { fail NotFinite.point }
  sample = sample_at(point, objective)
  if not sample.value.is_finite() { fail NotFinite.value }
  if not norm(sample.gradient).is_finite() { fail NotFinite.gradient }

  // This panics if their sizes differ. A run that stops at its start would never find that out.
  _ = sample.gradient.dot(sample.point)
  sample
}

// Whether a sample has the objective's own value and gradient for its point.
pub spec fn is_true_sample<V: Vector, E>(
  sample: Sample<V>,
  objective: fn(V) -> Evaluation<V> fails E,
) -> Bool {
  objective(sample.point) returns evaluation
    and identical(sample.value, evaluation.value)
    and identical(sample.gradient, evaluation.gradient)
}

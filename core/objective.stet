// What the user's objective returns.

pub data Evaluation<V> { value: F64, gradient: V }

// A point, with what the objective returned there.
pub data Sample<V> { point: V, value: F64, gradient: V }

// Every call of the user's objective is made here.
pub fn sample_at<V: Owned, E>(take point: V, objective: fn(V) -> Evaluation<V> fails E) -> Sample<V>
    fails E {
  Evaluation { value, gradient } = objective(point)
  Sample { point, value, gradient }
}

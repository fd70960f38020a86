// What a survey and balancing have in common. Each looks near the current point, and only proposes
// a direction: core/line_search decides whether there's a step to take.

import ./line_search { Step }
import ./objective { Sample }
import ./vector { Vector, norm }

// A direction to search in is `faint` if only the gradients show a fall along it, so a step that's
// found there needs `is_real_fall`.
pub type Proposal<V> = promising(V) | faint(V) | nothing | out_of_evaluations

// How far from a point the objective may be called, to make a proposal.
pub fn reach_from<V: Vector>(point: V, first_step: F64) -> F64 { max(first_step, norm(point)) }

// Rounding can give a gradient a steady slope along a level line, and far enough out it lowers the
// value too. But that fall is slight, and isn't the one that the slopes at the two ends predict.
pub fn is_real_fall<V: Vector>(from: Sample<V>, step: Step<V>) -> Bool {
  fall = from.value - step.to.value
  slopes = from.gradient.dot(step.displacement) + step.to.gradient.dot(step.displacement)
  fall > 1e-6 * from.value.abs() or (fall + slopes / 2.0).abs() <= 0.01 * fall
}

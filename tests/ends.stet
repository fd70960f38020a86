// Runs a fit with the default options, and judges where it ends.

import lbfgs { Bounds, Evaluation, Outcome, Stop, minimise, minimise_within }

type Point = List<F64>

// Keeps each variable at least `floor`. With none, the run has no bounds.
pub fn minimise_above(
  floor: F64?,
  start: Point,
  objective: fn(Point) -> Evaluation<Point>,
) -> Outcome<Point> {
  low = floor else return minimise(start, objective)
  bounds = Bounds { lower: start.map(_ => low), upper: start.map(_ => F64.infinity()) }
  minimise_within(bounds, start, objective)
}

// Whether a run that stops for this reason says that it's at the minimum.
pub fn says_minimum(stop: Stop) -> Bool { stop is :small_gradient | :precision_limit }

// A run ends `short` if its reason says that it's at the minimum, and it isn't.
pub type End = at_minimum | short | unfinished

// It may miss the least value by `tolerance`, as a fraction of that, or of 1 if that's larger.
pub fn end_of(outcome: Outcome<Point>, least: F64, tolerance: F64 = 1e-10) -> End {
  if not says_minimum(outcome.stop) { return :unfinished }
  miss = (outcome.value - least).abs() / max(least.abs(), 1.0)
  if miss <= tolerance { :at_minimum } else { :short }
}

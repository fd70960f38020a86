// Runs a fit with the default options, and judges where it ends.

import lbfgs { Bounds, Evaluation, Outcome, minimise, minimise_within }

type Point = List<F64>

// Keeps each variable at least `floor`. With none, the run has no bounds.
pub fn minimise_above(
  floor: F64?,
  start: Point,
  objective: fn(Point) -> Evaluation<Point>,
) -> Outcome<Point> {
  low = floor else return minimise(start, objective)
  bounds = Bounds { lower: start.map(_ => low), upper: start.map(_ => F64.infinity()) }
  minimise_within(bounds, start, objective)
}

// A run ends `short` if its reason says that it's at the minimum, and it isn't.
pub type End = at_minimum | short | unfinished

// It has to be within 1e-10 of the least value, as a fraction of that, or of 1 if that's larger.
pub fn end_of(outcome: Outcome<Point>, least: F64) -> End {
  if outcome.stop is not :small_gradient | :precision_limit { return :unfinished }
  if outcome.value.is_near(least, 1e-10 * max(least.abs(), 1.0)) { :at_minimum } else { :short }
}

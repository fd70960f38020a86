// Minimises a bowl of a million variables, about half of which end on their bounds. It does that in
// one go, and then in two stages.

import lbfgs { BoundedMinimiser, Bounds, Evaluation, Stop, minimise_within }
import ../tests/ends { says_minimum }

const size = 1_000_000

fn bowl(x: [F64], centre: [F64]) -> Evaluation<List<F64>> {
  var value = 0.0, gradient = List.filled(x.size, 0.0)
  for i in 0..x.size {
    (weight, miss) = (F64(1 + i % 10), x[i] - centre[i])
    value += weight * miss * miss
    gradient[i] = 2.0 * weight * miss
  }

  Evaluation { value, gradient }
}

fn at_least(low: F64) -> Bounds<List<F64>> {
  Bounds { lower: List.filled(size, low), upper: List.filled(size, F64.infinity()) }
}

fn is_solved(stop: Stop, iterations: Int, point: [F64], centre: [F64]) -> Bool {
  if not says_minimum(stop) or iterations > 200 { return false }

  for i, x in point {
    tolerance = if centre[i] < -0.01 { 0.0 } else { 0.01 }
    if not x.is_near(max(centre[i], 0.0), tolerance) { return false }
  }

  true
}

fn solves_in_one_go(centre: [F64]) -> Bool {
  began = Clock.monotonic()
  outcome = minimise_within(at_least(0.0), List.filled(size, 1.0), x => bowl(x, centre))
  Console.print("{outcome.iterations} iterations in {Clock.monotonic() - began}: {outcome.stop}")
  is_solved(outcome.stop, outcome.iterations, outcome.point, centre)
}

fn solves_in_stages(centre: [F64]) -> Bool {
  start = List.filled(size, 1.0)
  var run = BoundedMinimiser<List<F64>>.new(at_least(0.5), start, x => bowl(x, centre))
  _ = run.run(x => bowl(x, centre))

  wider = at_least(0.0)
  began = Clock.monotonic()
  run.set_bounds(wider)
  Console.print("changed the bounds in {Clock.monotonic() - began}")

  stop = run.run(x => bowl(x, centre))
  Console.print("{run.iterations().used} iterations in two stages: {stop}")
  is_solved(stop, run.iterations().used, run.current().point, centre)
}

fn main() -> u8 {
  centre = List.filled_by(size, i => F64(i).sin())
  if solves_in_one_go(centre) and solves_in_stages(centre) { 0 } else { 1 }
}

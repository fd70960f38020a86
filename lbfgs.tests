fn parabola(x: F64) -> Evaluation<F64> { Evaluation { value: x * x, gradient: 2.0 * x } }

test "a misleading history is dropped, and the run goes on" {
  var minimiser = Minimiser<F64>.new(3.0, parabola)

  // This makes the next direction far too short for a search to recover from.
  minimiser.history.remember(1e-100, 1.0)
  expect minimiser.step(parabola) is none and minimiser.current.point == 2.0
  expect minimiser.run(parabola) == :small_gradient
}

test "each reason reads as a phrase" {
  expect "{Stop.precision_limit}" == "rounding error hides any further progress"
  expect "{Stop.iterations_spent}" == "the budget of iterations is spent"
  expect "{Stop.evaluations_spent}" == "the budget of evaluations is spent"
  expect "{Stop.line_search_failed(:still_steep)}"
    == "the line search failed: the slope never flattened, so there may be no minimum"
  expect "{NotFinite.gradient}" == "the starting gradient isn't finite"
}

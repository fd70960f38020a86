import ./core/strategy { survey_interval, surveys_in_a_row }

fn parabola(x: F64) -> Evaluation<F64> { Evaluation { value: x * x, gradient: 2.0 * x } }

test "a misleading history is dropped, and the run goes on" {
  var minimiser = Minimiser<F64>.new(3.0, parabola)

  // This makes the next direction far too short for a search to recover from.
  minimiser.history.remember(1e-100, 1.0)
  expect minimiser.step(parabola) is none and minimiser.current.point == 2.0
  expect minimiser.run(parabola) == :small_gradient
}

// The energy of a chain of springs that's held at one end, and pulled at the other.
fn chain(x: List<F64>) -> Evaluation<List<F64>> {
  var value = -x[x.size - 1], gradient = List.filled(x.size, 0.0)
  gradient[x.size - 1] = -1.0
  for i in 0..x.size {
    stretch = x[i] - if i == 0 { 0.0 } else { x[i - 1] }
    value += stretch * stretch / 2.0
    gradient[i] += stretch
    if i > 0 { gradient[i - 1] -= stretch }
  }

  Evaluation { value, gradient }
}

// A run that has taken a few steps, and is counted as having taken this many.
fn chain_run(size: Int, iterations: Int) -> Minimiser<List<F64>> {
  var minimiser = Minimiser<List<F64>>.new(List.filled(size, 0.0), chain)
  for _ in 0..3 { _ = minimiser.step(chain) }
  minimiser.iterations.used = iterations
  minimiser
}

test "a step's first trial is where the history points" {
  var minimiser = chain_run(30, 3)
  for _ in 0..20 {
    Sample { point, gradient, .. } = copy minimiser.current
    expected = vector.moved(point, 1.0, minimiser.history.direction(gradient))
    var trials = List<List<F64>>()
    stop = minimiser.step(x => {
      trials.push(x)
      chain(x)
    })

    expect stop is none and trials[0] == expected
  }
}

test "a long run's survey is ignored if it doesn't finish" {
  var surveyed = chain_run(300, survey_interval), usual = chain_run(300, 3)
  expect surveyed.step(chain) is none and usual.step(chain) is none
  expect surveyed.evaluations.used > usual.evaluations.used and surveyed.current == usual.current
}

test "and is followed if it does, even after a pause" {
  var unbroken = chain_run(8, survey_interval), paused = copy unbroken
  expect unbroken.step(chain) is none and unbroken.current.value.is_near(-4.0, 1e-12)

  paused.set_budget(Budget {
    evaluations: each(paused.evaluations.used..unbroken.evaluations.used),
  })

  expect paused.step(chain) == :evaluations_spent
  paused.set_budget(Budget {})
  expect paused.step(chain) is none and paused.current == unbroken.current
  expect paused.history.direction(paused.current.point)
    == unbroken.history.direction(paused.current.point)
}

// Each of Newton's steps goes a third of the way to this one's minimum.
fn quartic(x: F64) -> Evaluation<F64> { Evaluation { value: x.powi(4), gradient: 4.0 * x.powi(3) } }

test "more surveys follow one that finds a step, but only so many" {
  var minimiser = Minimiser<F64>.new(1.0, quartic, Options { gradient_tolerance: 0.0 })
  minimiser.iterations.used = survey_interval
  for i in 0..surveys_in_a_row + 5 {
    before = minimiser.evaluations.used
    expect minimiser.step(quartic) is none

    // A survey begins with six evaluations, to measure the noise.
    expect (minimiser.evaluations.used - before > 6) == (i < surveys_in_a_row)
  }
}

test "a change of bounds keeps the remembered steps, and the rest of a run's state" {
  state = chain_run(30, 3)
  var run = BoundedMinimiser { bounds: Bounds<List<F64>>.infinite(state.current.point), state }
  run.set_bounds(Bounds { lower: state.current.point, upper: List.filled(30, 100.0) })
  expect not state.history.is_empty() and bytes.encode(run.state) == bytes.encode(state)
}

test "each reason reads as a phrase" {
  expect "{Stop.precision_limit}"
    == "no further progress was found that could be told from rounding error"
  expect "{Stop.iterations_spent}" == "the budget of iterations is spent"
  expect "{Stop.evaluations_spent}" == "the budget of evaluations is spent"
  expect "{Stop.line_search_failed(:still_steep)}"
    == "the line search failed: the slope never flattened, so there may be no minimum"
  expect "{NotFinite.gradient}" == "the starting gradient isn't finite"
}

import lbfgs { Budget, Evaluation, Minimiser, NotFinite, Options, minimise }
import ./problems { Point, Problem, at }

fn rosenbrock(x: Point) -> Evaluation<Point> { Problem.rosenbrock.evaluate(x) }

test "it finds the minimum of each standard problem" {
  problem = each(Problem.all)
  options = Options { gradient_tolerance: 1e-8, history_size: each(3, 10) }
  outcome = minimise(problem.start.list(), x => problem.evaluate(x), options)
  expect outcome.stop == :small_gradient and outcome.value < 1e-10
  expect outcome.gradient.sum(g => g * g).sqrt() <= 1e-8
  for i, x in problem.minimum { expect outcome.point[i].is_near(x, 1e-2) }
}

// Steepest descent takes thousands.
test "Rosenbrock's valley takes few evaluations" {
  expect minimise([-1.2, 1.0], rosenbrock).evaluations <= 55
}

test "a start at the minimum is returned as it is" {
  outcome = minimise([1.0, 1.0], rosenbrock, Options { gradient_tolerance: 0.0 })
  expect outcome.stop == :small_gradient and outcome.point == [1.0, 1.0]
  expect outcome.iterations == 0 and outcome.evaluations == 1
  expect minimise(Point(), _ => at(7.0, [])).stop == :small_gradient
}

test "the iterations stop at their budget" {
  iterations = each(0..5)
  outcome = minimise([-1.2, 1.0], rosenbrock, budget: Budget { iterations })
  expect outcome.stop == :iterations_spent and outcome.iterations == iterations
}

test "the evaluations stop at their budget" {
  evaluations = each(1..20)
  var calls = 0
  outcome = minimise(
    [-1.2, 1.0].list(),
    x => {
      calls += 1
      rosenbrock(x)
    },
    budget: Budget { evaluations },
  )

  expect outcome.stop == :evaluations_spent
  expect outcome.evaluations == evaluations and calls == evaluations
}

test "a function with no minimum fails the line search" {
  outcome = minimise([0.0].list(), x => at(-x[0], [-1.0]))
  expect outcome.stop == :line_search_failed(:still_steep) and outcome.point == [0.0]
}

test "a gradient with the wrong sign fails the line search, which isn't tried again" {
  var minimiser = Minimiser<Point>.new([2.0], uphill)
  expect minimiser.run(uphill) == :line_search_failed(:no_wolfe_step)
  expect minimiser.current.point == [2.0]
  expect minimiser.step(_ => panic("it has given up")) == :line_search_failed(:no_wolfe_step)
}

fn uphill(x: Point) -> Evaluation<Point> { at(x[0] * x[0], [-2.0 * x[0]]) }

test "a start that isn't finite is refused" {
  bad = each(F64.nan(), F64.infinity(), -F64.infinity())
  expect minimise([1.0, bad].list(), _ => at(0.0, [0.0, 0.0])) fails NotFinite.point
  expect minimise([1.0].list(), _ => at(bad, [0.0])) fails NotFinite.value
  expect minimise([1.0].list(), _ => at(0.0, [bad])) fails NotFinite.gradient
}

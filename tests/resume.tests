import bytes
import lbfgs { Budget, Evaluation, Minimiser, Options, Sample, Stop, minimise }
import ./problems { Point, Problem }
import ./regression { Model, Regression, draw }

// A tolerance of 0 keeps each run going for as long as it can, and a short history soon fills.
const options = Options { gradient_tolerance: 0.0, history_size: 3 }

fn begin(problem: Problem) -> Minimiser<Point> {
  Minimiser<Point>.new(problem.start.list(), x => problem.evaluate(x), options) catch _ {
    panic("the start is finite")
  }
}

// Runs to the end, and returns each point that was tried.
fn finish(edit minimiser: Minimiser<Point>, problem: Problem) -> List<Point> {
  var trials = List<Point>()
  _ = minimiser.run(x => {
    trials.push(x)
    problem.evaluate(x)
  })

  trials
}

test "a run that's saved and restored at every step tries the same points as an unbroken one" {
  problem = each(Problem.all)
  var unbroken = begin(problem), saved = bytes.encode(unbroken), trials = List<Point>()
  loop {
    var restored = bytes.try_decode<Minimiser<Point>>(saved) else panic("it reads back")
    stop = restored.step(x => {
      trials.push(x)
      problem.evaluate(x)
    })

    saved = bytes.encode(restored)
    if stop is not none { break }
  }

  expect trials == finish(edit unbroken, problem)
  expect saved == bytes.encode(unbroken)
}

test "pausing by the budget of iterations changes nothing" {
  problem = each(Problem.all)
  var unbroken = begin(problem), paused = begin(problem)
  paused.set_budget(Budget { iterations: each(0, 1, 4) })
  first_part = finish(edit paused, problem)
  expect paused.step(x => problem.evaluate(x)) == :iterations_spent

  paused.set_budget(Budget {})
  expect first_part + finish(edit paused, problem) == finish(edit unbroken, problem)
  expect bytes.encode(paused) == bytes.encode(unbroken)
}

// Takes one step at a time, and returns each point that was accepted.
fn path_of(problem: Problem, step: fn(edit Minimiser<Point>) -> Bool) -> List<Sample<Point>> {
  var minimiser = begin(problem), path = [minimiser.current].list()
  while step(edit minimiser) { path.push(minimiser.current) }
  path.dedup()
  path
}

fn unbroken_path(problem: Problem) -> List<Sample<Point>> {
  path_of(problem, (edit minimiser) => minimiser.step(x => problem.evaluate(x)) is none)
}

test "running out of evaluations partway through a search doesn't change the path" {
  problem = each(Problem.all)
  spare = each(1, 2)
  path = path_of(problem, (edit minimiser) => {
    minimiser.set_budget(Budget { evaluations: minimiser.evaluations.used + spare })
    var stop = minimiser.step(x => problem.evaluate(x))
    minimiser.set_budget(Budget {})
    if stop == :evaluations_spent { stop = minimiser.step(x => problem.evaluate(x)) }
    stop is none
  })

  expect path == unbroken_path(problem)
}

data Interrupted {}

test "nor does a failure of the objective, at any call" {
  problem = Problem.rosenbrock
  failing_call = each(2..70)
  var calls = 1
  path = path_of(problem, (edit minimiser) => {
    stop = minimiser.step(x => {
      calls += 1
      if calls == failing_call { fail Interrupted {} }
      problem.evaluate(x)
    }) catch _ {
      none
    }

    expect minimiser.evaluations.used == calls
    stop is none
  })

  expect path == unbroken_path(problem)
}

// A number is how many evaluations the step makes first.
type Upset = saved | no_iterations | few_evaluations(u8) | failure(u8)

// Takes one step, which is first upset if it gets that far.
fn upset_step(edit run: Minimiser<Point>, fit: Regression, upset: Upset) -> Stop? {
  (iterations, evaluations) = (run.iterations.used, run.evaluations.used)
  var calls_left = Int.max_value()
  match upset {
    :saved =>
      run = bytes.try_decode<Minimiser<Point>>(bytes.encode(run)) else panic("it reads back")
    :no_iterations => run.set_budget(Budget { iterations })
    :few_evaluations(spare) => run.set_budget(Budget { evaluations: evaluations + spare })
    :failure(calls) => calls_left = calls
  }

  stop = run.step(w => {
    if calls_left == 0 { fail Interrupted {} }
    calls_left -= 1
    fit.evaluate(w)
  }) catch _ {
    return run.step(w => fit.evaluate(w))
  }

  run.set_budget(Budget {})
  if stop is some(:iterations_spent | :evaluations_spent) {
    run.step(w => fit.evaluate(w))
  } else {
    stop
  }
}

// With scales this far apart, a run drops its history and makes surveys on the way.
test "any mixture of upsets leaves the path as it was" (
  seed: u32,
  model: Model,
  upsets: List<Upset>,
) {
  fit = draw(seed, model, 3, 1e8)
  var unbroken = Minimiser<Point>.new(fit.zeros(), w => fit.evaluate(w), options)
  var upset = copy unbroken
  for i in 0..200 {
    stop = unbroken.step(w => fit.evaluate(w))
    expect upset_step(edit upset, fit, upsets.get(i % max(upsets.size, 1)) else :saved) == stop
    expect upset.current == unbroken.current
    if stop is not none { break }
  }
}

test "minimise ends where the steps do" {
  problem = each(Problem.all)
  outcome = minimise(problem.start.list(), x => problem.evaluate(x), options)
  path = unbroken_path(problem)
  expect outcome.point == path[path.size - 1].point and outcome.iterations == path.size - 1
}

test "a run's state stops growing once its history is full" {
  problem = Problem.singular
  var minimiser = begin(problem)
  for _ in 0..options.history_size { _ = minimiser.step(x => problem.evaluate(x)) }
  full_size = bytes.encode(minimiser).size

  // The two counters may each take a byte more.
  for _ in 0..100 {
    expect minimiser.step(x => problem.evaluate(x)) is none
    expect bytes.encode(minimiser).size <= full_size + 2
  }
}

test "a budget that's lowered below what's used stops a run, and takes nothing from it" {
  var run = Minimiser<Point>.new([-1.2, 1.0], valley), unbroken = copy run
  for _ in 0..10 { expect run.step(valley) is none }
  for (budget, spent) in [
    (Budget { iterations: 3 }, Stop.iterations_spent),
    (Budget { evaluations: 2 }, Stop.evaluations_spent),
    (Budget { iterations: 3, evaluations: 2 }, Stop.iterations_spent),
  ] {
    run.set_budget(budget)
    expect run.run(_ => panic("nothing is evaluated")) == spent
    expect run.iterations.used == 10 and run.evaluations.used == 12
  }

  run.set_budget(Budget {})
  expect run.run(valley) == unbroken.run(valley) and run.current == unbroken.current
  expect run.iterations == unbroken.iterations and run.evaluations == unbroken.evaluations
}

test "a small gradient comes before a spent budget" {
  var run = Minimiser<Point>.new([-1.2, 1.0], valley)
  expect run.run(valley) == :small_gradient
  run.set_budget(Budget { iterations: 0, evaluations: 1 })
  expect run.run(_ => panic("nothing is evaluated")) == :small_gradient
}

fn valley(p: Point) -> Evaluation<Point> { Problem.rosenbrock.evaluate(p) }

// Searches for a local minimum of a smooth function, by limited-memory BFGS.

pub module

import bytes { Bytes }
import ./core/history { History }
import ./core/line_search { DeadEnd, Finding, search }
import ./core/objective as objectives { first_sample }
import ./core/vector { difference, norm, scale_by_ratio }

pub trait Vector = vector.Vector
pub type Evaluation<V> = objectives.Evaluation<V>
pub type Sample<V> = objectives.Sample<V>
pub type NotFinite = objectives.NotFinite
pub type LineSearch = line_search.LineSearch
pub type SearchFailure = line_search.SearchFailure
pub type Meter = line_search.Meter

pub data Options {
  // A run stops once the gradient's Euclidean length is at most this.
  gradient_tolerance: F64 = 1e-6,

  // How many steps are remembered. Each takes two vectors.
  history_size: Size = 10,

  // How far the first trial moves the point, when there's no history to go by.
  first_step: F64 = 1.0,

  line_search: LineSearch = LineSearch {},
} where gradient_tolerance >= 0.0 and history_size >= 1 and 0.0 < first_step < F64.infinity()

// The limits for a whole run, from its start. Evaluating the start counts as one evaluation.
pub data Budget { iterations: Int = 10_000, evaluations: Int = 100_000 }
  where iterations >= 0 and evaluations >= 1

// Why a run ended.
pub type Stop =
  | small_gradient
  | precision_limit
  | line_search_failed(SearchFailure)
  | iterations_spent
  | evaluations_spent

Stop is Shown {
  fn text(self) -> Text {
    match self {
      :small_gradient => "the gradient is within its tolerance"
      :precision_limit => "rounding error hides any further progress"
      :line_search_failed(why) => "the line search failed: {why}"
      :iterations_spent => "the budget of iterations is spent"
      :evaluations_spent => "the budget of evaluations is spent"
    }
  }
}

pub data Outcome<V> {
  stop: Stop,
  point: V,
  value: F64,
  gradient: V,
  iterations: Int,
  evaluations: Int,
}

// Runs a whole search. To watch one or pause it, use a Minimiser.
pub fn minimise<V: Vector, E>(
  take start: V,
  objective: fn(V) -> Evaluation<V> fails E,
  options: Options = Options {},
  budget: Budget = Budget {},
) -> Outcome<V> fails E | NotFinite {
  var minimiser = Minimiser<V>.new(start, objective, options, budget)
  stop = minimiser.run(objective)
  Sample { point, value, gradient } = take minimiser.current
  (iterations, evaluations) = (minimiser.iterations.used, minimiser.evaluations.used)
  Outcome { stop, point, value, gradient, iterations, evaluations }
}

// A run that's between two iterations. It's all of the run's state, so it can be kept, copied or
// saved, and resumed later. Give each of its calls the same objective.
pub type Minimiser<V: Vector> {
  pub readonly options: Options,
  pub readonly current: Sample<V>,
  pub readonly iterations: Meter,
  pub readonly evaluations: Meter,
  history: History<V>,

  // Set once the line search has given up, so that asking again doesn't repeat the search.
  dead_end: DeadEnd?,
}

pub Minimiser<V: Vector + Bytes<For>> is Bytes

// Evaluates the objective once, at the start.
pub fn Minimiser.new<V: Vector, E>(
  take start: V,
  objective: fn(V) -> Evaluation<V> fails E,
  options: Options = Options {},
  budget: Budget = Budget {},
) -> Minimiser<V> fails E | NotFinite {
  Minimiser {
    options,
    current: first_sample(start, objective),
    iterations: Meter { used: 0, limit: budget.iterations },
    evaluations: Meter { used: 1, limit: budget.evaluations },
    history: History<V>.new(options.history_size),
    dead_end: none,
  }
}

// Replaces the limits, so that a run whose budget was spent can go on. What it has used still
// counts. A line search that the old budget cut short begins again.
pub fn Minimiser.set_budget(edit self, budget: Budget) {
  @iterations.limit = budget.iterations
  @evaluations.limit = budget.evaluations
}

// Takes steps until there's a reason to stop.
pub fn Minimiser.run<V: Vector, E>(edit self, objective: fn(V) -> Evaluation<V> fails E) -> Stop
    fails E {
  loop {
    if @step(objective) is some(stop) { return stop }
  }
}

// Takes one step and returns none, or else stays where it is and says why. If the objective fails,
// it stays where it is too, and a later call tries the same step again.
pub fn Minimiser.step<V: Vector, E>(edit self, objective: fn(V) -> Evaluation<V> fails E) -> Stop?
    fails E {
  if norm(@current.gradient) <= @options.gradient_tolerance { return :small_gradient }
  if @dead_end is some(why) { return stop_for(why) }
  if @iterations.is_spent() { return :iterations_spent }

  match @find_step(objective) {
    :found(step) => {
      @history.remember(step.displacement, difference(step.to.gradient, @current.gradient))
      @current = step.to
      @iterations.used += 1
      none
    }
    :dead_end(why) => {
      @dead_end = why
      stop_for(why)
    }
    :out_of_evaluations => :evaluations_spent
  }
}

// Searches in the quasi-Newton direction. If that fails, the history may be misleading, so this
// drops it and searches straight downhill.
fn Minimiser.find_step<V: Vector, E>(
  edit self,
  objective: fn(V) -> Evaluation<V> fails E,
) -> Finding<V> fails E {
  if not @history.is_empty() {
    direction = @history.direction(@current.gradient)
    finding = search(@options.line_search, @current, direction, edit @evaluations, objective)
    if finding is not :dead_end(_) { return finding }
    @history.clear()
  }

  var downhill = copy @current.gradient
  scale_by_ratio(edit downhill, -@options.first_step, norm(@current.gradient))
  search(@options.line_search, @current, downhill, edit @evaluations, objective)
}

fn stop_for(dead_end: DeadEnd) -> Stop {
  match dead_end {
    :precision_limit => :precision_limit
    :failed(why) => :line_search_failed(why)
  }
}

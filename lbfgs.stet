// Searches for a local minimum of a smooth function, by limited-memory BFGS.

pub module

// No options, budget or bounds that are accepted may overflow a size or put an index out of range.
must only panic explicitly

import bytes { Bytes }
import ./core/bounds as limits { are_same, check_inside, check_start, check_usable }
import ./core/history { History }
import ./core/line_search { DeadEnd, is_wolfe_step }
import ./core/meter { is_within_limit }
import ./core/objective as objectives { first_sample, is_true_sample }
import ./core/region { Everywhere, Region }
import ./core/strategy { find_step }
import ./core/vector { difference, norm }

pub trait Vector = vector.Vector
pub trait Boundable = vector.Boundable
pub type Bounds<V> = limits.Bounds<V>
pub type BoundsError = limits.BoundsError
pub type Evaluation<V> = objectives.Evaluation<V>
pub type Sample<V> = objectives.Sample<V>
pub type NotFinite = objectives.NotFinite
pub type LineSearch = line_search.LineSearch
pub type SearchFailure = line_search.SearchFailure
pub type Meter = meter.Meter

pub data Options {
  // A run stops once the gradient's Euclidean length is at most this.
  gradient_tolerance: F64 = 1e-6,

  // How many steps are remembered. Each takes two vectors.
  history_size: Size = 10,

  // How far the first trial moves the point, when there's no history to go by.
  first_step: F64 = 1.0,

  line_search: LineSearch = LineSearch {},
} where gradient_tolerance >= 0.0 and history_size >= 1 and 0.0 < first_step < F64.infinity()

// The limits for a whole run, from its start. Evaluating the start counts as one evaluation.
pub data Budget { iterations: Int = 10_000, evaluations: Int = 100_000 }
  where iterations >= 0 and evaluations >= 1

// Why a run ended.
pub type Stop =
  | small_gradient
  | precision_limit
  | line_search_failed(SearchFailure)
  | iterations_spent
  | evaluations_spent

Stop is Shown {
  fn text(self) -> Text {
    match self {
      :small_gradient => "the gradient is within its tolerance"
      :precision_limit => "no further progress was found that could be told from rounding error"
      :line_search_failed(why) => "the line search failed: {why}"
      :iterations_spent => "the budget of iterations is spent"
      :evaluations_spent => "the budget of evaluations is spent"
    }
  }
}

pub data Outcome<V> {
  stop: Stop,
  point: V,
  value: F64,
  gradient: V,
  iterations: Int,
  evaluations: Int,
}

// Runs a whole search. To watch one or pause it, use a Minimiser.
pub fn minimise<V: Vector, E>(
  take start: V,
  objective: fn(V) -> Evaluation<V> fails E,
  options: Options = Options {},
  budget: Budget = Budget {},
) -> Outcome<V> fails E | NotFinite {
  claim terminates

  // The answer is never worse than the start, and is the start itself unless it's better.
  claim if succeeds and objective(old start) returns first {
    result.value.is_finite() and (result.value < first.value or identical(result.point, old start))
  }

  claim if succeeds { are_finite(result.point, result.gradient) }

  claim if succeeds and objective(result.point) returns last {
    identical(result.value, last.value) and identical(result.gradient, last.gradient)
  }

  claim if succeeds {
    (result.stop is :small_gradient) == (norm(result.gradient) <= options.gradient_tolerance)
      and result.iterations <= budget.iterations
      and result.evaluations <= budget.evaluations
      and (result.stop is not :iterations_spent or result.iterations == budget.iterations)
      and (result.stop is not :evaluations_spent or result.evaluations == budget.evaluations)
  }

  var minimiser = Minimiser<V>.new(start, objective, options, budget)
  stop = minimiser.run(objective)
  minimiser.into_outcome(stop)
}

// The same, but the objective is only called within the bounds, and the tolerance applies to the
// free gradient. To watch a run or pause it, use a BoundedMinimiser.
pub fn minimise_within<V: Boundable, E>(
  take bounds: Bounds<V>,
  take start: V,
  objective: fn(V) -> Evaluation<V> fails E,
  options: Options = Options {},
  budget: Budget = Budget {},
) -> Outcome<V> fails E | NotFinite | BoundsError {
  claim terminates
  claim if succeeds and objective(old start) returns first {
    result.value.is_finite() and (result.value < first.value or identical(result.point, old start))
  }

  claim if succeeds { are_finite(result.point, result.gradient) }
  claim if succeeds and objective(result.point) returns last {
    identical(result.value, last.value) and identical(result.gradient, last.gradient)
  }

  claim if succeeds
      and (old bounds).free_gradient(result.point, result.gradient) returns free
      and norm(free) returns length {
    (result.stop is :small_gradient) == (length <= options.gradient_tolerance)
      and result.iterations <= budget.iterations
      and result.evaluations <= budget.evaluations
      and (result.stop is not :iterations_spent or result.iterations == budget.iterations)
      and (result.stop is not :evaluations_spent or result.evaluations == budget.evaluations)
  }

  var minimiser = BoundedMinimiser<V>.new(bounds, start, objective, options, budget)
  stop = minimiser.run(objective)
  (take minimiser.state).into_outcome(stop)
}

fn Minimiser.into_outcome(take self, stop: Stop) -> Outcome<V> {
  (iterations, evaluations) = (@iterations.used, @evaluations.used)
  Sample { point, value, gradient } = take @current
  Outcome { stop, point, value, gradient, iterations, evaluations }
}

// A run that's between two iterations. It's all of the run's state, so it can be kept, copied or
// saved, and resumed later. Give each of its calls the same objective.
pub type Minimiser<V: Vector> {
  pub readonly options: Options,
  pub readonly current: Sample<V>,
  pub readonly iterations: Meter,
  pub readonly evaluations: Meter,
  history: History<V>,

  // Set once the line search has given up, so that asking again doesn't repeat the search.
  dead_end: DeadEnd?,
}
  claim @current.value.is_finite()
  claim @history.capacity == @options.history_size

pub Minimiser<V: Vector + Bytes<For>> is Bytes

// Evaluates the objective once, at the start.
pub fn Minimiser.new<V: Vector, E>(
  take start: V,
  objective: fn(V) -> Evaluation<V> fails E,
  options: Options = Options {},
  budget: Budget = Budget {},
) -> Minimiser<V> fails E | NotFinite {
  claim if succeeds {
    identical(result.current.point, old start) and is_true_sample(result.current, objective)
  }

  claim if succeeds { are_finite(result.current.point, result.current.gradient) }

  Minimiser {
    options,
    current: first_sample(start, objective),
    iterations: Meter { used: 0, limit: budget.iterations },
    evaluations: Meter { used: 1, limit: budget.evaluations },
    history: History<V>.new(options.history_size),
    dead_end: none,
  }
}

// Replaces the limits, so that a run whose budget was spent can go on. What it has used still
// counts. A line search that the old budget cut short begins again.
pub fn Minimiser.set_budget(edit self, budget: Budget) {
  claim @iterations == Meter { used: old @iterations.used, limit: budget.iterations }
  claim @evaluations == Meter { used: old @evaluations.used, limit: budget.evaluations }
  claim identical(self, Minimiser {
    ..old self,
    iterations: @iterations,
    evaluations: @evaluations,
  })

  @iterations.limit = budget.iterations
  @evaluations.limit = budget.evaluations
}

// Takes steps until there's a reason to stop.
pub fn Minimiser.run<V: Vector, E>(edit self, objective: fn(V) -> Evaluation<V> fails E) -> Stop
    fails E {
  claim terminates
  claim @has_progressed_from(old self)
  claim if succeeds { @is_true_reason(Everywhere {}, result) }
  claim if is_true_sample(old @current, objective) { is_true_sample(@current, objective) }
  claim if are_finite(old @current.point, old @current.gradient) {
    are_finite(@current.point, @current.gradient)
  }

  // It keeps nothing of its own from one step to the next.
  claim if succeeds and (old self).after_all_steps(objective) is some(end) {
    identical(end, (self, result))
  }

  loop {
    decreases max(@iterations.limit - @iterations.used, 0)

    if @step(objective) is some(stop) { return stop }
  }
}

// Takes one step and returns none, or else stays where it is and says why. If the objective fails,
// it stays where it is too, and a later call tries the same step again.
pub fn Minimiser.step<V: Vector, E>(edit self, objective: fn(V) -> Evaluation<V> fails E) -> Stop?
    fails E {
  claim if succeeds and result is none {
    is_wolfe_step(@options.line_search, Everywhere {}, old @current, @current)
      and @current.value < old @current.value
      and is_true_sample(@current, objective)
      and are_finite(@current.point, @current.gradient)
      and @iterations.used == old @iterations.used + 1
  } else {
    identical(@current, old @current) and @iterations.used == old @iterations.used
  }

  claim if succeeds and result is none { @remembers_step_from(Everywhere {}, old self) }
  claim @has_progressed_from(old self)
  claim if succeeds and result is some(stop) { @is_true_reason(Everywhere {}, stop) }

  @step_within(Everywhere {}, objective)
}

// A run with bounds, which is used as a Minimiser is. It's a type of its own because it asks more
// of its vectors, and so that a run with no bounds is still saved as it always was.
pub type BoundedMinimiser<V: Boundable> { pub readonly bounds: Bounds<V>, state: Minimiser<V> }

pub BoundedMinimiser<V: Boundable + Bytes<For>> is Bytes {
  is_saved = true
  version = 2

  // A run that was saved with no bounds opens as one of these too.
  fn upgrade(take old: Minimiser<V>) -> BoundedMinimiser<V> {
    BoundedMinimiser { bounds: Bounds<V>.infinite(old.current.point), state: old }
  }
}

// Evaluates the objective once, at the start, unless that or the bounds are refused.
pub fn BoundedMinimiser.new<V: Boundable, E>(
  take bounds: Bounds<V>,
  take start: V,
  objective: fn(V) -> Evaluation<V> fails E,
  options: Options = Options {},
  budget: Budget = Budget {},
) -> BoundedMinimiser<V> fails E | NotFinite | BoundsError {
  claim if succeeds {
    Sample { point, gradient, .. } = result.state.current
    identical(result.bounds, old bounds)
      and identical(point, old start)
      and is_true_sample(result.state.current, objective)
      and are_finite(point, gradient)
  }

  check_start(start, bounds)
  BoundedMinimiser { bounds, state: Minimiser<V>.new(start, objective, options, budget) }
}

pub fn BoundedMinimiser.options(self) -> Options { @state.options }
pub fn BoundedMinimiser.current(self) -> read Sample<V> { @state.current }
pub fn BoundedMinimiser.iterations(self) -> Meter { @state.iterations }
pub fn BoundedMinimiser.evaluations(self) -> Meter { @state.evaluations }

pub fn BoundedMinimiser.free_gradient(self) -> V {
  @bounds.free_gradient(@state.current.point, @state.current.gradient)
}

pub fn BoundedMinimiser.set_budget(edit self, budget: Budget) { @state.set_budget(budget) }

// Replaces the bounds, with no evaluation. It refuses what `new` would with the current point as
// the start, and then changes nothing. If they differ, a run that had given up searches again.
pub fn BoundedMinimiser.set_bounds(edit self, take bounds: Bounds<V>) fails BoundsError {
  claim identical(@state, Minimiser { ..old @state, dead_end: @state.dead_end })
  claim identical(self, old self) or @state.dead_end is none

  check_usable(@state.current.point, bounds)
  check_inside(@state.current.point, bounds)
  if are_same(bounds, @bounds) { return }
  @bounds = bounds

  // Giving up within the old bounds says nothing about the new ones.
  @state.dead_end = none
}

pub fn BoundedMinimiser.run<V: Boundable, E>(
  edit self,
  objective: fn(V) -> Evaluation<V> fails E,
) -> Stop fails E {
  claim terminates
  claim identical(@bounds, old @bounds) and @state.has_progressed_from(old @state)
  claim if succeeds { @state.is_true_reason(@bounds, result) }
  claim if is_true_sample(old @state.current, objective) {
    is_true_sample(@state.current, objective)
  }

  claim if are_finite(old @state.current.point, old @state.current.gradient) {
    are_finite(@state.current.point, @state.current.gradient)
  }

  loop {
    decreases max(@state.iterations.limit - @state.iterations.used, 0)

    if @step(objective) is some(stop) { return stop }
  }
}

pub fn BoundedMinimiser.step<V: Boundable, E>(
  edit self,
  objective: fn(V) -> Evaluation<V> fails E,
) -> Stop? fails E {
  claim if succeeds and result is none {
    (before, after) = (old @state.current, @state.current)
    is_wolfe_step(@state.options.line_search, @bounds, before, after)
      and after.value < before.value
      and is_true_sample(after, objective)
      and are_finite(after.point, after.gradient)
      and @state.iterations.used == old @state.iterations.used + 1
  } else {
    identical(@state.current, old @state.current)
      and @state.iterations.used == old @state.iterations.used
  }

  claim identical(@bounds, old @bounds) and @state.has_progressed_from(old @state)
  claim if succeeds and result is some(stop) { @state.is_true_reason(@bounds, stop) }

  @state.step_within(@bounds, objective)
}

fn Minimiser.step_within<V: Vector, R: Region<V>, E>(
  edit self,
  region: R,
  objective: fn(V) -> Evaluation<V> fails E,
) -> Stop? fails E {
  claim if succeeds and result is none {
    is_wolfe_step(@options.line_search, region, old @current, @current)
      and @current.value < old @current.value
      and is_true_sample(@current, objective)
      and are_finite(@current.point, @current.gradient)
      and @iterations.used == old @iterations.used + 1
  } else {
    identical(@current, old @current) and @iterations.used == old @iterations.used
  }

  claim if succeeds and result is none { @remembers_step_from(region, old self) }
  claim @has_progressed_from(old self)
  claim if succeeds and result is some(stop) { @is_true_reason(region, stop) }

  if region.free_length(@current) <= @options.gradient_tolerance { return :small_gradient }
  if @dead_end is some(why) { return stop_for(why) }
  if @iterations.is_spent() { return :iterations_spent }

  match find_step(
    @options,
    region,
    @current,
    @iterations.used,
    edit @history,
    edit @evaluations,
    objective,
  ) {
    :found(step) => {
      @history.remember(step.displacement, region.gradient_change(@current, step.to))
      @current = step.to
      @iterations.used += 1
      none
    }
    :dead_end(why) => {
      @dead_end = why
      stop_for(why)
    }
    :out_of_evaluations => :evaluations_spent
  }
}

fn stop_for(dead_end: DeadEnd) -> Stop {
  match dead_end {
    :precision_limit => :precision_limit
    :failed(why) => :line_search_failed(why)
  }
}

// The claims above are written in terms of these, which are never compiled.

// Where calls of `step` leave a run, and why they stop. It's none if one of them doesn't return.
internal spec fn Minimiser.after_all_steps<V: Vector, E>(
  self,
  objective: fn(V) -> Evaluation<V> fails E,
) -> (Minimiser<V>, Stop)? {
  decreases max(@iterations.limit - @iterations.used, 0)

  (next, stop) = @after_step(objective) else return none
  if stop is some(why) { return (next, why) }
  next.after_all_steps(objective)
}

// A spec function can't make a call that edits, so this ordinary one does. Only claims call it.
internal fn Minimiser.after_step<V: Vector, E>(
  self,
  objective: fn(V) -> Evaluation<V> fails E,
) -> (Minimiser<V>, Stop?)? {
  var next = copy self
  stop = next.step(objective) catch _ { return none }
  (next, stop)
}

// A length is only finite if each coordinate is.
spec fn are_finite<V: Vector>(point: V, gradient: V) -> Bool {
  norm(point).is_finite() and norm(gradient).is_finite()
}

// The run is where it was, or somewhere lower, and has kept within the same limits.
spec fn Minimiser.has_progressed_from(self, earlier: Minimiser<V>) -> Bool {
  (@current.value < earlier.current.value or identical(@current, earlier.current))
    and identical(@options, earlier.options)
    and is_within_limit(@iterations, earlier.iterations)
    and is_within_limit(@evaluations, earlier.evaluations)
}

// The step that was really taken has been added to the history, which may have been dropped first.
spec fn Minimiser.remembers_step_from<V: Vector, R: Region<V>>(
  self,
  region: R,
  earlier: Minimiser<V>,
) -> Bool {
  s = difference(@current.point, earlier.current.point)
  y = region.gradient_change(earlier.current, @current)
  @history.is_after_step(earlier.history, s, y)
    or @history.is_after_step(earlier.history.cleared(), s, y)
}

// A small gradient is reported whenever there is one.
spec fn Minimiser.is_true_reason<V: Vector, R: Region<V>>(self, region: R, stop: Stop) -> Bool {
  is_small = region.free_length(@current) <= @options.gradient_tolerance
  match stop {
    :small_gradient => is_small
    :iterations_spent => not is_small and @iterations.used >= @iterations.limit
    :evaluations_spent => not is_small and @evaluations.used >= @evaluations.limit
    :precision_limit | :line_search_failed(_) => not is_small
  }
}

// Searches for a local minimum of a smooth function, by limited-memory BFGS.

pub module

// No options, budget or bounds that are accepted may overflow a size or put an index out of range.
must only panic explicitly

import bytes { Bytes }
import ./core/balance { balance }
import ./core/bounds as limits { are_same, check_inside, check_start, check_usable }
import ./core/history { History }
import ./core/line_search { DeadEnd, Finding, Step, is_wolfe_step, search }
import ./core/meter { is_within_limit }
import ./core/noise { Noise, assumed_noise, measure_noise }
import ./core/objective as objectives { first_sample, is_finite_sample, is_true_sample }
import ./core/prober { Probing }
import ./core/proposal { Proposal, is_real_fall }
import ./core/region { Everywhere, Region }
import ./core/survey { Plan, Report, max_directions, survey }
import ./core/vector { difference, norm, scale_by_ratio }

pub trait Vector = vector.Vector
pub trait Boundable = vector.Boundable
pub type Bounds<V> = limits.Bounds<V>
pub type BoundsError = limits.BoundsError
pub type Evaluation<V> = objectives.Evaluation<V>
pub type Sample<V> = objectives.Sample<V>
pub type NotFinite = objectives.NotFinite
pub type LineSearch = line_search.LineSearch
pub type SearchFailure = line_search.SearchFailure
pub type Meter = meter.Meter

pub data Options {
  // A run stops once the gradient's Euclidean length is at most this.
  gradient_tolerance: F64 = 1e-6,

  // How many steps are remembered. Each takes two vectors.
  history_size: Size = 10,

  // How far the first trial moves the point, when there's no history to go by.
  first_step: F64 = 1.0,

  line_search: LineSearch = LineSearch {},
} where gradient_tolerance >= 0.0 and history_size >= 1 and 0.0 < first_step < F64.infinity()

// The limits for a whole run, from its start. Evaluating the start counts as one evaluation.
pub data Budget { iterations: Int = 10_000, evaluations: Int = 100_000 }
  where iterations >= 0 and evaluations >= 1

// Why a run ended.
pub type Stop =
  | small_gradient
  | precision_limit
  | line_search_failed(SearchFailure)
  | iterations_spent
  | evaluations_spent

Stop is Shown {
  fn text(self) -> Text {
    match self {
      :small_gradient => "the gradient is within its tolerance"
      :precision_limit => "no further progress was found that could be told from rounding error"
      :line_search_failed(why) => "the line search failed: {why}"
      :iterations_spent => "the budget of iterations is spent"
      :evaluations_spent => "the budget of evaluations is spent"
    }
  }
}

pub data Outcome<V> {
  stop: Stop,
  point: V,
  value: F64,
  gradient: V,
  iterations: Int,
  evaluations: Int,
}

// Runs a whole search. To watch one or pause it, use a Minimiser.
pub fn minimise<V: Vector, E>(
  take start: V,
  objective: fn(V) -> Evaluation<V> fails E,
  options: Options = Options {},
  budget: Budget = Budget {},
) -> Outcome<V> fails E | NotFinite {
  claim terminates

  // The answer is never worse than the start, and is the start itself unless it's better.
  claim if succeeds and objective(old start) returns first {
    result.value.is_finite() and (result.value < first.value or identical(result.point, old start))
  }

  claim if succeeds { are_finite(result.point, result.gradient) }

  claim if succeeds and objective(result.point) returns last {
    identical(result.value, last.value) and identical(result.gradient, last.gradient)
  }

  claim if succeeds {
    (result.stop is :small_gradient) == (norm(result.gradient) <= options.gradient_tolerance)
      and result.iterations <= budget.iterations
      and result.evaluations <= budget.evaluations
      and (result.stop is not :iterations_spent or result.iterations == budget.iterations)
      and (result.stop is not :evaluations_spent or result.evaluations == budget.evaluations)
  }

  var minimiser = Minimiser<V>.new(start, objective, options, budget)
  stop = minimiser.run(objective)
  minimiser.into_outcome(stop)
}

// The same, but the objective is only called within the bounds, and the tolerance applies to the
// free gradient. To watch a run or pause it, use a BoundedMinimiser.
pub fn minimise_within<V: Boundable, E>(
  take bounds: Bounds<V>,
  take start: V,
  objective: fn(V) -> Evaluation<V> fails E,
  options: Options = Options {},
  budget: Budget = Budget {},
) -> Outcome<V> fails E | NotFinite | BoundsError {
  claim terminates
  claim if succeeds and objective(old start) returns first {
    result.value.is_finite() and (result.value < first.value or identical(result.point, old start))
  }

  claim if succeeds { are_finite(result.point, result.gradient) }
  claim if succeeds and objective(result.point) returns last {
    identical(result.value, last.value) and identical(result.gradient, last.gradient)
  }

  claim if succeeds
      and (old bounds).free_gradient(result.point, result.gradient) returns free
      and norm(free) returns length {
    (result.stop is :small_gradient) == (length <= options.gradient_tolerance)
      and result.iterations <= budget.iterations
      and result.evaluations <= budget.evaluations
      and (result.stop is not :iterations_spent or result.iterations == budget.iterations)
      and (result.stop is not :evaluations_spent or result.evaluations == budget.evaluations)
  }

  var minimiser = BoundedMinimiser<V>.new(bounds, start, objective, options, budget)
  stop = minimiser.run(objective)
  (take minimiser.state).into_outcome(stop)
}

fn Minimiser.into_outcome(take self, stop: Stop) -> Outcome<V> {
  (iterations, evaluations) = (@iterations.used, @evaluations.used)
  Sample { point, value, gradient } = take @current
  Outcome { stop, point, value, gradient, iterations, evaluations }
}

// A run that's between two iterations. It's all of the run's state, so it can be kept, copied or
// saved, and resumed later. Give each of its calls the same objective.
pub type Minimiser<V: Vector> {
  pub readonly options: Options,
  pub readonly current: Sample<V>,
  pub readonly iterations: Meter,
  pub readonly evaluations: Meter,
  history: History<V>,

  // Set once the line search has given up, so that asking again doesn't repeat the search.
  dead_end: DeadEnd?,
}
  claim @current.value.is_finite()
  claim @history.capacity == @options.history_size

pub Minimiser<V: Vector + Bytes<For>> is Bytes

// Evaluates the objective once, at the start.
pub fn Minimiser.new<V: Vector, E>(
  take start: V,
  objective: fn(V) -> Evaluation<V> fails E,
  options: Options = Options {},
  budget: Budget = Budget {},
) -> Minimiser<V> fails E | NotFinite {
  claim if succeeds {
    identical(result.current.point, old start) and is_true_sample(result.current, objective)
  }

  claim if succeeds { are_finite(result.current.point, result.current.gradient) }

  Minimiser {
    options,
    current: first_sample(start, objective),
    iterations: Meter { used: 0, limit: budget.iterations },
    evaluations: Meter { used: 1, limit: budget.evaluations },
    history: History<V>.new(options.history_size),
    dead_end: none,
  }
}

// Replaces the limits, so that a run whose budget was spent can go on. What it has used still
// counts. A line search that the old budget cut short begins again.
pub fn Minimiser.set_budget(edit self, budget: Budget) {
  claim @iterations == Meter { used: old @iterations.used, limit: budget.iterations }
  claim @evaluations == Meter { used: old @evaluations.used, limit: budget.evaluations }
  claim identical(self, Minimiser {
    ..old self,
    iterations: @iterations,
    evaluations: @evaluations,
  })

  @iterations.limit = budget.iterations
  @evaluations.limit = budget.evaluations
}

// Takes steps until there's a reason to stop.
pub fn Minimiser.run<V: Vector, E>(edit self, objective: fn(V) -> Evaluation<V> fails E) -> Stop
    fails E {
  claim terminates
  claim @has_progressed_from(old self)
  claim if succeeds { @is_true_reason(Everywhere {}, result) }
  claim if is_true_sample(old @current, objective) { is_true_sample(@current, objective) }
  claim if are_finite(old @current.point, old @current.gradient) {
    are_finite(@current.point, @current.gradient)
  }

  // It keeps nothing of its own from one step to the next.
  claim if succeeds and (old self).after_all_steps(objective) is some(end) {
    identical(end, (self, result))
  }

  loop {
    decreases max(@iterations.limit - @iterations.used, 0)

    if @step(objective) is some(stop) { return stop }
  }
}

// Takes one step and returns none, or else stays where it is and says why. If the objective fails,
// it stays where it is too, and a later call tries the same step again.
pub fn Minimiser.step<V: Vector, E>(edit self, objective: fn(V) -> Evaluation<V> fails E) -> Stop?
    fails E {
  claim if succeeds and result is none {
    is_wolfe_step(@options.line_search, Everywhere {}, old @current, @current)
      and @current.value < old @current.value
      and is_true_sample(@current, objective)
      and are_finite(@current.point, @current.gradient)
      and @iterations.used == old @iterations.used + 1
  } else {
    identical(@current, old @current) and @iterations.used == old @iterations.used
  }

  claim if succeeds and result is none { @remembers_step_from(Everywhere {}, old self) }
  claim @has_progressed_from(old self)
  claim if succeeds and result is some(stop) { @is_true_reason(Everywhere {}, stop) }

  @step_within(Everywhere {}, objective)
}

// A run with bounds, which is used as a Minimiser is. It's a type of its own because it asks more
// of its vectors, and so that a run with no bounds is still saved as it always was.
pub type BoundedMinimiser<V: Boundable> { pub readonly bounds: Bounds<V>, state: Minimiser<V> }

pub BoundedMinimiser<V: Boundable + Bytes<For>> is Bytes {
  is_saved = true
  version = 2

  // A run that was saved with no bounds opens as one of these too.
  fn upgrade(take old: Minimiser<V>) -> BoundedMinimiser<V> {
    BoundedMinimiser { bounds: Bounds<V>.infinite(old.current.point), state: old }
  }
}

// Evaluates the objective once, at the start, unless that or the bounds are refused.
pub fn BoundedMinimiser.new<V: Boundable, E>(
  take bounds: Bounds<V>,
  take start: V,
  objective: fn(V) -> Evaluation<V> fails E,
  options: Options = Options {},
  budget: Budget = Budget {},
) -> BoundedMinimiser<V> fails E | NotFinite | BoundsError {
  claim if succeeds {
    Sample { point, gradient, .. } = result.state.current
    identical(result.bounds, old bounds)
      and identical(point, old start)
      and is_true_sample(result.state.current, objective)
      and are_finite(point, gradient)
  }

  check_start(start, bounds)
  BoundedMinimiser { bounds, state: Minimiser<V>.new(start, objective, options, budget) }
}

pub fn BoundedMinimiser.options(self) -> Options { @state.options }
pub fn BoundedMinimiser.current(self) -> read Sample<V> { @state.current }
pub fn BoundedMinimiser.iterations(self) -> Meter { @state.iterations }
pub fn BoundedMinimiser.evaluations(self) -> Meter { @state.evaluations }

pub fn BoundedMinimiser.free_gradient(self) -> V {
  @bounds.free_gradient(@state.current.point, @state.current.gradient)
}

pub fn BoundedMinimiser.set_budget(edit self, budget: Budget) { @state.set_budget(budget) }

// Replaces the bounds, with no evaluation. It refuses what `new` would with the current point as
// the start, and then changes nothing. If they differ, a run that had given up searches again.
pub fn BoundedMinimiser.set_bounds(edit self, take bounds: Bounds<V>) fails BoundsError {
  claim identical(@state, Minimiser { ..old @state, dead_end: @state.dead_end })
  claim identical(self, old self) or @state.dead_end is none

  check_usable(@state.current.point, bounds)
  check_inside(@state.current.point, bounds)
  if are_same(bounds, @bounds) { return }
  @bounds = bounds

  // Giving up within the old bounds says nothing about the new ones.
  @state.dead_end = none
}

pub fn BoundedMinimiser.run<V: Boundable, E>(
  edit self,
  objective: fn(V) -> Evaluation<V> fails E,
) -> Stop fails E {
  claim terminates
  claim identical(@bounds, old @bounds) and @state.has_progressed_from(old @state)
  claim if succeeds { @state.is_true_reason(@bounds, result) }
  claim if is_true_sample(old @state.current, objective) {
    is_true_sample(@state.current, objective)
  }

  claim if are_finite(old @state.current.point, old @state.current.gradient) {
    are_finite(@state.current.point, @state.current.gradient)
  }

  loop {
    decreases max(@state.iterations.limit - @state.iterations.used, 0)

    if @step(objective) is some(stop) { return stop }
  }
}

pub fn BoundedMinimiser.step<V: Boundable, E>(
  edit self,
  objective: fn(V) -> Evaluation<V> fails E,
) -> Stop? fails E {
  claim if succeeds and result is none {
    (before, after) = (old @state.current, @state.current)
    is_wolfe_step(@state.options.line_search, @bounds, before, after)
      and after.value < before.value
      and is_true_sample(after, objective)
      and are_finite(after.point, after.gradient)
      and @state.iterations.used == old @state.iterations.used + 1
  } else {
    identical(@state.current, old @state.current)
      and @state.iterations.used == old @state.iterations.used
  }

  claim identical(@bounds, old @bounds) and @state.has_progressed_from(old @state)
  claim if succeeds and result is some(stop) { @state.is_true_reason(@bounds, stop) }

  @state.step_within(@bounds, objective)
}

fn Minimiser.step_within<V: Vector, R: Region<V>, E>(
  edit self,
  region: R,
  objective: fn(V) -> Evaluation<V> fails E,
) -> Stop? fails E {
  claim if succeeds and result is none {
    is_wolfe_step(@options.line_search, region, old @current, @current)
      and @current.value < old @current.value
      and is_true_sample(@current, objective)
      and are_finite(@current.point, @current.gradient)
      and @iterations.used == old @iterations.used + 1
  } else {
    identical(@current, old @current) and @iterations.used == old @iterations.used
  }

  claim if succeeds and result is none { @remembers_step_from(region, old self) }
  claim @has_progressed_from(old self)
  claim if succeeds and result is some(stop) { @is_true_reason(region, stop) }

  if region.free_length(@current) <= @options.gradient_tolerance { return :small_gradient }
  if @dead_end is some(why) { return stop_for(why) }
  if @iterations.is_spent() { return :iterations_spent }

  match find_step(
    @options,
    region,
    @current,
    @iterations.used,
    edit @history,
    edit @evaluations,
    objective,
  ) {
    :found(step) => {
      @history.remember(step.displacement, region.gradient_change(@current, step.to))
      @current = step.to
      @iterations.used += 1
      none
    }
    :dead_end(why) => {
      @dead_end = why
      stop_for(why)
    }
    :out_of_evaluations => :evaluations_spent
  }
}

// With more scales than its history can hold, a run crawls, and may never reach a dead end. So it
// also makes a survey after every this many iterations.
const survey_interval = 1000

// Unless the objective is a parabola, one survey's step doesn't finish the job, so more follow. But
// in a long, bent valley the history goes further for the cost, so there are only this many.
const surveys_in_a_row = 30

// Such a step drops the history, which is how the next iteration knows of it.
fn is_survey_due<V: Vector>(iterations: Int, history: History<V>) -> Bool {
  since = iterations % survey_interval
  iterations >= survey_interval
    and (since == 0 or (since < surveys_in_a_row and history.is_fresh()))
}

// Searches in the quasi-Newton direction. If that fails, the history may be misleading, so this
// drops it and searches straight downhill. If that fails too, a survey has the last word. It isn't
// given the limit on iterations, so pausing by that can't change what it finds.
fn find_step<V: Vector, R: Region<V>, E>(
  options: Options,
  region: R,
  current: Sample<V>,
  iterations: Int,
  edit history: History<V>,
  edit evaluations: Meter,
  objective: fn(V) -> Evaluation<V> fails E,
) -> Finding<V> fails E {
  claim if succeeds and result is :found(step) {
    is_sound_step(options.line_search, region, current, step, objective)
  }

  claim if succeeds and result is :out_of_evaluations { evaluations.used >= evaluations.limit }
  claim is_within_limit(evaluations, old evaluations)
  claim identical(history, old history) or identical(history, (old history).cleared())

  rules = options.line_search
  assumed = assumed_noise(rules.precision, current.value)
  if is_survey_due(iterations, history) {
    measured =
      measure_noise(region, current, edit evaluations, objective) else return :out_of_evaluations

    (plan, noise) = (periodic_plan(options), Noise { assumed, measured })
    finding = find_step_by_survey(rules, plan, region, current, noise, edit evaluations, objective)
    if finding is some(:found(_)) { history.clear() }
    if finding is some(news) and news is not :dead_end(_) { return news }
  }

  if not history.is_empty() {
    direction = region.free_direction(current, gradient => history.direction(gradient))
    finding = search(rules, region, current, direction, assumed, edit evaluations, objective)
    if finding is not :dead_end(_) { return finding }
    history.clear()
  }

  var downhill = region.free_direction(current, gradient => copy gradient)
  scale_by_ratio(edit downhill, -options.first_step, region.free_length(current))
  var finding = search(rules, region, current, downhill, assumed, edit evaluations, objective)
  if finding is not :dead_end(_) { return finding }

  // A value that's noisier than `precision` says can make a right gradient look wrong.
  measured =
    measure_noise(region, current, edit evaluations, objective) else return :out_of_evaluations
  if measured > assumed and finding is :dead_end(:failed(:no_wolfe_step)) {
    finding = search(rules, region, current, downhill, measured, edit evaluations, objective)
    if finding is not :dead_end(_) { return finding }
  }

  (plan, noise) = (last_plan(options), Noise { assumed, measured })
  find_step_by_survey(rules, plan, region, current, noise, edit evaluations, objective) else finding
}

fn periodic_plan(options: Options) -> Plan {
  Plan {
    first_step: options.first_step,
    max_trials: options.line_search.max_trials,

    // It keeps one pair at most for each direction, so more room would go unused.
    capacity: min(options.history_size, max_directions),
    negligible_gradient: 1e-3 * options.gradient_tolerance,

    // Half a survey is no better than the history, whose progress such a step would upset.
    must_finish: true,
  }
}

// The survey before a run gives up.
fn last_plan(options: Options) -> Plan {
  periodic = periodic_plan(options)
  Plan {
    ..periodic,

    // A survey that can't keep all the sharply curved directions goes round among them. This one
    // comes once the history is dropped, so it has that room too.
    capacity: 2 * periodic.capacity,

    // A slope far within the tolerance can hide a long fall, so this leaves none out.
    negligible_gradient: 0.0,
    must_finish: false,
  }
}

// Searches where a wide survey points. If that's blocked, it makes a close one too, and if that is,
// it balances the variables. It takes the lowest step, since a slight one would only lead to
// another. Returns none if they show nothing new.
fn find_step_by_survey<V: Vector, R: Region<V>, E>(
  rules: LineSearch,
  plan: Plan,
  region: R,
  current: Sample<V>,
  noise: Noise,
  edit evaluations: Meter,
  objective: fn(V) -> Evaluation<V> fails E,
) -> Finding<V>? fails E {
  proved require plan.first_step > 0.0
  claim if succeeds and result is some(:found(step)) {
    is_sound_step(rules, region, current, step, objective)
  }

  claim if succeeds and result is some(:out_of_evaluations) {
    evaluations.used >= evaluations.limit
  }

  claim is_within_limit(evaluations, old evaluations)

  var best: Finding<V>? = none
  for probing in Probing.all {
    invariant if best is some(:found(step)) {
      is_sound_step(rules, region, current, step, objective)
    }

    invariant best is not some(:out_of_evaluations)
      and is_within_limit(evaluations, old evaluations)

    Report { proposal, is_blocked } =
      survey(Plan { ..plan, probing }, region, current, noise, edit evaluations, objective)
    finding = follow(rules, region, current, proposal, noise, edit evaluations, objective)
    best = better(best, finding)
    if not is_blocked or best is some(:out_of_evaluations) { return best }
  }

  if not region.has_edge() { return best }
  balanced =
    balance(rules, region, current, plan.first_step, noise.level(), edit evaluations, objective)
  better(best, follow(rules, region, current, balanced, noise, edit evaluations, objective))
}

// Searches where a proposal points. Returns none if that shows nothing new.
fn follow<V: Vector, R: Region<V>, E>(
  rules: LineSearch,
  region: R,
  current: Sample<V>,
  take proposal: Proposal<V>,
  noise: Noise,
  edit evaluations: Meter,
  objective: fn(V) -> Evaluation<V> fails E,
) -> Finding<V>? fails E {
  claim if succeeds and result is some(:found(step)) {
    is_sound_step(rules, region, current, step, objective)
  }

  claim if succeeds and result is some(:out_of_evaluations) {
    old proposal is :out_of_evaluations or evaluations.used >= evaluations.limit
  }

  claim is_within_limit(evaluations, old evaluations)

  (direction, is_faint) = match take proposal {
    :promising(proposed) => (proposed, false)
    :faint(proposed) => (proposed, true)
    :nothing => return none
    :out_of_evaluations => return :out_of_evaluations
  }

  // The proposal may have come from rounding, so it's no grounds for blaming the gradient.
  finding = search(rules, region, current, direction, noise.assumed, edit evaluations, objective)
  if is_faint and finding is :found(step) and not is_real_fall(current, step) { return none }
  if finding is :dead_end(:precision_limit | :failed(:no_wolfe_step)) { none } else { finding }
}

// A search that's cut short spoils the comparison, since the path mustn't depend on the budget.
fn better<V: Vector>(take earlier: Finding<V>?, take later: Finding<V>?) -> Finding<V>? {
  claim identical(result, old earlier) or identical(result, old later)

  is_later_better = match later {
    some(:out_of_evaluations) => true
    some(:found(step)) => earlier is not some(:found(rival)) or step.to.value < rival.to.value
    else => earlier is none
  }

  if is_later_better { later } else { earlier }
}

fn stop_for(dead_end: DeadEnd) -> Stop {
  match dead_end {
    :precision_limit => :precision_limit
    :failed(why) => :line_search_failed(why)
  }
}

// The claims above are written in terms of these, which are never compiled.

// Where calls of `step` leave a run, and why they stop. It's none if one of them doesn't return.
internal spec fn Minimiser.after_all_steps<V: Vector, E>(
  self,
  objective: fn(V) -> Evaluation<V> fails E,
) -> (Minimiser<V>, Stop)? {
  decreases max(@iterations.limit - @iterations.used, 0)

  (next, stop) = @after_step(objective) else return none
  if stop is some(why) { return (next, why) }
  next.after_all_steps(objective)
}

// A spec function can't make a call that edits, so this ordinary one does. Only claims call it.
internal fn Minimiser.after_step<V: Vector, E>(
  self,
  objective: fn(V) -> Evaluation<V> fails E,
) -> (Minimiser<V>, Stop?)? {
  var next = copy self
  stop = next.step(objective) catch _ { return none }
  (next, stop)
}

// What a line search guarantees of the step that it finds.
spec fn is_sound_step<V: Vector, R: Region<V>, E>(
  rules: LineSearch,
  region: R,
  from: Sample<V>,
  step: Step<V>,
  objective: fn(V) -> Evaluation<V> fails E,
) -> Bool {
  is_wolfe_step(rules, region, from, step.to)
    and step.to.value < from.value
    and is_finite_sample(step.to)
    and is_true_sample(step.to, objective)
    and identical(step.displacement, difference(step.to.point, from.point))
}

// A length is only finite if each coordinate is.
spec fn are_finite<V: Vector>(point: V, gradient: V) -> Bool {
  norm(point).is_finite() and norm(gradient).is_finite()
}

// The run is where it was, or somewhere lower, and has kept within the same limits.
spec fn Minimiser.has_progressed_from(self, earlier: Minimiser<V>) -> Bool {
  (@current.value < earlier.current.value or identical(@current, earlier.current))
    and identical(@options, earlier.options)
    and is_within_limit(@iterations, earlier.iterations)
    and is_within_limit(@evaluations, earlier.evaluations)
}

// The step that was really taken has been added to the history, which may have been dropped first.
spec fn Minimiser.remembers_step_from<V: Vector, R: Region<V>>(
  self,
  region: R,
  earlier: Minimiser<V>,
) -> Bool {
  s = difference(@current.point, earlier.current.point)
  y = region.gradient_change(earlier.current, @current)
  @history.is_after_step(earlier.history, s, y)
    or @history.is_after_step(earlier.history.cleared(), s, y)
}

// A small gradient is reported whenever there is one.
spec fn Minimiser.is_true_reason<V: Vector, R: Region<V>>(self, region: R, stop: Stop) -> Bool {
  is_small = region.free_length(@current) <= @options.gradient_tolerance
  match stop {
    :small_gradient => is_small
    :iterations_spent => not is_small and @iterations.used >= @iterations.limit
    :evaluations_spent => not is_small and @evaluations.used >= @evaluations.limit
    :precision_limit | :line_search_failed(_) => not is_small
  }
}

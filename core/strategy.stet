// Chooses which searches an iteration makes, and what it falls back on when one finds no step.

import ../lbfgs { Options }
import ./balance { balance }
import ./history { History }
import ./line_search { Finding, LineSearch, is_sound_step, search }
import ./meter { Meter, is_within_limit }
import ./noise { Noise, assumed_noise, measure_noise }
import ./objective { Evaluation, Sample }
import ./prober { Probing }
import ./proposal { Proposal, is_real_fall }
import ./region { Region }
import ./survey { Plan, Report, max_directions, survey }
import ./vector { Vector, scale_by_ratio }

// Searches in the quasi-Newton direction. If that fails, the history may be misleading, so this
// drops it and searches straight downhill. If that fails too, a survey has the last word. It isn't
// given the limit on iterations, so pausing by that can't change what it finds.
pub fn find_step<V: Vector, R: Region<V>, E>(
  options: Options,
  region: R,
  current: Sample<V>,
  iterations: Int,
  edit history: History<V>,
  edit evaluations: Meter,
  objective: fn(V) -> Evaluation<V> fails E,
) -> Finding<V> fails E {
  claim if succeeds and result is :found(step) {
    is_sound_step(options.line_search, region, current, step, objective)
  }

  claim if succeeds and result is :out_of_evaluations { evaluations.used >= evaluations.limit }
  claim is_within_limit(evaluations, old evaluations)
  claim identical(history, old history) or identical(history, (old history).cleared())

  rules = options.line_search
  assumed = assumed_noise(rules.precision, current.value)
  if is_survey_due(iterations, history) {
    measured =
      measure_noise(region, current, edit evaluations, objective) else return :out_of_evaluations
    (plan, noise) = (periodic_plan(options), Noise { assumed, measured })
    finding = find_hidden_step(rules, plan, region, current, noise, edit evaluations, objective)
    if finding is some(:found(_)) { history.clear() }
    if finding is some(news) and news is not :dead_end(_) { return news }
  }

  if not history.is_empty() {
    direction = region.free_direction(current, gradient => history.direction(gradient))
    finding = search(rules, region, current, direction, assumed, edit evaluations, objective)
    if finding is not :dead_end(_) { return finding }
    history.clear()
  }

  var downhill = region.free_direction(current, gradient => copy gradient)
  scale_by_ratio(edit downhill, -options.first_step, region.free_length(current))
  var finding = search(rules, region, current, downhill, assumed, edit evaluations, objective)
  if finding is not :dead_end(_) { return finding }

  // A value that's noisier than `precision` says can make a right gradient look wrong.
  measured =
    measure_noise(region, current, edit evaluations, objective) else return :out_of_evaluations
  if measured > assumed and finding is :dead_end(:failed(:no_wolfe_step)) {
    finding = search(rules, region, current, downhill, measured, edit evaluations, objective)
    if finding is not :dead_end(_) { return finding }
  }

  (plan, noise) = (last_plan(options), Noise { assumed, measured })
  find_hidden_step(rules, plan, region, current, noise, edit evaluations, objective) else finding
}

// With more scales than its history can hold, a run crawls, and may never reach a dead end. So it
// also makes a survey after every this many iterations.
pub const survey_interval = 1000

// Unless the objective is a parabola, one survey's step doesn't finish the job, so more follow. But
// in a long, bent valley the history goes further for the cost, so there are only this many.
pub const surveys_in_a_row = 30

// A survey's step drops the history, so a fresh history stands for "the last step was a survey's".
// The run can't record that in a field, since a Minimiser is saved just as the first version saved
// it, and has to go the same way once it's restored. So any other step that drops the history
// counts too.
fn is_survey_due<V: Vector>(iterations: Int, history: History<V>) -> Bool {
  since = iterations % survey_interval
  iterations >= survey_interval
    and (since == 0 or (since < surveys_in_a_row and history.is_fresh()))
}

// A survey keeps one pair at most for each direction, so more room would go unused.
fn room_for_pairs(options: Options) -> Size { min(options.history_size, max_directions) }

fn periodic_plan(options: Options) -> Plan {
  Plan {
    first_step: options.first_step,
    max_trials: options.line_search.max_trials,
    capacity: room_for_pairs(options),
    negligible_gradient: 1e-3 * options.gradient_tolerance,

    // Half a survey is no better than the history, whose progress such a step would upset.
    must_finish: true,
  }
}

// The survey before a run gives up.
fn last_plan(options: Options) -> Plan {
  Plan {
    ..periodic_plan(options),

    // A survey that can't keep all the sharply curved directions goes round among them. This one
    // comes once the history is dropped, so it has that room too.
    capacity: 2 * room_for_pairs(options),

    // A slope far within the tolerance can hide a long fall, so this leaves none out.
    negligible_gradient: 0.0,
    must_finish: false,
  }
}

// Looks for a step that the usual directions miss, by following up to three proposals. It makes a
// wide survey. If that's blocked, it makes a close one too, and if that is, it balances the
// variables. Returns none if they show nothing new.
fn find_hidden_step<V: Vector, R: Region<V>, E>(
  rules: LineSearch,
  plan: Plan,
  region: R,
  current: Sample<V>,
  noise: Noise,
  edit evaluations: Meter,
  objective: fn(V) -> Evaluation<V> fails E,
) -> Finding<V>? fails E {
  proved require plan.first_step > 0.0
  claim if succeeds and result is some(:found(step)) {
    is_sound_step(rules, region, current, step, objective)
  }

  claim if succeeds and result is some(:out_of_evaluations) {
    evaluations.used >= evaluations.limit
  }

  claim is_within_limit(evaluations, old evaluations)

  var lowest: Finding<V>? = none
  for probing in Probing.all {
    invariant if lowest is some(:found(step)) {
      is_sound_step(rules, region, current, step, objective)
    }

    invariant lowest is not some(:out_of_evaluations)
      and is_within_limit(evaluations, old evaluations)

    Report { proposal, is_blocked } =
      survey(Plan { ..plan, probing }, region, current, noise, edit evaluations, objective)
    finding = follow(rules, region, current, proposal, noise, edit evaluations, objective)
    lowest = lower_in_value(lowest, finding)
    if not is_blocked or lowest is some(:out_of_evaluations) { return lowest }
  }

  if not region.has_edge() { return lowest }
  balanced =
    balance(rules, region, current, plan.first_step, noise.level(), edit evaluations, objective)
  lower_in_value(
    lowest,
    follow(rules, region, current, balanced, noise, edit evaluations, objective),
  )
}

// Searches where a proposal points. Returns none if that shows nothing new.
fn follow<V: Vector, R: Region<V>, E>(
  rules: LineSearch,
  region: R,
  current: Sample<V>,
  take proposal: Proposal<V>,
  noise: Noise,
  edit evaluations: Meter,
  objective: fn(V) -> Evaluation<V> fails E,
) -> Finding<V>? fails E {
  claim if succeeds and result is some(:found(step)) {
    is_sound_step(rules, region, current, step, objective)
  }

  claim if succeeds and result is some(:out_of_evaluations) {
    old proposal is :out_of_evaluations or evaluations.used >= evaluations.limit
  }

  claim is_within_limit(evaluations, old evaluations)

  (direction, is_faint) = match take proposal {
    :promising(proposed) => (proposed, false)
    :faint(proposed) => (proposed, true)
    :nothing => return none
    :out_of_evaluations => return :out_of_evaluations
  }

  // The proposal may have come from rounding, so it's no grounds for blaming the gradient.
  finding = search(rules, region, current, direction, noise.assumed, edit evaluations, objective)
  if is_faint and finding is :found(step) and not is_real_fall(current, step) { return none }
  if finding is :dead_end(:precision_limit | :failed(:no_wolfe_step)) { none } else { finding }
}

// Keeps the step that ends at the lower value, since a slight one would only lead to another. A
// step beats a dead end, and a search that's cut short beats both, since the path mustn't depend on
// the budget.
fn lower_in_value<V: Vector>(take earlier: Finding<V>?, take later: Finding<V>?) -> Finding<V>? {
  claim identical(result, old earlier) or identical(result, old later)

  is_later_kept = match later {
    some(:out_of_evaluations) => true
    some(:found(step)) => earlier is not some(:found(rival)) or step.to.value < rival.to.value
    else => earlier is none
  }

  if is_later_kept { later } else { earlier }
}

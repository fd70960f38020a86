// Regressions with bounds, and a way to their least value that shares nothing with the package.

import lbfgs { BoundedMinimiser, Bounds, Budget, Outcome, Sample, Stop, minimise_within }
import random
import ./regression { Regression }

type Point = List<F64>

const inf = F64.infinity()

pub data BoundedFit { regression: Regression, bounds: Bounds<Point>, start: Point }

pub fn BoundedFit.solve(self) -> Outcome<Point> {
  minimise_within(@bounds, @start, w => @regression.evaluate(w))
}

// A stage of a run, as a fit that starts where the stage did, and how it ended.
pub data Stage { fit: BoundedFit, outcome: Outcome<Point> }

// Makes one run in four stages, and returns those that went on to their end. The first three hold
// some coefficients where they are, on one side or both, and may be cut short. The last has the
// fit's own bounds.
pub fn BoundedFit.solve_in_stages(self, seed: Int) -> List<Stage> {
  var rng = random.new(seed + 3), stages = List<Stage>()
  var run = BoundedMinimiser<Point>.new(@bounds, @start, w => @regression.evaluate(w))
  for is_last in [false, false, false, true] {
    var fit = BoundedFit { ..self, start: run.current().point }
    for j, w in fit.start {
      if is_last { break }
      if rng.below(3) == 0 { fit.bounds.lower[j] = w }
      if rng.below(3) == 0 { fit.bounds.upper[j] = w }
    }

    run.set_bounds(fit.bounds)
    is_cut_short = not is_last and rng.below(3) == 0
    (usual, used) = (Budget {}, run.iterations().used)
    run.set_budget(Budget {
      iterations: used + if is_cut_short { rng.below(20) } else { usual.iterations },
      evaluations: run.evaluations().used + usual.evaluations,
    })

    stop = run.run(w => @regression.evaluate(w))
    if not is_cut_short { stages.push(Stage { fit, outcome: outcome_of(run, stop) }) }
  }

  stages
}

fn outcome_of(run: BoundedMinimiser<Point>, stop: Stop) -> Outcome<Point> {
  Sample { point, value, gradient } = run.current()
  (iterations, evaluations) = (run.iterations().used, run.evaluations().used)
  Outcome { stop, point, value, gradient, iterations, evaluations }
}

// How a coefficient's bounds lie, beside zero and its best value.
type Kind = unbounded | positive | negative | halfway | box | near_best | fixed | narrow

// Bounds one coefficient after another, so each is placed by its best value under the earlier ones.
pub fn draw_bounds(seed: Int, take regression: Regression) -> BoundedFit {
  var rng = random.new(seed + 2)
  zeros = regression.zeros()
  bounds = Bounds { lower: zeros.map(_ => -inf), upper: zeros.map(_ => inf) }
  var fit = BoundedFit { regression, bounds, start: zeros }
  var order = List.filled_by(zeros.size, j => j)
  rng.shuffle(edit order)

  // Some fits have only signs, and others have every kind.
  kinds = Kind.all.first_items([3, 5, 8, 8][rng.below(4)])
  for j in order {
    fit.start = fit.best()
    (a, b) = draw_ends(edit rng, kinds[rng.below(kinds.size)], fit.start[j])
    (fit.bounds.lower[j], fit.bounds.upper[j]) = (min(a, b), max(a, b))
    fit.start = fit.nearest(zeros)
  }

  // Half of them start a hair away from their bounds.
  hair = if rng.below(2) == 0 { 0.0 } else { 1e-30.pow(rng.float()) }
  fit.start =
    fit.nearest(fit.regression.rows[0].columns.map(x => 0.01 * hair * (rng.float() - 0.5) / x))
  fit
}

fn draw_ends(edit rng: random.Rng, kind: Kind, best: F64) -> (F64, F64) {
  (place, tiny) = (best * 1.5 * rng.float(), best * 1e-17.pow(rng.float()))
  match kind {
    :unbounded => (-inf, inf)
    :positive => (0.0, inf)
    :negative => (-inf, 0.0)
    :halfway => (place, inf.copysign(-best))
    :box => (place, best * (2.0 * rng.float() - 1.0))
    :near_best => (best + tiny * (rng.float() - 0.5), inf.copysign(rng.float() - 0.5))
    :fixed => (place, place)
    :narrow => if rng.below(2) == 0 { (0.0, tiny) } else { (place, place + tiny) }
  }
}

fn BoundedFit.nearest(self, weights: [F64]) -> Point {
  List.filled_by(weights.size, j => weights[j].clamp(@bounds.lower[j], @bounds.upper[j]))
}

pub fn BoundedFit.least_value(self) -> F64 { @regression.evaluate(@best()).value }

// Newton's method, with the coefficients that are on a bound held there. When that gains no more,
// it tries letting go of each in turn.
fn BoundedFit.best(self) -> Point {
  var weights = @descend(@start, none)
  loop {
    before = @regression.evaluate(weights).value
    for j in 0..weights.size { weights = @descend(weights, j) }
    if not (@regression.evaluate(weights).value < before) { return weights }
  }
}

fn BoundedFit.descend(self, take start: Point, released: Int?) -> Point {
  var weights = start, held = List<Int>()
  for j, w in weights {
    if j != released and (w == @bounds.lower[j] or w == @bounds.upper[j]) { held.push(j) }
  }

  loop {
    // Bounds can put a logistic fit where its curvature rounds to zero.
    step = @regression.newton_step(weights, held, least_bend: 1e-9)
    value = @regression.evaluate(weights).value
    ahead = List.filled_by(step.size, j => if step[j] < 0.0 {
      @bounds.lower[j]
    } else {
      @bounds.upper[j]
    })

    room = List.filled_by(step.size, j => if step[j] == 0.0 {
      inf
    } else {
      (ahead[j] - weights[j]) / step[j]
    })

    first = room.find_min_by(fraction => fraction) else panic("there's a column")
    var fraction = min(1.0, room[first])
    loop {
      var trial = @nearest(List.filled_by(step.size, j => weights[j] + fraction * step[j]))
      lands = fraction == room[first]
      if lands { trial[first] = ahead[first] }

      // A bound may be too near for the value to show a fall.
      rise = @regression.evaluate(trial).value - value
      if rise < 0.0 or (lands and rise <= 1e-13 * value.abs()) {
        if lands { held.push(first) }
        weights = trial
        break
      }

      fraction /= 2.0
      if not (fraction > 1e-18) { return weights }
    }
  }
}

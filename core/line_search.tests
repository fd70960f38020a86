import math { pi }
import ./bounds { Bounds }
import ./noise { assumed_noise }
import ./objective { sample_at }
import ./region { Everywhere }

fn at(value: F64, gradient: F64) -> Evaluation<F64> { Evaluation { value, gradient } }

// Searches with the noise that the rules assume.
fn search_in<V: Vector, R: Region<V>>(
  region: R,
  start: V,
  direction: V,
  edit meter: Meter,
  objective: fn(V) -> Evaluation<V>,
  rules: LineSearch = LineSearch {},
) -> Finding<V> {
  from = sample_at(start, objective)
  noise = assumed_noise(rules.precision, from.value)
  search(rules, region, from, direction, noise, edit meter, objective)
}

fn search_from(
  x: F64,
  direction: F64,
  objective: fn(F64) -> Evaluation<F64>,
  rules: LineSearch = LineSearch {},
) -> Finding<F64> {
  var meter = Meter { used: 0, limit: 1000 }
  search_in(Everywhere {}, x, direction, edit meter, objective, rules)
}

fn parabola(x: F64) -> Evaluation<F64> { at((x - 3.0) * (x - 3.0), 2.0 * (x - 3.0)) }

// The six test functions of Moré and Thuente (1994).
fn published(number: Int, x: F64) -> Evaluation<F64> {
  match number {
    1 => at(-x / (x * x + 2.0), (x * x - 2.0) / (x * x + 2.0).powi(2))
    2 => {
      t = x + 0.004
      at(t.powi(5) - 2.0 * t.powi(4), 5.0 * t.powi(4) - 8.0 * t.powi(3))
    }
    3 => rippled_valley(x)
    4 => nearly_flat(x, 0.001, 0.001)
    5 => nearly_flat(x, 0.01, 0.001)
    else => nearly_flat(x, 0.001, 0.01)
  }
}

fn rippled_valley(x: F64) -> Evaluation<F64> {
  t = x - 1.0
  valley = if t.abs() > 0.01 { at(t.abs(), t.sign()) } else { at(50.0 * t * t + 0.005, 100.0 * t) }
  rate = 39.0 * pi / 2.0
  at(valley.value + 0.99 / rate * (rate * x).sin(), valley.gradient + 0.99 * (rate * x).cos())
}

fn nearly_flat(x: F64, a: F64, b: F64) -> Evaluation<F64> {
  (left, right) = (x.hypot(a), (1.0 - x).hypot(b))
  (weight_a, weight_b) = (a.hypot(1.0) - a, b.hypot(1.0) - b)
  at(weight_a * right + weight_b * left, weight_a * (x - 1.0) / right + weight_b * x / left)
}

test "it finds a Wolfe step on each published function, from near or far" {
  number = each(1..=6)
  curvature = each(0.9, 0.1, 0.001)
  direction = each(1e-3, 1e-1, 1e1, 1e3)
  finding = search_from(0.0, direction, x => published(number, x), LineSearch { curvature })
  :found(step) = finding else panic("function {number} has a Wolfe step")

  (before, after) = (published(number, 0.0), published(number, step.to.point))
  expect step.displacement == step.to.point
  expect at(step.to.value, step.to.gradient) == after
  expect after.value <= before.value + 1e-4 * before.gradient * step.displacement
  expect after.gradient.abs() <= curvature * before.gradient.abs()
}

test "a good first trial costs one evaluation" {
  var meter = Meter { used: 0, limit: 1 }
  finding = search_in(Everywhere {}, 0.0, 2.0, edit meter, parabola)
  expect finding is :found(step) and step.to.point == 2.0 and meter.used == 1
}

test "it stops when the evaluations run out" {
  var meter = Meter { used: 5, limit: 7 }
  finding = search_in(Everywhere {}, 0.0, 1e-6, edit meter, parabola)
  expect finding is :out_of_evaluations and meter.used == 7
}

test "it backs out of a region where the objective isn't finite" {
  bad = each(F64.nan(), F64.infinity(), -F64.infinity())
  outside = each(at(bad, 0.0), at(-1.0, bad))
  finding = search_from(0.0, 1000.0, x => if x < 4.0 { parabola(x) } else { outside })
  expect finding is :found(step) and step.to.point < 4.0
}

test "it goes on from a step that's too short to move the point" {
  expect search_from(1e20, -1.0, x => at(x * x, 2.0 * x)) is :found(_)
}

test "it passes over a level place that's no lower" {
  // The first trial lands on the next peak but one, where the slope is zero.
  finding = search_from(0.5, 4.0 * pi - 0.5, x => at(x.cos(), -x.sin()))
  expect finding is :found(step) and step.to.value < 0.5.cos()
}

test "a failure says what went wrong" {
  expect search_from(0.0, 1.0, x => at(-x, -1.0)) is :dead_end(:failed(:still_steep))
  expect search_from(0.0, 1.0, x => at(-x.exp(), -x.exp())) is :dead_end(:failed(:not_finite))
  expect search_from(0.0, 1.0, x => at(x, -1.0)) is :dead_end(:failed(:no_wolfe_step))
  expect search_from(0.0, -1.0, parabola) is :dead_end(:failed(:no_wolfe_step))
}

// Searches from `start` along its first coordinate.
fn point_found(
  start: [F64; 3],
  distance: F64,
  objective: fn([F64; 3]) -> Evaluation<[F64; 3]>,
) -> [F64; 3]? {
  var meter = Meter { used: 0, limit: 1000 }
  finding = search_in(Everywhere {}, start, [distance, 0.0, 0.0], edit meter, objective)
  if finding is :found(step) { step.to.point } else { none }
}

// In these two, the first trial is at the line's minimum, and half of it is a Wolfe step too.
test "a step is never taken to where the gradient, or just its length, isn't finite" {
  wall = each(F64.nan(), F64.infinity(), 1.5e308)
  found = point_found([0.0, 0.0, 0.0], 3.0, p => {
    Evaluation { value, gradient } = parabola(p[0])
    other = if p[0] < 2.5 { 0.0 } else { wall }
    Evaluation { value, gradient: [gradient, other, other] }
  })

  expect found == [1.5, 0.0, 0.0]
}

test "or to where the point's length isn't" {
  found = point_found([0.0, 1.5e308, 0.0], 1.5e308, p => {
    x = p[0] / 1.5e308 - 1.0
    Evaluation { value: 1e300 * x * x, gradient: [2e300 * x / 1.5e308, 0.0, 0.0] }
  })

  expect found == [0.75e308, 1.5e308, 0.0]
}

type Pair = [F64; 2]

// Searches where both variables are at least `floor`. Returns what it found, and how many trials
// that took.
fn search_above(
  floor: F64,
  start: Pair,
  direction: Pair,
  objective: fn(Pair) -> Evaluation<Pair>,
) -> (Finding<Pair>, Int) {
  var meter = Meter { used: 0, limit: 1000 }
  bounds = Bounds { lower: [floor; 2], upper: [F64.infinity(); 2] }
  finding = search_in(bounds, start, direction, edit meter, p => {
    expect p[0] >= floor and p[1] >= floor
    objective(p)
  })

  (finding, meter.used)
}

fn ramp(p: Pair) -> Evaluation<Pair> {
  Evaluation { value: 1.0 + p[0] + p[1], gradient: [1.0, 1.0] }
}

test "a slope that never flattens is followed exactly onto the bound, however far that is" {
  start = [each(0.7, 1e100), 0.1]
  length = each(1e-9, 0.3, 1e9)
  (finding, _) = search_above(0.1, start, [-length, -length], ramp)
  expect finding is :found(step) and step.to.point == [0.1, 0.1]
}

test "a bound that's too near to lower the value is the precision limit" {
  (finding, _) = search_above(0.0, [each(1e-30, 5e-324), 0.0], [-10.0, -1.0], ramp)
  expect finding is :dead_end(:precision_limit)
}

test "unless another variable has further to go" {
  (finding, _) = search_above(0.0, [1e-30, 5.0], [-1.0, -1e-20], ramp)
  expect finding is :found(step) and step.to.point == [0.0, 0.0]
}

test "it backs away from a bound where the objective isn't finite, and only tries it once" {
  (finding, trials) = search_above(0.0, [2.0, 0.0], [-1e6, 0.0], p => Evaluation {
    value: p[0] - p[0].ln(),
    gradient: [1.0 - 1.0 / p[0], 0.0],
  })

  expect finding is :found(step) and step.to.point[0].is_near(1.0, 1e-9) and trials == 2
}

// This is least where x is `best`.
fn barrier(p: Pair, best: F64) -> Evaluation<Pair> {
  Evaluation { value: p[0] - best * p[0].ln(), gradient: [1.0 - best / p[0], 0.0] }
}

test "it stops short of a tiny bound that a logarithm makes a wall of" {
  (finding, _) = search_above(1e-50, [1.0, 1.0], [-1.0, 0.0], p => barrier(p, 0.002))
  expect finding is :found(step) and 0.001 < step.to.point[0] < 0.02
}

test "unless the wall is too thin to hold any other step" {
  (finding, _) = search_above(1e-50, [1.0, 1.0], [-1.0, 0.0], p => barrier(p, 1e-20))
  expect finding is :found(step) and step.to.point[0] == 1e-50
}

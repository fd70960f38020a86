import lbfgs { NotFinite }
import random
import lbfgs/gradient_check { CheckOptions, Verdict, check_gradient }
import ./problems { Point, Problem, at }
import ./verdicts { verdict_at }

fn axes(size: Size) -> List<Point> {
  List.filled_by(size, i => List.filled_by(size, j => if i == j { 1.0 } else { 0.0 }))
}

test "a right gradient agrees, and a slip is traced to its direction" {
  problem = each(Problem.all)
  point = List.filled_by(problem.start.size, i => problem.start[i] + 0.1 * F64(i + 1))
  directions = axes(point.size)
  right = check_gradient(point, x => problem.evaluate(x), directions)

  // The badly scaled problem's value is 1e12, which drowns its slope of 1 along the second axis.
  readable = if problem == :badly_scaled { 1 } else { point.size }
  for i, check in right.directions {
    expect check.verdict == if i < readable { Verdict.agrees } else { :inconclusive }
    expect check.gradient_slope == problem.evaluate(point).gradient[i]
  }

  slip = each(0..readable)
  factor = each(-1.0, 0.0, 2.0, 1.001)
  wrong = check_gradient(point, x => {
    var evaluation = problem.evaluate(x)
    evaluation.gradient[slip] *= factor
    evaluation
  }, directions)

  expect wrong.verdict == :disagrees
  for i, check in wrong.directions { expect (check.verdict == :disagrees) == (i == slip) }

  measured = wrong.directions[slip].measured else panic("it disagrees")
  expect measured.slope.is_near(right.directions[slip].gradient_slope, measured.error)
}

test "a wrong slope never agrees, and a right one never disagrees, at any scale" (seed: u32) {
  check_wave(seed)
}

test "that includes these waves, whose slopes are near rounding error" {
  check_wave(each(3045, 1382117080, 2746101983, 4131850732))
}

fn check_wave(seed: u32) {
  var rng = random.new(seed)
  height = 10.0.pow(60.0 * rng.float() - 30.0)
  offset = height * 10.0.pow(18.0 * rng.float() - 2.0)
  rate = 10.0.pow(10.0 * rng.float() - 5.0)
  x = 10.0 * rng.float() / rate
  wave = (offset, height, rate)
  expect verdict_at(x, t => wave_at(t, wave, 1.001)) != :agrees

  // If a wave is narrower than the first step, and what its slope adds across its width is near
  // rounding error, it measures the same as a constant. Only the caller can know to step shorter.
  looks_constant = rate > 100.0 and (height * (rate * x).cos()).abs() < 1e-12 * offset
  options = CheckOptions { first_step: if looks_constant { 0.01 / rate } else { 0.01 } }
  expect verdict_at(x, t => wave_at(t, wave, 1.0), options) != :disagrees
}

fn wave_at(x: F64, wave: (F64, F64, F64), slip: F64) -> (F64, F64) {
  (offset, height, rate) = wave
  (offset + height * (rate * x).sin(), slip * height * rate * (rate * x).cos())
}

test "tiny values are checked as strictly as any" {
  expect verdict_at(1.0, x => (1e-30 * x * x, 2e-30 * x)) == :agrees
  expect verdict_at(1.0, x => (1e-30 * x * x, 3e-30 * x)) == :disagrees
}

test "a slope in a variable that the value ignores disagrees" {
  expect verdict_at(1.0, _ => (5.0, 1.0)) == :disagrees
}

test "a slope of zero needs an absolute tolerance" {
  expect verdict_at(0.0, x => (x.cos(), -x.sin())) == :inconclusive
  expect verdict_at(0.0, x => (x.cos(), -x.sin()), CheckOptions { absolute_tolerance: 1e-8 })
    == :agrees
}

test "steps that leave the objective's domain are passed over" {
  expect verdict_at(1e-4, x => (x.ln(), 1.0 / x)) == :agrees
  expect verdict_at(0.0, x => (x.pow(1.5), 0.0)) == :inconclusive
}

test "a right gradient isn't blamed for a narrow peak, or for cancellation" {
  width = 10.0.powi(each(-8..0))
  expect verdict_at(width, x => peak(x, width)) != :disagrees

  large = 10.0.powi(each(0..14))
  expect verdict_at(0.7, x => ((large + x.exp()) - large, x.exp())) != :disagrees
}

test "a gradient that leaves out a narrow peak doesn't agree" {
  width = 10.0.powi(each(-8..0))

  // Steps that straddle the peak take the gradient's side, so it takes short ones to convict it.
  expect verdict_at(width, x => (x + peak(x, width).0, 1.0)) != :agrees

  short_steps = CheckOptions { first_step: 0.01 * width }
  expect verdict_at(width, x => (x + peak(x, width).0, 1.0), short_steps) == :disagrees
}

fn peak(x: F64, width: F64) -> (F64, F64) {
  value = (-(x / width).powi(2)).exp()
  (value, -2.0 * x / width / width * value)
}

test "a check that measured nothing doesn't pass" {
  expect check_gradient([1.0].list(), _ => at(0.0, [0.0]), []).verdict == :inconclusive

  useless: Point = [each(0.0, F64.nan(), F64.infinity())]
  expect check_gradient([1.0].list(), _ => at(0.0, [0.0]), [useless]).verdict == :inconclusive

  // No step moves this point.
  expect verdict_at(1e20, x => (x - 1e20, 0.0)) == :inconclusive
}

test "a gradient that isn't finite is refused" {
  expect check_gradient([1.0].list(), _ => at(0.0, [F64.nan()]), axes(1)) fails NotFinite.gradient
}

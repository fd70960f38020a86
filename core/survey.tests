import ./bounds { Bounds }
import ./objective { sample_at }
import ./region { Everywhere, sample_within }
import ./vector { moved }

type Point = [F64; 2]

const usual_plan = Plan {
  first_step: 1.0,
  max_trials: 50,
  capacity: 10,
  negligible_gradient: 0.0,
  must_finish: true,
}

// Surveys with the default precision, and no measured noise.
fn report_in<R: Region<Point>>(
  region: R,
  point: Point,
  objective: fn(Point) -> Evaluation<Point>,
  limit: Int = 1000,
  probing: Probing = :wide,
) -> Report<Point> {
  var meter = Meter { used: 0, limit }
  from = sample_at(point, objective)
  noise = Noise { assumed: assumed_noise(1e-12, from.value), measured: 0.0 }
  survey(Plan { ..usual_plan, probing }, region, from, noise, edit meter, objective)
}

fn survey_from(
  point: Point,
  objective: fn(Point) -> Evaluation<Point>,
  limit: Int = 1000,
  probing: Probing = :wide,
) -> Proposal<Point> {
  report_in(Everywhere {}, point, objective, limit, probing).proposal
}

// A narrow valley whose floor is at y = 1e-8 * x. There, it has this value and slope by x.
fn valley(p: Point, floor: F64, slope: F64) -> Evaluation<Point> {
  across = 1e8 * p[1] - p[0]
  Evaluation { value: floor + across * across / 2.0, gradient: [slope - across, 1e8 * across] }
}

fn bowl(p: Point) -> Evaluation<Point> { valley(p, 1.0 + (p[0] - 5.0).powi(2), 2.0 * (p[0] - 5.0)) }

// This is a little off the floor, so the gradient points across the valley.
const start = [0.0, 1e-14]

test "it points at the minimum of a quadratic" {
  :promising(step) = survey_from(start, bowl) else panic("the floor falls by 25")
  expect step[0].is_near(5.0, 1e-6) and step[1].is_near(5e-8 - 1e-14, 1e-14)
}

test "even if it's told that there's no noise" {
  var meter = Meter { used: 0, limit: 1000 }
  (from, noise) = (sample_at(start, bowl), Noise { assumed: 0.0, measured: 0.0 })
  report = survey(usual_plan, Everywhere {}, from, noise, edit meter, bowl)
  expect report.proposal is :promising(step) and step[0].is_near(5.0, 1e-6)
}

test "it finds nothing where the rest of the fall is only rounding" {
  expect survey_from([5.0 + 1e-7, 5e-8], bowl) is :nothing
}

test "it follows a floor that's straight, or curves down" {
  bend = each(0.0, -1.0)
  found =
    survey_from(start, p => valley(p, 1.0 - p[0] + bend * p[0] * p[0], 2.0 * bend * p[0] - 1.0))
  expect found is :promising(step) and step[0] > 0.0
}

test "it doesn't trust a gradient that the values contradict" {
  expect survey_from(start, p => valley(p, 1.0 + p[0] + p[0] * p[0], 2.0 * p[0] - 1.0)) is :nothing
}

test "it stops when the evaluations run out" {
  expect survey_from(start, bowl, each(0..5), each(Probing.all)) is :out_of_evaluations
}

// The values can't show a curve this gentle unless a probe goes 10,000 times as far as it may.
test "it points at a minimum that's far beyond its reach" {
  found = survey_from(start, p => {
    x = 1e-9 * p[0] - 1.0
    Evaluation { value: 1.0 + x * x + p[1] * p[1], gradient: [2e-9 * x, 2.0 * p[1]] }
  })

  expect found is :promising(step) and step[0].is_near(1e9, 1e3)
}

test "it follows a straight floor whose fall is too slight to show within its reach" {
  found =
    survey_from([0.0, 0.0], p => Evaluation { value: 1.0 - 1e-13 * p[0], gradient: [-1e-13, 0.0] })
  expect found is :faint(step) and 0.0 < step[0] <= 1.0
}

// Along x, the value is level, and the gradient is only rounding error.
test "no probe is longer than both the first step and the point" {
  point = [each(0.0, 0.5, 30.0, 1e9), 0.0]
  var farthest = 0.0
  found = survey_from(point, p => {
    farthest = max(farthest, (p[0] - point[0]).hypot(p[1]))
    Evaluation { value: 1.0 + p[1] * p[1], gradient: [1e-30 * (p[0] + 1.0).sin(), 2.0 * p[1]] }
  }, probing: each(Probing.all))

  expect found is :nothing and 0.0 < farthest <= max(1.0, point[0])
}

// Returns where the survey's first trial would be.
fn proposal_within(bounds: Bounds<Point>, point: Point) -> Point {
  found = report_in(bounds, point, p => {
    for i, x in p { expect bounds.lower[i] <= x <= bounds.upper[i] }
    expect (p[0] - point[0]).hypot(p[1] - point[1]) <= 1.0 + 1e-15
    bowl(p)
  })

  :promising(step) = found.proposal else panic("there's a way down")
  sample_within(bounds, moved(point, 1.0, step), bowl).point
}

test "it points exactly at a bound that cuts the valley short" {
  [x, y] = proposal_within(Bounds { lower: [-1.0, -1.0], upper: [0.7, 1.0] }, [0.1, 1.00001e-9])
  expect x == 0.7 and y.is_near(0.7e-8, 1e-14)
}

test "it lets go of a variable whose slope only points outward because it's off the floor" {
  [x, y] = proposal_within(Bounds { lower: start, upper: [9.0, 1.0] }, start)
  expect x.is_near(5.0, 1e-6) and y.is_near(5e-8, 1e-14)
}

test "a variable with almost no room doesn't hide another's fall" {
  width = each(0.0, 5e-324, 1e-100, 1e-23, 1e-16)
  [x, y] = proposal_within(Bounds { lower: [0.0, 0.0], upper: [9.0, width] }, [0.5, 0.0])
  expect x.is_near(10.0 / 3.0, 1e-6) and y == width
}

fn is_blocked_at(point: Point, objective: fn(Point) -> Evaluation<Point>) -> Bool {
  report_in(Everywhere {}, point, objective).is_blocked
}

// A parabola in x, beside an amount y that's best at 1e-14.
fn with_trace(p: Point) -> Evaluation<Point> {
  slope = (1e14 * p[1]).ln()
  Evaluation {
    value: 1.0 + (p[0] - 5.0).powi(2) + p[1] * (slope - 1.0),
    gradient: [2.0 * (p[0] - 5.0), slope],
  }
}

test "it says when a direction that it can't measure may hide a fall" {
  expect is_blocked_at([1.0, 1e-15], with_trace)
  expect not is_blocked_at(start, bowl) and not is_blocked_at([5.0 + 1e-7, 5e-8], bowl)
}

test "a close survey sees past a curve that's too small for the values to show" {
  expect survey_from([1.0, 1e-15], with_trace, probing: :close) is :promising(step)
    and step[0].is_near(4.0, 0.01)
}

test "and goes downhill along a floor that curves down" {
  found =
    survey_from(start, p => valley(p, 1.0 - p[0] - p[0] * p[0], -2.0 * p[0] - 1.0), probing: :close)
  expect found is :promising(step) and step[0].is_near(0.5, 0.01)
}

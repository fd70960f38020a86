import ./bounds { Bounds }
import ./noise { assumed_noise }
import ./objective { sample_at }
import ./vector { moved }

type Point = [F64; 3]

// Each amount is best at its own part of `best`.
fn mixture(p: Point, best: Point) -> Evaluation<Point> {
  gradient = [p[0].ln() - best[0].ln(), p[1].ln() - best[1].ln(), p[2].ln() - best[2].ln()]
  Evaluation { value: p.dot(gradient) - p.sum(), gradient }
}

fn balance_from(point: Point, best: Point, limit: Int = 1000) -> Proposal<Point> {
  var meter = Meter { used: 0, limit }
  bounds = Bounds { lower: [1e-300; 3], upper: [F64.infinity(); 3] }
  from = sample_at(point, p => mixture(p, best))
  rules = LineSearch {}
  balance(rules, bounds, from, 1.0, assumed_noise(rules.precision, from.value), edit meter, p => {
    expect p.all(x => x >= 1e-300)
    expect norm(difference(p, point)) <= max(1.0, norm(point)) * (1.0 + 1e-15)
    mixture(p, best)
  })
}

test "it finds each variable's own minimum, however far apart their sizes are" {
  (point, best) = ([1.0, 1e-300, 1e-40], [1.2, 1e-3, 1e-45])
  :promising(step) = balance_from(point, best) else panic("two amounts are wrong")
  [x, y, z] = moved(point, 1.0, step)
  expect x.is_near(1.2, 1e-5) and y.is_near(1e-3, 1e-6) and z < 1e-40
}

test "it proposes nothing where only traces are wrong" {
  expect balance_from([1.0, 1e-300, 1e-20], [1.0, 1e-30, 1e-45]) is :nothing
}

test "no trial is further than both the first step and the point" {
  point = [each(1e-9, 0.5, 1e9), each(1e-9, 1e9), 1e-300]
  expect balance_from(point, [each(1e-99, 1e99), each(1e-99, 1e99), 1e99])
    is not :out_of_evaluations
}

test "it stops when the evaluations run out" {
  expect balance_from([1.0; 3], [2.0; 3], each(0, 1, 47)) is :out_of_evaluations
}

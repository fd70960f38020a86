import ./bounds { Bounds }
import ./objective { sample_at }
import ./region { Everywhere }

fn noise_at(x: F64, objective: fn(F64) -> Evaluation<F64>, limit: Int = 100) -> F64? {
  var meter = Meter { used: 0, limit }
  measure_noise(Everywhere {}, sample_at(x, objective), edit meter, objective)
}

// Near x = 1e9, the miss is rounded to about 5e-7.
fn squared_miss(x: F64) -> Evaluation<F64> {
  miss = 3.1 * x - 3.1e9
  Evaluation { value: miss * miss / 2.0, gradient: 3.1 * miss }
}

test "a small difference of large numbers has the large ones' rounding error" {
  expect noise_at(1e9 + 1.0 / 3.1, squared_miss) is some(noise) and 1e-7 < noise < 1e-5
}

test "a steep slope isn't noise" {
  expect noise_at(1e9 + 1.0, x => Evaluation { value: x - 1e9, gradient: 1.0 }) == 0.0
}

test "nor is the edge of the objective's domain" {
  outside = each(F64.nan(), F64.infinity())
  expect noise_at(1.0, x => Evaluation { value: if x > 1.0 { outside } else { x }, gradient: 1.0 })
    == 0.0
}

test "it stops when the evaluations run out" {
  expect noise_at(1.0, squared_miss, each(0..nudges.size)) is none
}

test "it only changes the point's last few bits" {
  x = each(0.0, -1e-300, 3.0, 1e300)
  _ = noise_at(x, t => {
    expect (t - x).abs() <= 1e-13 * x.abs()
    Evaluation { value: 0.0, gradient: 0.0 }
  })
}

test "and not even those, where a bound is in the way" {
  var meter = Meter { used: 0, limit: 100 }
  bounds = Bounds { lower: each(0.0, 3.0), upper: each(3.0, 4.0) }
  _ = measure_noise(bounds, sample_at(3.0, squared_miss), edit meter, x => {
    expect bounds.lower <= x <= bounds.upper
    squared_miss(x)
  })
}

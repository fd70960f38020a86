const origin = Probe { step: 0.0, value: 0.0, slope: -1.0 }

fn next_between(short: Probe, long: Probe) -> F64 {
  Bracket { short, long }.next_step() else panic("the bracket is wide")
}

test "steps grow until one is too long, or would overflow" {
  expect Bracket { short: Probe { ..origin, step: 1.0 } }.next_step() == 4.0
  expect Bracket { short: Probe { ..origin, step: 1e308 } }.next_step() is none
}

test "a parabola's minimum is found at once, at any scale" {
  // The objective is unit * (step - 3)^2.
  unit = each(1e-200, 1.0, 1e200)
  short = Probe { step: 1.0, value: 4.0 * unit, slope: -4.0 * unit }
  long = Probe { step: 9.0, value: 36.0 * unit, slope: 12.0 * unit }
  expect next_between(short, long).is_near(3.0, 1e-12)
}

test "so is a cubic's" {
  // The objective is step^3 - 3 * step.
  long = Probe { step: 1.5, value: -1.125, slope: 3.75 }
  expect next_between(Probe { ..origin, slope: -3.0 }, long).is_near(1.0, 1e-12)
}

test "a steep wall more than halves the step" {
  // The objective is about exp(100 * step).
  expect next_between(origin, Probe { step: 1.0, value: 1e43, slope: 1e45 }) < 0.34
}

test "the bracket is halved if the objective wasn't finite" {
  bad = each(F64.nan(), F64.infinity(), -F64.infinity())
  expect next_between(origin, Probe { step: 2.0, value: bad, slope: 1.0 }) == 1.0
  expect next_between(origin, Probe { step: 2.0, value: 1.0, slope: bad }) == 1.0
}

test "there's no step between neighbouring floats" {
  long = Probe { step: 1.0 + F64.epsilon(), value: 1.0, slope: 1.0 }
  expect Bracket { short: Probe { ..origin, step: 1.0 }, long }.next_step() is none
}

test "the bracket shrinks whatever the objective did" (a: F64, b: F64, c: F64, d: F64) {
  short = Probe { step: 0.0, value: a, slope: b }
  expect 0.1 <= next_between(short, Probe { step: 1.0, value: c, slope: d }) <= 0.9
}

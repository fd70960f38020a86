// Whatever units its columns are in, a fit with bounds has to end where Newton's method does.

import lbfgs { minimise_within }
import ./bounded_fit { draw_bounds }
import ./problems { expect_within }
import ./regression { Model, draw, regression_end }

type ColumnCount = Int where 2 <= it <= 6
type Digits = Int where 0 <= it <= 10

fn check_fit(seed: Int, model: Model, column_count: Int, ratio: F64) {
  fit = draw_bounds(seed, draw(seed, model, column_count, ratio))
  outcome = minimise_within(fit.bounds, fit.start, w => {
    expect_within(fit.bounds, w)
    fit.regression.evaluate(w)
  })

  expect regression_end(outcome, fit.least_value()) == :at_minimum
}

test "a fit reaches the least value that its bounds allow" (
  seed: u32,
  model: Model,
  column_count: ColumnCount,
  digits: Digits,
) {
  check_fit(seed, model, column_count, 10.0.powi(digits))
}

fn check_stages(seed: Int, model: Model, column_count: Int, ratio: F64) {
  for stage in draw_bounds(seed, draw(seed, model, column_count, ratio)).solve_in_stages(seed) {
    expect regression_end(stage.outcome, stage.fit.least_value()) == :at_minimum
  }
}

test "so does each stage of a run whose bounds are changed" (
  seed: u32,
  model: Model,
  column_count: ColumnCount,
  digits: Digits,
) {
  check_stages(seed, model, column_count, 10.0.powi(digits))
}

test "even if a long probe would be moved over to where the loss is straight" {
  seed = each(319, 482, 841, 1324, 1480)
  check_fit(seed, Model.all[seed % 3], 6, 1e8)
}

test "even if a coefficient has almost no room" {
  seed = each(14447, 29692)
  check_fit(seed, Model.all[seed % 3], 6, 1e8)
}

// The bounds put each start where exp(z) is huge, so the first step goes far along a straight
// slope.
test "even if its bounds keep it from starting near zero" {
  (seed, column_count) = each((67766, 3), (839285, 2))
  check_fit(seed, :poisson, column_count, 1e8)
}

// Regressions for the tests to fit, and a way to their minimum that shares nothing with the
// package.

import lbfgs { Evaluation, Outcome }
import random
import ./ends { End, end_of }

pub type Model = least_squares | logistic | poisson

// One row's loss, with its first two derivatives by the linear predictor.
data Loss { value: F64, slope: F64, bend: F64 }

fn Model.loss(self, z: F64, response: F64) -> Loss {
  match self {
    :least_squares => Loss {
      value: (z - response) * (z - response) / 2.0,
      slope: z - response,
      bend: 1.0,
    }
    :logistic => {
      chance = 1.0 / (1.0 + (-z).exp())
      value = max(z, 0.0) + (-z.abs()).exp().log1p() - response * z
      Loss { value, slope: chance - response, bend: chance * (1.0 - chance) }
    }
    :poisson => Loss { value: z.exp() - response * z, slope: z.exp() - response, bend: z.exp() }
  }
}

pub data Row { columns: List<F64>, response: F64 }
pub data Regression { model: Model, rows: List<Row> }

pub fn Regression.zeros(self) -> List<F64> { List.filled(@rows[0].columns.size, 0.0) }

// The directions that README.md gives for checking a fit's gradient. Each changes one coefficient,
// by 1 over the size of its column.
pub fn Regression.directions(self) -> List<List<F64>> {
  List.filled_by(@rows[0].columns.size, j => {
    var direction = @zeros()
    direction[j] = 1.0 / @rows[0].columns[j]
    direction
  })
}

pub fn Regression.evaluate(self, weights: [F64]) -> Evaluation<List<F64>> {
  var value = 0.0, gradient = @zeros()
  for row in @rows {
    loss = @model.loss(predict(row.columns, weights), row.response)
    value += loss.value
    for j, x in row.columns { gradient[j] += loss.slope * x }
  }

  Evaluation { value, gradient }
}

fn predict(columns: [F64], weights: [F64]) -> F64 {
  var z = 0.0
  for j, x in columns { z += x * weights[j] }
  z
}

// How the columns' scales are spread between the smallest and the largest.
pub type Spread = anywhere | at_both_ends | one_large

// Draws a regression whose first column is all ones, and whose last is about `ratio` times as
// large.
pub fn draw(seed: Int, model: Model, column_count: Int, ratio: F64) -> Regression {
  var rng = random.new(seed)
  spread = Spread.all[rng.below(Spread.all.size)]
  scales = List.filled_by(column_count, j => ratio.pow(match spread {
    _ if j == column_count - 1 => 1.0
    :anywhere => rng.float()
    :at_both_ends => F64(j % 2)
    :one_large => 0.25 * rng.float()
  }))

  // A column may be as uneven as incomes are, or nearly as constant as a year.
  unevenness = List.filled_by(column_count, _ => [6.0, 2.0, 2.0, 0.02][rng.below(4)])
  truth = List.filled_by(column_count, _ => (4.0 * rng.float() - 2.0) / F64(column_count).sqrt())
  (size, scatter) = (1e3.pow(rng.float()), 1e-4.pow(rng.float()))
  rows = List.filled_by(column_count * (4 + rng.below(8)), i => {
    plain = List.filled_by(column_count, j => if j == 0 {
      1.0
    } else {
      (-unevenness[j] * rng.float()).exp()
    })

    z = predict(plain, truth)
    response = match model {
      :least_squares => size * (z + scatter * rng.float())
      // A few ties make sure that there's a minimum.
      :logistic if i < column_count => 0.5
      :logistic => F64(Int(rng.float() < 1.0 / (1.0 + (-z).exp())))
      :poisson => (size * z.exp() * (0.5 + rng.float())).ceil()
    }

    Row {
      columns: List.filled_by(column_count, j => if j == 0 { 1.0 } else { plain[j] * scales[j] }),
      response,
    }
  })

  Regression { model, rows }
}

// Draws a least-squares fit in which each column adds up to about `size` to a response, and they
// explain all of it but `scatter`.
pub fn draw_close(seed: Int, column_count: Int, ratio: F64, size: F64, scatter: F64) -> Regression {
  var rng = random.new(seed + 1), regression = draw(seed, :least_squares, column_count, ratio)
  truth = List.filled_by(column_count, j => {
    typical = regression.rows.sum(row => row.columns[j]) / F64(regression.rows.size)
    size * (2.0 * rng.float() - 1.0) / typical
  })

  for edit row in regression.rows {
    row.response = predict(row.columns, truth) + scatter * rng.float()
  }

  regression
}

// Judges a regression's run. A gradient within the default tolerance can leave more than rounding
// does, if a column barely varies.
pub fn regression_end(outcome: Outcome<List<F64>>, least: F64) -> End {
  end_of(outcome, least, if outcome.stop is :small_gradient { 1e-8 } else { 1e-10 })
}

// A close fit's run is also at the minimum if its errors are as small as the least, but for
// rounding. That puts an error of about 1e-16 of `size`, a response's size, in each of them.
pub fn Regression.close_end(self, outcome: Outcome<List<F64>>, size: F64) -> End {
  least = @least_value()
  end = regression_end(outcome, least)
  is_within_rounding = @typical_error(outcome.value) - @typical_error(least) <= 1e-14 * size
  if end == :short and is_within_rounding { :at_minimum } else { end }
}

// The root mean square of the rows' errors.
fn Regression.typical_error(self, value: F64) -> F64 { (2.0 * value / F64(@rows.size)).sqrt() }

// Newton's method, which the columns' scales don't affect.
pub fn Regression.least_value(self) -> F64 {
  var weights = @zeros(), step = @newton_step(weights), fraction = 1.0
  var least = @evaluate(weights).value
  while fraction > 1e-6 {
    trial = List.filled_by(weights.size, j => weights[j] + fraction * step[j])
    value = @evaluate(trial).value
    if value < least {
      (weights, least) = (trial, value)
      (step, fraction) = (@newton_step(weights), 1.0)
    } else {
      fraction /= 2.0
    }
  }

  least
}

// Solves for the step by Gauss-Jordan elimination. The `held` weights stay where they are.
pub fn Regression.newton_step(
  self,
  weights: [F64],
  held: List<Int> = [],
  least_bend: F64 = 0.0,
) -> List<F64> {
  size = weights.size
  var hessian = List.filled(size, @zeros()), gradient = @evaluate(weights).gradient
  for row in @rows {
    bend = max(@model.loss(predict(row.columns, weights), row.response).bend, least_bend)
    for j, x in row.columns {
      for k, y in row.columns { hessian[j][k] += bend * x * y }
    }
  }

  for j in held {
    for k in 0..size { (hessian[j][k], hessian[k][j]) = (0.0, 0.0) }
    (hessian[j][j], gradient[j]) = (1.0, 0.0)
  }

  for pivot in 0..size {
    for j in 0..size {
      if j == pivot { continue }
      factor = hessian[j][pivot] / hessian[pivot][pivot]
      for k in 0..size { hessian[j][k] -= factor * hessian[pivot][k] }
      gradient[j] -= factor * gradient[pivot]
    }
  }

  List.filled_by(size, j => -gradient[j] / hessian[j][j])
}

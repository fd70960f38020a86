// Regressions for the tests to fit.

import lbfgs { Evaluation }

pub type Model = least_squares | logistic | poisson

// One row's loss, with its first two derivatives by the linear predictor.
data Loss { value: F64, slope: F64, bend: F64 }

fn Model.loss(self, z: F64, response: F64) -> Loss {
  match self {
    :least_squares =>
      Loss { value: (z - response) * (z - response) / 2.0, slope: z - response, bend: 1.0 }
    :logistic => {
      chance = 1.0 / (1.0 + (-z).exp())
      value = max(z, 0.0) + (-z.abs()).exp().log1p() - response * z
      Loss { value, slope: chance - response, bend: chance * (1.0 - chance) }
    }
    :poisson => Loss { value: z.exp() - response * z, slope: z.exp() - response, bend: z.exp() }
  }
}

pub data Row { columns: List<F64>, response: F64 }
pub data Regression { model: Model, rows: List<Row> }

pub fn Regression.zeros(self) -> List<F64> { List.filled(@rows[0].columns.size, 0.0) }

pub fn Regression.evaluate(self, weights: [F64]) -> Evaluation<List<F64>> {
  var value = 0.0, gradient = @zeros()
  for row in @rows {
    loss = @model.loss(predict(row.columns, weights), row.response)
    value += loss.value
    for j, x in row.columns { gradient[j] += loss.slope * x }
  }

  Evaluation { value, gradient }
}

fn predict(columns: [F64], weights: [F64]) -> F64 {
  var z = 0.0
  for j, x in columns { z += x * weights[j] }
  z
}

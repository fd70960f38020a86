import random

type Column = [F64; 4]
type Matrix = List<List<F64>>

fn inner(a: [F64], b: [F64]) -> F64 { range_of(a).sum(i => a[i] * b[i]) }
fn range_of(a: [F64]) -> List<Int> { List.filled_by(a.size, i => i) }

fn matrix(entry: fn(Int, Int) -> F64) -> Matrix {
  List.filled_by(4, i => List.filled_by(4, j => entry(i, j)))
}

fn product(a: Matrix, b: Matrix) -> Matrix { matrix((i, j) => inner(a[i], b.map(row => row[j]))) }

// The plain version: the textbook BFGS update of a whole matrix, H = A H A' + s s' / s·y, where
// A = I - s y' / s·y.
fn dense_inverse_hessian(steps: [(Column, Column)]) -> Matrix {
  (last_s, last_y) = steps[steps.size - 1]
  var h = matrix((i, j) => if i == j { inner(last_s, last_y) / inner(last_y, last_y) } else { 0.0 })
  for (s, y) in steps {
    a = matrix((i, j) => F64(Int(i == j)) - s[i] * y[j] / inner(s, y))
    projected = product(product(a, h), matrix((i, j) => a[j][i]))
    h = matrix((i, j) => projected[i][j] + s[i] * s[j] / inner(s, y))
  }

  h
}

fn random_column(edit rng: random.Rng) -> Column {
  [rng.float() - 0.5, rng.float() - 0.5, rng.float() - 0.5, rng.float() - 0.5]
}

test "the direction is dense BFGS's, from just the latest steps" (seed: u32) {
  capacity = each(1, 3, 8)
  var rng = random.new(seed), history = History<Column>.new(capacity)
  var steps = List<(Column, Column)>()
  for _ in 0..10 {
    s = random_column(edit rng)
    var y = s
    for edit item in y { item *= 0.5 + 4.0 * rng.float() }
    history.remember(s, y)
    steps.push((s, y))

    gradient = random_column(edit rng)
    direction = history.direction(gradient)
    for i, row in dense_inverse_hessian(steps.last_items(capacity)) {
      expect direction[i].is_near(-inner(row, gradient), 1e-12)
    }

    expect history.pairs.size == min(steps.size, capacity)
  }
}

// These two are what BFGS is for, so they'd catch a mistake that its formula was copied with.
test "the direction is downhill, and undoes the latest change in gradient" (seed: u32) {
  var rng = random.new(seed), history = History<Column>.new(each(1, 3, 8))
  for _ in 0..10 {
    s = random_column(edit rng)
    var y = s
    for edit item in y { item *= 0.5 + 4.0 * rng.float() }
    history.remember(s, y)

    gradient = random_column(edit rng)
    expect inner(history.direction(gradient), gradient) < 0.0
    for i, item in history.direction(y) { expect item.is_near(-s[i], 1e-12) }
  }
}

test "a step without positive, finite curvature is left out" {
  var history = History<F64>.new(1)
  history.remember(1.0, 2.0)
  history.remember(1.0, each(0.0, -1.0, F64.nan(), F64.infinity()))
  expect history.direction(6.0) == -3.0
}

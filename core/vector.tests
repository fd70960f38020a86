// Gives just the three members that have no default.
data Pair { x: F64, y: F64 }

Pair is Vector {
  fn add(edit self, other: Pair) { self = Pair { x: @x + other.x, y: @y + other.y } }
  fn scale(edit self, factor: F64) { self = Pair { x: @x * factor, y: @y * factor } }
  fn dot(self, other: Pair) -> F64 { @x * other.x + @y * other.y }
}

test "addition, scaling and a dot product are enough" {
  start = Pair { x: 1.0, y: 2.0 }
  expect moved(start, 0.5, Pair { x: 4.0, y: 4.0 }) == Pair { x: 3.0, y: 4.0 }
  expect difference(Pair { x: 3.0, y: 7.0 }, start) == Pair { x: 2.0, y: 5.0 }
  expect norm(Pair { x: 3.0, y: -4.0 }) == 5.0
}

// Whole numbers add up exactly, in any order.
test "a list's arithmetic agrees with a plain loop" (pairs: List<(i8, i8)>, factor: i8) {
  a = pairs.map(pair => F64(pair.0))
  b = pairs.map(pair => F64(pair.1))
  expect Vector.dot(a, b) == F64(pairs.sum(pair => Int(pair.0) * Int(pair.1)))
  expect scaled(a, F64(factor)) == a.map(x => x * F64(factor))
  expect moved(a, F64(factor), b) == pairs.map(pair => F64(pair.0) + F64(factor) * F64(pair.1))

  var sum = copy a
  Vector.add(edit sum, b)
  expect sum == pairs.map(pair => F64(pair.0) + F64(pair.1))
}

test "lists and arrays nest" {
  var atoms: List<[F64; 2]> = [[1.0, 2.0], [2.0, 4.0]]
  expect norm(atoms) == 5.0
  expect moved(atoms, 2.0, atoms) == scaled(atoms, 3.0)

  Vector.add(edit atoms[0], [1.0, 2.0])
  expect atoms[0] == atoms[1]
}

test "a norm is exact however large or small the vector is" {
  unit = 1.0.ldexp(each(-1074, -600, -520, -470, -460, 0, 460, 470, 520, 1020))
  expect norm([3.0 * unit, -4.0 * unit]) == 5.0 * unit
}

test "a ratio needn't fit in a float" {
  (from, to) = (1.0.ldexp(each(-1060, -701, 0, 700)), 1.0.ldexp(each(-700, 0, 701)))
  var x = 8.0 * from
  scale_by_ratio(edit x, -3.0 * to, 2.0 * from)
  expect x == -12.0 * to
}

expect norm([0.0, 0.0]) == 0.0 and norm(List<F64>()) == 0.0
expect norm([1.0, F64.nan()]).is_nan()
expect norm([1.0, -F64.infinity()]) == F64.infinity()

// The proofs only say that lengths are finite, and std's sums take several items at a time.
test "a length isn't finite if any one item isn't" {
  size = each(1..=70)
  bad = each(F64.nan(), F64.infinity(), -F64.infinity())
  other = each(0.0, 1.0)
  for place in 0..size {
    expect not norm(List.filled_by(size, i => if i == place { bad } else { other })).is_finite()
  }
}

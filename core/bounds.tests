const inf = F64.infinity()
const nan = F64.nan()

test "bounds that allow no finite number are refused, whatever the start is" {
  (lower, upper) = each((2.0, 1.0), (nan, 1.0), (0.0, nan), (inf, inf), (-inf, -inf))
  expect check_start(each(5.0, inf, nan), Bounds { lower, upper }) fails BoundsError.bad_bounds
}

test "even if an earlier variable starts outside" {
  bounds = Bounds { lower: [0.0, 2.0], upper: [1.0, 1.0] }
  expect check_start([5.0, 1.0], bounds) fails BoundsError.bad_bounds
}

test "a start may be on a bound, but not past it" {
  bounds = Bounds { lower: 0.0, upper: 1.0 }
  check_start(each(-0.0, 0.5, 1.0), bounds)
  expect check_start(each(-1e-300, 1.0.nextafter(2.0)), bounds) fails BoundsError.start_outside
  expect check_start(each(nan, inf), bounds) fails NotFinite.point
}

test "the free gradient leaves out just the slopes that a bound blocks" {
  // The variables are on the lower bound, inside, on the upper bound, and fixed.
  bounds = Bounds { lower: [[0.0, 0.0], [0.0, 2.0]], upper: [[1.0, 1.0], [1.0, 2.0]] }
  point = [[0.0, 5e-324], [1.0, 2.0]]
  expect bounds.free_gradient(point, [[3.0; 2]; 2]) == [[0.0, 3.0], [3.0, 0.0]]
  expect bounds.free_gradient(point, [[-3.0; 2]; 2]) == [[-3.0, -3.0], [0.0, 0.0]]
}

// A cluster's energy doesn't change if it's moved or turned, so a survey meets flat directions.

import lbfgs { Evaluation, Minimiser, Options, minimise }
import random
import ./ends { says_minimum }
import ./problems { Point, at }

// The Lennard-Jones energy, with three coordinates for each atom.
fn energy(x: Point) -> Evaluation<Point> {
  var total = at(0.0, List.filled(x.size, 0.0))
  for i in 0..x.size by 3 {
    for j in 0..i by 3 {
      apart = [x[i] - x[j], x[i + 1] - x[j + 1], x[i + 2] - x[j + 2]]
      distance_squared = apart.sum(t => t * t)
      attraction = 1.0 / distance_squared.powi(3)
      total.value += 4.0 * attraction * (attraction - 1.0)

      pull = 24.0 * attraction * (1.0 - 2.0 * attraction) / distance_squared
      for k, t in apart {
        total.gradient[i + k] += pull * t
        total.gradient[j + k] -= pull * t
      }
    }
  }

  total
}

// Puts each atom near a place in a grid.
fn rough_cluster(seed: u32, atoms: Int) -> Point {
  var rng = random.new(seed)
  List.filled_by(
    3 * atoms,
    i => 1.1 * F64([i / 3 % 2, i / 6 % 2, i / 12][i % 3]) + 0.3 * rng.float(),
  )
}

data OutOfBox {}

// On the way down, a line search may overshoot by tens of units. So the box is only put up once the
// forces are small. The coordinates' whole length is under 10, and no atom is 5 from the origin.
fn check_relaxation(seed: u32, atoms: Int, gradient_tolerance: F64) {
  var run = Minimiser<Point>.new(rough_cluster(seed, atoms), energy, Options { gradient_tolerance })
  loop {
    is_settled = run.current.gradient.all(force => force.abs() < 1e-4)
    stop = run.step(x => {
      if is_settled and x.any(t => t.abs() > 15.0) { fail OutOfBox {} }
      energy(x)
    })

    if stop is some(why) {
      expect is_settled and says_minimum(why)
      return
    }
  }
}

type AtomCount = Int where 4 <= it <= 13

test "a relaxed cluster isn't probed far away, where its objective fails" (
  seed: u32,
  atoms: AtomCount,
) {
  check_relaxation(seed, atoms, each(1e-6, 1e-10, 0.0))
}

test "that goes for each size of cluster" { check_relaxation(0, each(4..=13), 1e-10) }

// The number here is how many they took when there was only one kind of survey.
test "clusters take no more than a tenth more evaluations than they used to" {
  var total = 0
  for atoms in 4..=13 {
    for seed in 0..20 {
      total += minimise(rough_cluster(u32(seed), atoms), energy).evaluations
    }
  }

  expect total <= 18_919 * 11 / 10
}

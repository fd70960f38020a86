// Relaxes a cluster of 13 Lennard-Jones atoms, with a vector type of its own, a step at a time.

import lbfgs { Evaluation, Minimiser, Options, Vector }

data Xyz { x: F64 = 0.0, y: F64 = 0.0, z: F64 = 0.0 }

// A List of any Vector is a Vector too.
Xyz is Vector {
  fn add(edit self, other: Xyz) {
    self = Xyz { x: @x + other.x, y: @y + other.y, z: @z + other.z }
  }

  fn scale(edit self, by: F64) { self = Xyz { x: @x * by, y: @y * by, z: @z * by } }
  fn dot(self, other: Xyz) -> F64 { @x * other.x + @y * other.y + @z * other.z }
}

fn energy(atoms: List<Xyz>) -> Evaluation<List<Xyz>> {
  var value = 0.0, gradient = List.filled(atoms.size, Xyz {})
  for i, atom in atoms {
    for j in 0..i {
      var apart = atom
      apart.add_scaled(-1.0, atoms[j])
      distance_squared = apart.dot(apart)
      attraction = 1.0 / distance_squared.powi(3)
      value += 4.0 * attraction * (attraction - 1.0)

      pull = 24.0 * attraction * (1.0 - 2.0 * attraction) / distance_squared
      gradient[i].add_scaled(pull, apart)
      gradient[j].add_scaled(-pull, apart)
    }
  }

  Evaluation { value, gradient }
}

// One atom, inside a lopsided shell of twelve.
fn rough_cluster() -> List<Xyz> {
  var atoms: List<Xyz> = [Xyz { x: 0.1 }]
  for a in [-0.5, 0.7] {
    for b in [-1.1, 0.9] {
      atoms.extend([Xyz { x: a, y: b }, Xyz { y: a, z: b }, Xyz { z: a, x: b }])
    }
  }

  atoms
}

fn main() {
  // The energy's rounding hides the effect of forces much below 1e-5.
  options = Options { gradient_tolerance: 1e-4, first_step: 0.1 }
  var minimiser = Minimiser<List<Xyz>>.new(rough_cluster(), energy, options)
  loop {
    if minimiser.step(energy) is some(stop) {
      Console.print("final energy {minimiser.current.value.to_fixed(6)}: {stop}")
      return
    }

    Console.print("step {minimiser.iterations.used}: {minimiser.current.value.to_fixed(6)}")
  }
}

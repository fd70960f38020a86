// Three Lennard-Jones atoms, with a vector type of their own.

import lbfgs { Boundable, Evaluation, Vector }

pub data Xyz { x: F64 = 0.0, y: F64 = 0.0, z: F64 = 0.0 }

pub Xyz is Vector, Boundable {
  fn add(edit self, other: Xyz) {
    self = Xyz { x: @x + other.x, y: @y + other.y, z: @z + other.z }
  }

  fn scale(edit self, by: F64) { self = Xyz { x: @x * by, y: @y * by, z: @z * by } }
  fn dot(self, other: Xyz) -> F64 { @x * other.x + @y * other.y + @z * other.z }

  fn combine(edit self, a: Xyz, b: Xyz, take rule: fn(F64, F64, F64) -> F64) {
    self = Xyz { x: rule(@x, a.x, b.x), y: rule(@y, a.y, b.y), z: rule(@z, a.z, b.z) }
  }

  fn least_coordinate(self) -> F64 { min(@x, min(@y, @z)) }
}

pub fn energy(atoms: [Xyz; 3]) -> Evaluation<[Xyz; 3]> {
  var value = 0.0, gradient = [Xyz {}; 3]
  for (i, j) in [(0, 1), (0, 2), (1, 2)] {
    var apart = atoms[i]
    apart.add_scaled(-1.0, atoms[j])
    attraction = 1.0 / apart.dot(apart).powi(3)
    value += 4.0 * attraction * (attraction - 1.0)
    pull = 24.0 * attraction * (1.0 - 2.0 * attraction) / apart.dot(apart)
    gradient[i].add_scaled(pull, apart)
    gradient[j].add_scaled(-pull, apart)
  }

  Evaluation { value, gradient }
}

// Searches for a local minimum of a smooth function, by limited-memory BFGS.

pub module

import ./core/vector

pub trait Vector = vector.Vector

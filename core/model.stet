// The quadratic that a survey builds, which matches the objective along the directions that have
// been measured.
//
// With bounds, the model's minimum stays within them. A variable that it takes to a bound is held
// there, and the directions begin again without it. When the rest have nothing more to give, it's
// the model's gradient that says which variables to let go. The objective's can't: off the valley's
// floor, a large column's slope may have either sign.

import ./history { Pair }
import ./region { Region }
import ./vector { Vector, norm, scale_by_ratio, scaled }

// A displacement, and how far the value should fall over it.
pub data Lead<V> { displacement: V, fall: F64 }

pub type Model<V: Vector, R: Region<V>> {
  pub readonly minimum: Lead<V>,
  gradient: V,  // This is at the minimum.
  capacity: Size,

  // Each one's displacement is at right angles to every other's change in gradient.
  pairs: List<Pair<V>>,

  moves: R,  // The displacements that the bounds allow.
  face: R,  // The same, with the variables that are held on a bound fixed there.
  fall_at_release: F64? = none,  // The fall when variables were last let go.
}

pub fn Model.new(take moves: R, gradient: V, capacity: Size) -> Model<V, R> {
  minimum = Lead { displacement: scaled(gradient, 0.0), fall: 0.0 }
  face = moves.face(minimum.displacement, scaled(gradient, -1.0))
  Model { minimum, gradient, capacity, pairs: [], moves, face }
}

// Whether it has no directions yet, or has begun them again.
pub fn Model.is_empty(self) -> Bool { @pairs.is_empty() }

// Straight downhill from the minimum, apart from the variables that are held.
pub fn Model.downhill(self) -> V { @downhill_on(@face) }

// The free gradient's length at the minimum, which counts the variables that could be let go.
pub fn Model.free_length(self) -> F64 { norm(@downhill_on(@free_face())) }

// Holds just the variables that downhill would take past a bound.
fn Model.free_face(self) -> R { @moves.face(@minimum.displacement, scaled(@gradient, -1.0)) }

fn Model.downhill_on(self, face: R) -> V {
  var downhill = scaled(@gradient, -1.0)
  face.drop_fixed(edit downhill)
  downhill
}

// Makes a unit vector of a direction, which is conjugate to the earlier ones.
pub fn Model.conjugate(self, take downhill: V) -> V? {
  var direction = downhill

  // What rounding leaves of a sharply curved direction can swamp a gentle one, so this goes twice.
  for _ in 0..2 {
    for pair in @pairs {
      direction.add_scaled(-pair.gradient_change.dot(direction) / pair.curvature, pair.displacement)
    }
  }

  length = norm(direction)
  if not (0.0 < length < F64.infinity()) { return none }
  scale_by_ratio(edit direction, 1.0, length)
  direction
}

// Adds a direction, and moves the minimum. Returns false, and does neither, if over a tenth of its
// curvature belongs to the earlier ones. Rounding chose such a direction, so there are no more.
pub fn Model.add(edit self, take measured: Pair<V>) -> Bool {
  var latest = measured, overlap = 0.0
  for pair in @pairs {
    share = pair.displacement.dot(latest.gradient_change) / pair.curvature
    latest.gradient_change.add_scaled(-share, pair.gradient_change)
    overlap += share * share * pair.curvature
  }

  if not (overlap <= 0.1 * latest.curvature) { return false }

  // The first directions are the most sharply curved, so they're the ones that mustn't creep back.
  @pairs.truncate(@capacity)
  @pairs.push(latest)

  // Going over the earlier pairs too takes out what rounding has left along them.
  for i in reverse 0..@pairs.size {
    pair = @pairs[i]
    whole = -pair.displacement.dot(@gradient) / pair.curvature
    room = @face.room(@minimum.displacement, whole, pair.displacement)
    step = if room < 1.0 { whole * room } else { whole }
    @gradient.add_scaled(step, pair.gradient_change)
    @minimum.fall += step * (2.0 * whole - step) * pair.curvature / 2.0
    if room < 1.0 {
      @land(room, scaled(pair.displacement, whole))
      break
    }

    @minimum.displacement.add_scaled(step, pair.displacement)
  }

  true
}

// Follows a direction that's too gently curved to measure, if a bound is within about `length`.
// Returns whether one was. `change` is the gradient's over that length, unless it's negligible.
pub fn Model.slide(edit self, direction: V, length: F64, change: V?) -> Bool {
  room = @face.room(@minimum.displacement, 1.0, direction)
  if not (room <= 2.0 * length) { return false }

  @minimum.fall -= room * @gradient.dot(direction)
  if change is some(whole) { @gradient.add_scaled(room / length, whole) }
  @land(room, direction)
  true
}

// Moves the minimum as far as the first bound, and holds that variable there.
fn Model.land(edit self, room: F64, heading: V) {
  @minimum.displacement.add_scaled(room, heading)
  @face.confine(edit @minimum.displacement)
  @face = @face.face(@minimum.displacement, heading)
  @pairs.clear()
}

// Lets go of each variable that downhill would take off its bound, and returns whether there were
// any. If the last ones gained nothing, rounding chose them, and it would do so for ever.
pub fn Model.release(edit self) -> Bool {
  if @fall_at_release is some(before) and not (@minimum.fall > before) { return false }
  face = @free_face()
  if not face.frees_more_than(@face) { return false }
  @face = face
  @fall_at_release = @minimum.fall
  @pairs.clear()
  true
}

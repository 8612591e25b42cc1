// Where an edge of the mesh passes through a plane, and how such crossings lie among each other.
//
// A vertex on a plane counts as above it, just as if the plane were infinitesimally lower. The
// comparisons here are exact for that lowered plane, so outlines that meet on the plane itself, or
// that rounding has pushed through each other, are still told apart.
//
// Vertices are given as `Axis.view` returns them, so z here is the height along any axis.

import vectors { Vec2, vec2 }
import ./bounds { Bounds }
import ./exact { Coordinate, Exact, Vector, cross, difference }
import ./mesh { Vertex }

pub type Point = Vec2<F64>

// `below` and `above` are the edge's ends, and `point` is the crossing, rounded.
internal type Crossing { below: Vertex, above: Vertex, level: F64, internal readonly point: Point }

internal fn Crossing.new(below: Vertex, above: Vertex, level: F64) -> Crossing {
  // Measuring from the upper end gives a vertex that's on the plane exactly, with no rounding.
  share = (above.z - level) / (above.z - below.z)
  point = vec2(above.x + share * (below.x - above.x), above.y + share * (below.y - above.y))
  Crossing { below, above, level, point }
}

// Returns a bound on how far each coordinate of `point` is from the true crossing. The roundings
// above add up to less than 6 epsilons of the largest coordinate.
internal fn Crossing.error(self) -> F64 {
  largest = max(@below.xy().max_abs_component(), @above.xy().max_abs_component())
  8.0 * F64.epsilon() * largest + F64.smallest_normal()
}

// Returns a rectangle that holds the true crossing.
internal fn Crossing.bounds(self) -> Bounds { Bounds.around(@point, @error()) }

// Rays to the right are tilted by this slope, which no model is likely to have. One that ran along
// a wall would come close to each of the wall's corners.
const tilt = 1.2345678912345e-6

// Returns the point, sheared so that those rays are level. That changes no area and no turn, and
// its rounding stays within `error()`.
internal fn Crossing.sheared(self) -> Point { vec2(@point.x, @point.y + tilt * @point.x) }

internal fn Crossing.sheared_bounds(self) -> Bounds { Bounds.around(@sheared(), @error()) }

// Returns the sign of a's y minus b's, once they're sheared.
internal fn compare_sheared(a: Crossing, b: Crossing) -> Int {
  gap = a.sheared().y - b.sheared().y
  if gap.abs() > a.error() + b.error() { return sign_of(gap) }
  if a.is_plainly(b) { return 0 }

  offset = a.exact().offset_from(b.exact())
  at_level = sheared_sign(offset.at_level)
  if at_level != 0 { at_level } else { sheared_sign(offset.drift) }
}

fn sheared_sign(way: Vector) -> Int { way.y.plus(way.x.times(Exact(tilt))).sign() }

// Returns true if two crossings on one plane are the same point, and it takes no arithmetic to see.
fn Crossing.is_plainly(self, other: Crossing) -> Bool {
  @below.xy() == other.below.xy()
    and @above.xy() == other.above.xy()
    and (@below.xy() == @above.xy() or (@below.z == other.below.z and @above.z == other.above.z))
}

// Returns the sign of a's coordinate minus b's.
internal fn compare(a: Crossing, b: Crossing, coordinate: Coordinate) -> Int {
  gap = a.point.component(Int(coordinate)) - b.point.component(Int(coordinate))

  // Upright walls make many ties, and their crossings aren't rounded.
  is_exact = a.is_upright(coordinate) and b.is_upright(coordinate)
  if is_exact or gap.abs() > a.error() + b.error() { return sign_of(gap) }
  if a.is_plainly(b) { return 0 }

  offset = a.exact().offset_from(b.exact())
  at_level = offset.at_level.along(coordinate).sign()
  if at_level != 0 { at_level } else { offset.drift.along(coordinate).sign() }
}

// Returns 1 if c is to the left of the line from a to b, -1 if it's to the right, and 0 if it's on
// that line.
internal fn turn(a: Crossing, b: Crossing, c: Crossing) -> Int {
  rough = rough_turn(a, b, c)
  if rough != 0 or c.is_plainly(a) or c.is_plainly(b) { rough } else { exact_turn(a, b, c) }
}

// The same, but it also returns 0 if c is too close to the line for floats to tell.
internal fn rough_turn(a: Crossing, b: Crossing, c: Crossing) -> Int {
  (to_b, to_c) = (b.point - a.point, c.point - a.point)
  estimate = to_b.cross(to_c)

  // Each difference is off by at most two errors, and the product's own rounding adds less than
  // one.
  error = max(a.error(), max(b.error(), c.error()))
  reach = to_b.x.abs() + to_b.y.abs() + to_c.x.abs() + to_c.y.abs()
  is_sure = estimate.abs() > 4.0 * error * (reach + 4.0 * error) + F64.smallest_normal()
  if is_sure { sign_of(estimate) } else { 0 }
}

// The cross product is a quadratic in how far the plane is lowered, so its sign is that of the
// first coefficient that isn't zero.
fn exact_turn(a: Crossing, b: Crossing, c: Crossing) -> Int {
  origin = a.exact()
  (to_b, to_c) = (b.exact().offset_from(origin), c.exact().offset_from(origin))

  constant = cross(to_b.at_level, to_c.at_level).sign()
  if constant != 0 { return constant }

  linear = cross(to_b.at_level, to_c.drift).plus(cross(to_b.drift, to_c.at_level)).sign()
  if linear != 0 { linear } else { cross(to_b.drift, to_c.drift).sign() }
}

fn sign_of(number: F64) -> Int { Int(number > 0.0) - Int(number < 0.0) }

fn Crossing.is_upright(self, coordinate: Coordinate) -> Bool {
  @below.component(Int(coordinate)) == @above.component(Int(coordinate))
}

// When the plane is lowered by e, the point is at (at_level + e * drift) / scale. The scale is
// positive.
type MovingPoint { at_level: Vector, drift: Vector, scale: Exact }

fn Crossing.exact(self) -> MovingPoint {
  scale = difference(@above.z, @below.z)
  drift = exact.offset(@above, @below)
  top = Vector { x: Exact(@above.x), y: Exact(@above.y) }
  at_level = top.times(scale).plus(drift.times(difference(@above.z, @level)))
  MovingPoint { at_level, drift, scale }
}

fn MovingPoint.offset_from(self, origin: MovingPoint) -> MovingPoint {
  MovingPoint {
    at_level: @at_level.times(origin.scale).minus(origin.at_level.times(@scale)),
    drift: @drift.times(origin.scale).minus(origin.drift.times(@scale)),
    scale: @scale.times(origin.scale),
  }
}

// Lengths and areas, at any scale that a mesh may have.

import ../mesh { Triangle, Vertex }

// Rounding to 32 bits takes a point off a line or a plane through others by less than this share of
// their coordinates.
pub const rounding = 1e-6

// Limits an allowance for rounding to a hundredth of a shape's size. One that's tiny for its
// coordinates can't have been rounded that coarsely.
pub fn capped_slack(slack: F64, size: F64) -> F64 { min(slack, size / 100.0) }

pub fn distance(a: Vertex, b: Vertex) -> F64 { length(a - b) }

pub fn area(vertices: [Vertex], corners: Triangle) -> F64 {
  [a, b, c] = corners
  length((vertices[b] - vertices[a]).cross(vertices[c] - vertices[a])) / 2.0
}

pub fn total_area(vertices: [Vertex], triangles: [Triangle]) -> F64 {
  var total = 0.0
  for corners in triangles { total += area(vertices, corners) }
  total
}

// A triangle that's been dropped has no area.
pub fn areas(vertices: [Vertex], triangles: [Triangle?]) -> List<F64> {
  triangles.map(given => if given is some(corners) { area(vertices, corners) } else { 0.0 })
}

// Its length is a flat ring's area, or the most that any other shows from one side. Seen from its
// tip, the ring runs counterclockwise.
pub fn area_vector(ring: [Vertex]) -> Vertex {
  var total = Vertex.zero()
  for at in 2..ring.size { total += (ring[at - 1] - ring[0]).cross(ring[at] - ring[0]) }
  total.scale(0.5)
}

// Returns the directions that are right and up, as seen from the tip of a normal. If it's zero, the
// view is from above.
pub fn axes_across(normal: Vertex) -> (Vertex, Vertex) {
  toward = normal.normalize() else Vertex { x: 0.0, y: 0.0, z: 1.0 }
  right = toward.unit_perpendicular() else panic("its length is 1")
  (right, toward.cross(right))
}

// Scaling by a power of two keeps the squares from overflowing or vanishing, and rounds nothing.
pub fn length(way: Vertex) -> F64 {
  largest = way.max_abs_component()
  if largest == 0.0 { return 0.0 }
  if 1e-100 < largest < 1e100 { return way.length() }

  (_, exponent) = largest.frexp()
  way.map(part => part.ldexp(-exponent)).length().ldexp(exponent)
}

// Links each triangle to those that share its edges. It's done once for a mesh, so that following a
// cut from one triangle to the next needs no search and compares no coordinates.

import ./exact { Vector, cross, difference }
import ./mesh { Triangle, Vertex }

// Side n of a triangle runs from corner n to the next corner.
internal type Side = Int where 0 <= it < 3

// The triangle across each side, or none at a gap.
internal type Neighbors = [Int?; 3]

// One side of one triangle. Sides on the same edge have the same `edge`, and `is_forward` says
// which way along it they run.
type HalfEdge { edge: Int, triangle: Int, side: Side, is_forward: Bool }

internal fn next_corner(corner: Side) -> Side {
  if corner == 2 { 0 } else { corner + 1 }
}

// Pairs sides that run along the same edge in opposite directions. Each side gets at most one
// partner, so a walk from neighbor to neighbor can only end at a gap or where it began.
internal fn link(vertices: [Vertex], triangles: [Triangle]) -> List<Neighbors> {
  var halves = List<HalfEdge>()
  for triangle, corners in triangles {
    for side in 0..3 {
      (start, end) = (corners[side], corners[next_corner(side)])
      edge = min(start, end) * vertices.size + max(start, end)
      halves.push(HalfEdge { edge, triangle, side, is_forward: start < end })
    }
  }

  halves.sort_by_int(half => half.edge)

  var neighbors = List<Neighbors>.filled(triangles.size, [none, none, none])
  for sharing in halves.chunks_by(half => half.edge) {
    if sharing is [a, b] {
      if a.is_forward != b.is_forward { join(edit neighbors, a, b) }
    } else if sharing.size > 2 {
      spokes = sharing.map(half => Spoke.new(vertices, triangles[half.triangle], half))
      join_wedges(edit neighbors, spokes)
    }
  }

  neighbors
}

// Where bodies touch along an edge, more than two triangles meet there. Seen from above, their cuts
// are spokes from one point, and each wedge of solid runs counterclockwise from a spoke that leaves
// the point to one that arrives.
type Spoke { half: HalfEdge, direction: Vector, is_leaving: Bool }

fn Spoke.new(vertices: [Vertex], corners: Triangle, half: HalfEdge) -> Spoke {
  (start, end) = (vertices[corners[half.side]], vertices[corners[next_corner(half.side)]])
  tip = vertices[corners[next_corner(next_corner(half.side))]]

  // A level edge is never cut, so either of its ends will do as the upper one.
  is_leaving = if start.z == end.z { half.is_forward } else { start.z > end.z }
  (low, high) = if is_leaving { (end, start) } else { (start, end) }

  // This is the way from the edge to the tip, at the tip's height.
  to_tip = exact.offset(low, tip).times(difference(high.z, low.z))
  direction = to_tip.minus(exact.offset(low, high).times(difference(tip.z, low.z)))
  Spoke { half, direction, is_leaving }
}

// Orders spokes counterclockwise. Where two walls coincide, one wedge ends before the next begins.
fn is_before(a: Spoke, b: Spoke) -> Bool {
  (a_half, b_half) = (half_turn(a.direction), half_turn(b.direction))
  if a_half != b_half { return a_half < b_half }

  sign = cross(a.direction, b.direction).sign()
  if sign != 0 { sign > 0 } else { b.is_leaving and not a.is_leaving }
}

// Returns 1 or -1 for the half of the circle that a direction is in. A triangle with no area has no
// direction, and gets 0.
fn half_turn(direction: Vector) -> Int {
  if direction.y.sign() != 0 { direction.y.sign() } else { direction.x.sign() }
}

// Pairs the two walls of each wedge, as brackets are paired, so that each body keeps its own
// outline and no two outlines cross. Sides are left over only if more of them run one way than the
// other.
fn join_wedges(edit neighbors: [Neighbors], take spokes: List<Spoke>) {
  spokes.sort_with(is_before)

  var leaving = List<HalfEdge>(), arriving = List<HalfEdge>()
  for spoke in spokes {
    if spoke.is_leaving {
      leaving.push(spoke.half)
    } else if leaving.pop() is some(other) {
      join(edit neighbors, other, spoke.half)
    } else {
      arriving.push(spoke.half)
    }
  }

  // These wedges run on past the place where the circle began.
  for half in arriving {
    if leaving.pop() is some(other) { join(edit neighbors, other, half) }
  }
}

fn join(edit neighbors: [Neighbors], a: HalfEdge, b: HalfEdge) {
  neighbors[a.triangle][a.side] = b.triangle
  neighbors[b.triangle][b.side] = a.triangle
}

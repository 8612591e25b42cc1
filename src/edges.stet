// Links each triangle to those that share its edges. It's done once for a mesh, so that following a
// cut from one triangle to the next needs no search and compares no coordinates.

import ./mesh { Triangle, Vertex }

// Side n of a triangle runs from corner n to the next corner.
internal type Side = Int where 0 <= it < 3

// The triangle across each side, or none at a gap.
internal type Neighbors = [Int?; 3]

// One side of one triangle. Sides on the same edge have the same `edge`, and `is_forward` says
// which way along it they run.
type HalfEdge { edge: Int, triangle: Int, side: Side, is_forward: Bool }

internal fn next_corner(corner: Side) -> Side {
  if corner == 2 { 0 } else { corner + 1 }
}

// Pairs sides that run along the same edge in opposite directions. Each side gets at most one
// partner, so a walk from neighbor to neighbor can only end at a gap or where it began.
internal fn link(vertices: [Vertex], triangles: [Triangle]) -> List<Neighbors> {
  var halves = List<HalfEdge>()
  for triangle, corners in triangles {
    for side in 0..3 {
      (start, end) = (corners[side], corners[next_corner(side)])
      edge = min(start, end) * vertices.size + max(start, end)
      halves.push(HalfEdge { edge, triangle, side, is_forward: start < end })
    }
  }

  halves.sort_by_int(half => half.edge)

  var neighbors = List<Neighbors>.filled(triangles.size, [none, none, none])
  for sharing in halves.chunks_by(half => half.edge) {
    if sharing is [a, b] {
      if a.is_forward != b.is_forward { join(edit neighbors, a, b) }
    } else {
      join_in_turn(edit neighbors, sharing)
    }
  }

  neighbors
}

// Pairs opposite sides as brackets are paired, leaving over only those that have no opposite.
fn join_in_turn(edit neighbors: [Neighbors], sharing: [HalfEdge]) {
  var waiting = List<HalfEdge>()
  for half in sharing {
    if waiting.last() is some(other) and other.is_forward != half.is_forward {
      join(edit neighbors, other, half)
      _ = waiting.pop()
    } else {
      waiting.push(half)
    }
  }
}

fn join(edit neighbors: [Neighbors], a: HalfEdge, b: HalfEdge) {
  neighbors[a.triangle][a.side] = b.triangle
  neighbors[b.triangle][b.side] = a.triangle
}

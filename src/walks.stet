// Links the faces that a plane cuts into walks, by following their shared edges. Only heights are
// compared, so no rounding can break a walk or join two.

import bitset { BitSet }
import ./edges { Side, next_corner }
import ./mesh { Mesh }
import ./sweep { is_below }

// Faces in the order that the cut passes through them, with the solid on its left as seen from
// above. A closed walk goes on from its last face to its first.
internal data Walk { faces: List<Int>, is_closed: Bool }

// A cut enters a face by the side that runs down through the plane, and leaves by the one that
// runs up.
internal type Slope = down | up

// Puts each of the faces in `cut`, which are in ascending order, into exactly one walk.
internal fn link(mesh: Mesh, level: F64, cut: [Int]) -> List<Walk> {
  claim if mesh.is_closed() {
    every walk in result { walk.is_closed }
  }

  lowest = cut.first() else return []

  // Counting from the lowest face keeps the set small, however much of the mesh is below the plane.
  var walked = BitSet.new(), walks = List<Walk>()
  for start in cut {
    if walked.has(start - lowest) { continue }
    walk = walk_through(mesh, level, start)
    for face in walk.faces { walked.add(face - lowest) }
    walks.push(walk)
  }

  walks
}

fn walk_through(mesh: Mesh, level: F64, start: Int) -> Walk {
  ahead = follow(mesh, level, start, :up)
  if ahead.is_closed { return ahead }

  behind = follow(mesh, level, start, :down)
  Walk { faces: behind.faces[1..].reversed() + ahead.faces, is_closed: false }
}

// Leaves each face by the side that has this slope, until there's a gap or it's back at the start.
fn follow(mesh: Mesh, level: F64, start: Int, slope: Slope) -> Walk {
  claim if mesh.is_closed() { result.is_closed }

  var faces = List<Int>(), face = start
  while faces.size < mesh.faces.size {
    faces.push(face)
    side = crossed_side(mesh, level, face, slope)
    face = mesh.neighbors[face][side] else return Walk { faces, is_closed: false }
    if face == start { return Walk { faces, is_closed: true } }
  }

  panic("sides are linked in pairs, so a walk meets no face twice")
}

internal fn crossed_side(mesh: Mesh, level: F64, face: Int, slope: Slope) -> Side {
  corners = mesh.faces[face].corners
  for side in 0..3 {
    starts_below = is_below(mesh.vertices[corners[side]].z, level)
    ends_below = is_below(mesh.vertices[corners[next_corner(side)]].z, level)
    if starts_below != ends_below and starts_below == (slope is :up) { return side }
  }

  panic("a face that's cut has a corner on each side of the plane")
}

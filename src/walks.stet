// Links the faces that a plane cuts into walks, by following their shared edges. Only heights are
// compared, so no rounding can break a walk or join two.

part proofs/walks

import bitset { BitSet }
import ./cuts { edge_with, has_slope, side_with }
import ./edges { SideNumber, are_opposite, run_of }
import ./mesh { Mesh, Vertex }
import ./plane { Plane, Slope }
import ./sweep { cut_among, cut_is_listed, is_under, spans }

// Faces in the order that the cut passes through them, with the solid on its left in the layer's
// coordinates. A closed walk goes on from its last face to its first.
internal data Walk { faces: List<Int>, is_closed: Bool }

// Puts each of the faces in `cut`, which are in ascending order, into exactly one walk.
internal fn link(mesh: Mesh, plane: Plane, cut: [Int]) -> List<Walk> {
  proved require cut == cut_among(mesh, plane, mesh.faces.size)

  claim never panics
  claim terminates
  claim every walk in result { walk.is_whole(mesh, plane) }
  claim every face: Int {
    result.count(walk => walk.faces.has(face)) == Int(spans(mesh, face, plane))
  }

  claim if mesh.is_closed() {
    every walk in result { walk.is_closed }
  }

  proof cut_is_listed(mesh, plane, mesh.faces.size)
  lowest = cut.first() else return []

  // Counting from the lowest face keeps the set small, however much of the mesh is below the plane.
  var walked = BitSet.new(), walks = List<Walk>()
  for at, start in cut {
    invariant every walk in walks { walk.is_whole(mesh, plane) }
    invariant every face: Int {
      walks.count(walk => walk.faces.has(face)) == Int(face >= lowest and walked.has(face - lowest))
    }

    invariant every done in cut[..at] { walked.has(done - lowest) }

    if walked.has(start - lowest) { continue }
    walk = walk_through(mesh, plane, start)
    prove every face in walk.faces { walks.count(other => other.faces.has(face)) == 0 } by {
      is_unwalked(mesh, plane, walks, walk, start, face)
    }

    spec before = walked
    for count, face in walk.faces {
      invariant every other: Int {
        if other >= lowest {
          walked.has(other - lowest)
            == (before.has(other - lowest) or walk.faces[..count].has(other))
        }
      }

      walked.add(face - lowest)
    }

    walks.push(walk)
  }

  walks
}

fn walk_through(mesh: Mesh, plane: Plane, start: Int) -> Walk {
  proved require spans(mesh, start, plane)

  claim never panics
  claim result.is_whole(mesh, plane) and result.faces.has(start)
  claim if mesh.is_closed() { result.is_closed }

  ahead = follow(mesh, plane, start, plane.way_out())
  if ahead.is_closed { return ahead }

  behind = follow(mesh, plane, start, plane.way_in())
  proof open_both_ways(mesh, plane, ahead, behind)
  proof halves_join(mesh, plane, ahead, behind)
  Walk { faces: behind.faces[1..].reversed() + ahead.faces, is_closed: false }
}

// Leaves each face by the side that has this slope, until there's a gap or it's back at the start.
fn follow(mesh: Mesh, plane: Plane, start: Int, slope: Slope) -> Walk {
  proved require spans(mesh, start, plane)

  claim never panics
  claim result.runs_to_its_end(mesh, plane, slope) and result.faces[0] == start
  claim result.faces.all_distinct(face => face)
  claim if mesh.is_closed() { result.is_closed }

  var faces = List<Int>(), face = start
  while faces.size < mesh.faces.size {
    invariant is_path(mesh, plane, faces + [face], slope) and (faces + [face])[0] == start
    invariant (faces + [face]).all_distinct(each => each)

    faces.push(face)
    proof steps_lead_back(mesh, plane, face, slope)
    side = crossed_side(mesh, plane, face, slope)
    face = mesh.neighbors[face][side] else return Walk { faces, is_closed: false }
    if face == start { return Walk { faces, is_closed: true } }
  }

  proof pigeonhole_in_range(faces + [face], each => each, 0, mesh.faces.size)
  panic("sides are linked in pairs, so a walk meets no face twice")
}

internal fn crossed_side(mesh: Mesh, plane: Plane, face: Int, slope: Slope) -> SideNumber {
  claim result == side_with(mesh.vertices, plane, mesh.faces[face].corners, slope)

  [a, b, c] = mesh.faces[face].corners
  if runs_through(mesh.vertices[a], mesh.vertices[b], plane, slope) { return 0 }
  if runs_through(mesh.vertices[b], mesh.vertices[c], plane, slope) { return 1 }
  if runs_through(mesh.vertices[c], mesh.vertices[a], plane, slope) { return 2 }

  panic("a face that's cut has a corner on each side of the plane")
}

fn runs_through(start: Vertex, end: Vertex, plane: Plane, slope: Slope) -> Bool {
  is_under(start, plane) == (slope is :up) and is_under(end, plane) != (slope is :up)
}

// The face across the side that has this slope, or none at a gap.
internal spec fn step(mesh: Mesh, plane: Plane, face: Int, slope: Slope) -> Int? {
  opaque

  held = mesh.faces.get(face) else return none
  across = mesh.neighbors.get(face) else return none
  across[side_with(mesh.vertices, plane, held.corners, slope)]
}

// The plane cuts each of these faces, and each is a step from the one before.
internal spec fn is_path(mesh: Mesh, plane: Plane, faces: [Int], slope: Slope) -> Bool {
  faces.size > 0
    and (every face in faces { spans(mesh, face, plane) })
    and every at in 1..faces.size {
      step(mesh, plane, faces[at - 1], slope) == faces[at]
        and step(mesh, plane, faces[at], opposite(slope)) == faces[at - 1]
    }
}

internal spec fn opposite(slope: Slope) -> Slope {
  if slope is :up { :down } else { :up }
}

internal spec fn Walk.runs_to_its_end(self, mesh: Mesh, plane: Plane, slope: Slope) -> Bool {
  is_path(mesh, plane, @faces, slope)
    and if @is_closed {
      step(mesh, plane, @faces[@faces.size - 1], slope) == @faces[0]
        and step(mesh, plane, @faces[0], opposite(slope)) == @faces[@faces.size - 1]
    } else {
      step(mesh, plane, @faces[@faces.size - 1], slope) is none
    }
}

// It meets no face twice, and goes all the way around, or from a gap to a gap.
internal spec fn Walk.is_whole(self, mesh: Mesh, plane: Plane) -> Bool {
  @runs_to_its_end(mesh, plane, plane.way_out())
    and @faces.all_distinct(face => face)
    and (@is_closed or step(mesh, plane, @faces[0], plane.way_in()) is none)
}

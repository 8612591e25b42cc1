// The lemmas that only the proofs in walks.stet need.

part of walks

// The next face shares the edge that the cut leaves by, so it's cut too, and enters by that edge.
internal proof fn steps_lead_back(mesh: Mesh, plane: Plane, face: Int, slope: Slope) {
  require spans(mesh, face, plane)

  claim if step(mesh, plane, face, slope) is some(next) {
    spans(mesh, next, plane)
      and step(mesh, plane, next, opposite(slope)) == face
      and edge_with(mesh.vertices, plane, mesh.faces[next].corners, opposite(slope))
        == edge_with(mesh.vertices, plane, mesh.faces[face].corners, slope)
  }

  corners = mesh.faces[face].corners
  side = side_with(mesh.vertices, plane, corners, slope)
  prove has_slope(mesh.vertices, plane, run_of(corners, side), slope)
  prove mesh.faces.map(each => each.corners)[face] == corners
  if mesh.neighbors[face][side] is some(next) {
    prove mesh.faces.map(each => each.corners)[next] == mesh.faces[next].corners
    prove any back in 0..3 {
      are_opposite(run_of(corners, side), run_of(mesh.faces[next].corners, back))
        and has_slope(mesh.vertices, plane, run_of(mesh.faces[next].corners, back), opposite(slope))
        and mesh.neighbors[next][back] == face
    }
  }
}

// If the walk backward came around, the walk forward would stay in that circle and meet no gap.
proof fn open_both_ways(mesh: Mesh, plane: Plane, ahead: Walk, behind: Walk) {
  require ahead.runs_to_its_end(mesh, plane, plane.way_out())
    and behind.runs_to_its_end(mesh, plane, plane.way_in())
  require ahead.faces[0] == behind.faces[0] and not ahead.is_closed

  claim not behind.is_closed

  if behind.is_closed {
    prove every at in 0..ahead.faces.size { behind.faces.has(ahead.faces[at]) }
  }
}

proof fn halves_join(mesh: Mesh, plane: Plane, ahead: Walk, behind: Walk) {
  require ahead.runs_to_its_end(mesh, plane, plane.way_out())
    and behind.runs_to_its_end(mesh, plane, plane.way_in())
  require ahead.faces[0] == behind.faces[0] and not behind.is_closed

  spec faces = behind.faces[1..].reversed() + ahead.faces
  claim is_path(mesh, plane, faces, plane.way_out())
    and step(mesh, plane, faces[0], plane.way_in()) is none
  claim faces.all_distinct(face => face)

  // The two halves can't overlap, since the whole path begins at a gap.
  prove every later in 0..faces.size {
    every earlier in 0..later { faces[earlier] != faces[later] }
  } by {
    never_returns(mesh, plane, faces, earlier, later)
  }
}

// A path from a gap can't meet a face twice, since it would then have met the one before twice too.
proof fn never_returns(mesh: Mesh, plane: Plane, faces: [Int], earlier: Int, later: Int) {
  require is_path(mesh, plane, faces, plane.way_out())
    and step(mesh, plane, faces[0], plane.way_in()) is none
  require 0 <= earlier < later < faces.size

  claim faces[earlier] != faces[later]

  if earlier > 0 { never_returns(mesh, plane, faces, earlier - 1, later - 1) }
}

// Two whole walks that have one face in common have them all.
proof fn meeting_walks_agree(mesh: Mesh, plane: Plane, a: Walk, b: Walk, at: Int) {
  require a.is_whole(mesh, plane) and b.is_whole(mesh, plane) and 0 <= at < a.faces.size

  claim b.faces.has(a.faces[at]) == b.faces.has(a.faces[0])

  if at > 0 { meeting_walks_agree(mesh, plane, a, b, at - 1) }
}

proof fn is_unwalked(mesh: Mesh, plane: Plane, walks: [Walk], walk: Walk, start: Int, face: Int) {
  require walk.is_whole(mesh, plane) and every other in walks { other.is_whole(mesh, plane) }
  require walk.faces.has(start) and walk.faces.has(face)
  require walks.count(other => other.faces.has(start)) == 0

  claim walks.count(other => other.faces.has(face)) == 0

  if walk.faces.find(start) is some(start_at) and walk.faces.find(face) is some(face_at) {
    prove every other in walks { other.faces.has(face) == other.faces.has(start) } by {
      meeting_walks_agree(mesh, plane, walk, other, start_at)
      meeting_walks_agree(mesh, plane, walk, other, face_at)
    }
  }
}

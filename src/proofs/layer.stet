// The terms and lemmas that only the proof of `build` needs.

part of layer

spec fn corners_of(mesh: Mesh, face: Int) -> [Int; 3] {
  if mesh.faces.get(face) is some(held) { held.corners } else { [0, 0, 0] }
}

spec fn source_of(mesh: Mesh, face: Int) -> Int {
  if mesh.faces.get(face) is some(held) { held.source } else { -1 }
}

spec fn face_end(mesh: Mesh, plane: Plane, face: Int, slope: Slope) -> Point {
  cut_end(mesh.vertices, plane, corners_of(mesh, face), slope)
}

spec fn has_side(mesh: Mesh, plane: Plane, face: Int) -> Bool {
  opaque

  has_length(mesh.vertices, plane, corners_of(mesh, face))
}

// The triangles that are reported for these faces.
spec fn sources(mesh: Mesh, plane: Plane, faces: [Int]) -> [Int] {
  faces.filter(face => has_side(mesh, plane, face)).map(face => source_of(mesh, face))
}

spec fn times_walked(mesh: Mesh, plane: Plane, found: [Walk], triangle: Int) -> Int {
  found.sum(walk => sources(mesh, plane, walk.faces).count_of(triangle))
}

// The walk is whole, and these are where it enters its faces.
spec fn are_entries(entered: [Crossing], mesh: Mesh, plane: Plane, walk: Walk) -> Bool {
  walk.is_whole(mesh, plane) and entered.size == walk.faces.size and every at, entry in entered {
    identical(entry.point, face_end(mesh, plane, walk.faces[at], plane.way_in()))
  }
}

spec fn point_at(entered: [Crossing], at: Int, end: Point) -> Point {
  if entered.get(at) is some(entry) { entry.point } else { end }
}

// These are the starts of these triangles' cuts, which follow each other and stop at `end`.
spec fn lead_to(end: Point, mesh: Mesh, plane: Plane, starts: [Point], triangles: [Int]) -> Bool {
  starts.size == triangles.size and every at, triangle in triangles {
    is_cut_of(
      mesh,
      plane,
      triangle,
      starts[at],
      if at + 1 < starts.size { starts[at + 1] } else { end },
    )
  }
}

proof fn gaps_have_surplus(mesh: Mesh, plane: Plane, face: Int, slope: Slope) {
  require spans(mesh, face, plane) and walks.step(mesh, plane, face, slope) is none

  spec edge = edge_with(mesh.vertices, plane, mesh.faces[face].corners, slope)
  claim if slope is :up {
    surplus(mesh.triangles, edge.0, edge.1) > 0
  } else {
    surplus(mesh.triangles, edge.1, edge.0) > 0
  }
}

// One face's cut ends just where the next one's starts, since both are worked out from one edge.
proof fn cuts_meet(mesh: Mesh, plane: Plane, walk: Walk, at: Int) {
  require walk.is_whole(mesh, plane) and 0 <= at < walk.faces.size

  spec next = if at + 1 < walk.faces.size { at + 1 } else { 0 }
  claim if next > 0 or walk.is_closed {
    identical(
      face_end(mesh, plane, walk.faces[at], plane.way_out()),
      face_end(mesh, plane, walk.faces[next], plane.way_in()),
    )
  }

  walks.steps_lead_back(mesh, plane, walk.faces[at], plane.way_out())
}

proof fn nesting_keeps_sides(
  mesh: Mesh,
  plane: Plane,
  ring_walks: [Walk],
  placements: [Placement],
  loops: [Loop],
  triangle: Int,
) {
  require is_permutation(placements.map(placed => placed.ring), range_list(0, ring_walks.size))
  require loops.size == placements.size
  require every at, placed in placements {
    ring_walks.get(placed.ring) is some(walk)
      and loops[at].triangles == sources(mesh, plane, walk.faces)
  }

  claim loops.sum(outline => outline.triangles.count_of(triangle))
    == times_walked(mesh, plane, ring_walks, triangle)

  counts = ring_walks.map(walk => sources(mesh, plane, walk.faces).count_of(triangle))
  order = placements.map(placed => placed.ring)
  permutation_sum(order, range_list(0, ring_walks.size), at => counts.get(at) else 0)
  prove loops.map(outline => outline.triangles.count_of(triangle))
    == order.map(at => counts.get(at) else 0)
}

proof fn walks_give_each_side_once(mesh: Mesh, plane: Plane, found: [Walk], triangle: Int) {
  require every walk in found { walk.is_whole(mesh, plane) }
  require every face: Int {
    found.count(walk => walk.faces.has(face)) == Int(spans(mesh, face, plane))
  }

  claim times_walked(mesh, plane, found, triangle) == Int(
    mesh.triangles.get(triangle) is some(corners) and gives_side(mesh.vertices, plane, corners)
  )

  face = mesh.faces.find_where(held => held.source == triangle) else -1
  prove every other in 0..mesh.faces.size {
    (source_of(mesh, other) == triangle) == (other == face)
  }

  prove every walk in found {
    sources(mesh, plane, walk.faces).count_of(triangle)
      == Int(has_side(mesh, plane, face) and walk.faces.has(face))
  } by {
    names_only_one_face(mesh, plane, walk.faces, face, triangle)
  }

  prove times_walked(mesh, plane, found, triangle)
    == if has_side(mesh, plane, face) { found.count(walk => walk.faces.has(face)) } else { 0 }
  prove (has_side(mesh, plane, face) and spans(mesh, face, plane))
    == (mesh.triangles.get(triangle) is some(corners) and gives_side(mesh.vertices, plane, corners))
}

proof fn names_only_one_face(mesh: Mesh, plane: Plane, faces: [Int], face: Int, triangle: Int) {
  require faces.all_distinct(each => each)
  require every other in faces { (source_of(mesh, other) == triangle) == (other == face) }

  claim sources(mesh, plane, faces).count_of(triangle)
    == Int(has_side(mesh, plane, face) and faces.has(face))

  if faces.size > 0 {
    names_only_one_face(mesh, plane, faces[..faces.size - 1], face, triangle)
  }
}

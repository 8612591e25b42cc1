// A triangle mesh, checked and prepared for slicing.

part proofs/mesh

import vectors { Vec3 }
import ./edges { Neighbors, SharedEdges, has_no_gaps }
import ./facing
import ./shells
import ./surface { Surface }

// A volume multiplies three coordinates, and beyond this size the product could overflow an F64.
pub const max_coordinate = 1e100

pub type Vertex = Vec3<F64>

// Three positions in the list of vertices, counterclockwise as seen from outside the solid.
pub type Triangle = [Int; 3]

// Each case holds the position of the first vertex or triangle that's at fault.
pub type MeshError = bad_vertex(Int) | bad_triangle(Int)

pub MeshError is Shown {
  fn text(self) -> Text {
    match self {
      :bad_vertex(at) => "vertex {at} has a coordinate that isn't a number within ±{max_coordinate}"
      :bad_triangle(at) => "triangle {at} refers to a vertex that doesn't exist"
    }
  }
}

// A triangle, with its position in the caller's list and the heights that it reaches.
internal data Face { corners: Triangle, source: Int, bottom: F64, top: F64 }

// The faces are in order of their bottoms, which is the order in which a sweep meets them.
pub type Mesh {
  internal readonly vertices: List<Vertex>,
  internal readonly faces: List<Face>,
  internal readonly neighbors: List<Neighbors>,
  internal readonly shell_of: List<Int>,
  has_gaps: Bool,

  // The caller's triangles, with those of each body that was inside out turned over.
  internal readonly triangles: ProofOnly<List<Triangle>>,
}
  claim are_faces_of(@faces, @triangles)
  claim edges.are_paired(@faces.map(face => face.corners), @neighbors)
  claim edges.has_only_real_gaps(@faces.map(face => face.corners), @neighbors)
  claim has_no_gaps(@neighbors) == is_balanced(@triangles)
  claim @has_gaps != is_balanced(@triangles)
  claim have_same_surpluses(@faces.map(face => face.corners), @triangles)
  claim are_in_order(@faces)
  claim every vertex in @vertices { is_in_range(vertex) }
  claim every face in @faces { spans_its_corners(face, @vertices) }

// Checks a mesh, and finds which triangles share an edge. They share one only if they use the same
// two positions in `vertices`, and not if they use other vertices with equal coordinates.
//
// In a closed mesh, each body that's inside out is turned right side out, with its cavities.
pub fn Mesh.new(take vertices: List<Vertex>, triangles: [Triangle]) -> Mesh fails MeshError {
  claim succeeds == is_well_formed(old vertices, triangles)
  claim if fails problem { is_first_fault(problem, old vertices, triangles) }
  claim if succeeds { result.is_closed() == is_balanced(triangles) }
  claim if succeeds { identical(result.vertices, old vertices) }
  claim if succeeds {
    result.triangles == triangles
      or (is_balanced(triangles) and are_given_or_turned(result.triangles, triangles))
  }

  if vertices.find_where(vertex => not is_in_range(vertex)) is some(at) { fail :bad_vertex(at) }
  if triangles.find_where(corners => not are_among(corners, vertices.size)) is some(at) {
    fail :bad_triangle(at)
  }

  var held: ProofOnly<List<Triangle>> = proof_only(triangles)
  var faces = sorted_faces(vertices, triangles)
  var (neighbors, shared_edges) = edges.link(vertices, faces.map(face => face.corners), :by_wedge)
  var shell_of = shells.label(neighbors)

  // A mesh with gaps has no inside to go by.
  has_gaps = not has_no_gaps(neighbors)
  if not has_gaps {
    is_chosen = faces_to_turn(vertices, faces, neighbors, shell_of, shared_edges)
    if is_chosen.has(true) {
      turn(edit faces, edit held, is_chosen)
      neighbors = edges.link(vertices, faces.map(face => face.corners), :by_wedge).0
      shell_of = shells.label(neighbors)
    }
  }

  Mesh { vertices, faces, neighbors, shell_of, has_gaps, triangles: held }
}

fn sorted_faces(vertices: [Vertex], triangles: [Triangle]) -> List<Face> {
  proved require every vertex in vertices { is_in_range(vertex) }

  claim are_faces_of(result, triangles)
  claim have_same_surpluses(result.map(face => face.corners), triangles)
  claim every face in result { spans_its_corners(face, vertices) }
  claim are_in_order(result)

  var faces = List<Face>()
  for source, [a, b, c] in triangles {
    invariant are_faces_of(faces, triangles[..source])
    invariant have_same_surpluses(faces.map(face => face.corners), triangles[..source])
    invariant every face in faces { spans_its_corners(face, vertices) }

    // A triangle that repeats a vertex is a line whose two sides cancel, so it bounds nothing.
    if a == b or b == c or c == a { continue }

    bottom = min(vertices[a].z, min(vertices[b].z, vertices[c].z))
    top = max(vertices[a].z, max(vertices[b].z, vertices[c].z))
    faces.push(Face { corners: [a, b, c], source, bottom, top })
  }

  faces.sort_by(face => face.bottom)
  faces
}

// Returns true if the mesh is closed and consistently oriented, which means that as many triangles
// run along each edge in one direction as in the other.
pub fn Mesh.is_closed(self) -> Bool {
  claim result == is_balanced(@triangles)

  not @has_gaps
}

// Says which faces of a closed mesh are inside out. They've been linked by wedge.
fn faces_to_turn(
  vertices: [Vertex],
  faces: [Face],
  neighbors: [Neighbors],
  shell_of: [Int],
  shared_edges: SharedEdges,
) -> List<Bool> {
  proved require every vertex in vertices { is_in_range(vertex) }
  proved require every face in faces {
    has_three_vertices(face.corners) and spans_its_corners(face, vertices)
  }

  proved require edges.are_paired(faces.map(face => face.corners), neighbors)
    and has_no_gaps(neighbors)
  proved require is_balanced(faces.map(face => face.corners))
  proved require shell_of.size == faces.size
    and every at in 0..faces.size { shells.is_joined(neighbors[at], shell_of, shell_of[at]) }

  claim result.size == faces.size
    and is_balanced(with_turned(faces.map(face => face.corners), result))

  // Wedges can only have joined an inside-out body to another if something faces inward.
  found = surfaces(vertices, faces, shell_of)
  may_be_joined = match shared_edges {
    :absent => false
    :alternating => found.any(surface => surface.faces_inward(vertices))
    :tangled => true
  }

  if not may_be_joined {
    is_inside_out = facing.find_inside_out(vertices, found)
    is_chosen = shell_of.map(shell => is_inside_out[shell])
    proof turning_shells_keeps_balance(faces.map(face => face.corners), neighbors, is_chosen)
    return is_chosen
  }

  triangles = faces.map(face => face.corners)
  (apart, _) = edges.link(vertices, triangles, :by_body(edges.find_bodies(vertices, triangles)))
  surface_of = shells.label(apart)
  is_inside_out = facing.find_inside_out(vertices, surfaces(vertices, faces, surface_of))
  is_chosen = surface_of.map(shell => is_inside_out[shell])
  proof turning_shells_keeps_balance(triangles, apart, is_chosen)
  is_chosen
}

fn surfaces(vertices: [Vertex], faces: [Face], shell_of: [Int]) -> List<Surface> {
  var shells_triangles = List<List<Triangle>>()
  for at, face in faces {
    if shell_of[at] == shells_triangles.size { shells_triangles.push([]) }
    shells_triangles[shell_of[at]].push(face.corners)
  }

  var all = List<Surface>()
  for triangles in take shells_triangles { all.push(Surface.new(vertices, triangles)) }
  all
}

// Turns over the chosen faces, and the triangles that they came from.
fn turn(edit faces: List<Face>, edit triangles: ProofOnly<List<Triangle>>, is_chosen: [Bool]) {
  proved require is_chosen.size == faces.size and are_faces_of(faces, triangles)
  proved require have_same_surpluses(faces.map(face => face.corners), triangles)

  claim faces.size == (old faces).size and every at, face in old faces {
    identical(faces[at], if is_chosen[at] { face.turned() } else { face })
  }

  claim faces.map(face => face.corners)
    == with_turned((old faces).map(face => face.corners), is_chosen)
  claim are_faces_of(faces, triangles) and are_given_or_turned(triangles, old triangles)
  claim have_same_surpluses(faces.map(face => face.corners), triangles)

  for at in 0..faces.size {
    invariant are_faces_of(faces, triangles) and are_given_or_turned(triangles, old triangles)
    invariant have_same_surpluses(faces.map(face => face.corners), triangles)

    if not is_chosen[at] { continue }

    [a, b, c] = faces[at].corners
    faces[at].corners = [a, c, b]
    triangles = proof_only(triangles.with_item_at(faces[at].source, [a, c, b]))
  }
}

fn is_in_range(vertex: Vertex) -> Bool {
  [vertex.x, vertex.y, vertex.z].all(coordinate => coordinate.abs() <= max_coordinate)
}

fn are_among(corners: Triangle, count: Int) -> Bool { corners.all(corner => 0 <= corner < count) }

internal spec fn is_well_formed(vertices: [Vertex], triangles: [Triangle]) -> Bool {
  (every v in vertices {
    v.x.abs() <= 1e100 and v.y.abs() <= 1e100 and v.z.abs() <= 1e100
  })
    and every corners in triangles {
      every corner in corners { 0 <= corner < vertices.size }
    }
}

// The vertices are checked before the triangles.
internal spec fn is_first_fault(
  problem: MeshError,
  vertices: [Vertex],
  triangles: [Triangle],
) -> Bool {
  match problem {
    :bad_vertex(at) => 0 <= at < vertices.size
      and is_well_formed(vertices[..at], [])
      and not is_well_formed([vertices[at]], [])
    :bad_triangle(at) => 0 <= at < triangles.size
      and is_well_formed(vertices, triangles[..at])
      and not is_well_formed(vertices, [triangles[at]])
  }
}

// What it means for triangles to be closed and consistently oriented: as many of them run along
// each edge in one direction as in the other.
pub spec fn is_balanced(triangles: [Triangle]) -> Bool {
  every start: Int {
    every end: Int { surplus(triangles, start, end) == 0 }
  }
}

// How many more sides run from `start` to `end` than run back.
pub spec fn surplus(triangles: [Triangle], start: Int, end: Int) -> Int {
  triangles.sum(corners => sides_along(corners, start, end) - sides_along(corners, end, start))
}

spec fn sides_along(corners: Triangle, start: Int, end: Int) -> Int {
  [a, b, c] = corners
  Int(a == start and b == end) + Int(b == start and c == end) + Int(c == start and a == end)
}

spec fn have_same_surpluses(a: [Triangle], b: [Triangle]) -> Bool {
  every start: Int {
    every end: Int { surplus(a, start, end) == surplus(b, start, end) }
  }
}

pub spec fn turned_over(corners: Triangle) -> Triangle { [corners[0], corners[2], corners[1]] }

spec fn Face.turned(self) -> Face { Face { ..self, corners: turned_over(@corners) } }

pub spec fn are_given_or_turned(held: [Triangle], given: [Triangle]) -> Bool {
  held.size == given.size
    and every at, corners in given { held[at] == corners or held[at] == turned_over(corners) }
}

internal spec fn has_three_vertices(corners: Triangle) -> Bool {
  corners[0] != corners[1] and corners[1] != corners[2] and corners[2] != corners[0]
}

// Each triangle that has three vertices is one face, and there are no other faces.
spec fn are_faces_of(faces: [Face], triangles: [Triangle]) -> Bool {
  (every face in faces {
    triangles.get(face.source) == face.corners and has_three_vertices(face.corners)
  })
    and faces.all_distinct(face => face.source)
    and every source, corners in triangles {
      if has_three_vertices(corners) {
        any face in faces { face.source == source }
      }
    }
}

spec fn are_in_order(faces: [Face]) -> Bool {
  every later, face in faces {
    every earlier in 0..later { faces[earlier].bottom <= face.bottom }
  }
}

// A face's bottom and top are the heights of its lowest and highest corners.
spec fn spans_its_corners(face: Face, vertices: [Vertex]) -> Bool {
  [a, b, c] = face.corners
  vertices.get(a) is some(p)
    and vertices.get(b) is some(q)
    and vertices.get(c) is some(r)
    and [p.z, q.z, r.z].all(z => face.bottom <= z <= face.top)
    and (face.bottom == p.z or face.bottom == q.z or face.bottom == r.z)
    and (face.top == p.z or face.top == q.z or face.top == r.z)
}

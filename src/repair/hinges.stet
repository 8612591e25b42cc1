// A hinge is an edge whose two triangles belong to bodies that only touch there.
//
// Such an edge should have four triangles. If each body has lost or split one of its own, the two
// that are left look like neighbors, and the bodies would be mended as one surface. So no triangle
// is turned to face like another across a hinge, and a gap that one runs across is parted there.

import ../mesh { Triangle, Vertex }
import ./covering { cover }
import ./half_edges { HalfEdge, by_edge, is_closed }
import ./hinge_search { mark_hinges }
import ./measure { area_vector, length, rounding, total_area }

// The parts of a gap are one seam if their areas cancel to less than this share of their sum. Two
// equal parts do when they face each other within about 14°, since this is the sine of half that.
const seam_share = 1.0 / 8.0

// For each vertex, the positions of its hinges among the mesh's edges, in ascending order. Turning
// triangles doesn't change those.
pub type Hinges { at_vertex: Map<Int, List<Int>> }

pub fn Hinges.empty() -> Hinges { Hinges { at_vertex: Map() } }

pub fn Hinges.find(
  vertices: [Vertex],
  triangles: [Triangle?],
  halves: [HalfEdge],
  weld_distance: F64,
) -> Hinges {
  if is_closed(halves) { return Hinges.empty() }

  edges = by_edge(halves)
  var at_vertex = Map<Int, List<Int>>()
  for edge, is_hinge in mark_hinges(vertices, triangles, edges, weld_distance) {
    if not is_hinge { continue }
    at_vertex.get_or_insert(edges[edge][0].start, []).push(edge)
    at_vertex.get_or_insert(edges[edge][0].end, []).push(edge)
  }

  Hinges { at_vertex }
}

pub fn Hinges.is_empty(self) -> Bool { @at_vertex.is_empty() }

// `vertex` is either end of the edge.
pub fn Hinges.has(self, edge: Int, vertex: Int) -> Bool {
  @at_vertex.get(vertex) is some(own)
    and own.get(own.partition_point(other => other < edge)) == edge
}

// Cuts each ring apart at the hinges that run across it, if that leaves the faces of several
// bodies.
pub fn Hinges.part_rings(
  self,
  vertices: [Vertex],
  edges: [[HalfEdge]],
  take rings: List<List<HalfEdge>>,
) -> List<List<HalfEdge>> {
  if @is_empty() { return rings }

  rings.flat_map(ring => {
    parts = @cut(edges, ring)
    if parts.size == 1 or are_separate_faces(vertices, parts) { parts } else { [ring] }
  })
}

// Follows a ring, and cuts off a part whenever a hinge leads back to a vertex on the path.
fn Hinges.cut(self, edges: [[HalfEdge]], ring: [HalfEdge]) -> List<List<HalfEdge>> {
  var parts = List<List<HalfEdge>>(), path = List<HalfEdge>(), place_in_path = Map<Int, Int>()
  for half in ring {
    if @at_vertex.get(half.start) is some(own) {
      var reached = own.filter_map(edge => both_ways(edges[edge], half.start))
      reached.retain(((back, _)) => place_in_path.has(back.end))
      reached.sort_by(((back, _)) => -place_in_path[back.end])
      for (back, onward) in reached {
        part = path.split_off(place_in_path[back.end])
        for passed in part[1..] { _ = place_in_path.swap_remove(passed.start) }
        parts.push(part + [back])
        path.push(onward)
      }

      place_in_path[half.start] = path.size
    }

    path.push(half)
  }

  parts + [path]
}

// Returns a hinge's side that leaves a vertex, and the one that arrives there. If they both run one
// way, the hinge is on a gap, and not across it.
fn both_ways(sharing: [HalfEdge], vertex: Int) -> (HalfEdge, HalfEdge)? {
  [a, b] = sharing else panic("a hinge has two sides")
  if a.start == b.start { none } else if a.start == vertex { (a, b) } else { (b, a) }
}

// Returns true if each part is flat, as a missing face is, and they aren't one seam.
fn are_separate_faces(vertices: [Vertex], parts: [List<HalfEdge>]) -> Bool {
  var whole = Vertex.zero(), shown = 0.0, covered = 0.0
  for part in parts {
    corners = part.map(half => half.start)
    normal = area_vector(corners.map(at => vertices[at]))
    whole += normal
    shown += length(normal)
    covered += total_area(vertices, cover(vertices, corners))
  }

  covered <= shown * (1.0 + rounding) and length(whole) >= shown * seam_share
}

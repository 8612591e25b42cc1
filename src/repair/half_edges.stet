// Which triangles run along each edge of a mesh that's being repaired.

import graph { UnionFind }
import ../mesh { Triangle }

// One side of one triangle, which runs from `start` to `end`.
pub data HalfEdge { start: Int, end: Int, triangle: Int }

pub fn HalfEdge.is_forward(self) -> Bool { @start < @end }

fn HalfEdge.edge(self) -> (Int, Int) { (min(@start, @end), max(@start, @end)) }

pub fn is_proper(corners: Triangle) -> Bool {
  corners[0] != corners[1] and corners[1] != corners[2] and corners[2] != corners[0]
}

// Lists every side once, with those that are on the same edge together. A triangle that's been
// dropped has none, and nor has one that names a vertex twice, since its sides cancel.
pub fn sorted_half_edges(triangles: [Triangle?], vertex_count: Int) -> List<HalfEdge> {
  var halves = List<HalfEdge>()
  for triangle, corners in triangles {
    if corners is some([a, b, c]) and is_proper([a, b, c]) {
      for (start, end) in [(a, b), (b, c), (c, a)] {
        halves.push(HalfEdge { start, end, triangle })
      }
    }
  }

  halves.sort_by_int(half => half.edge().0 * vertex_count + half.edge().1)
  halves
}

// Splits sorted sides into those of each edge.
pub fn by_edge(halves: [HalfEdge]) -> List<[HalfEdge]> { halves.chunks_by(half => half.edge()) }

// Says whether more of one edge's sides run one way than the other.
fn is_open(sharing: [HalfEdge]) -> Bool {
  2 * sharing.count(half => half.is_forward()) != sharing.size
}

// Each step of a repair asks this, so it doesn't spend time on making a list of the edges.
pub fn is_closed(halves: [HalfEdge]) -> Bool {
  var surplus = 0
  for at, half in halves {
    if surplus != 0 and half.edge() != halves[at - 1].edge() { return false }
    surplus += if half.is_forward() { 1 } else { -1 }
  }

  surplus == 0
}

// Says for each vertex whether it's on an open edge.
pub fn open_vertices(edges: [[HalfEdge]], vertex_count: Int) -> List<Bool> {
  var found = List.filled(vertex_count, false)
  for sharing in edges {
    if not is_open(sharing) { continue }
    found[sharing[0].start] = true
    found[sharing[0].end] = true
  }

  found
}

// A piece is the triangles that are joined through edges. This labels each with its earliest.
pub fn label_pieces(edges: [[HalfEdge]], triangle_count: Int) -> List<Size> {
  var pieces = UnionFind.new()
  for sharing in edges {
    for half in sharing[1..] { _ = pieces.union(sharing[0].triangle, half.triangle) }
  }

  pieces.labels(triangle_count)
}

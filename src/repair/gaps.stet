// Finds the rings of open edges in a mesh.

import /src/mesh { Triangle, Vertex }
import ./measure { areas }
import ./sides { Side, label_pieces }

// A ring of open edges, and the area of the pieces that it borders. No vertex comes twice, the
// first is the earliest, and they run the way that the triangles around them do.
pub data Rim { vertices: List<Int>, piece_area: F64 }

// Puts each side that has no partner in one rim. The rims are in order of their vertices.
pub fn find_rims(vertices: [Vertex], triangles: [Triangle?], edges: [[Side]]) -> List<Rim> {
  var open = List<Side>()
  for sharing in edges { open.append(unpaired(sharing)) }
  if open.is_empty() { return [] }

  // As many open sides arrive at a vertex as leave it, so these two orders line up.
  open.sort_by_int(side => side.end)
  var next = List.filled_by(open.size, at => at)
  next.sort_by_int(at => open[at].start)

  pieces = Pieces.new(vertices, triangles, edges)
  var rims = trace(open, next, vertices.size).map(ring => pieces.rim_of(ring))
  rims.sort_with((a, b) => a.vertices < b.vertices)
  rims
}

// Each triangle's piece, and each piece's area.
type Pieces { piece_of: List<Size>, areas: List<F64> }

fn Pieces.new(vertices: [Vertex], triangles: [Triangle?], edges: [[Side]]) -> Pieces {
  piece_of = label_pieces(edges, triangles.size)
  var totals = List.filled(triangles.size, 0.0)
  for at, area in areas(vertices, triangles) { totals[piece_of[at]] += area }
  Pieces { piece_of, areas: totals }
}

fn Pieces.rim_of(self, ring: [Side]) -> Rim {
  var bordered = ring.map(side => @piece_of[side.triangle]), piece_area = 0.0
  bordered.sort()
  bordered.dedup()
  for piece in bordered { piece_area += @areas[piece] }

  var vertices = ring.map(side => side.start)
  vertices.rotate_left(vertices.find_min_by(vertex => vertex) else panic("a ring has sides"))
  Rim { vertices, piece_area }
}

// Returns the sides of one edge that are left once those that run opposite ways are paired.
fn unpaired(sharing: [Side]) -> List<Side> {
  var left = List<Side>()
  for side in sharing {
    if left.last() is some(last) and last.start == side.end {
      _ = left.pop()
    } else {
      left.push(side)
    }
  }

  left
}

// Follows each side to the next, and cuts off a ring whenever the path comes back to a vertex.
fn trace(open: [Side], next: [Int], vertex_count: Int) -> List<List<Side>> {
  var rings = List<List<Side>>(), path = List<Side>(), is_traced = List.filled(open.size, false)
  var place_in_path: List<Int?> = List.filled(vertex_count, none)
  for first in 0..open.size {
    var at = first
    while not is_traced[at] {
      decreases is_traced.count(is_done => not is_done)

      is_traced[at] = true
      place_in_path[open[at].start] = path.size
      path.push(open[at])
      if place_in_path[open[at].end] is some(place) {
        ring = path.split_off(place)
        for side in ring { place_in_path[side.start] = none }
        rings.push(ring)
      }

      at = next[at]
    }
  }

  rings
}

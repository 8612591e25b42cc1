// Finds the rings of open edges in a mesh.

import graph { UnionFind }
import ../mesh { Triangle, Vertex }
import ./fans { across_gaps, find_fans }
import ./half_edges { HalfEdge, by_edge, label_pieces, sorted_half_edges }
import ./hinges { Hinges }
import ./measure { area_vector, areas, length }

// A ring of open edges, and the pieces that it borders. No vertex comes twice, the first is the
// earliest, and they run the way that the triangles around them do.
pub data Rim { vertices: List<Int>, pieces: List<Piece> }

// `size` is how many triangles it has.
pub data Piece { number: Int, size: Int, area: F64 }

// A loose sheet isn't given a back.
pub fn are_mended_by(pieces: [Piece], area: F64) -> Bool {
  area < pieces.sum(piece => piece.area) / 2.0
}

pub fn Rim.places(self, vertices: [Vertex]) -> List<Vertex> { @vertices.map(at => vertices[at]) }

pub fn Rim.is_loose_triangle(self) -> Bool { @pieces is [piece] and piece.size == 1 }

pub fn Rim.shares_a_piece(self, other: Rim) -> Bool { @pieces.any(own => other.pieces.has(own)) }

// Puts each side that has no partner in one rim, and gives each body its own rim at a hinge. The
// rims are in order of their vertices.
//
// If gaps meet at several vertices, there's more than one way to do that. Rims that go around the
// holes between fans suit a surface that has lost triangles, and rims that follow the fans suit
// bodies that touch. Each tangle of open edges gets the way that mends it better.
pub fn find_rims(
  vertices: [Vertex],
  triangles: [Triangle?],
  edges: [[HalfEdge]],
  hinges: Hinges,
) -> List<Rim> {
  fans = find_fans(vertices, triangles, edges)
  pieces = Pieces.new(vertices, triangles, edges)
  open = fans.map(fan => fan.arriving)
  (across, along) = (across_gaps(vertices, fans), fans.map(fan => fan.next))

  var rims = pieces.rims_of(hinges.part_rings(vertices, edges, trace(open, across, vertices.size)))
  if along != across {
    others = pieces.rims_of(hinges.part_rings(vertices, edges, trace(open, along, vertices.size)))
    rims = better_of(vertices, rims, others)
  }

  rims.sort_with((a, b) => a.vertices < b.vertices)
  rims
}

// Returns the rings of open edges in a mended mesh, in order, from the rims that weren't filled.
//
// As a rule, those are the same. But a hinge isn't open if the rims on both its sides are left, and
// which rings its ends are then on depends on the fills around them. So they're traced afresh.
pub fn rings_left(
  vertices: [Vertex],
  mended: [Triangle?],
  take unfilled: List<List<Int>>,
  hinges: Hinges,
) -> List<List<Int>> {
  if hinges.is_empty() or not have_edge_both_ways(unfilled) {
    unfilled.sort_with((a, b) => a < b)
    return unfilled
  }

  halves = sorted_half_edges(mended, vertices.size)
  find_rims(vertices, mended, by_edge(halves), Hinges.empty()).map(rim => rim.vertices)
}

fn have_edge_both_ways(rings: [List<Int>]) -> Bool {
  var steps = Set<(Int, Int)>()
  for ring in rings {
    for at, start in ring { steps.add((start, ring[(at + 1) % ring.size])) }
  }

  steps.any(((start, end)) => steps.has((end, start)))
}

// For each tangle, takes the rims that cost less.
fn better_of(vertices: [Vertex], rims: [Rim], others: [Rim]) -> List<Rim> {
  var tangles = UnionFind.new()
  for rim in rims {
    for vertex in rim.vertices { _ = tangles.union(rim.vertices[0], vertex) }
  }

  tangle_of = tangles.labels(vertices.size)
  other_costs = costs(vertices, others, tangle_of)

  var switched = Set<Int>()
  for tangle, cost in costs(vertices, rims, tangle_of) {
    if other_costs[tangle] < cost { switched.add(tangle) }
  }

  rims.filter(rim => not switched.has(tangle_of[rim.vertices[0]]))
    + others.filter(rim => switched.has(tangle_of[rim.vertices[0]]))
}

// Returns each tangle's edges around loose sheets, and the triangles and area that would fill it.
fn costs(vertices: [Vertex], rims: [Rim], tangle_of: [Size]) -> Map<Int, (Int, Int, F64)> {
  var totals = Map<Int, (Int, Int, F64)>()
  for rim in rims {
    area = length(area_vector(rim.vertices.map(at => vertices[at])))
    edit total = totals.get_or_insert(tangle_of[rim.vertices[0]], (0, 0, 0.0))
    if not are_mended_by(rim.pieces, area) { total.0 += rim.vertices.size }
    total.1 += rim.vertices.size - 2
    total.2 += area
  }

  totals
}

// `piece_of` has the number of each triangle's piece.
type Pieces { piece_of: List<Size>, all: List<Piece> }

fn Pieces.new(vertices: [Vertex], triangles: [Triangle?], edges: [[HalfEdge]]) -> Pieces {
  piece_of = label_pieces(edges, triangles.size)
  count = (piece_of.max() else -1) + 1
  var all = List.filled_by(count, number => Piece { number, size: 0, area: 0.0 })
  for at, area in areas(vertices, triangles) {
    all[piece_of[at]].size += 1
    all[piece_of[at]].area += area
  }

  Pieces { piece_of, all }
}

fn Pieces.rims_of(self, rings: [List<HalfEdge>]) -> List<Rim> { rings.map(ring => @rim_of(ring)) }

fn Pieces.rim_of(self, ring: [HalfEdge]) -> Rim {
  var bordered = ring.map(half => @piece_of[half.triangle])
  bordered.sort()
  bordered.dedup()

  var vertices = ring.map(half => half.start)
  vertices.rotate_left(vertices.find_min_by(vertex => vertex) else panic("a ring has sides"))
  Rim { vertices, pieces: bordered.map(number => @all[number]) }
}

// Follows each side to the next, and cuts off a ring whenever the path comes back to a vertex.
fn trace(open: [HalfEdge], next: [Int], vertex_count: Int) -> List<List<HalfEdge>> {
  var rings = List<List<HalfEdge>>()
  var path = List<HalfEdge>()
  var is_traced = List.filled(open.size, false)
  var place_in_path: List<Int?> = List.filled(vertex_count, none)
  for first in 0..open.size {
    var at = first
    while not is_traced[at] {
      decreases is_traced.count(is_done => not is_done)

      is_traced[at] = true
      place_in_path[open[at].start] = path.size
      path.push(open[at])
      if place_in_path[open[at].end] is some(place) {
        ring = path.split_off(place)
        for half in ring { place_in_path[half.start] = none }
        rings.push(ring)
      }

      at = next[at]
    }
  }

  rings
}

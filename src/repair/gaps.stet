// Finds the rings of open edges in a mesh.

import graph { UnionFind }
import ../mesh { Triangle, Vertex }
import ./covering { cover }
import ./fans { across_gaps, find_fans }
import ./measure { area_vector, areas, length, rounding, total_area }
import ./sides { Side, label_pieces }

// A ring of open edges, and the pieces that it borders. No vertex comes twice, the first is the
// earliest, and they run the way that the triangles around them do.
pub data Rim { vertices: List<Int>, pieces: List<Piece> }

// `size` is how many triangles it has.
pub data Piece { number: Int, size: Int, area: F64 }

// A loose sheet isn't given a back.
pub fn are_mended_by(pieces: [Piece], area: F64) -> Bool {
  area < pieces.sum(piece => piece.area) / 2.0
}

pub fn Rim.is_loose_triangle(self) -> Bool { @pieces is [piece] and piece.size == 1 }

pub fn Rim.shares_a_piece(self, other: Rim) -> Bool { @pieces.any(own => other.pieces.has(own)) }

// Puts each side that has no partner in one rim. The rims are in order of their vertices.
//
// If gaps meet at several vertices, there's more than one way to do that. Rims that go around the
// holes between fans suit a surface that has lost triangles, and rims that follow the fans suit
// bodies that touch. Each tangle of open edges gets the way that mends it better.
//
// `hinges` has the positions of the edges where bodies only touch. Each body gets its own rim
// there.
pub fn find_rims(
  vertices: [Vertex],
  triangles: [Triangle?],
  edges: [[Side]],
  hinges: [Int],
) -> List<Rim> {
  fans = find_fans(vertices, triangles, edges)
  pieces = Pieces.new(vertices, triangles, edges)
  open = fans.map(fan => fan.arriving)
  (across, along) = (across_gaps(vertices, fans), fans.map(fan => fan.next))

  var joints = Joints()
  for edge in hinges {
    if edges[edge] is [a, b] and a.start == b.end {
      joints.get_or_insert(a.start, []).push((a, b))
      joints.get_or_insert(b.start, []).push((b, a))
    }
  }

  var rims = pieces.rims_of(parted(vertices, trace(open, across, vertices.size), joints))
  if along != across {
    others = pieces.rims_of(parted(vertices, trace(open, along, vertices.size), joints))
    rims = better_of(vertices, rims, others)
  }

  rims.sort_with((a, b) => a.vertices < b.vertices)
  rims
}

// For each tangle, takes the rims that cost less.
fn better_of(vertices: [Vertex], rims: [Rim], others: [Rim]) -> List<Rim> {
  var tangles = UnionFind.new()
  for rim in rims {
    for vertex in rim.vertices { _ = tangles.union(rim.vertices[0], vertex) }
  }

  tangle_of = tangles.labels(vertices.size)
  other_costs = costs(vertices, others, tangle_of)

  var switched = Set<Int>()
  for tangle, cost in costs(vertices, rims, tangle_of) {
    if other_costs[tangle] < cost { switched.add(tangle) }
  }

  rims.filter(rim => not switched.has(tangle_of[rim.vertices[0]]))
    + others.filter(rim => switched.has(tangle_of[rim.vertices[0]]))
}

// Returns each tangle's edges around loose sheets, and the triangles and area that would fill it.
fn costs(vertices: [Vertex], rims: [Rim], tangle_of: [Size]) -> Map<Int, (Int, Int, F64)> {
  var totals = Map<Int, (Int, Int, F64)>()
  for rim in rims {
    area = length(area_vector(rim.vertices.map(at => vertices[at])))
    edit total = totals.get_or_insert(tangle_of[rim.vertices[0]], (0, 0, 0.0))
    if not are_mended_by(rim.pieces, area) { total.0 += rim.vertices.size }
    total.1 += rim.vertices.size - 2
    total.2 += area
  }

  totals
}

// `piece_of` has the number of each triangle's piece.
type Pieces { piece_of: List<Size>, all: List<Piece> }

fn Pieces.new(vertices: [Vertex], triangles: [Triangle?], edges: [[Side]]) -> Pieces {
  piece_of = label_pieces(edges, triangles.size)
  count = (piece_of.max() else -1) + 1
  var all = List.filled_by(count, number => Piece { number, size: 0, area: 0.0 })
  for at, area in areas(vertices, triangles) {
    all[piece_of[at]].size += 1
    all[piece_of[at]].area += area
  }

  Pieces { piece_of, all }
}

fn Pieces.rims_of(self, rings: [List<Side>]) -> List<Rim> { rings.map(ring => @rim_of(ring)) }

fn Pieces.rim_of(self, ring: [Side]) -> Rim {
  var bordered = ring.map(side => @piece_of[side.triangle])
  bordered.sort()
  bordered.dedup()

  var vertices = ring.map(side => side.start)
  vertices.rotate_left(vertices.find_min_by(vertex => vertex) else panic("a ring has sides"))
  Rim { vertices, pieces: bordered.map(number => @all[number]) }
}

// Follows each side to the next, and cuts off a ring whenever the path comes back to a vertex.
fn trace(open: [Side], next: [Int], vertex_count: Int) -> List<List<Side>> {
  var rings = List<List<Side>>(), path = List<Side>(), is_traced = List.filled(open.size, false)
  var place_in_path: List<Int?> = List.filled(vertex_count, none)
  for first in 0..open.size {
    var at = first
    while not is_traced[at] {
      decreases is_traced.count(is_done => not is_done)

      is_traced[at] = true
      place_in_path[open[at].start] = path.size
      path.push(open[at])
      if place_in_path[open[at].end] is some(place) {
        ring = path.split_off(place)
        for side in ring { place_in_path[side.start] = none }
        rings.push(ring)
      }

      at = next[at]
    }
  }

  rings
}

// For each vertex, the hinges there whose sides cancel, as the side that leaves and its partner.
type Joints = Map<Int, List<(Side, Side)>>

// Cuts a ring apart at the hinges that run across it, if that leaves flat parts, as missing faces
// are. But parts that face each other so closely that their areas all but cancel are one seam.
fn parted(vertices: [Vertex], take rings: List<List<Side>>, joints: Joints) -> List<List<Side>> {
  if joints.is_empty() { return rings }

  rings.flat_map(ring => {
    parts = cut_at_joints(ring, joints)
    if parts.size == 1 { return parts }

    var whole = Vertex.zero(), shown = 0.0, covered = 0.0
    for part in parts {
      corners = part.map(side => side.start)
      normal = area_vector(corners.map(at => vertices[at]))
      whole += normal
      shown += length(normal)
      covered += total_area(vertices, cover(vertices, corners))
    }

    if covered <= shown * (1.0 + rounding) and length(whole) >= shown / 8.0 {
      parts
    } else {
      [ring]
    }
  })
}

fn cut_at_joints(ring: [Side], joints: Joints) -> List<List<Side>> {
  var parts = List<List<Side>>(), path = List<Side>(), place_in_path = Map<Int, Int>()
  for side in ring {
    if joints.get(side.start) is some(own) {
      reached = own.filter(((back, _)) => place_in_path.has(back.end))
      for (back, onward) in reached.sorted_by(((back, _)) => -place_in_path[back.end]) {
        part = path.split_off(place_in_path[back.end])
        for passed in part[1..] { _ = place_in_path.swap_remove(passed.start) }
        parts.push(part + [back])
        path.push(onward)
      }

      place_in_path[side.start] = path.size
    }

    path.push(side)
  }

  parts + [path]
}

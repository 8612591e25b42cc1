// Links each triangle to those that share its edges. It's done once for a mesh, so that following a
// cut from one triangle to the next needs no search and compares no coordinates.

part bodies, proofs/edges

import graph { UnionFind }
import vectors { vec3 }
import ./exact { Exact, Vector, cross, difference }
import ./mesh { Triangle, Vertex, has_three_vertices, is_balanced, surplus }
import ./sweep { is_below }

// Side n of a triangle runs from corner n to the next corner.
internal type SideNumber = Int where 0 <= it < 3

// The triangle across each side, or none at a gap.
internal type Neighbors = [Int?; 3]

// A half-edge is one side of one triangle. Linking needs the numbers of its edge and its side, and
// not its ends. Halves of the same edge have the same `edge`, and `is_forward` says which way along
// it they run.
type NumberedHalfEdge { edge: Int, triangle: Int, side: SideNumber, is_forward: Bool }

// How to pair the sides of a shared edge, which is one that has more than two. `by_body` holds each
// triangle's body.
internal type Pairing = by_wedge | by_body(List<Size>)

// Whether a mesh has shared edges. They're `tangled` if solid and space don't take turns around
// one.
internal type SharedEdges = absent | alternating | tangled

internal fn next_corner(corner: SideNumber) -> SideNumber {
  if corner == 2 { 0 } else { corner + 1 }
}

// Pairs sides that run along the same edge in opposite directions. Each side gets at most one
// partner, so a walk from neighbor to neighbor can only end at a gap or where it began.
internal fn link(
  vertices: [Vertex],
  triangles: [Triangle],
  pairing: Pairing,
) -> (List<Neighbors>, SharedEdges) {
  proved require every vertex in vertices { not vertex.z.is_nan() }
  proved require are_proper(triangles, vertices.size)

  claim are_paired(triangles, result.0)
  claim has_only_real_gaps(triangles, result.0)
  claim has_no_gaps(result.0) == is_balanced(triangles)

  halves = sorted_halves(triangles, vertices.size)
  var links = Links {
    triangles: proof_only(triangles),
    neighbors: List.filled(triangles.size, [none, none, none]),
  }

  var first = 0
  while first < halves.size {
    invariant first == 0 or first == halves.size or halves[first - 1].edge < halves[first].edge
    invariant every at in first..halves.size { links.is_open(halves[at]) }

    // The sides that are left on an edge that's done all run one way.
    invariant every i in 0..first {
      every j in 0..first {
        if halves[i].edge == halves[j].edge
            and links.is_open(halves[i])
            and links.is_open(halves[j]) {
          halves[i].is_forward == halves[j].is_forward
        }
      }
    }

    var end = first + 1
    while end < halves.size and halves[end].edge == halves[first].edge { end += 1 }
    links.pair_up(vertices, triangles, halves, halves[first..end], pairing)
    first = end
  }

  proof no_pair_is_left(links, halves)
  proof gaps_match_surpluses(links)

  (links.neighbors, links.shared_edges)
}

internal fn has_no_gaps(neighbors: [Neighbors]) -> Bool {
  neighbors.all(across => across.all(neighbor => neighbor is not none))
}

// Lists every side once, with those that are on the same edge together.
fn sorted_halves(triangles: [Triangle], vertex_count: Int) -> List<NumberedHalfEdge> {
  proved require are_proper(triangles, vertex_count)

  claim every half in result { half.is_in(triangles) }
  claim result.all_distinct(half => half.id())
  claim are_all_sides(result, triangles)
  claim result.sorted((a, b) => a.edge < b.edge)
  claim every a in result {
    every b in result {
      (a.edge == b.edge) == (a.ends(triangles) == b.ends(triangles))
    }
  }

  var halves = List<NumberedHalfEdge>()
  for triangle, corners in triangles {
    invariant halves.size == 3 * triangle
    invariant every at, half in halves {
      half.id() == at
        and half.is_in(triangles)
        and half.edge == edge_number(half.ends(triangles), vertex_count)
    }

    for side in 0..3 {
      (start, end) = (corners[side], corners[next_corner(side)])
      edge = edge_between(start, end, vertex_count)
      halves.push(NumberedHalfEdge { edge, triangle, side, is_forward: start < end })
    }
  }

  halves.sort_by_int(half => half.edge)
  prove every a in halves {
    every b in halves {
      (a.edge == b.edge) == (a.ends(triangles) == b.ends(triangles))
    }
  } by {
    edge_numbers_differ(a.ends(triangles), b.ends(triangles), vertex_count)
  }

  halves
}

fn edge_between(a: Int, b: Int, vertex_count: Int) -> Int { min(a, b) * vertex_count + max(a, b) }

// The sides that have been paired so far.
type Links {
  triangles: ProofOnly<List<Triangle>>,
  neighbors: List<Neighbors>,
  shared_edges: SharedEdges = :absent,
}
  claim are_paired(@triangles, @neighbors)
  claim every start: Int {
    every end: Int { linked_surplus(@triangles, @neighbors, start, end) == 0 }
  }

// Pairs as many as it can of the sides that share one edge. `halves` has all of the mesh's sides.
fn Links.pair_up(
  edit self,
  vertices: [Vertex],
  triangles: [Triangle],
  halves: [NumberedHalfEdge],
  sharing: [NumberedHalfEdge],
  pairing: Pairing,
) {
  proved require every vertex in vertices { not vertex.z.is_nan() }
  proved require triangles == @triangles and sharing.size > 0
  proved require @are_waiting(sharing, sharing[0].ends(triangles))

  claim @differs_only_on(old self, sharing[0].ends(triangles))
  claim @has_no_pair_among(sharing)

  if sharing is [a, b] {
    if a.is_forward != b.is_forward { @join(a, b) }
  } else if sharing.size > 2 {
    @join_wedges(vertices, triangles, halves, sharing, pairing)
  }
}

// Where bodies touch along an edge, more than two triangles meet there. Seen from above, their cuts
// are spokes from one point, and each wedge of solid runs counterclockwise from a spoke that leaves
// the point to one that arrives.
type Spoke { half: NumberedHalfEdge, direction: Vector, is_leaving: Bool }

fn Spoke.new(
  vertices: [Vertex],
  corners: Triangle,
  half: NumberedHalfEdge,
  take direction: Vector,
) -> Spoke {
  claim result.half == half
  claim if (every vertex in vertices { not vertex.z.is_nan() })
      and half.is_forward == (corners[half.side] < corners[next_corner(half.side)]) {
    result.is_leaving == (half.is_forward == runs_down(vertices, ends_of(corners, half.side)))
  }

  (start, end) = (vertices[corners[half.side]], vertices[corners[next_corner(half.side)]])

  // A level edge is never cut, so either of its ends will do as the upper one.
  is_leaving = if start.z == end.z { half.is_forward } else { start.z > end.z }
  Spoke { half, direction, is_leaving }
}

// Returns the way that a cut leads from a side's edge into its triangle. A triangle with no area
// leads nowhere, so the cut at the top of the edge is followed through it to the wall beyond.
fn wall_direction(
  vertices: [Vertex],
  triangles: [Triangle],
  halves: [NumberedHalfEdge],
  half: NumberedHalfEdge,
) -> Vector {
  // The indexes break a tie, so that all sides of a level edge agree on which end is lower.
  corners = triangles[half.triangle]
  var low = corners[half.side], high = corners[next_corner(half.side)]
  if (vertices[high].z, low) < (vertices[low].z, high) { swap(edit low, edit high) }
  edge = (vertices[low], vertices[high])
  level = stood_up(edge.1, edge).z

  var entered = half
  for _ in triangles {
    tip = triangles[entered.triangle][next_corner(next_corner(entered.side))]
    (far, bottom) = (stood_up(vertices[tip], edge), stood_up(vertices[low], edge))
    direction = way_to(far, bottom, stood_up(vertices[high], edge))
    if half_turn(direction) != 0 or not is_below(bottom.z, level) { return direction }

    if is_below(far.z, level) { low = tip } else { high = tip }
    [a, b] = sides_on(edge_between(low, high, vertices.size), halves) else return direction
    entered = if a.triangle == entered.triangle { b } else { a }
  }

  panic("a cut that only crosses edges with two sides meets no triangle twice")
}

// Rotates a point so that an edge rises steeply from its first end to its second. A level edge is
// never cut, but the order around it still decides which triangles are one body.
fn stood_up(point: Vertex, edge: (Vertex, Vertex)) -> Vertex {
  way = edge.1 - edge.0
  match way.dominant_axis() {
    0 if way.x > 0.0 => vec3(-point.z, point.y, point.x)
    0 => vec3(point.z, point.y, -point.x)
    1 if way.y > 0.0 => vec3(point.x, -point.z, point.y)
    1 => vec3(point.x, point.z, -point.y)
    else => point
  }
}

// Returns the way from an edge to a tip, at the tip's height.
fn way_to(tip: Vertex, low: Vertex, high: Vertex) -> Vector {
  to_tip = exact.offset(low, tip).times(difference(high.z, low.z))
  to_tip.minus(exact.offset(low, high).times(difference(tip.z, low.z)))
}

fn sides_on(edge: Int, halves: [NumberedHalfEdge]) -> [NumberedHalfEdge] {
  rest = halves[halves.partition_point(half => half.edge < edge)..]
  rest[..rest.partition_point(half => half.edge == edge)]
}

// Orders spokes counterclockwise. Where two walls coincide, one wedge ends before the next begins.
fn is_before(a: Spoke, b: Spoke) -> Bool {
  (a_half, b_half) = (half_turn(a.direction), half_turn(b.direction))
  if a_half != b_half { return a_half < b_half }

  sign = cross(a.direction, b.direction).sign()
  if sign != 0 { sign > 0 } else { b.is_leaving and not a.is_leaving }
}

// Returns 1 or -1 for the half of the circle that a direction is in, or 0 if it leads nowhere.
fn half_turn(direction: Vector) -> Int {
  if direction.y.sign() != 0 { direction.y.sign() } else { direction.x.sign() }
}

// Pairs the two walls of each wedge, as brackets are paired, so that each body keeps its own
// outline and no two outlines cross. Sides are left over only if more of them run one way than the
// other.
fn Links.join_wedges(
  edit self,
  vertices: [Vertex],
  triangles: [Triangle],
  halves: [NumberedHalfEdge],
  sharing: [NumberedHalfEdge],
  pairing: Pairing,
) {
  proved require every vertex in vertices { not vertex.z.is_nan() }
  proved require triangles == @triangles and sharing.size > 0
  proved require @are_waiting(sharing, sharing[0].ends(triangles))

  claim @differs_only_on(old self, sharing[0].ends(triangles))
  claim @has_no_pair_among(sharing)

  spokes = sorted_spokes(vertices, triangles, halves, sharing, pairing)
  takes_turns = spokes.chunks_by(spoke => spoke.is_leaving).size == spokes.size
  @shared_edges = if takes_turns and @shared_edges is not :tangled {
    :alternating
  } else {
    :tangled
  }

  pairs = wedges(spokes)
  for done, (leaving, arriving) in pairs {
    invariant every at, spoke in spokes {
      @is_open(spoke.half) == (times_paired(pairs[..done], at) == 0)
    }

    proof a_later_pair_counts(pairs, done, leaving)
    @join(spokes[leaving].half, spokes[arriving].half)
  }
}

fn sorted_spokes(
  vertices: [Vertex],
  triangles: [Triangle],
  halves: [NumberedHalfEdge],
  sharing: [NumberedHalfEdge],
  pairing: Pairing,
) -> List<Spoke> {
  proved require every vertex in vertices { not vertex.z.is_nan() }
  proved require sharing.size > 0 and sharing.all_distinct(half => half.id())
  proved require every half in sharing {
    half.is_in(triangles) and half.ends(triangles) == sharing[0].ends(triangles)
  }

  spec down = runs_down(vertices, sharing[0].ends(triangles))
  claim result.all_distinct(spoke => spoke.half.id())
  claim every spoke in result {
    sharing.has(spoke.half) and spoke.is_leaving == (spoke.half.is_forward == down)
  }

  claim every half in sharing {
    any spoke in result { spoke.half == half }
  }

  var spokes = spokes_around(vertices, triangles, halves, sharing)
  match pairing {
    :by_wedge => spokes.sort_with(is_before)
    :by_body(body_of) =>
      spokes.sort_by(spoke => (body_of[spoke.half.triangle], not spoke.is_leaving))
  }

  spokes
}

fn spokes_around(
  vertices: [Vertex],
  triangles: [Triangle],
  halves: [NumberedHalfEdge],
  sharing: [NumberedHalfEdge],
) -> List<Spoke> {
  claim result.size == sharing.size and every at, spoke in result {
    spoke.half == sharing[at]
      and if (every vertex in vertices { not vertex.z.is_nan() }) and spoke.half.is_in(triangles) {
        spoke.is_leaving
          == (spoke.half.is_forward == runs_down(vertices, spoke.half.ends(triangles)))
      }
  }

  // With `map` here, `stet prove` fails in a program that imports the package.
  var spokes = List<Spoke>()
  for half in sharing {
    direction = wall_direction(vertices, triangles, halves, half)
    spokes.push(Spoke.new(vertices, triangles[half.triangle], half, direction))
  }

  spokes
}

// Returns the positions of the spoke that leaves and the spoke that arrives, for each wedge.
fn wedges(spokes: [Spoke]) -> List<(Int, Int)> {
  claim every pair in result {
    has_way(spokes, pair.0, true) and has_way(spokes, pair.1, false)
  }

  claim every at: Int { times_paired(result, at) <= 1 }
  claim (every at, spoke in spokes {
    if spoke.is_leaving { times_paired(result, at) == 1 }
  })
    or every at, spoke in spokes {
      if not spoke.is_leaving { times_paired(result, at) == 1 }
    }

  var pairs = List<(Int, Int)>(), leaving = List<Int>(), arriving = List<Int>()
  for at, spoke in spokes {
    invariant every other in leaving { has_way(spokes, other, true) }
    invariant every other in arriving { has_way(spokes, other, false) }
    invariant every other: Int {
      times_paired(pairs, other) + leaving.count_of(other) + arriving.count_of(other)
        == Int(0 <= other < at)
    }

    if spoke.is_leaving {
      leaving.push(at)
    } else if leaving.pop() is some(other) {
      pairs.push((other, at))
    } else {
      arriving.push(at)
    }
  }

  // These wedges run on past the place where the circle began.
  var next = 0
  while next < arriving.size and leaving.pop() is some(last) {
    invariant 0 <= next <= arriving.size

    invariant every other: Int {
      times_paired(pairs, other) + leaving.count_of(other) + arriving[next..].count_of(other)
        == Int(0 <= other < spokes.size)
    }

    pairs.push((last, arriving[next]))
    next += 1
  }

  pairs
}

fn Links.join(edit self, a: NumberedHalfEdge, b: NumberedHalfEdge) {
  proved require a.is_in(@triangles) and b.is_in(@triangles) and @is_open(a) and @is_open(b)
  proved require a.ends(@triangles) == b.ends(@triangles) and a.is_forward != b.is_forward

  claim @differs_only_on(old self, a.ends(@triangles))
  claim every half: NumberedHalfEdge {
    @is_open(half) == ((old self).is_open(half) and half.id() != a.id() and half.id() != b.id())
  }

  spec before = @neighbors
  @neighbors[a.triangle][a.side] = b.triangle
  spec halfway = @neighbors
  @neighbors[b.triangle][b.side] = a.triangle

  prove every start: Int {
    every end: Int { linked_surplus(@triangles, @neighbors, start, end) == 0 }
  } by {
    linking_one_side(@triangles, before, halfway, a, start, end)
    linking_one_side(@triangles, halfway, @neighbors, b, start, end)
  }
}

// The vertices that a side runs from and to.
internal spec fn run_of(corners: Triangle, side: Int) -> (Int, Int) {
  if side == 0 {
    (corners[0], corners[1])
  } else if side == 1 {
    (corners[1], corners[2])
  } else {
    (corners[2], corners[0])
  }
}

internal spec fn are_opposite(a: (Int, Int), b: (Int, Int)) -> Bool { a.0 == b.1 and a.1 == b.0 }

spec fn are_proper(triangles: [Triangle], vertex_count: Int) -> Bool {
  every corners in triangles {
    has_three_vertices(corners) and every corner in corners { 0 <= corner < vertex_count }
  }
}

// A side's neighbor has a side that runs the other way along the same edge, and leads back.
internal spec fn are_paired(triangles: [Triangle], neighbors: [Neighbors]) -> Bool {
  neighbors.size == triangles.size and every at in 0..triangles.size {
    every side in 0..3 {
      if neighbors[at][side] is some(other) {
        0 <= other < triangles.size and any back in 0..3 {
          are_opposite(run_of(triangles[at], side), run_of(triangles[other], back))
            and neighbors[other][back] == at
        }
      }
    }
  }
}

// A side only lacks a neighbor if more triangles run along its edge that way than the other.
internal spec fn has_only_real_gaps(triangles: [Triangle], neighbors: [Neighbors]) -> Bool {
  neighbors.size == triangles.size and every at in 0..triangles.size {
    every side in 0..3 {
      if neighbors[at][side] is none {
        surplus(triangles, run_of(triangles[at], side).0, run_of(triangles[at], side).1) > 0
      }
    }
  }
}

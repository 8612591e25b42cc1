// Decides which edges are hinges. A split triangle leaves one along a crack, and a lost triangle
// leaves one across a gap.

import graph { UnionFind }
import vectors { vec3 }
import ../mesh { Triangle, Vertex }
import ./half_edges { HalfEdge, open_vertices }
import ./measure { areas, capped_slack, distance, length, rounding }

// Says for each edge whether it's a hinge.
pub fn mark_hinges(
  vertices: [Vertex],
  triangles: [Triangle?],
  edges: [[HalfEdge]],
  weld_distance: F64,
) -> List<Bool> {
  damage = Damage {
    vertices,
    triangles,
    edges,
    weld_distance,
    branches: open_branches(vertices, edges),
  }

  cracks = damage.cracks()

  // A triangle with no area also has sides along each other, but it closes the crack.
  var is_hinge = List.filled(edges.size, false)
  for Crack { long, short } in cracks {
    for edge in [long, short] {
      is_hinge[edge] = edges[edge] is [a, b] and not (damage.is_sliver(a) or damage.is_sliver(b))
    }
  }

  chords = damage.chords().filter(edge => not is_hinge[edge])
  if chords.is_empty() { return is_hinge }

  for edge in damage.between_bodies(chords, is_hinge, cracks) { is_hinge[edge] = true }
  is_hinge
}

type Damage {
  vertices: [Vertex],
  triangles: [Triangle?],
  edges: [[HalfEdge]],
  weld_distance: F64,
  branches: List<Branch>,
}

// An edge, as it leads away from one of its ends.
data Branch { start: Int, end: Int, edge: Int }

// Returns the branches between vertices that are on open edges, unless none could be a hinge. Those
// from one vertex are together, and any that lead the same way are next to each other.
fn open_branches(vertices: [Vertex], edges: [[HalfEdge]]) -> List<Branch> {
  is_open = open_vertices(edges, vertices.size)
  var branches = List<Branch>()
  if edges.any(sharing => sharing is [half, _] and is_open[half.start] and is_open[half.end]) {
    for edge, sharing in edges {
      (a, b) = (sharing[0].start, sharing[0].end)
      if is_open[a] and is_open[b] {
        branches.extend([Branch { start: a, end: b, edge }, Branch { start: b, end: a, edge }])
      }
    }
  }

  // The slant is one that a model is unlikely to be symmetric about.
  branches.sort_by(branch => {
    way = vertices[branch.end] - vertices[branch.start]
    way.dot(vec3(0.4301, 0.5698, 0.7549)) / length(way)
  })

  branches.sort_by_int(branch => branch.start)
  branches
}

fn Damage.branches_from(self, vertex: Int) -> [Branch] {
  rest = @branches[@branches.partition_point(branch => branch.start < vertex)..]
  rest[..rest.partition_point(branch => branch.start == vertex)]
}

// Says whether a vertex is on the line between two others, but for rounding or a weld.
fn Damage.is_between(self, start: Int, middle: Int, end: Int) -> Bool {
  (a, b, c) = (@vertices[start], @vertices[middle], @vertices[end])
  span = distance(a, c)
  way = (c - a).map(part => part / span)
  slack = max(@weld_distance, rounding * max(a.max_abs_component(), c.max_abs_component()))
  middle != end
    and 0.0 < way.dot(b - a) < span
    and length(way.cross(b - a)) <= capped_slack(slack, span)
}

fn Damage.is_sliver(self, half: HalfEdge) -> Bool {
  [a, b, c] = @triangles[half.triangle] else panic("a dropped triangle has no sides")
  @is_between(a, b, c) or @is_between(b, c, a) or @is_between(c, a, b)
}

// An edge that lies along a longer one, as it does where a triangle has been split.
data Crack { long: Int, short: Int }

fn Damage.cracks(self) -> List<Crack> {
  var cracks = List<Crack>(), waiting = List<Branch>()
  for at in 1..@branches.size {
    for (short, long) in [(@branches[at - 1], @branches[at]), (@branches[at], @branches[at - 1])] {
      if short.start != long.start or not @is_between(long.start, short.end, long.end) { continue }

      var seen = Set<Int>()
      waiting.push(short)
      while waiting.pop() is some(branch) {
        cracks.push(Crack { long: long.edge, short: branch.edge })
        if branch.end == long.end or not seen.add(branch.end) { continue }
        waiting.extend(@branches_from(branch.end).filter(next => {
          next.end == long.end or @is_between(next.start, next.end, long.end)
        }))
      }
    }
  }

  cracks
}

// Returns the edges with two triangles that run straight from one vertex of a gap to another.
// Facing isn't settled yet, so the gaps here are the tangles of edges that have an odd number.
fn Damage.chords(self) -> List<Int> {
  var tangles = UnionFind.new(), is_on_gap = List.filled(@vertices.size, false)
  for branch in @branches {
    if @edges[branch.edge].size % 2 == 0 { continue }
    is_on_gap[branch.start] = true
    _ = tangles.union(branch.start, branch.end)
  }

  var chords = List<Int>(), run = List<Int>()
  for first in @branches {
    if not is_on_gap[first.start] { continue }

    var branch = first
    run.clear()
    while @edges[branch.edge].size == 2 {
      run.push(branch.edge)
      if is_on_gap[branch.end] {
        is_chord = tangles.find(first.start) == tangles.find(branch.end)
        if is_chord and first.start < branch.end { chords.extend(run) }
        break
      }

      onward = @branches_from(branch.end)
      branch = onward.first_where(next => @is_between(first.start, next.start, next.end)) else break
    }
  }

  chords
}

// Returns the chords that have a body on each side. Most only have a loose sheet on one, such as a
// triangle that juts into a gap. So each sheet is joined to a neighbor, until there's none to join.
fn Damage.between_bodies(
  self,
  take chords: List<Int>,
  is_hinge: [Bool],
  cracks: [Crack],
) -> List<Int> {
  var is_border = copy is_hinge, pieces = UnionFind.new(), borders = List<Int>()
  for edge in chords { is_border[edge] = true }
  for edge, sharing in @edges {
    if sharing is [a, b] and not is_border[edge] {
      _ = pieces.union(a.triangle, b.triangle)
    } else {
      borders.push(edge)
    }
  }

  while not chords.is_empty() {
    piece_of = pieces.labels(@triangles.size)
    is_sheet = @find_sheets(piece_of, @open_halves(piece_of, borders, cracks))

    var attachments = List<Attachment>()
    for edge in chords {
      [a, b] = @edges[edge] else panic("a chord has two sides")
      span = distance(@vertices[a.start], @vertices[a.end])
      (one, other) = (piece_of[a.triangle], piece_of[b.triangle])
      if is_sheet[one] {
        attachments.push(Attachment { sheet: one, neighbor: other, span })
      }

      if is_sheet[other] {
        attachments.push(Attachment { sheet: other, neighbor: one, span })
      }
    }

    if attachments.is_empty() { break }
    join_to_neighbors(edit pieces, attachments)
    chords.retain(edge => {
      (a, b) = (@edges[edge][0].triangle, @edges[edge][1].triangle)
      pieces.find(a) != pieces.find(b) or not (is_sheet[piece_of[a]] or is_sheet[piece_of[b]])
    })
  }

  chords
}

// A chord that a loose sheet could be joined to a neighbor by. `span` is its length.
data Attachment { sheet: Int, neighbor: Int, span: F64 }

// Joins each sheet to the neighbor that it has the most chords with, or else the longest.
fn join_to_neighbors(edit pieces: UnionFind, take attachments: List<Attachment>) {
  attachments.sort_by_int(attachment => attachment.neighbor)
  attachments.sort_by_int(attachment => attachment.sheet)
  for own in attachments.chunks_by(attachment => attachment.sheet) {
    borders = own.chunks_by(attachment => attachment.neighbor)
    best = borders.max_by(run => (run.size, run.map(attachment => attachment.span).sum()))
      else panic("it has one")
    _ = pieces.union(own[0].sheet, best[0].neighbor)
  }
}

// Returns the sides that have no partner in their own piece, even across a crack.
fn Damage.open_halves(self, piece_of: [Size], borders: [Int], cracks: [Crack]) -> List<HalfEdge> {
  var partnered = Set<HalfEdge>()
  for Crack { long, short } in cracks {
    for a in @edges[long] {
      for b in @edges[short] {
        if piece_of[a.triangle] == piece_of[b.triangle] { partnered.extend([a, b]) }
      }
    }
  }

  var open = List<HalfEdge>()
  for edge in borders {
    sharing = @edges[edge].sorted_by(half => piece_of[half.triangle])
    for own in sharing.chunks_by(half => piece_of[half.triangle]) {
      if own.size % 2 == 1 and not partnered.has(own[0]) { open.push(own[0]) }
    }
  }

  open
}

// Says for each piece whether it's a loose sheet, which would take half its own area to close. Each
// of its openings is measured as a cone from the middle.
fn Damage.find_sheets(self, piece_of: [Size], take open: List<HalfEdge>) -> List<Bool> {
  var spare = List.filled(piece_of.size, 0.0), tangles = UnionFind.new()
  for at, area in areas(@vertices, @triangles) { spare[piece_of[at]] += area / 2.0 }
  for half in open { _ = tangles.union(half.start, half.end) }

  tangle_of = tangles.labels(@vertices.size)
  open.sort_by_int(half => piece_of[half.triangle] * @vertices.size + tangle_of[half.start])
  for opening in open.chunks_by(half => (piece_of[half.triangle], tangle_of[half.start])) {
    var middle = Vertex.zero()
    for half in opening { middle += @vertices[half.start] + @vertices[half.end] }
    middle = middle.scale(0.5 / F64(opening.size))

    for half in opening {
      normal = (@vertices[half.start] - middle).cross(@vertices[half.end] - middle)
      spare[piece_of[half.triangle]] -= length(normal) / 2.0
    }
  }

  spare.map(area => area <= 0.0)
}

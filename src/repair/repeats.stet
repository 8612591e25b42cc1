// Decides which repeated triangles to drop.
//
// A wall that two bodies share looks like a repeat, and facing can't tell them apart, since a body
// may be mirrored. But each edge of a whole mesh has an even number of triangles. Keeping a repeat
// makes the edges around it odd, and so does dropping one side of a wall. Other damage makes odd
// edges too, so the choice is made for a patch at a time, by most of the edges around it.

import graph { UnionFind }
import ../bounds { BlockIndex }
import ../mesh { Triangle, Vertex }
import ../surface
import ./half_edges { HalfEdge, by_edge, label_pieces }

// Says for each triangle whether to drop it.
pub fn find_repeats(vertices: [Vertex], triangles: [Triangle?], halves: [HalfEdge]) -> List<Bool> {
  copies = find_copies(triangles)
  var is_repeat = triangles.map(corners => corners is not none)
  var distinct: List<Triangle?> = List.filled(triangles.size, none)
  for at, own in copies {
    if own.count > 0 {
      is_repeat[at] = false
      distinct[at] = triangles[at]
    }
  }

  if not is_repeat.has(true) { return is_repeat }

  distinct_halves = halves.filter(half => not is_repeat[half.triangle])
  edges = by_edge(distinct_halves)
  var patches = Patches.new(edges, copies)
  patches.guess(times_given(vertices, distinct, edges, copies))
  patches.settle()
  for patch in patches.all {
    if not patch.is_wall { continue }
    for at in patch.triangles { is_repeat[copies[at].second] = false }
  }

  is_repeat
}

// How many triangles have the same three vertices, and which to keep as the second side of a wall.
data Copies { count: Int, second: Int }

// Counts each triangle with the earliest that has its vertices, so the others' counts are 0.
fn find_copies(triangles: [Triangle?]) -> List<Copies> {
  var earliest = Map<Triangle, Int>()
  var copies = List.filled_by(triangles.size, at => Copies { count: 0, second: at })
  for at, given in triangles {
    var corners = given else continue
    corners.sort()

    first = earliest.get_or_insert(corners, at)
    edit own = copies[first]
    own.count += 1
    if own.count == 2 or (own.count > 2 and face_alike(triangles[first], triangles[own.second])) {
      own.second = at
    }
  }

  copies
}

// The two have the same vertices.
fn face_alike(one: Triangle?, other: Triangle?) -> Bool {
  [a, b, c] = one else panic("it was counted")
  other == [a, b, c] or other == [b, c, a] or other == [c, a, b]
}

// Returns for each triangle how many times its whole surface was given. A surface here is repeated
// triangles that are joined through edges, and it counts as given once if it ends on plain ones.
fn times_given(
  vertices: [Vertex],
  distinct: [Triangle?],
  edges: [[HalfEdge]],
  copies: [Copies],
) -> List<Int> {
  repeated = edges.map(sharing => sharing.filter(half => copies[half.triangle].count > 1))
  surface_of = label_pieces(
    repeated.filter_map(own => if own.is_empty() { none } else { own[..] }),
    copies.size,
  )

  var times = copies.map(own => own.count)
  for at, own in copies {
    times[surface_of[at]] = min(times[surface_of[at]], own.count)
  }

  for edge, own in repeated {
    if own.size % 2 == 1 and own.size < edges[edge].size { times[surface_of[own[0].triangle]] = 1 }
  }

  var plain = List<Triangle>(), doubled = Map<Int, List<Triangle>>()
  for at, given in distinct {
    corners = given else continue
    if copies[at].count == 1 { plain.push(corners) }
    if times[surface_of[at]] > 1 { doubled.get_or_insert(surface_of[at], []).push(corners) }
  }

  // In solid, a surface that's there twice is the wall between a cavity and a body that fills it.
  if not doubled.is_empty() {
    index = surface.index_triangles(vertices, plain)
    for first, own in doubled {
      if is_in_solid(vertices, own, plain, index) { times[first] = 1 }
    }
  }

  surface_of.map(first => times[first])
}

// Goes by most of nine rays, from the middles of three of a surface's triangles.
fn is_in_solid(vertices: [Vertex], own: [Triangle], others: [Triangle], index: BlockIndex) -> Bool {
  var odd = 0, found = List<Int>()
  for [a, b, c] in [own[0], own[own.size / 2], own[own.size - 1]] {
    middle = (vertices[a] + vertices[b] + vertices[c]).scale(1.0 / 3.0)
    odd += surface.odd_rays(vertices, others, index, middle, edit found)
  }

  odd > 4
}

// Repeated triangles that are joined across edges that no other is on. `border` has the positions
// of their other edges, each once, and `count` the fewest copies that one of them has. A wall is
// kept twice, and any other patch once.
data Patch { count: Int, triangles: List<Int> = [], border: List<Int> = [], is_wall: Bool = false }

// The edges have only the earliest copy of each triangle.
type Patches { edges: [[HalfEdge]], copies: [Copies], all: List<Patch>, patch_of: List<Int?> }

fn Patches.new(edges: [[HalfEdge]], copies: [Copies]) -> Patches {
  var joined = UnionFind.new()
  for sharing in edges {
    if is_within_patch(sharing, copies) {
      _ = joined.union(sharing[0].triangle, sharing[1].triangle)
    }
  }

  var all = List<Patch>(), patch_of: List<Int?> = List.filled(copies.size, none)
  for at, first in joined.labels(copies.size) {
    if copies[at].count < 2 { continue }
    if first == at { all.push(Patch { count: copies[at].count }) }

    patch = patch_of[first] else all.size - 1
    patch_of[at] = patch
    all[patch].triangles.push(at)
    all[patch].count = min(all[patch].count, copies[at].count)
  }

  for edge, sharing in edges {
    if is_within_patch(sharing, copies) { continue }
    for half in sharing {
      edit border = all[patch_of[half.triangle] else continue].border
      if border.last() != edge { border.push(edge) }
    }
  }

  Patches { edges, copies, all, patch_of }
}

fn is_within_patch(sharing: [HalfEdge], copies: [Copies]) -> Bool {
  sharing.size == 2 and sharing.all(half => copies[half.triangle].count > 1)
}

// Starts each patch as a wall, unless there's a sign that it's a repeat. Without this, repeats that
// lie side by side could make each other's edges even.
fn Patches.guess(edit self, times: [Int]) {
  for at in 0..@all.size {
    around = @all[at].border.map(edge => @edges[edge].map(half => @copies[half.triangle].count))

    // A wall usually ends between two plain surfaces, or among other walls.
    runs_into_surface = around.any(counts => counts.size <= 2)
      and not around.any(counts => counts.size > 3 or counts.count(other => other == 1) == 2)

    // If bodies that touch are all given twice, their wall has twice as many copies as the rest.
    count = @all[at].count
    is_outdone = around.any(counts => counts.any(other => other >= 2 * count))
    @all[at].is_wall =
      count >= 2 * times[@all[at].triangles[0]] and not (runs_into_surface or is_outdone)
  }
}

// Switches one patch after another, for as long as that leaves fewer faults. Of two that could mend
// the same edges, the wall is the one with more copies, or else the smaller.
fn Patches.settle(edit self) {
  var waiting = List.filled_by(@all.size, at => at)
  waiting.sort_by(at => {
    patch = @all[at]
    (count, size) = (patch.count, patch.triangles.size)
    if patch.is_wall { (0, count, -size) } else { (1, -count, size) }
  })

  while not waiting.is_empty() {
    var again = Set<Int>()
    for at in waiting {
      if not @switch_if_better(at) { continue }
      for edge in @all[at].border {
        again.extend(@edges[edge].filter_map(half => @patch_of[half.triangle]))
      }
    }

    waiting = again.keys()
  }
}

fn Patches.switch_if_better(edit self, at: Int) -> Bool {
  before = @faults_around(at)
  @all[at].is_wall = not @all[at].is_wall
  if @faults_around(at) < before { return true }

  @all[at].is_wall = not @all[at].is_wall
  false
}

// An odd edge is a fault. A wall that ends in midair is a worse one, since no body holds it.
fn Patches.faults_around(self, at: Int) -> Int {
  @all[at].border.sum(edge => {
    sharing = @edges[edge]
    walls = sharing.count(half => @patch_of[half.triangle] is some(patch) and @all[patch].is_wall)
    if sharing.size == 1 { 1 + walls } else { (sharing.size + walls) % 2 }
  })
}

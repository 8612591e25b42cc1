// Mends a damaged mesh, and reports what it changed.

part proofs/repair

import ./mesh {
  Mesh, MeshError, Triangle, Vertex, are_given_or_turned, is_balanced, is_first_fault,
  is_well_formed, turned_over,
}
import ./repair/faces { find_faces }
import ./repair/gaps
import ./repair/half_edges {
  HalfEdge, by_edge, is_closed, is_proper, open_vertices, sorted_half_edges,
}
import ./repair/hinges { Hinges }
import ./repair/measure { distance, total_area }
import ./repair/repeats
import ./repair/turning
import ./repair/welding

// Says which argument is negative or isn't finite.
pub type LimitError = bad_weld_distance | bad_gap_limit

pub LimitError is Shown {
  fn text(self) -> Text {
    match self {
      :bad_weld_distance => "the weld distance is negative or isn't a finite number"
      :bad_gap_limit => "the gap limit is negative or isn't a finite number"
    }
  }
}

// The triangles that named `vertex` now name `joined`.
pub data Weld { vertex: Int, joined: Int }

// A ring of open edges. Its vertices start at the earliest, and run the way that the triangles
// around it do.
pub data Gap { vertices: List<Int> }

// A gap that was closed. `area` is that of the new triangles, and `triangles` has their numbers.
// If it was a flat face with bores in it, they cover only what lies between `gap` and its `holes`.
pub data Fill { gap: Gap, area: F64, triangles: List<Int>, holes: List<Gap> = [] }

// What a repair did, in the caller's numbering. Each list is in ascending order.
pub data Report {
  welded: List<Weld> = [],
  dropped: List<Int> = [],
  turned: List<Int> = [],
  filled: List<Fill> = [],
  gaps_left: List<Gap> = [],
}

pub fn Report.is_empty(self) -> Bool {
  @welded.is_empty()
    and @dropped.is_empty()
    and @turned.is_empty()
    and @filled.is_empty()
    and @gaps_left.is_empty()
}

// A mesh that's ready to slice, and how it differs from the one that was given.
pub type Repair { pub readonly mesh: Mesh, pub readonly report: Report, numbered: List<Triangle?> }

// Returns the vertices as they were given. Those that were welded are no longer used.
pub fn Repair.vertices(self) -> [Vertex] { @mesh.vertices }

// Returns the triangles to save, without those that were dropped.
pub fn Repair.triangles(self) -> List<Triangle> { @numbered.filter_map(corners => corners) }

// Returns the triangle that a layer or the report names, or none if it was dropped.
pub fn Repair.triangle(self, number: Int) -> Triangle? { try @numbered.get(number) }

// Unless a mesh is closed, this welds its vertices, drops repeated triangles, turns reversed ones
// and fills gaps, in that order, until it is. No vertex moves further than `weld_distance`, and no
// fill has more area than `gap_limit`.
pub fn Repair.new(
  vertices: [Vertex],
  triangles: [Triangle],
  weld_distance: F64,
  gap_limit: F64,
) -> Repair fails MeshError | LimitError {
  claim succeeds
    == (is_well_formed(vertices, triangles) and is_usable(weld_distance) and is_usable(gap_limit))
  claim if fails MeshError(problem) { is_first_fault(problem, vertices, triangles) }
  claim if fails LimitError(problem) {
    is_well_formed(vertices, triangles)
      and not is_usable(if problem is :bad_weld_distance { weld_distance } else { gap_limit })
  }

  claim if succeeds and is_balanced(triangles) {
    result.report.is_empty() and identical(result.mesh, Mesh.new(vertices, triangles))
  }

  claim if succeeds { result.report.accounts_for(result.numbered, triangles) }
  claim if succeeds {
    result.slices_its_triangles() and identical(result.mesh.vertices[..], vertices)
  }

  claim if succeeds { are_within(result.report.welded, vertices, weld_distance) }
  claim if succeeds {
    every filled in result.report.filled { filled.area <= gap_limit }
  }

  claim if succeeds {
    result.report.gaps_left.is_empty() == result.mesh.is_closed()
  }

  given = Mesh.new(vertices, triangles)
  if not is_limit(weld_distance) { fail LimitError.bad_weld_distance }
  if not is_limit(gap_limit) { fail LimitError.bad_gap_limit }

  if given.is_closed() {
    return Repair {
      mesh: given,
      report: Report {},
      numbered: triangles.map(corners => some(corners)),
    }
  }

  (numbered, report) = mend(vertices, triangles, weld_distance, gap_limit)

  // A Mesh ignores a triangle that names a vertex twice, so one holds each dropped one's number.
  mended = Mesh.new(vertices, numbered.map(corners => corners else [0, 0, 0])) catch _ {
    panic("a repair only uses the vertices that were given")
  }

  if report.gaps_left.is_empty() != mended.is_closed() {
    panic("each open edge is in a gap that's left")
  }

  Repair { mesh: mended, report, numbered }
}

// Takes the four steps, of which the last three do nothing once the mesh is closed. The modules in
// repair/ only propose changes. They're all made and reported in this file.
fn mend(
  vertices: [Vertex],
  triangles: [Triangle],
  weld_distance: F64,
  gap_limit: F64,
) -> (List<Triangle?>, Report) {
  claim result.1.accounts_for(result.0, triangles)
  claim are_within(result.1.welded, vertices, weld_distance)
  claim every filled in result.1.filled { filled.area <= gap_limit }

  joins = find_joins(vertices, triangles, weld_distance)
  welds = list_welds(vertices, joins, weld_distance)
  var numbered = welded(triangles, joins)

  // The next two steps keep the half-edges up to date, since sorting them again would be slow.
  var halves = sorted_half_edges(numbered, vertices.size)
  dropped = drop_repeats(edit numbered, edit halves, vertices)

  hinges = Hinges.find(vertices, numbered, halves, weld_distance)
  turned = turn_reversed(edit numbered, edit halves, vertices, hinges)

  (filled, gaps_left) = fill_gaps(edit numbered, halves, vertices, hinges, gap_limit)

  (numbered, Report { welded: welds, dropped, turned, filled, gaps_left })
}

// Returns the vertex that each one joins, which for most is itself.
fn find_joins(vertices: [Vertex], triangles: [Triangle], weld_distance: F64) -> List<Int> {
  equal = welding.join_equal(vertices, triangles)
  halves = sorted_half_edges(welded(triangles, equal), vertices.size)
  is_open = open_vertices(by_edge(halves), vertices.size)
  near = welding.join_near(vertices, is_open, weld_distance)
  equal.map(earliest => near[earliest])
}

fn list_welds(vertices: [Vertex], joins: [Int], weld_distance: F64) -> List<Weld> {
  claim are_within(result, vertices, weld_distance)
  claim every vertex: Int { joined_by(result, vertex) == joined_in(joins, vertex) }

  var welds = List<Weld>()
  for vertex, joined in joins {
    invariant every weld in welds { weld.vertex < vertex }

    if joined == vertex { continue }
    if not (distance(vertices[vertex], vertices[joined]) <= weld_distance) {
      panic("a vertex only joins one that's in reach")
    }

    welds.push(Weld { vertex, joined })
  }

  welds
}

// Drops each triangle that's left naming a vertex twice.
fn welded(triangles: [Triangle], joins: [Int]) -> List<Triangle?> {
  claim result.size == triangles.size and every at, corners in triangles {
    result[at] is none
      or result[at] == [
        joined_in(joins, corners[0]),
        joined_in(joins, corners[1]),
        joined_in(joins, corners[2]),
      ]
  }

  triangles.map(([a, b, c]) => {
    corners = [joins[a], joins[b], joins[c]]
    if is_proper(corners) { corners } else { none }
  })
}

// Returns the numbers of all the triangles that are gone, with those that welding dropped.
fn drop_repeats(
  edit triangles: List<Triangle?>,
  edit halves: List<HalfEdge>,
  vertices: [Vertex],
) -> List<Int> {
  claim triangles.size == (old triangles).size
    and every at, corners in triangles { corners is none or corners == (old triangles)[at] }
  claim every at, corners in triangles { result.has(at) == (corners is none) }

  if not is_closed(halves) {
    is_repeat = repeats.find_repeats(vertices, triangles, halves)
    halves.retain(half => not is_repeat[half.triangle])
    for at in 0..triangles.size {
      if is_repeat[at] { triangles[at] = none }
    }
  }

  positions(triangles.map(corners => corners is none))
}

// Returns the numbers of the triangles that it turned.
fn turn_reversed(
  edit triangles: List<Triangle?>,
  edit halves: List<HalfEdge>,
  vertices: [Vertex],
  hinges: Hinges,
) -> List<Int> {
  claim triangles.size == (old triangles).size and every at, corners in old triangles {
    triangles[at] == if result.has(at) { corners.map(own => turned_over(own)) } else { corners }
  }

  if is_closed(halves) { return [] }

  is_reversed = turning.find_reversed(vertices, triangles, by_edge(halves), hinges)
  for edit half in halves {
    if is_reversed[half.triangle] { swap(edit half.start, edit half.end) }
  }

  var turned = List<Int>()
  for at in 0..triangles.size {
    if is_reversed[at] and triangles[at] is some([a, b, c]) {
      triangles[at] = [a, c, b]
      turned.push(at)
    }
  }

  turned
}

// Returns the gaps that were filled, and those that are left.
fn fill_gaps(
  edit triangles: List<Triangle?>,
  halves: [HalfEdge],
  vertices: [Vertex],
  hinges: Hinges,
  gap_limit: F64,
) -> (List<Fill>, List<Gap>) {
  claim triangles.size >= (old triangles).size
    and triangles[..(old triangles).size] == old triangles
  claim are_numbered(result.0, (old triangles).size, triangles.size)
  claim every filled in result.0 { filled.area <= gap_limit }

  if is_closed(halves) { return ([], []) }

  faces = find_faces(vertices, gaps.find_rims(vertices, triangles, by_edge(halves), hinges))
  var filled = List<Fill>(), unfilled = List<List<Int>>()
  for face in take faces {
    patch = face.cover(vertices)
    area = total_area(vertices, patch)
    if area <= gap_limit and face.is_mended_by(area) {
      first = triangles.size
      for corners in patch { triangles.push(corners) }
      numbers = List.filled_by(patch.size, at => first + at)
      holes = face.holes.map(hole => Gap { vertices: hole.vertices })
      filled.push(Fill {
        gap: Gap { vertices: face.rim.vertices },
        area,
        triangles: numbers,
        holes,
      })
    } else {
      for hole in face.holes { unfilled.push(hole.vertices) }
      unfilled.push(face.rim.vertices)
    }
  }

  rings = gaps.rings_left(vertices, triangles, unfilled, hinges)
  var left = List<Gap>()
  for ring in take rings { left.push(Gap { vertices: ring }) }
  (filled, left)
}

fn positions(is_chosen: [Bool]) -> List<Int> {
  claim every at: Int { result.has(at) == (is_chosen.get(at) == true) }

  var found = List<Int>()
  for at, is_one in is_chosen {
    if is_one { found.push(at) }
  }

  found
}

fn is_limit(number: F64) -> Bool { number.is_finite() and number >= 0.0 }

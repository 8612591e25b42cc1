// Mends a damaged mesh, and reports what it changed.

import ./mesh { Mesh, MeshError, Triangle, Vertex }
import ./repair/covering { cover }
import ./repair/gaps { Rim }
import ./repair/measure { total_area }
import ./repair/repeats
import ./repair/sides { by_edge, is_closed, is_proper, open_vertices, sorted_sides }
import ./repair/turning
import ./repair/welding

// Says which argument is negative or isn't finite.
pub type LimitError = bad_weld_distance | bad_gap_limit

pub LimitError is Shown {
  fn text(self) -> Text {
    match self {
      :bad_weld_distance => "the weld distance is negative or isn't a finite number"
      :bad_gap_limit => "the gap limit is negative or isn't a finite number"
    }
  }
}

// The triangles that named `vertex` now name `joined`.
pub data Weld { vertex: Int, joined: Int }

// A ring of open edges. Its vertices start at the earliest, and run the way that the triangles
// around it do.
pub data Gap { vertices: List<Int> }

// A gap that was closed. `area` is that of the new triangles, and `triangles` has their numbers.
pub data Fill { gap: Gap, area: F64, triangles: List<Int> }

// What a repair did, in the caller's numbering. Each list is in ascending order.
pub data Report {
  welded: List<Weld> = [],
  dropped: List<Int> = [],
  turned: List<Int> = [],
  filled: List<Fill> = [],
  gaps_left: List<Gap> = [],
}

pub fn Report.is_empty(self) -> Bool {
  @welded.is_empty()
    and @dropped.is_empty()
    and @turned.is_empty()
    and @filled.is_empty()
    and @gaps_left.is_empty()
}

// A mesh that's ready to slice, and how it differs from the one that was given.
pub type Repair { pub readonly mesh: Mesh, pub readonly report: Report, numbered: List<Triangle?> }

// Returns the vertices as they were given. Those that were welded are no longer used.
pub fn Repair.vertices(self) -> [Vertex] { @mesh.vertices }

// Returns the triangles to save, without those that were dropped.
pub fn Repair.triangles(self) -> List<Triangle> { @numbered.filter_map(corners => corners) }

// Returns the triangle that a layer or the report names, or none if it was dropped.
pub fn Repair.triangle(self, number: Int) -> Triangle? { try @numbered.get(number) }

pub fn Repair.new(
  vertices: [Vertex],
  triangles: [Triangle],
  weld_distance: F64,
  gap_limit: F64,
) -> Repair fails MeshError | LimitError {
  given = Mesh.new(vertices, triangles)
  if not is_limit(weld_distance) { fail LimitError.bad_weld_distance }
  if not is_limit(gap_limit) { fail LimitError.bad_gap_limit }

  if given.is_closed() {
    return Repair {
      mesh: given,
      report: Report {},
      numbered: triangles.map(corners => some(corners)),
    }
  }

  joins = find_joins(vertices, triangles, weld_distance)
  var numbered = welded(triangles, joins)

  // The sides are kept up to date from here on, since sorting them again would be slow.
  var sides = sorted_sides(numbered, vertices.size)
  if not is_closed(sides) {
    is_repeat = repeats.find_repeats(vertices, numbered, sides)
    drop(edit numbered, is_repeat)
    sides.retain(side => not is_repeat[side.triangle])
  }

  var is_reversed = List.filled(triangles.size, false)
  if not is_closed(sides) {
    is_reversed = turning.find_reversed(vertices, numbered, by_edge(sides))
    turn(edit numbered, is_reversed)
    for edit side in sides {
      if is_reversed[side.triangle] { swap(edit side.start, edit side.end) }
    }
  }

  rims = if is_closed(sides) { [] } else { gaps.find_rims(vertices, numbered, by_edge(sides)) }
  (filled, gaps_left) = fill(edit numbered, vertices, rims, gap_limit)
  report = Report {
    welded: list_welds(joins),
    dropped: positions(numbered.map(corners => corners is none)),
    turned: positions(is_reversed),
    filled,
    gaps_left,
  }

  // A Mesh ignores a triangle that names a vertex twice, so one holds each dropped one's number.
  Repair {
    mesh: Mesh.new(vertices, numbered.map(corners => corners else [0, 0, 0])),
    report,
    numbered,
  }
}

// Returns the vertex that each one joins, which for most is itself.
fn find_joins(vertices: [Vertex], triangles: [Triangle], weld_distance: F64) -> List<Int> {
  equal = welding.join_equal(vertices, triangles)
  is_open = open_vertices(sorted_sides(welded(triangles, equal), vertices.size), vertices.size)
  near = welding.join_near(vertices, is_open, weld_distance)
  equal.map(earliest => near[earliest])
}

// Drops each triangle that's left naming a vertex twice.
fn welded(triangles: [Triangle], joins: [Int]) -> List<Triangle?> {
  triangles.map(([a, b, c]) => {
    corners = [joins[a], joins[b], joins[c]]
    if is_proper(corners) { corners } else { none }
  })
}

fn drop(edit triangles: List<Triangle?>, is_chosen: [Bool]) {
  for at in 0..triangles.size {
    if is_chosen[at] { triangles[at] = none }
  }
}

fn turn(edit triangles: List<Triangle?>, is_chosen: [Bool]) {
  for at in 0..triangles.size {
    if is_chosen[at] and triangles[at] is some([a, b, c]) { triangles[at] = [a, c, b] }
  }
}

// Returns the gaps that were filled, and those that are left.
fn fill(
  edit triangles: List<Triangle?>,
  vertices: [Vertex],
  take rims: List<Rim>,
  gap_limit: F64,
) -> (List<Fill>, List<Gap>) {
  var filled = List<Fill>(), left = List<Gap>()
  for rim in take rims {
    patch = cover(vertices, rim.vertices.reversed())
    area = total_area(vertices, patch)
    is_filled = area <= gap_limit and rim.is_mended_by(area)
    gap = Gap { vertices: rim.vertices }
    if is_filled {
      first = triangles.size
      for corners in patch { triangles.push(corners) }
      filled.push(Fill { gap, area, triangles: List.filled_by(patch.size, at => first + at) })
    } else {
      left.push(gap)
    }
  }

  (filled, left)
}

fn list_welds(joins: [Int]) -> List<Weld> {
  var welds = List<Weld>()
  for vertex, joined in joins {
    if joined != vertex { welds.push(Weld { vertex, joined }) }
  }

  welds
}

fn positions(is_chosen: [Bool]) -> List<Int> {
  var found = List<Int>()
  for at, is_one in is_chosen {
    if is_one { found.push(at) }
  }

  found
}

fn is_limit(number: F64) -> Bool { number.is_finite() and number >= 0.0 }

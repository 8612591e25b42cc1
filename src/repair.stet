// Mends a damaged mesh, and reports what it changed.

import ./mesh { Mesh, MeshError, Triangle, Vertex }
import ./repair/gaps
import ./repair/sides { sorted_sides }

// Says which argument is negative or isn't finite.
pub type LimitError = bad_weld_distance | bad_gap_limit

pub LimitError is Shown {
  fn text(self) -> Text {
    match self {
      :bad_weld_distance => "the weld distance is negative or isn't a finite number"
      :bad_gap_limit => "the gap limit is negative or isn't a finite number"
    }
  }
}

// A ring of open edges. Its vertices start at the earliest, and run the way that the triangles
// around it do.
pub data Gap { vertices: List<Int> }

// What a repair did, in the caller's numbering. Each list is in ascending order.
pub data Report { gaps_left: List<Gap> = [] }

pub fn Report.is_empty(self) -> Bool { @gaps_left.is_empty() }

// A mesh that's ready to slice, and how it differs from the one that was given.
pub type Repair { pub readonly mesh: Mesh, pub readonly report: Report, numbered: List<Triangle?> }

// Returns the vertices as they were given.
pub fn Repair.vertices(self) -> [Vertex] { @mesh.vertices }

// Returns the triangles to save.
pub fn Repair.triangles(self) -> List<Triangle> { @numbered.filter_map(corners => corners) }

// Returns the triangle that a layer or the report names.
pub fn Repair.triangle(self, number: Int) -> Triangle? { try @numbered.get(number) }

pub fn Repair.new(vertices: [Vertex], triangles: [Triangle], weld_distance: F64, gap_limit: F64)
    -> Repair fails MeshError | LimitError {
  given = Mesh.new(vertices, triangles)
  if not is_limit(weld_distance) { fail LimitError.bad_weld_distance }
  if not is_limit(gap_limit) { fail LimitError.bad_gap_limit }

  numbered: List<Triangle?> = triangles.map(corners => some(corners))
  if given.is_closed() { return Repair { mesh: given, report: Report {}, numbered } }

  rims = gaps.find_rims(sorted_sides(numbered, vertices.size), vertices.size)
  gaps_left = rims.map(rim => Gap { vertices: rim.map(side => side.start) })
  Repair { mesh: given, report: Report { gaps_left }, numbered }
}

fn is_limit(number: F64) -> Bool { number.is_finite() and number >= 0.0 }

// What a plane cuts from one triangle, whatever its neighbors are. Claims are stated in these
// terms, and no code uses them.

import vectors { vec2 }
import ./crossing { Point }
import ./edges { run_of }
import ./mesh { Mesh, Triangle, Vertex, has_three_vertices }
import ./walks { Slope }

// A triangle gives a layer a side if it has a corner below the plane and a corner on or above it,
// unless its cut starts and ends at the same point.
pub spec fn gives_side(vertices: [Vertex], level: F64, corners: Triangle) -> Bool {
  has_three_vertices(corners)
    and (any corner in corners { vertices.get(corner) is some(vertex) and vertex.z < level })
    and (any corner in corners { vertices.get(corner) is some(vertex) and vertex.z >= level })
    and has_length(vertices, level, corners)
}

// The way from `start` to `end` is the cut of this triangle of the mesh.
internal spec fn is_cut_of(
  mesh: Mesh,
  level: F64,
  triangle: Int,
  start: Point,
  end: Point,
) -> Bool {
  mesh.triangles.get(triangle) is some(corners)
    and is_same(start, cut_end(mesh.vertices, level, corners, :down))
    and is_same(end, cut_end(mesh.vertices, level, corners, :up))
}

// No point is NaN, but that isn't proved, so `==` alone wouldn't do.
internal spec fn is_same(a: Point, b: Point) -> Bool { a == b or identical(a, b) }

internal spec fn has_length(vertices: [Vertex], level: F64, corners: Triangle) -> Bool {
  cut_end(vertices, level, corners, :down) != cut_end(vertices, level, corners, :up)
}

// Where a triangle's cut starts, for `:down`, or ends, for `:up`.
internal spec fn cut_end(vertices: [Vertex], level: F64, corners: Triangle, slope: Slope) -> Point {
  point_on(vertices, level, edge_with(vertices, level, corners, slope))
}

// Where an edge, given from its lower end to its upper, passes through the plane.
internal spec fn point_on(vertices: [Vertex], level: F64, edge: (Int, Int)) -> Point {
  opaque

  low = vertices.get(edge.0) else return vec2(0.0, 0.0)
  high = vertices.get(edge.1) else return vec2(0.0, 0.0)
  share = (high.z - level) / (high.z - low.z)
  vec2(high.x + share * (low.x - high.x), high.y + share * (low.y - high.y))
}

internal spec fn edge_with(
  vertices: [Vertex],
  level: F64,
  corners: Triangle,
  slope: Slope,
) -> (Int, Int) {
  lower_first(run_of(corners, side_with(vertices, level, corners, slope)), slope)
}

// The side of a triangle that passes through the plane with this slope, if the plane cuts it.
internal spec fn side_with(vertices: [Vertex], level: F64, corners: Triangle, slope: Slope) -> Int {
  claim 0 <= result < 3

  if has_slope(vertices, level, run_of(corners, 0), slope) { return 0 }
  if has_slope(vertices, level, run_of(corners, 1), slope) { 1 } else { 2 }
}

internal spec fn has_slope(vertices: [Vertex], level: F64, run: (Int, Int), slope: Slope) -> Bool {
  (low, high) = lower_first(run, slope)
  vertices.get(low) is some(a)
    and vertices.get(high) is some(b)
    and a.z < level
    and not (b.z < level)
}

spec fn lower_first(run: (Int, Int), slope: Slope) -> (Int, Int) {
  if slope is :up { run } else { (run.1, run.0) }
}

// What a plane cuts from one triangle, whatever its neighbors are. Claims are stated in these
// terms, and no code uses them.

import vectors { vec2 }
import ./crossing { Point }
import ./edges { run_of }
import ./mesh { Mesh, Triangle, Vertex, has_three_vertices }
import ./plane { Axis, Plane, Slope }

// A vertex's coordinate along the axis.
internal spec fn height_of(vertex: Vertex, axis: Axis) -> F64 {
  match axis {
    :x => vertex.x
    :y => vertex.y
    :z => vertex.z
  }
}

// Its other two coordinates.
spec fn place_of(vertex: Vertex, axis: Axis) -> Point {
  match axis {
    :x => vec2(vertex.y, vertex.z)
    :y => vec2(vertex.x, vertex.z)
    :z => vec2(vertex.x, vertex.y)
  }
}

// Those two and the height are right-handed along x and z, and left-handed along y.
internal spec fn is_mirrored(axis: Axis) -> Bool { axis is :y }

// A triangle gives a layer a side if it has a corner below the plane and a corner on or above it,
// unless its cut starts and ends at the same point.
pub spec fn gives_side(vertices: [Vertex], plane: Plane, corners: Triangle) -> Bool {
  has_three_vertices(corners)
    and (any corner in corners {
      vertices.get(corner) is some(vertex) and height_of(vertex, plane.axis) < plane.level
    })
    and (any corner in corners {
      vertices.get(corner) is some(vertex) and height_of(vertex, plane.axis) >= plane.level
    })
    and has_length(vertices, plane, corners)
}

// The way from `start` to `end` is the cut of this triangle of the mesh.
internal spec fn is_cut_of(
  mesh: Mesh,
  plane: Plane,
  triangle: Int,
  start: Point,
  end: Point,
) -> Bool {
  (down, up) = if is_mirrored(plane.axis) { (end, start) } else { (start, end) }
  mesh.triangles.get(triangle) is some(corners)
    and is_same(down, cut_end(mesh.vertices, plane, corners, :down))
    and is_same(up, cut_end(mesh.vertices, plane, corners, :up))
}

// No point is NaN, but that isn't proved, so `==` alone wouldn't do.
internal spec fn is_same(a: Point, b: Point) -> Bool { a == b or identical(a, b) }

internal spec fn has_length(vertices: [Vertex], plane: Plane, corners: Triangle) -> Bool {
  cut_end(vertices, plane, corners, :down) != cut_end(vertices, plane, corners, :up)
}

// The end of a triangle's cut that's on the side with this slope.
internal spec fn cut_end(
  vertices: [Vertex],
  plane: Plane,
  corners: Triangle,
  slope: Slope,
) -> Point {
  point_on(vertices, plane, edge_with(vertices, plane, corners, slope))
}

// Where an edge, given from its lower end to its upper, passes through the plane.
internal spec fn point_on(vertices: [Vertex], plane: Plane, edge: (Int, Int)) -> Point {
  opaque

  low = vertices.get(edge.0) else return vec2(0.0, 0.0)
  high = vertices.get(edge.1) else return vec2(0.0, 0.0)
  (bottom, top) = (height_of(low, plane.axis), height_of(high, plane.axis))
  (far, near) = (place_of(low, plane.axis), place_of(high, plane.axis))
  share = (top - plane.level) / (top - bottom)
  vec2(near.x + share * (far.x - near.x), near.y + share * (far.y - near.y))
}

internal spec fn edge_with(
  vertices: [Vertex],
  plane: Plane,
  corners: Triangle,
  slope: Slope,
) -> (Int, Int) {
  lower_first(run_of(corners, side_with(vertices, plane, corners, slope)), slope)
}

// The side of a triangle that passes through the plane with this slope, if the plane cuts it.
internal spec fn side_with(
  vertices: [Vertex],
  plane: Plane,
  corners: Triangle,
  slope: Slope,
) -> Int {
  claim 0 <= result < 3

  if has_slope(vertices, plane, run_of(corners, 0), slope) { return 0 }
  if has_slope(vertices, plane, run_of(corners, 1), slope) { 1 } else { 2 }
}

internal spec fn has_slope(
  vertices: [Vertex],
  plane: Plane,
  run: (Int, Int),
  slope: Slope,
) -> Bool {
  (low, high) = lower_first(run, slope)
  vertices.get(low) is some(a)
    and vertices.get(high) is some(b)
    and height_of(a, plane.axis) < plane.level
    and not (height_of(b, plane.axis) < plane.level)
}

spec fn lower_first(run: (Int, Int), slope: Slope) -> (Int, Int) {
  if slope is :up { run } else { (run.1, run.0) }
}

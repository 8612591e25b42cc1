// Rules about several calls, as a user of the package would make them.

import ./slicer { Axis, Layer, Mesh, Triangle, Vertex, each_layer, slice, slice_at }
import ./src/cuts { gives_side }
import ./src/mesh { is_balanced }
import ./src/plane { Plane }

// A closed, consistently oriented mesh gives no open chain at any level along any axis.
pub proof fn closed_meshes_give_closed_loops(
  vertices: List<Vertex>,
  triangles: [Triangle],
  level: F64,
  axis: Axis,
) {
  require is_balanced(triangles)

  claim if Mesh.new(vertices, triangles) returns given
      and slice_at(given, level, axis) returns layer {
    layer.open_chains.is_empty()
  }
}

// Each of the caller's triangles that's cut in more than a point is named exactly once, and no
// other number is named, whether or not it was turned over.
pub proof fn every_cut_comes_back_once(
  vertices: List<Vertex>,
  triangles: [Triangle],
  level: F64,
  axis: Axis,
  at: Int,
) {
  spec plane = Plane { axis, level }
  claim if Mesh.new(vertices, triangles) returns given
      and slice_at(given, level, axis) returns layer {
    layer.times_named(at)
      == Int(triangles.get(at) is some(corners) and gives_side(vertices, plane, corners))
  }

  if triangles.get(at) is some([a, b, c]) and [a, b, c].all(corner => 0 <= corner < vertices.size) {
    prove gives_side(vertices, plane, [a, c, b]) == gives_side(vertices, plane, [a, b, c])
  }
}

data Full {}

// A visitor that has room for only so many layers gets the first of those that `slice` returns, and
// none at all if `slice` refuses the levels.
pub fn visited_layers(mesh: Mesh, levels: [F64], axis: Axis, room: Size) -> List<Layer> {
  claim if slice(mesh, levels, axis) fails _ { result.is_empty() }
  claim if slice(mesh, levels, axis) returns layers {
    result.size == min(room, layers.size)
      and every at, layer in result { identical(layer, layers[at]) }
  }

  var visited = List<Layer>()
  each_layer(mesh, levels, layer => {
    if visited.size == room { fail Full {} }
    visited.push(layer)
  }, axis) catch _ {}

  visited
}

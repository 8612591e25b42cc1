// Rules about several calls, as a user of the package would make them.

import ./slicer { Layer, Mesh, Triangle, Vertex, each_layer, slice, slice_at }
import ./src/mesh { is_balanced }

// A closed, consistently oriented mesh gives no open chain at any level.
pub proof fn closed_meshes_give_closed_loops(
  vertices: List<Vertex>,
  triangles: [Triangle],
  level: F64,
) {
  require is_balanced(triangles)

  claim if Mesh.new(vertices, triangles) returns given and slice_at(given, level) returns layer {
    layer.open_chains.is_empty()
  }
}

data Full {}

// A visitor that has room for only so many layers gets the first of those that `slice` returns, and
// none at all if `slice` refuses the levels.
pub fn visited_layers(mesh: Mesh, levels: [F64], room: Size) -> List<Layer> {
  claim if slice(mesh, levels) fails _ { result.is_empty() }
  claim if slice(mesh, levels) returns layers {
    result.size == min(room, layers.size)
      and every at, layer in result { identical(layer, layers[at]) }
  }

  var visited = List<Layer>()
  each_layer(mesh, levels, layer => {
    if visited.size == room { fail Full {} }
    visited.push(layer)
  }) catch _ {}

  visited
}

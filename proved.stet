// Rules about several calls, as a user of the package would make them.

import ./slicer { Layer, Mesh, each_layer, slice, slice_at }

data Full {}

// A visitor that has room for only so many layers gets the first of those that `slice` returns, and
// none at all if `slice` refuses the levels.
pub fn visited_layers(mesh: Mesh, levels: [F64], room: Size) -> List<Layer> {
  claim if slice(mesh, levels) fails _ { result.is_empty() }
  claim if slice(mesh, levels) returns layers {
    result.size == min(room, layers.size)
      and every at, layer in result { identical(layer, layers[at]) }
  }

  var visited = List<Layer>()
  each_layer(mesh, levels, layer => {
    if visited.size == room { fail Full {} }
    visited.push(layer)
  }) catch _ {}

  visited
}

// A plane that's square to one of the axes, and how a mesh looks from it.

import vectors { vec3 }
import ./mesh { Vertex }

// The axis that levels are measured along. A layer's points are the other two coordinates: (y, z)
// along x, (x, z) along y, and (x, y) along z.
pub type Axis = x | y | z

// A vertex's height is its coordinate along the axis, and the plane is where that equals `level`.
pub data Plane { axis: Axis, level: F64 }

// Returns a vertex with the layer's coordinates as its x and y, and its height as its z.
internal fn Axis.view(self, vertex: Vertex) -> Vertex {
  match self {
    :x => vec3(vertex.y, vertex.z, vertex.x)
    :y => vec3(vertex.x, vertex.z, vertex.y)
    :z => vertex
  }
}

// A cut enters a face by a side that passes through the plane one way, and leaves by one that
// passes the other way.
internal type Slope = down | up

// These keep the solid on the cut's left in the layer's coordinates. The view along y swaps two
// coordinates, which makes it a mirror image, so its cuts run the other way through each face.
internal fn Plane.way_in(self) -> Slope {
  if @axis is :y { :up } else { :down }
}

internal fn Plane.way_out(self) -> Slope {
  if @axis is :y { :down } else { :up }
}

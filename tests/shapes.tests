// Meshes for the tests.

import slicer { Mesh, Triangle, Vertex }
import vectors { vec3 }

pub data Shape { vertices: List<Vertex> = [], triangles: List<Triangle> = [] }

pub fn Shape.mesh(self) -> Mesh { Mesh.new(@vertices, @triangles) }

// Joins rings of equally many vertices into a tube, and closes its ends with fans. The rings run
// counterclockwise and upward.
pub fn loft(rings: [List<Vertex>]) -> Shape {
  var shape = Shape { vertices: rings.flat_map(ring => ring) }
  count = rings[0].size
  for ring in 1..rings.size { shape.add_band((ring - 1) * count, ring * count, count) }

  top = (rings.size - 1) * count
  for at in 1..count - 1 {
    shape.triangles.push([0, at + 1, at])
    shape.triangles.push([top, top + at, top + at + 1])
  }

  shape
}

// Joins the two rings of `count` vertices that start at `lower` and `upper`.
fn Shape.add_band(edit self, lower: Int, upper: Int, count: Int) {
  for at in 0..count {
    next = (at + 1) % count
    @triangles.push([lower + at, lower + next, upper + next])
    @triangles.push([lower + at, upper + next, upper + at])
  }
}

pub fn prism(outline: [(F64, F64)], bottom: F64, top: F64) -> Shape {
  loft([bottom, top].map(z => outline.map(((x, y)) => vec3(x, y, z))))
}

// Triangles 0 to 7 are its walls.
pub fn cube(low: F64, high: F64) -> Shape {
  prism([(low, low), (high, low), (high, high), (low, high)], low, high)
}

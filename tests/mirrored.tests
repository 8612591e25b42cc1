// Closed meshes in which some of the bodies are inside out.

import slicer { slice_at }
import vectors { vec3 }
import ./shapes { Shape, box, cube, together }

fn either_way(shape: Shape) -> Shape {
  if each(false, true) { shape.inverted() } else { shape }
}

fn mirrored(shape: Shape) -> Shape {
  Shape { ..shape, vertices: shape.vertices.map(vertex => vec3(-vertex.x, vertex.y, vertex.z)) }
}

test "each of two bodies is solid, whichever way it faces" {
  parts = [either_way(cube(0.0, 10.0)), either_way(box([20.0, 0.0, 0.0], [25.0, 5.0, 10.0]))]
  expect together(parts).section(5.0) == [(:outer, 100.0, none), (:outer, 25.0, none)]
  expect slice_at(together(parts).mesh(), 5.0).area() == 125.0
}

test "a part and its mirror image are both solid" {
  expect together([cube(0.0, 10.0), mirrored(cube(0.0, 10.0))]).section(5.0)
    == [(:outer, 100.0, none), (:outer, 100.0, none)]
}

test "a body is turned with its cavity, and a body in that cavity by itself" {
  hollow = together([cube(0.0, 10.0), cube(2.0, 8.0).inverted()]).moved(20.0, 0.0, 0.0)
  parts = [cube(0.0, 10.0), hollow.inverted()]
  expect together(parts).section(5.0)
    == [(:outer, 100.0, none), (:outer, 100.0, none), (:hole, 36.0, 1)]
  expect together(parts + [either_way(cube(4.0, 6.0).moved(20.0, 0.0, 0.0))]).section(5.0)
    == [(:outer, 100.0, none), (:outer, 100.0, none), (:hole, 36.0, 1), (:outer, 4.0, 2)]
}

test "within solid, facing tells a cavity from a buried body" {
  expect either_way(together([cube(0.0, 10.0), cube(2.0, 8.0).inverted()])).section(5.0)
    == [(:outer, 100.0, none), (:hole, 36.0, 0)]
  expect either_way(together([cube(0.0, 10.0), cube(2.0, 8.0)])).section(5.0)
    == [(:outer, 100.0, none), (:outer, 36.0, none)]
}

test "a body that's inside out and has a gap is taken as it faces" {
  var shape = cube(0.0, 10.0).inverted()
  _ = shape.triangles.pop()
  expect not shape.mesh().is_closed()
  expect shape.section(5.0) == [(:hole, 100.0, none)]
}

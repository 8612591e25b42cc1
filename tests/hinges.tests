// Repairs of bodies that only touch along an edge, and are damaged there.

import slicer { Vertex, slice_at }
import vectors { vec3 }
import ./damage { box_a, loose, repaired, section, splitting, triangle_at, without }
import ./shapes { Shape, box, cube, prism, together }

const hinge: [Vertex; 2] = [vec3(0.0, 0.0, 0.0), vec3(0.0, 0.0, 10.0)]

// Returns a box that touches A along the z axis and then A, each with its triangle on that edge
// that lies in the plane x = 0.
fn hinged_boxes(width: F64) -> List<(Shape, Int)> {
  first = box([-width, -width, 0.0], [0.0, 0.0, 10.0])
  [(first, -width), (box_a(), 10.0)].map(
    ((shape, y)) => (shape, triangle_at(shape, [hinge[0], hinge[1], vec3(0.0, y, 0.0)]))
  )
}

test "two boxes both stay solid, though each has a triangle split on the edge that they share" {
  width = each(20.0, 10.0)
  parts = hinged_boxes(width).map(((shape, at)) => splitting(shape, at, hinge, vec3(0.0, 0.0, 5.0)))
  shape = together(parts).welded()

  repair = repaired(each(shape, loose(shape)))
  expect repair.report.turned.is_empty() and repair.report.gaps_left.is_empty()
  expect slice_at(repair.mesh, 3.0).area() == width * width + 100.0
  expect section(repair, 5.0, :x) == [(:outer, 100.0, none)]
}

test "a box keeps its cavity, though it and another lack a triangle on the edge that they share" {
  parts = hinged_boxes(20.0).map(((shape, at)) => without(shape, [at]))
  repair = repaired(together(parts + [cube(2.0, 8.0).inverted()]).welded(), limit: 150.0)
  expect repair.report.turned.is_empty() and repair.report.gaps_left.is_empty()
  expect section(repair) == [(:outer, 400.0, none), (:outer, 100.0, none), (:hole, 36.0, 1)]
}

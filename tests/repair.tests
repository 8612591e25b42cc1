// A repair as a whole: what it refuses, what it leaves alone, and what it reports.

import slicer { Gap, LimitError, MeshError, Repair, slice, slice_at }
import vectors { vec3 }
import ./damage { box_a, repaired, without }
import ./shapes { Shape, cube, together }

test "a closed mesh gets an empty report and its usual layers, at any weld distance" {
  var odd = together([box_a(), box_a(), cube(20.0, 30.0).inverted()])
  odd.triangles.extend([[0, 0, 6], [0, 1, 6], [6, 1, 0]])

  shape = each(box_a(), odd, Shape {})
  repair = repaired(shape, distance: 100.0)
  expect repair.report.is_empty()
  expect slice(repair.mesh, [5.0, 25.0]) == slice(shape.mesh(), [5.0, 25.0])
}

test "a distance or a limit that's negative or not finite is refused, and the error says which" {
  shape = each(box_a(), without(box_a(), [0]))
  bad = each(-1.0, -1e-300, F64.infinity(), -F64.infinity(), F64.nan())
  expect Repair.new(shape.vertices, shape.triangles, bad, 50.0) fails LimitError.bad_weld_distance
  expect Repair.new(shape.vertices, shape.triangles, 0.01, bad) fails LimitError.bad_gap_limit
}

expect "{LimitError.bad_weld_distance}" == "the weld distance is negative or isn't a finite number"
expect "{LimitError.bad_gap_limit}" == "the gap limit is negative or isn't a finite number"

test "a bad mesh is refused at the same position as without a repair" {
  var shape = box_a()
  shape.triangles.push([0, 1, 8])
  expect Repair.new(shape.vertices, shape.triangles, 0.01, 50.0) fails MeshError.bad_triangle(12)

  shape.vertices.push(vec3(0.0, F64.nan(), 0.0))
  expect Repair.new(shape.vertices, shape.triangles, 0.01, 50.0) fails MeshError.bad_vertex(8)
}

test "a gap that's over the limit is left, with its vertices in order" {
  repair = repaired(without(box_a(), [0]), limit: 49.0)
  expect repair.report.gaps_left == [Gap { vertices: [0, 5, 1] }]

  layer = slice_at(repair.mesh, 5.0)
  expect layer.open_chains.size == 1 and layer.loops.is_empty()
}

type Corner = Int where 0 <= it < 12

test "any tangle of triangles is repaired by the rules" (drawn: List<[Corner; 3]>) {
  vertices = box_a().vertices + cube(0.0, 1.0).vertices[..4]
  triangles = drawn.map(([a, b, c]) => [Int(a), Int(b), Int(c)])
  _ = repaired(Shape { vertices, triangles }, each(0.0, 1.0), each(0.0, 1000.0))
}

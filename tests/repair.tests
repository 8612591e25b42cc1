// A repair as a whole: what it refuses, what it leaves alone, and what it reports.

import random
import slicer { Gap, LimitError, MeshError, Repair, Report, slice, slice_at }
import vectors { vec3 }
import ./damage {
  hollow_cube, numbers, repaired, repeating, reversing, section, solid_cube, without,
}
import ./shapes { Shape, cube, loose, together, tube }

test "a closed mesh gets an empty report and its usual layers, at any weld distance" {
  var odd = together([solid_cube(), solid_cube(), cube(20.0, 30.0).inverted()])
  odd.triangles.extend([[0, 0, 6], [0, 1, 6], [6, 1, 0]])

  shape = each(solid_cube(), odd, Shape {})
  repair = repaired(shape, distance: 100.0)
  expect repair.report.is_empty()
  expect slice(repair.mesh, [5.0, 25.0]) == slice(shape.mesh(), [5.0, 25.0])
}

test "a distance or a limit that's negative or not finite is refused, and the error says which" {
  shape = each(solid_cube(), without(solid_cube(), [0]))
  bad = each(-1.0, -1e-300, F64.infinity(), -F64.infinity(), F64.nan())
  expect Repair.new(shape.vertices, shape.triangles, bad, 50.0) fails LimitError.bad_weld_distance
  expect Repair.new(shape.vertices, shape.triangles, 0.01, bad) fails LimitError.bad_gap_limit
}

expect "{LimitError.bad_weld_distance}" == "the weld distance is negative or isn't a finite number"
expect "{LimitError.bad_gap_limit}" == "the gap limit is negative or isn't a finite number"

test "a bad mesh is refused at the same position as without a repair" {
  var shape = solid_cube()
  shape.triangles.push([0, 1, 8])
  expect Repair.new(shape.vertices, shape.triangles, 0.01, 50.0) fails MeshError.bad_triangle(12)

  shape.vertices.push(vec3(0.0, F64.nan(), 0.0))
  expect Repair.new(shape.vertices, shape.triangles, 0.01, 50.0) fails MeshError.bad_vertex(8)
}

test "a bad vertex is refused though it's unused, and then the distance before the limit" {
  shape = solid_cube()
  vertices = shape.vertices + [vec3(2e100, 0.0, 0.0)]
  expect Shape { ..shape, vertices }.mesh() fails :bad_vertex(8)
  expect Repair.new(vertices, shape.triangles, -1.0, -1.0) fails MeshError.bad_vertex(8)
  expect Repair.new(shape.vertices, shape.triangles, -1.0, -1.0) fails LimitError.bad_weld_distance
}

test "a gap that's over the limit is left, with its vertices in order" {
  repair = repaired(without(solid_cube(), [0]), limit: 49.0)
  expect repair.report.gaps_left == [Gap { vertices: [0, 5, 1] }]

  layer = slice_at(repair.mesh, 5.0)
  expect layer.open_chains.size == 1 and layer.loops.is_empty()
}

type Corner = Int where 0 <= it < 12

test "any tangle of triangles is repaired by the rules" (drawn: List<[Corner; 3]>) {
  vertices = solid_cube().vertices + cube(0.0, 1.0).vertices[..4]
  triangles = drawn.map(([a, b, c]) => [Int(a), Int(b), Int(c)])
  _ = repaired(Shape { vertices, triangles }, each(0.0, 1.0), each(0.0, 1000.0))
}

test "a tangle that's closed once its equal vertices are merged gets no other repair" (
  drawn: List<[Corner; 4]>,
) {
  var shape = Shape { vertices: solid_cube().vertices + cube(1.0, 2.0).vertices }
  for [a, b, c, d] in drawn {
    shape.triangles.extend([[a, c, b], [a, b, d], [b, c, d], [c, a, d]])
  }

  given = loose(shape)
  report = repaired(given, distance: 100.0).report
  expect report == Report { welded: report.welded, dropped: report.dropped }
  expect report.welded.all(weld => given.vertices[weld.vertex] == given.vertices[weld.joined])
  expect report.dropped
    == numbers(0, shape.triangles.size).filter(at => Set.of(shape.triangles[at]).size < 3)
}

test "a loose mesh with every kind of damage slices as it did when it was whole" (seed: u32) {
  var rng = random.new(seed)
  pipe = tube(5.0, 10.0, height: 8.0)
  hollow = hollow_cube().moved(20.0, 0.0, 0.0)
  parts = [pipe, hollow].map(part => part.inverted_if(rng.below(2) == 0))
  whole = together(parts).rotated(360.0 * rng.float()).shuffled(seed)

  // The shuffle makes these any triangles at all.
  shape = loose(without(repeating(reversing(whole, [1, 2]), [2, 3, 4], rng.below(2) == 0), [0]))
  repair = repaired(shape, limit: 51.0)
  expect repair.report.dropped == numbers(whole.triangles.size - 1, shape.triangles.size)
  expect repair.report.turned == [0, 1] and repair.report.filled.size == 1
  expect section(repair) == whole.section(5.0)
}

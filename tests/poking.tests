// Holes that poke through the wall around them, if only by rounding.

import ./shapes { Shape, box, cube, revolve, together }

fn with_cavity(low: [F64; 3], high: [F64; 3]) -> Shape {
  together([cube(0.0, 10.0), box(low, high).inverted()])
}

test "a cavity that pokes through its wall keeps its parent" {
  (left, right) = each((-0.001, 8.0), (2.0, 10.001))
  expect with_cavity([left, 2.0, 2.0], [right, 8.0, 8.0]).section(5.0)
    == [(:outer, 100.0, none), (:hole, 48.006, 0)]
}

test "a cavity that touches its wall keeps its parent, however the model is rotated" {
  shape = with_cavity([2.0, 2.0, 2.0], [10.0, 8.0, 8.0]).rotated(F64(each(0..360)))
  expect shape.section(5.0) == [(:outer, 100.0, none), (:hole, 48.0, 0)]
}

// Each corner of its bore pokes through the middle of an outer side.
fn thin_tube() -> Shape {
  var tube = revolve([(9.9, 0.0), (10.0, 0.0), (10.0, 20.0), (9.9, 20.0)], 16)
  twisted = tube.rotated(11.25).vertices
  for at in 0..16 {
    tube.vertices[at] = twisted[at]
    tube.vertices[48 + at] = twisted[48 + at]
  }

  tube
}

test "a thin tube keeps its bore, though every corner of the bore pokes through" {
  expect thin_tube().section(5.0) == [(:outer, 306.147, none), (:hole, 300.054, 0)]
}

test "a thin tube keeps its bore inside another body's cavity" {
  parts = [
    thin_tube(),
    box([-20.0, -20.0, -10.0], [20.0, 20.0, 30.0]),
    box([-15.0, -15.0, -5.0], [15.0, 15.0, 25.0]).inverted(),
  ]

  expect together(parts).section(5.0)
    == [(:outer, 1600.0, none), (:hole, 900.0, 0), (:outer, 306.147, 1), (:hole, 300.054, 2)]
}

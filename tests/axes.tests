// Sections along x and y.

import slicer { Axis, Contact, Edge, Layer, Loop, each_layer, slice, slice_at }
import vectors { vec2, vec3 }
import ./damage { repaired, without }
import ./shapes { Shape, box, box_top, loose, together }

fn oblong() -> Shape { box([0.0; 3], [10.0, 20.0, 30.0]) }

// Returns the start and the triangle of each side, from the one that starts at the origin.
fn sides(outline: Loop) -> List<(F64, F64, Int)> {
  first = outline.points.find(vec2(0.0, 0.0)) else panic("the loop passes through the origin")
  List.filled_by(outline.points.size, step => {
    at = (first + step) % outline.points.size
    (outline.points[at].x, outline.points[at].y, outline.triangles[at])
  })
}

fn only_loop(layer: Layer) -> read Loop {
  expect layer.loops.size == 1 and layer.open_chains.is_empty() and layer.contacts.is_empty()
  expect layer.loops[0].kind is :outer
  layer.loops[0]
}

test "a box's section is in the other two coordinates, and runs counterclockwise" {
  (axis, width, height) = each((Axis.x, 20.0, 30.0), (Axis.y, 10.0, 30.0), (Axis.z, 10.0, 20.0))
  layer = slice_at(oblong().mesh(), 5.0, axis)
  expect layer.level == 5.0 and only_loop(layer).area == width * height

  // The other points are where the plane crosses a wall's diagonal.
  points = sides(only_loop(layer)).map(((x, y, _)) => (x, y))
  expect points.filter(((x, y)) => [0.0, width].has(x) and [0.0, height].has(y))
    == [(0.0, 0.0), (width, 0.0), (width, height), (0.0, height)]
}

test "the axis is z unless another is chosen" {
  mesh = oblong().mesh()
  expect slice_at(mesh, 5.0) == slice_at(mesh, 5.0, axis: :z)
  expect slice_at(mesh, 5.0).area() == 200.0
  expect slice(mesh, [5.0]) == [slice_at(mesh, 5.0)]
  each_layer(mesh, [5.0], layer => { expect layer.area() == 200.0 })
}

test "a box has one outline at its far side, and none at its near side" {
  (axis, far, area) = each((Axis.x, 10.0, 600.0), (Axis.y, 20.0, 300.0))
  (mesh, levels) = (oblong().mesh(), [0.0, far, far + 1.0])
  layers = slice(mesh, levels, axis)
  expect layers.size == 3 and only_loop(layers[1]).area == area
  for at in [0, 2] {
    expect layers[at] == Layer { level: levels[at], loops: [], open_chains: [], contacts: [] }
  }

  var delivered = List<Layer>()
  each_layer(mesh, levels, layer => delivered.push(layer), axis)
  expect delivered == layers and levels.map(level => slice_at(mesh, level, axis)) == layers
}

test "bad levels are refused along x and y, before any layer is delivered" {
  mesh = oblong().mesh()
  expect slice(mesh, [1.0, 3.0, 2.0], :y) fails :out_of_order(2)
  expect slice(mesh, [1.0, F64.infinity()], :x) fails :not_finite(1)
  expect slice_at(mesh, F64.nan(), each(Axis.all)) fails :not_finite(0)

  var delivered = 0
  expect each_layer(mesh, [1.0, 3.0, 2.0], _ => { delivered += 1 }, :y) fails :out_of_order(2)
  expect each_layer(mesh, [1.0, F64.infinity()], _ => { delivered += 1 }, :x) fails :not_finite(1)
  expect delivered == 0
}

expect slice(oblong().mesh(), [], :x).is_empty()
expect slice(Shape {}.mesh(), [1.0], :y).map(layer => layer.area()) == [0.0]

test "each side names its own triangle, and a tip on the plane is a contact" {
  mesh = Shape {
    vertices: [vec3(0.0, 0.0, 0.0), vec3(2.0, 0.0, 0.0), vec3(0.0, 4.0, 0.0), vec3(0.0, 0.0, 8.0)],
    triangles: [[0, 2, 1], [0, 1, 3], [1, 2, 3], [2, 0, 3]],
  }.mesh()

  (side, front) = (slice_at(mesh, 1.0, :x), slice_at(mesh, 2.0, :y))
  expect only_loop(side).area == 4.0 and only_loop(front).area == 2.0
  expect sides(only_loop(side)) == [(0.0, 0.0, 0), (2.0, 0.0, 2), (0.0, 4.0, 1)]
  expect sides(only_loop(front)) == [(0.0, 0.0, 0), (1.0, 0.0, 2), (0.0, 4.0, 3)]

  tip = Contact { points: [vec2(0.0, 0.0)], triangles: [] }
  expect slice_at(mesh, 2.0, :x)
    == Layer { level: 2.0, loops: [], open_chains: [], contacts: [tip] }
}

test "a cavity is a hole from the side and the front, even in a mesh that's inside out" {
  hollow = together([oblong(), box([2.0, 4.0, 6.0], [8.0, 16.0, 24.0]).inverted()])
  shape = each(hollow, hollow.inverted())
  expect shape.section(5.0, :x) == [(:outer, 600.0, none), (:hole, 216.0, 0)]
  expect shape.section(10.0, :y) == [(:outer, 300.0, none), (:hole, 108.0, 0)]
}

test "loops run from left to right in the layer's coordinates" {
  shape = together([
    oblong(),
    box([-5.0, -5.0, 0.0], [-1.0, 15.0, 2.0]),
    box([0.0, -9.0, 0.0], [10.0, -6.0, 2.0]),
  ])

  expect shape.section(5.0, :x) == [(:outer, 6.0, none), (:outer, 600.0, none)]
  expect shape.section(5.0, :y) == [(:outer, 8.0, none), (:outer, 300.0, none)]
}

test "a gap in the top shows from the side, and one repair serves both views" {
  shape = without(oblong(), [box_top[each(0, 1)]])
  layer = slice_at(shape.mesh(), 5.0, :x)
  expect layer.open_chains.size == 1 and layer.loops.is_empty()

  repair = repaired(loose(shape), distance: 0.01, limit: 100.0)
  for (axis, area) in [(Axis.x, 600.0), (Axis.y, 300.0)] {
    mended = slice_at(repair.mesh, 5.0, axis)
    expect only_loop(mended).area == area and only_loop(mended).triangles.count(at => at == 11) == 1
  }
}

test "an open chain along y has the solid on its left, and its edges rise along y" {
  expect oblong().triangles[box_top[0]] == [4, 5, 6]

  [chain] =
    slice_at(without(oblong(), [box_top[0]]).mesh(), 5.0, :y).open_chains else panic("one gap")
  expect chain.points[..2] == [vec2(2.5, 30.0), vec2(0.0, 30.0)]
  expect chain.points.last() == vec2(10.0, 30.0)
  expect chain.start_edge == Edge { below: 4, above: 6 }
  expect chain.end_edge == Edge { below: 5, above: 6 }
}

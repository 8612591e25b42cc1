import slicer { Contact, Edge, Layer, LevelError, Vertex, each_layer, slice, slice_at }
import vectors { vec2, vec3 }
import ./shapes { Shape, cube, loft, octahedron, prism, rectangle, square, together }

fn is_empty(layer: Layer) -> Bool {
  layer.loops.is_empty() and layer.open_chains.is_empty() and layer.contacts.is_empty()
}

test "a cube's outline is a square, with a side from each wall triangle" {
  layer = slice_at(cube(0.0, 2.0).mesh(), 1.0)
  expect layer.loops.size == 1 and layer.open_chains.is_empty() and layer.contacts.is_empty()

  outline = layer.loops[0]
  expect outline.kind == :outer and outline.area == 4.0
  expect outline.triangles == [0, 3, 2, 5, 4, 7, 6, 1]
  expect outline.points[..3] == [vec2(1.0, 0.0), vec2(2.0, 0.0), vec2(2.0, 1.0)]
}

test "a cube has one outline at its top, and none at its bottom" {
  layers = slice(cube(0.0, 2.0).mesh(), [-1.0, -0.0, 0.0, 2.0, 3.0])
  expect layers.map(is_empty) == [true, true, true, false, true]
  expect layers[3].loops.map(outline => outline.points)
    == [[vec2(2.0, 0.0), vec2(2.0, 2.0), vec2(0.0, 2.0), vec2(0.0, 0.0)]]
}

test "a plane along a ledge gives only the outline below the ledge" {
  (lower, upper) = each((2.0, 1.0), (1.0, 2.0))
  step = loft([square(lower, 0.0), square(lower, 1.0), square(upper, 1.0), square(upper, 2.0)])
  expect slice_at(step.mesh(), 1.0).loops.map(outline => outline.area) == [4.0 * lower * lower]
}

test "a plane through a ring of vertices gives just those vertices" {
  layer = slice_at(octahedron().mesh(), 0.0)
  expect layer.loops.map(outline => outline.points) == [square(1.0, 0.0).map(corner => corner.xy())]
}

test "a peak on the plane is a contact, and a lowest point is nothing" {
  layers = slice(octahedron().mesh(), [-1.0, 1.0])
  expect is_empty(layers[0]) and layers[1].loops.is_empty() and layers[1].open_chains.is_empty()
  expect layers[1].contacts == [Contact { points: [vec2(0.0, 0.0)], triangles: [] }]
}

test "a ridge on the plane is a contact" {
  ends: List<List<Vertex>> =
    [0.0, 4.0].map(x => [vec3(x, -1.0, 0.0), vec3(x, 1.0, 0.0), vec3(x, 0.0, 1.0)])
  layer = slice_at(loft(ends).mesh(), 1.0)
  expect layer.loops.is_empty() and layer.open_chains.is_empty()
  expect layer.contacts.map(contact => contact.points.map(point => point.x).sorted())
    == [[0.0, 4.0]]
}

test "an outline that's smaller than the rounding is a contact, and never a hole" (x: u8, y: u8) {
  mesh = octahedron().moved(F64(x) / 7.0 + 3.0, F64(y) / 3.0, 0.0).mesh()
  layer = slice_at(mesh, 1.0 - F64(each(1..=8)) * F64.epsilon())
  expect layer.loops.is_empty() and layer.contacts.size == 1
}

test "a cavity is a hole" {
  layer = slice_at(together([cube(0.0, 4.0), cube(1.0, 2.0).inverted()]).mesh(), 1.5)
  expect layer.loops.map(outline => (outline.kind, outline.area)) == [(:outer, 16.0), (:hole, 1.0)]
  expect layer.area() == 15.0
}

test "an area is right at any scale, and far from the origin" {
  (low, width) = each((1e12, 1.0), (0.0, 1e-100), (-1e100, 2e100))
  expect slice_at(cube(low, low + width).mesh(), low + width / 2.0).area() == width * width
}

test "a missing triangle leaves an open chain that ends on its edges" {
  var shape = cube(0.0, 2.0)
  expect shape.triangles.remove(0) == [0, 1, 5]

  layer = slice_at(shape.mesh(), 1.0)
  expect layer.loops.is_empty() and layer.open_chains.size == 1
  chain = layer.open_chains[0]
  expect chain.triangles == [2, 1, 4, 3, 6, 5, 0] and chain.points.size == 8
  expect chain.points[0] == vec2(2.0, 0.0) and chain.points[7] == vec2(1.0, 0.0)
  expect chain.start_edge == Edge { below: 1, above: 5 }
  expect chain.end_edge == Edge { below: 0, above: 5 }
}

test "there may be no triangles, or no levels" {
  expect slice(Shape {}.mesh(), [0.0, 1.0]).map(is_empty) == [true, true]
  expect slice(cube(0.0, 1.0).mesh(), []).is_empty()
}

test "bad levels are refused before any layer is delivered" {
  mesh = cube(0.0, 1.0).mesh()
  bad = each(F64.nan(), F64.infinity(), -F64.infinity())
  expect slice_at(mesh, bad) fails :not_finite(0)
  expect slice(mesh, [0.5, bad]) fails :not_finite(1)
  expect slice(mesh, [0.5, 0.5, 0.25]) fails :out_of_order(2)

  var delivered = 0
  expect each_layer(mesh, [0.5, 0.25], _ => { delivered += 1 }) fails :out_of_order(1)
  expect delivered == 0
}

expect "{LevelError.not_finite(2)}" == "level 2 isn't a finite number"
expect "{LevelError.out_of_order(2)}" == "level 2 is lower than the one before it"

data Full {}

test "each_layer stops when its visitor fails" {
  var visited = List<F64>()
  expect each_layer(cube(0.0, 1.0).mesh(), [0.0, 0.5, 1.0], layer => {
    visited.push(layer.level)
    if layer.area() > 0.0 { fail Full {} }
  }) fails Full {}

  expect visited == [0.0, 0.5]
}

test "bodies that overlap keep their own loops, and the overlap counts twice" {
  layer = slice_at(together([cube(0.0, 2.0), cube(1.0, 3.0)]).mesh(), 1.5)
  expect layer.loops.map(outline => outline.area) == [4.0, 4.0] and layer.area() == 8.0
}

test "a cut that crosses itself is a contact if its lobes cancel" {
  bow_tie = prism([(0.0, 0.0), (2.0, 2.0), (2.0, 0.0), (0.0, 2.0)], 0.0, 1.0)
  layer = slice_at(bow_tie.mesh(), 1.0)
  expect layer.loops.is_empty() and layer.contacts.map(contact => contact.points.size) == [4]
}

test "a sliver that's wider than rounding is a loop" {
  sliver = prism(rectangle(1.0, 1.0, 2.0, 1.0 + 1e-13), 0.0, 1.0)
  expect slice_at(sliver.mesh(), 0.5).loops.map(outline => outline.kind) == [:outer]
}

test "a ridge that joins a loop is a spike in that loop" {
  base = [(0.0, 0.0), (2.0, 0.0), (2.0, 0.5), (4.0, 1.0), (2.0, 1.5), (2.0, 2.0), (0.0, 2.0)]
  top = base.map(((x, y)) => vec3(x, if 0.0 < y < 2.0 { 1.0 } else { y }, 1.0))
  layer = slice_at(loft([base.map(((x, y)) => vec3(x, y, 0.0)), top]).mesh(), 1.0)
  expect layer.contacts.is_empty() and layer.loops.map(outline => outline.area) == [4.0]
  expect layer.loops[0].points.has(vec2(4.0, 1.0))
}

test "a lone triangle whose peak is on the plane is a chain of one point" {
  vertices = [vec3(0.0, 0.0, 0.0), vec3(2.0, 0.0, 0.0), vec3(1.0, 0.0, 1.0)]
  layer = slice_at(Shape { vertices, triangles: [[0, 1, 2]] }.mesh(), 1.0)
  expect layer.open_chains.map(chain => (chain.points, chain.triangles.size))
    == [([vec2(1.0, 0.0)], 0)]
}

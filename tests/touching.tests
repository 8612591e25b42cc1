import random
import slicer { Axis, slice_at }
import vectors { vec3 }
import ./shapes { Shape, cube, prism, together }

test "cubes that share an edge or a wall keep their own outlines" (seed: u32) {
  other = cube(0.0, 1.0).moved(each(-1.0, 1.0), each(-1.0, 0.0, 1.0), 0.0)
  shape = together([cube(0.0, 1.0), other]).welded().shuffled(seed)
  layer = shape.layers_along(each(Axis.all), [each(0.5, 1.0)])[0]
  expect layer.loops.map(outline => outline.area) == [1.0, 1.0]
  expect layer.open_chains.is_empty() and layer.contacts.is_empty()
}

test "wedges around one leaning edge keep their own outlines" (seed: u32) {
  blades = [(1.0, 0.0), (1.0, 1.0), (0.0, 1.0), (-1.0, 0.0), (-1.0, -1.0), (0.0, -1.0)]
  var shape = together(blades.map(((x, y)) => {
    prism([(0.0, 0.0), (4.0 * x, 4.0 * y), (4.0 * x - y, 4.0 * y + x)], 0.0, 1.0)
  }))

  for edit vertex in shape.vertices { vertex.x += 9.0 * vertex.z }

  layer = shape.welded().shuffled(seed).layers_along(each(Axis.all), [0.5])[0]
  expect layer.loops.map(outline => outline.area).sorted() == [2.0, 2.0, 2.0, 2.0, 4.0, 4.0]
}

// Splits the triangle that runs along the z axis from one height to another, and closes the crack
// with a triangle that has no area, as programs that mend T-junctions do.
fn Shape.split_on_axis(edit self, from: F64, to: F64, at: F64) {
  (start, end) = (vec3(0.0, 0.0, from), vec3(0.0, 0.0, to))
  for triangle in 0..@triangles.size {
    for side in 0..3 {
      [a, b, c] = [0, 1, 2].map(step => @triangles[triangle][(side + step) % 3]) else continue
      if @vertices[a] != start or @vertices[b] != end { continue }

      middle = @vertices.size
      @vertices.push(vec3(0.0, 0.0, at))
      @triangles[triangle] = [a, b, middle]
      @triangles.extend([[a, middle, c], [middle, b, c]])
      return
    }
  }

  panic("no triangle runs there")
}

test "cubes keep their own outlines, though a triangle on their shared edge has no area" {
  var mended = cube(0.0, 1.0).moved(-1.0, 0.0, 0.0)
  mended.split_on_axis(1.0, 0.0, 0.25)
  layer = slice_at(together([mended, cube(0.0, 1.0).moved(0.0, -1.0, 0.0)]).welded().mesh(), 0.5)
  expect layer.loops.map(outline => outline.area) == [1.0, 1.0]
}

// Each of a blade's two walls is split some number of times along the edge that the blades share.
type Splits = Int where 0 <= it <= 3
data Blade { is_there: Bool, leaving: Splits, arriving: Splits }

test "wedges around one edge keep their own outlines, however their walls are split" (
  seed: u32,
  blades: [Blade; 6],
  is_first_tall: Bool,
) {
  var rng = random.new(seed), parts = List<Shape>(), areas = List<F64>()
  for at, (x, y) in [(1.0, 0.0), (1.0, 1.0), (0.0, 1.0), (-1.0, 0.0), (-1.0, -1.0), (0.0, -1.0)] {
    if not blades[at].is_there { continue }

    // A tall blade only shares the edge because its walls are split at the others' height.
    height = if is_first_tall and parts.is_empty() { 2.0 } else { 1.0 }
    var part = prism([(0.0, 0.0), (4.0 * x, 4.0 * y), (4.0 * x - y, 4.0 * y + x)], 0.0, height)
    if height > 1.0 { part.split_on_axis(height, 0.0, 1.0) }

    var leaving_from = 1.0, arriving_to = height
    for _ in 0..blades[at].leaving {
      split = leaving_from * (0.1 + 0.8 * rng.float())
      part.split_on_axis(leaving_from, 0.0, split)
      leaving_from = split
    }

    for _ in 0..blades[at].arriving {
      split = arriving_to * (0.1 + 0.8 * rng.float())
      part.split_on_axis(0.0, arriving_to, split)
      arriving_to = split
    }

    parts.push(part)
    areas.push(2.0 * (x * x + y * y))
  }

  for layer in together(parts)
      .welded()
      .shuffled(seed)
      .layers_along(each(Axis.all), [0.0625, 0.5, 1.0]) {
    expect layer.loops.map(outline => outline.area.round()).sorted() == areas.sorted()
    expect layer.open_chains.is_empty() and layer.contacts.is_empty()
  }
}

test "a fin on a cube's edge is an open chain, and leaves the cube's outline whole" (seed: u32) {
  tip = cube(0.0, 1.0).moved(-1.0, -1.0, 0.0).vertices[0]
  var shape = cube(0.0, 1.0)
  shape.vertices.push(tip)
  shape.triangles.push(each([0, 4, 8], [4, 0, 8]))

  layer = shape.shuffled(seed).layers_along(each(Axis.all), [0.5])[0]
  expect layer.loops.map(outline => outline.area) == [1.0]
  expect layer.open_chains.map(chain => chain.triangles.size) == [1]
}

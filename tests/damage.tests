// Ways to damage a mesh, and what has to be true of any repair.

import slicer { Axis, Gap, LoopKind, Repair, Triangle, Vertex, slice_at }
import vectors { vec3 }
import ./shapes { Shape, cube, summary, together, tube }

// The body that most repairs start from. Triangles 2 and 3 are its wall at x = 10.
pub fn solid_cube() -> Shape { cube(0.0, 10.0) }

// The same, with a cavity from 2 to 8 whose triangles come last.
pub fn hollow_cube() -> Shape { together([solid_cube(), cube(2.0, 8.0).inverted()]) }

pub fn tall_tube(steps: Int) -> Shape { tube(5.0, 10.0, height: 20.0, steps: steps) }

// A triangle far from the rest, so that a mesh isn't closed.
pub fn stray() -> Shape {
  Shape {
    vertices: [vec3(99.0, 0.0, 0.0), vec3(99.0, 1.0, 0.0), vec3(99.0, 0.0, 1.0)],
    triangles: [[0, 1, 2]],
  }
}

pub fn without(shape: Shape, missing: [Int]) -> Shape {
  var triangles = List<Triangle>()
  for at, corners in shape.triangles {
    if not missing.has(at) { triangles.push(corners) }
  }

  Shape { ..shape, triangles }
}

pub fn reversing(take shape: Shape, reversed: [Int]) -> Shape {
  for at in reversed { shape.triangles[at].swap(1, 2) }
  shape
}

// Gives some triangles again, at the end.
pub fn repeating(shape: Shape, repeated: [Int], is_reversed: Bool = false) -> Shape {
  again = repeated.map(at => shape.triangles[at])
  Shape {
    ..shape,
    triangles: shape.triangles
      + again.map(([a, b, c]) => if is_reversed { [a, c, b] } else { [a, b, c] }),
  }
}

pub fn numbers(first: Int, end: Int) -> List<Int> { List.filled_by(end - first, at => first + at) }

// Repairs a shape, and checks the rules that must always hold.
pub fn repaired(shape: Shape, distance: F64 = 0.01, limit: F64 = 50.0) -> Repair {
  repair = Repair.new(shape.vertices, shape.triangles, distance, limit)
  expect repair.vertices() == shape.vertices
  expect repair.triangles() == replayed(shape, repair)
  expect not repair.report.turned.any(at => repair.report.dropped.has(at))
  expect repair.report.filled.all(fill => fill.area <= limit)
  for weld in repair.report.welded {
    expect (shape.vertices[weld.vertex] - shape.vertices[weld.joined]).length() <= distance
  }

  expect repair.report.gaps_left.map(gap => gap.vertices).is_sorted()
  expect repair.report.gaps_left.is_empty() == repair.mesh.is_closed()
  expect edges_of(repair.report.gaps_left) == open_edges(repair.triangles())
  repair
}

// Returns the triangles that the report alone leads to.
fn replayed(shape: Shape, repair: Repair) -> List<Triangle> {
  report = repair.report
  joins = Map.of(report.welded, weld => (weld.vertex, weld.joined))

  var triangles = List<Triangle>()
  for number, given in shape.triangles {
    var corners = given
    for edit corner in corners { corner = joins.get(corner) else corner }
    if report.turned.has(number) { corners.swap(1, 2) }
    expect repair.triangle(number) == if report.dropped.has(number) { none } else { corners }
    if not report.dropped.has(number) { triangles.push(corners) }
  }

  var count = shape.triangles.size
  for fill in report.filled {
    rings = [fill.gap][..] + fill.holes
    used = rings.flat_map(ring => ring.vertices)
    if fill.holes.is_empty() { expect fill.triangles.size == used.size - 2 }
    expect fill.triangles == numbers(count, count + fill.triangles.size)
    count += fill.triangles.size

    patch = fill.triangles.filter_map(number => repair.triangle(number))
    expect patch.all(corners => corners.all(corner => used.has(corner)))
    expect border_of(rings, triangles) == open_edges(patch.map(([a, b, c]) => [a, c, b]))
    expect (area_of(shape, patch) - fill.area).abs() <= 1e-9 * fill.area
    triangles.extend(patch)
  }

  triangles
}

fn area_of(shape: Shape, triangles: [Triangle]) -> F64 {
  var total = 0.0
  for [a, b, c] in triangles {
    normal = (shape.vertices[b] - shape.vertices[a]).cross(shape.vertices[c] - shape.vertices[a])
    total += normal.x.hypot(normal.y).hypot(normal.z) / 2.0
  }

  total
}

// Says for each open edge how many more triangles run along it one way than the other.
pub fn open_edges(triangles: [Triangle]) -> Map<(Int, Int), Int> {
  var surpluses = Map<(Int, Int), Int>()
  for [a, b, c] in triangles {
    for (start, end) in [(a, b), (b, c), (c, a)] {
      surpluses.get_or_insert((start, end), 0) += 1
      surpluses.get_or_insert((end, start), 0) -= 1
    }
  }

  surpluses.retain((_, surplus) => surplus > 0)
  surpluses
}

// Counts how often some gaps run along each edge, and checks that each is a proper ring.
fn edges_of(gaps: [Gap]) -> Map<(Int, Int), Int> {
  var listed = Map<(Int, Int), Int>()
  for Gap { vertices } in gaps {
    expect Set.of(vertices).size == vertices.size and vertices.min() == vertices[0]
    for at, start in vertices {
      listed.increment((start, vertices[(at + 1) % vertices.size]))
    }
  }

  listed
}

// Returns the edges that a fill has to close. If two of its rings were parted at a hinge, they both
// run along it, but its own two triangles already close it.
fn border_of(rings: [Gap], triangles: [Triangle]) -> Map<(Int, Int), Int> {
  var border = edges_of(rings)
  hinges = border.keys().filter(((start, end)) => border.has((end, start)))
  for (start, end) in hinges {
    expect triangles.count(corners => corners.has(start) and corners.has(end)) == 2
    expect border.swap_remove((start, end)) == 1
  }

  border
}

pub fn section(repair: Repair, level: F64 = 5.0, axis: Axis = :z) -> List<(LoopKind, F64, Int?)> {
  summary(slice_at(repair.mesh, level, axis))
}

// Returns the position of the triangle that has these corners, in any order.
pub fn triangle_at(shape: Shape, places: [Vertex; 3]) -> Int {
  shape.triangles.find_where(corners => corners.all(at => places.has(shape.vertices[at])))
    else panic("the shape has that triangle")
}

// Splits a triangle in two at a new vertex, which is on the side between two of its corners.
pub fn splitting(take shape: Shape, triangle: Int, ends: [Vertex; 2], middle: Vertex) -> Shape {
  var corners = copy shape.triangles[triangle]
  corners.rotate_left(
    corners.find_where(at => not ends.has(shape.vertices[at])) else panic("it has a third corner")
  )

  [tip, start, end] = corners
  shape.triangles[triangle] = [tip, start, shape.vertices.size]
  shape.triangles.push([tip, shape.vertices.size, end])
  shape.vertices.push(middle)
  shape
}

// Holes that poke through the wall around them, if only by rounding.

import random
import slicer { LoopKind, slice_at }
import vectors { vec2, vec3 }
import ./shapes { Shape, box, cube, loft, prism, rectangle, revolve, together, tube }

fn with_cavity(low: [F64; 3], high: [F64; 3]) -> Shape {
  together([cube(0.0, 10.0), box(low, high).inverted()])
}

test "a cavity that pokes through its wall keeps its parent" {
  (left, right) = each((-0.001, 8.0), (2.0, 10.001))
  expect with_cavity([left, 2.0, 2.0], [right, 8.0, 8.0]).section(5.0)
    == [(:outer, 100.0, none), (:hole, 48.006, 0)]
}

test "a cavity that touches its wall keeps its parent, however the model is rotated" {
  shape = with_cavity([2.0, 2.0, 2.0], [10.0, 8.0, 8.0]).rotated(F64(each(0..360)))
  expect shape.section(5.0) == [(:outer, 100.0, none), (:hole, 48.0, 0)]
}

// Each corner of its bore pokes through the middle of an outer side.
fn thin_tube() -> Shape {
  var shape = tube(9.9, 10.0, height: 20.0, steps: 16)
  twisted = shape.rotated(11.25).vertices
  for at in 0..16 {
    shape.vertices[at] = twisted[at]
    shape.vertices[48 + at] = twisted[48 + at]
  }

  shape
}

test "a thin tube keeps its bore, though every corner of the bore pokes through" {
  expect thin_tube().section(5.0) == [(:outer, 306.147, none), (:hole, 300.054, 0)]
}

test "a thin tube keeps its bore inside another body's cavity" {
  parts = [
    thin_tube(),
    box([-20.0, -20.0, -10.0], [20.0, 20.0, 30.0]),
    box([-15.0, -15.0, -5.0], [15.0, 15.0, 25.0]).inverted(),
  ]

  expect together(parts).section(5.0)
    == [(:outer, 1600.0, none), (:hole, 900.0, 0), (:outer, 306.147, 1), (:hole, 300.054, 2)]
}

// Each side of a shell either touches that of the shell around it, or is well inside it.
type Insets = List<[Bool; 4]> where it.size <= 6

test "shells that at most touch stay in each other at any rotation" (seed: u32, insets: Insets) {
  var rng = random.new(seed), sides = [-8.0, -7.0, 9.0, 8.0]
  var parts = List<Shape>(), expected = List<(LoopKind, F64, Int?)>()
  for depth, inset in insets {
    for at in 0..4 {
      if inset[at] {
        sides[at] += if at < 2 { 1.0 } else { -1.0 }
      }
    }

    // With a vertex of its own along each side, no shell is rounded just as another is.
    [left, front, right, back] = sides
    corners = rectangle(left, front, right, back).map(((x, y)) => vec2(x, y))
    outline = [0, 1, 2, 3].flat_map(at => {
      [corners[at], corners[at].mix(corners[(at + 1) % 4], F64(1 + rng.below(7)) / 8.0)]
    })

    shell = prism(outline.map(point => (point.x, point.y)), 0.0, 9.0)
    is_hole = depth % 2 == 1
    parts.push(shell.inverted_if(is_hole))
    parent: Int? = if depth > 0 { depth - 1 } else { none }
    expected.push((if is_hole { :hole } else { :outer }, (right - left) * (back - front), parent))
  }

  shape = together(parts).moved(each(0.0, 1000.0), 0.0, 0.0).rotated(360.0 * rng.float())
  expect shape.shuffled(seed).section(each(1.0, 9.0)) == expected
}

type Start = Int where -2 <= it <= 5
type Length = Int where 1 <= it <= 11
type Surroundings = nothing | solid | cavity

test "a hole belongs to its wall just when the wall holds most of it" (
  corner: (Start, Start),
  size: (Length, Length),
  surroundings: Surroundings,
  degrees: u8,
) {
  // The wall is a square of 64 cells, less 4 in one corner.
  outline = [(0.0, 0.0), (8.0, 0.0), (8.0, 6.0), (6.0, 6.0), (6.0, 8.0), (0.0, 8.0)]
  var parts: List<Shape> = [prism(outline, -1000.0, 9.0)], held = 0
  for x in corner.0..corner.0 + size.0 {
    for y in corner.1..corner.1 + size.1 { held += Int(0 <= min(x, y) < 6 and max(x, y) < 8) }
  }

  // The cavity is a long shaft that's well inside, and only strays near its top.
  shaft = [2.0, 2.0, 5.0, 5.0]
  top = [F64(corner.0), F64(corner.1), F64(corner.0 + size.0), F64(corner.1 + size.1)]
  rings = [(shaft, -999.0), (shaft, 0.0), (top, 1.0), (top, 2.0)].map((([a, b, c, d], z)) => {
    rectangle(a, b, c, d).map(((x, y)) => vec3(x, y, z))
  })

  parts.push(loft(rings).inverted())
  if surroundings is not :nothing { parts.push(cube(-2000.0, 2000.0)) }
  if surroundings is :cavity { parts.push(cube(-1500.0, 1500.0).inverted()) }

  area = size.0 * size.1
  loops = together(parts).rotated(F64(degrees)).section(1.5)
  hole =
    loops.first_where(found => found.0 is :hole and found.1 == F64(area)) else panic("it's cut")
  has_wall = hole.2 is some(parent) and loops[parent].1 == 60.0

  // In solid, a loop that's smaller than the hole is an island in it. A tie may go either way.
  if 2 * held == area or (surroundings is :solid and area == 60) { return }
  expect has_wall == (2 * held > area and not (surroundings is :solid and area > 60))
}

test "a hole that pokes through all around still has its wall" {
  expect with_cavity([-0.1, -0.1, 2.0], [10.1, 10.1, 8.0]).section(5.0)
    == [(:outer, 100.0, none), (:hole, 104.04, 0)]
}

test "a hole whose wall has a gap doesn't take its island for a wall" {
  var parts = [cube(0.0, 10.0), cube(1.0, 9.0).inverted(), cube(1.5, 8.5)]
  _ = parts[0].triangles.remove(0)
  expect together(parts).section(5.0) == [(:hole, 64.0, none), (:outer, 49.0, 0)]
}

test "only a hole that pokes out on the left, and what's in it, are out of order" {
  parts = [
    with_cavity([-1.0, 2.0, 2.0], [8.0, 8.0, 8.0]),
    box([-0.75, 4.0, 4.0], [0.25, 5.0, 6.0]),
    box([-0.5, 20.0, 0.0], [1.5, 21.0, 10.0]),
    box([0.5, 30.0, 0.0], [3.5, 31.0, 10.0]),
  ]

  expect together(parts).section(5.0) == [
    (:outer, 2.0, none),
    (:outer, 100.0, none),
    (:hole, 54.0, 1),
    (:outer, 1.0, 2),
    (:outer, 3.0, none),
  ]
}

test "a groove with no width keeps its parent, whichever of its walls rounding puts outside" {
  boss = 2.0 + each(-1.0, 0.0, 1.0) * 2.0 * F64.epsilon()
  top = [(4.0, 2.0), (2.0, 2.0), (2.0, 1.0), (boss, 1.0), (boss, 2.0), (1.0, 2.0)]
  expect revolve([(1.0, 0.0), (4.0, 0.0)][..] + top, 4).section(1.5)
    == [(:outer, 32.0, none), (:hole, 8.0, 0), (:outer, 8.0, 1), (:hole, 2.0, 2)]
}

test "a tube keeps its bore at a sharp rim, though it's buried in another body" {
  cup = revolve([(2.0, 0.0), (4.0, 0.0), (3.0, 1.0)], 4)
  expect together([cube(-9.0, 9.0), cup]).section(1.0)
    == [(:outer, 324.0, none), (:outer, 18.0, none), (:hole, 18.0, 1)]
}

test "a long thin hole belongs to its slat just when that holds most of it, at any angle" (
  seed: u32,
) {
  var rng = random.new(seed), parts = List<Shape>(), shares = List<F64>()
  for _ in 0..12 {
    slat = box([100.0, 0.0, 0.0], [1100.0, 1.0, 1.0])
    (along, across) = if rng.below(4) == 0 {
      (0.0, 0.0)
    } else {
      (rng.float() - 0.5, rng.float() - 0.5)
    }

    degrees = 30.0 * F64(shares.size) + 20.0 * rng.float()
    parts.push(slat.moved(600.0, 0.0, 0.0).rotated(degrees))
    parts.push(slat.inverted().moved(600.0 + 1000.0 * along, across, 0.0).rotated(degrees))
    shares.push((1.0 - along.abs()) * (1.0 - across.abs()))
  }

  shape = together(parts).moved(each(0.0, 1e7), 0.0, 0.0).opened()
  loops = slice_at(shape.mesh(), 0.5).loops
  expect loops.count(outline => outline.kind is :hole) == 12
  for hole in loops.filter(outline => outline.kind is :hole) {
    slat = hole.triangles[0] / 24
    if (shares[slat] - 0.5).abs() < 1e-3 { continue }
    expect hole.parent.map(at => loops[at].triangles[0] / 24)
      == if shares[slat] > 0.5 { slat } else { none }
  }
}

// Repairs of bodies that only touch along an edge, and are damaged there.

import random { Rng }
import slicer { Axis, Repair, Vertex, slice_at }
import vectors { vec3 }
import ./damage {
  hollow_cube, numbers, repaired, reversing, section, solid_cube, splitting, triangle_at, without,
}
import ./shapes { Shape, box, cube, loft, loose, rectangle, square, together }

const hinge: [Vertex; 2] = [vec3(0.0, 0.0, 0.0), vec3(0.0, 0.0, 10.0)]

// Returns a box that touches A along the z axis and then A, each with its triangle on that edge
// that lies in the plane x = 0.
fn hinged_boxes(width: F64) -> List<(Shape, Int)> {
  first = box([-width, -width, 0.0], [0.0, 0.0, 10.0])
  [(first, -width), (solid_cube(), 10.0)].map(
    ((shape, y)) => (shape, triangle_at(shape, [hinge[0], hinge[1], vec3(0.0, y, 0.0)]))
  )
}

test "two boxes both stay solid, though each has a triangle split on the edge that they share" {
  width = each(20.0, 10.0)
  parts = hinged_boxes(width).map(((shape, at)) => splitting(shape, at, hinge, vec3(0.0, 0.0, 5.0)))
  shape = together(parts).welded()

  repair = repaired(each(shape, loose(shape)))
  expect repair.report.turned.is_empty() and repair.report.gaps_left.is_empty()
  expect slice_at(repair.mesh, 3.0).area() == width * width + 100.0
  expect section(repair, 5.0, :x) == [(:outer, 100.0, none)]
}

test "a box keeps its cavity, though it and another lack a triangle on the edge that they share" {
  parts = hinged_boxes(20.0).map(((shape, at)) => without(shape, [at]))
  repair = repaired(together(parts + [cube(2.0, 8.0).inverted()]).welded(), limit: 150.0)
  expect repair.report.turned.is_empty() and repair.report.gaps_left.is_empty()
  expect section(repair) == [(:outer, 400.0, none), (:outer, 100.0, none), (:hole, 36.0, 1)]
}

// Leaves out or splits one of a box's two triangles on an upright edge. A split may be into
// several.
fn damaged_on(take shape: Shape, ends: [Vertex; 2], may_lose: Bool, edit rng: Rng) -> Shape {
  sharing = numbers(0, shape.triangles.size).filter(at => {
    shape.triangles[at].count(corner => ends.has(shape.vertices[corner])) == 2
  })

  var triangle = sharing[rng.below(2)], rest = ends
  if may_lose and rng.below(2) == 0 { return without(shape, [triangle]) }

  for share in [0.25, 0.5, 0.75] {
    if rng.below(2) == 0 { continue }

    middle = ends[0].mix(ends[1], share)
    shape = splitting(shape, triangle, rest, middle)
    rest[0] = middle
    if not shape.triangles[triangle].any(corner => shape.vertices[corner] == ends[1]) {
      triangle = shape.triangles.size - 1
    }
  }

  shape
}

// Boxes on the squares of one color of an uneven board, so that they're in a star or in a ring.
// Each is damaged on the edges that it shares, and may have a cavity and a reversed triangle.
fn board_of_boxes(edit rng: Rng) -> List<Shape> {
  lines = [0, 1].map(_ => List.filled_by(4, at => F64(16 * at + rng.below(8))))
  (height, color) = (F64(8 + rng.below(60)), rng.below(2))

  var boxes = List<Shape>()
  for cell in color..9 by 2 {
    (xs, ys) = (lines[0][cell % 3..][..2], lines[1][cell / 3..][..2])
    var shape = box([xs[0], ys[0], 0.0], [xs[1], ys[1], height])
    for x in xs {
      for y in ys {
        if not lines[0][1..3].has(x) or not lines[1][1..3].has(y) { continue }
        is_whole = shape.triangles.size == 12 and shape.vertices.size == 8
        shape = damaged_on(shape, [vec3(x, y, 0.0), vec3(x, y, height)], is_whole, edit rng)
      }
    }

    if rng.below(2) == 0 { shape = reversing(shape, [rng.below(shape.triangles.size)]) }
    cavity = box([xs[0] + 1.0, ys[0] + 1.0, 1.0], [xs[1] - 1.0, ys[1] - 1.0, height - 1.0])
    boxes.push(if rng.below(2) == 0 { together([shape, cavity.inverted()]) } else { shape })
  }

  boxes
}

fn expect_mended_as_if_alone(bodies: [Shape], degrees: F64) {
  whole = repaired(together(bodies).welded().rotated(degrees), limit: 1000.0)
  alone = bodies.map(body => repaired(body.rotated(degrees), limit: 1000.0))

  var turned = List<Int>(), first = 0
  for at, repair in alone {
    turned.extend(repair.report.turned.map(number => first + number))
    first += bodies[at].triangles.size
  }

  expect whole.report.turned == turned and whole.report.gaps_left.is_empty()
  expect (filled_area(whole) - alone.map(filled_area).sum()).abs() < 1e-6
  for axis in Axis.all {
    for level in [-20.3, 3.3, 17.3, 20.3, 35.3] {
      areas = alone.map(repair => slice_at(repair.mesh, level, axis).area())
      expect (slice_at(whole.mesh, level, axis).area() - areas.sum()).abs() < 1e-6
    }
  }
}

fn filled_area(repair: Repair) -> F64 { repair.report.filled.map(fill => fill.area).sum() }

test "bodies that only touch along edges are each mended as they would be alone" (seed: u32) {
  var rng = random.new(seed)
  expect_mended_as_if_alone(board_of_boxes(edit rng), F64(rng.below(2)) * 90.0 * rng.float())
}

// Returns one of a box's two triangles on the z axis. The test is run for each.
fn on_hinge(shape: Shape) -> Int {
  numbers(0, shape.triangles.size)
    .filter(at => {
      shape.triangles[at].count(corner => hinge.has(shape.vertices[corner])) == 2
    })[each(0, 1)]
}

fn tall_boxes() -> List<Shape> {
  [box([-1.0, -2.0, 0.0], [0.0, 0.0, 10.0]), box([0.0, 0.0, 0.0], [1.0, 3.0, 10.0])]
}

test "each body's gap at a shared edge is judged by itself" {
  parts = tall_boxes().map(shape => without(shape, [on_hinge(shape)]))
  limit = each(1.0, 5.0, 10.0, 15.0)
  alone = parts.flat_map(part => repaired(part, limit: limit).report.filled)

  report = repaired(together(parts).welded(), limit: limit).report
  expect report.turned.is_empty()
  expect report.filled.map(fill => fill.area).sorted() == alone.map(fill => fill.area).sorted()
}

test "a mirrored body keeps its cavity, though the edge that it shares is damaged" {
  hollow = hollow_cube().inverted()
  parts = [hinged_boxes(20.0)[0].0, hollow].map(shape => {
    triangle = on_hinge(shape)
    if each(false, true) {
      splitting(shape, triangle, hinge, vec3(0.0, 0.0, 5.0))
    } else {
      without(shape, [triangle])
    }
  })

  // Two splits may leave no edge open, and a closed mesh gets no repair.
  if together(parts).welded().mesh().is_closed() { return }
  expect_mended_as_if_alone(parts, 0.0)
}

test "boxes stay solid, though each lacks a wall that has several sides on their shared edge" {
  parts = [-20.0, 10.0].map(far => {
    corners = rectangle(0.0, 0.0, far, far)
    shape = loft([0.0, 3.0, 7.0, 10.0].map(z => corners.map(((x, y)) => vec3(x, y, z))))
    without(shape, [0, 1, 8, 9, 16, 17])
  })

  expect_mended_as_if_alone(parts, 0.0)
}

test "the halves of one body are still turned to face alike, though gaps lie between them" {
  shape = loft([0.0, 10.0, 30.0].map(z => square(1.0, z)))
  lower = numbers(0, 8) + [16, 18]
  repair = repaired(without(reversing(shape, lower), [each(8..16), each(8..16)]))
  expect repair.report.turned.size == 10 and section(repair) == [(:outer, 4.0, none)]
}

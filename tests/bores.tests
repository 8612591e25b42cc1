// Repairs of flat faces that are missing, and had bores in them.

import math { tau }
import random
import slicer { Repair, Vertex, slice_at }
import vectors { Vec3, vec2, vec3 }
import ./damage { numbers, repaired, section, tall_tube, without }
import ./shapes { Shape, box, box_top, loose, notched_square, rectangle, together, walls }

// A box with an upright square bore through it, 10 high and deep, without its top.
fn bored_box(left: F64, right: F64) -> Shape {
  bore = walls(rectangle(left + 3.0, 3.0, left + 7.0, 7.0)).inverted()
  var shape = together([walls(rectangle(left, 0.0, right, 10.0)), bore])
  for at in 0..4 {
    next = (at + 1) % 4
    shape.triangles.extend([[at, 8 + next, next], [at, 8 + at, 8 + next]])
  }

  shape
}

// Gives each fill's area, and how many rings and triangles it has.
fn fills(repair: Repair) -> List<(F64, Int, Int)> {
  repair.report.filled.map(
    fill => ((fill.area * 100.0).round() / 100.0, 1 + fill.holes.size, fill.triangles.size)
  )
}

test "a missing face is covered around its bore" {
  repair = repaired(bored_box(0.0, 10.0), limit: each(150.0, 90.0))
  expect fills(repair) == [(84.0, 2, 8)] and repair.report.gaps_left.is_empty()
  expect section(repair, 5.0, :y) == [(:outer, 30.0, none), (:outer, 30.0, none)]
}

test "both rings are left if the face between them is too large" {
  report = repaired(bored_box(0.0, 10.0), limit: 50.0).report
  expect report.filled.is_empty()
  expect report.gaps_left.map(gap => gap.vertices) == [[4, 7, 6, 5], [12, 13, 14, 15]]
}

// Tilts a shape, moves it 100 along each axis, and rounds it as an STL file does.
fn exported(shape: Shape, tilt: F64, degrees: F64) -> Shape {
  var tilted = shape.rotated(degrees).laid_along(:x).rotated(tilt).laid_along(:x).rotated(degrees)
  tilted = tilted.moved(100.0, 100.0, 100.0)
  loose(Shape { ..tilted, vertices: tilted.vertices.map(vertex => vertex.to_f32().to_f64()) })
}

test "a round tube gets its top back, even at a slant and rounded to 32 bits" {
  open = without(tall_tube(64), numbers(256, 384))
  repair = repaired(each(open, exported(open, 37.0, 21.0)), limit: 250.0)
  expect fills(repair) == [(235.24, 2, 128)] and repair.report.gaps_left.is_empty()
}

test "a face may have several bores, and a pin in one gets a face of its own" {
  // The two halves are one body once the walls between them are gone.
  halves = [without(bored_box(0.0, 20.0), [2, 3]), without(bored_box(20.0, 30.0), [6, 7])]
  pin = without(box([4.0, 4.0, 0.0], [6.0, 6.0, 10.0]), box_top)
  repair = repaired(together(halves[..] + [pin]).welded(), limit: 400.0)
  expect fills(repair) == [(268.0, 3, 16), (4.0, 1, 2)] and repair.report.gaps_left.is_empty()
  expect section(repair, 5.0, :y)
    == [(:outer, 30.0, none), (:outer, 20.0, none), (:outer, 160.0, none), (:outer, 30.0, none)]
}

test "a gap in a hole is a face of its own, whichever way it runs" {
  pin = without(box([4.0, 4.0, 0.0], [6.0, 6.0, 10.0]), box_top)
  repair = repaired(together([bored_box(0.0, 10.0), each(pin, pin.inverted())]), limit: 90.0)
  expect fills(repair) == [(84.0, 2, 8), (4.0, 1, 2)]
}

test "a gap is no hole if it's off the plane, reaches out, or runs the same way" {
  post = walls(rectangle(3.0, 3.0, 7.0, 7.0))
  shape = each(post.inverted().moved(0.0, 0.0, 0.001), post.inverted().moved(4.0, 0.0, 0.0), post)
  repair = repaired(together([walls(rectangle(0.0, 0.0, 10.0, 10.0)), shape]), limit: 150.0)
  expect fills(repair) == [(100.0, 1, 2), (100.0, 1, 2), (16.0, 1, 2), (16.0, 1, 2)]
}

test "a gap whose corners are all inside another is no hole if it spans a notch" {
  bar = walls(rectangle(1.0, 5.0, 8.0, 6.0)).inverted()
  repair = repaired(together([walls(notched_square), bar]), limit: 150.0)
  expect fills(repair) == [(63.0, 1, 6), (63.0, 1, 6), (7.0, 1, 2), (7.0, 1, 2)]
}

test "a bore may touch the side of its face" {
  bore = each(rectangle(0.0, 3.0, 4.0, 7.0), [(0.0, 5.0), (4.0, 3.0), (8.0, 5.0), (4.0, 7.0)])
  level = together([walls(rectangle(0.0, 0.0, 10.0, 10.0)), walls(bore).inverted()])
  repair = repaired(each(level, exported(level, 37.0, 21.0)), limit: 90.0)
  expect fills(repair) == [(84.0, 2, 8), (84.0, 2, 8)]
}

test "where two missing faces overlap, each keeps its own bore" {
  repair = repaired(
    together([bored_box(0.0, 12.0), bored_box(0.0, 10.0).moved(1.0, 1.0, 0.0)]),
    limit: 150.0,
  )
  expect fills(repair) == [(104.0, 2, 8), (84.0, 2, 8)]
}

test "a face has to be under half the area of all the pieces that it joins" {
  // The face is 84, and the walls are 56 times their height.
  height = each(3.0, 3.1)
  tall = together([
    walls(rectangle(0.0, 0.0, 10.0, 10.0)),
    walls(rectangle(3.0, 3.0, 7.0, 7.0)).inverted(),
  ])
  low = Shape { ..tall, vertices: tall.vertices.map(v => vec3(v.x, v.y, min(v.z, height))) }
  report = repaired(low, limit: 90.0).report
  expect (report.filled.size, report.gaps_left.size) == if height == 3.0 { (0, 4) } else { (2, 0) }
}

test "a tube that has lost its inner wall is repaired into a rod" {
  repair = repaired(without(tall_tube(64), numbers(384, 512)), limit: 250.0)
  expect section(repair) == [(:outer, 313.655, none)]
}

// Its corners are between `near` and `far` from its middle.
fn star(edit rng: random.Rng, x: F64, y: F64, near: F64, far: F64) -> List<(F64, F64)> {
  count = 8 + rng.below(12)
  List.filled_by(count, at => {
    (angle, radius) = (tau * F64(at) / F64(count), near + (far - near) * rng.float())
    (x + radius * angle.cos(), y + radius * angle.sin())
  })
}

test "a jagged face is covered exactly around jagged bores, at any scale" (seed: u32) {
  var rng = random.new(seed)
  var parts: List<Shape> = [walls(star(edit rng, 0.0, 0.0, 5.0, 12.0))]
  for at in 0..9 {
    (x, y) = (F64(at % 3 * 2 - 2), F64(at / 3 * 2 - 2))
    if rng.below(2) == 0 {
      parts.push(walls(star(edit rng, x, y, 0.1, 0.99)).inverted())
    }
  }

  (level, scale) = (together(parts), 10.0.powi(rng.below(161) - 80))
  slanted = level.rotated(360.0 * rng.float()).laid_along(:x).rotated(360.0 * rng.float())
  scaled = Shape { ..slanted, vertices: slanted.vertices.map(vertex => vertex.scale(scale)) }
  filled = repaired(scaled, distance: 0.0, limit: 1e300).report.filled

  expect filled.map(fill => 1 + fill.holes.size) == [parts.size, parts.size]
  expect filled.all(fill => fill.triangles.size == level.vertices.size / 2 + 2 * parts.size - 4)

  area = slice_at(level.mesh(), 5.0).area() * scale * scale
  expect filled.all(fill => (fill.area - area).abs() < 1e-6 * area)
}

// Unit cells that are 10 high, as one solid without its top. They may meet at just a corner.
fn topless(cells: Set<(Int, Int)>) -> Shape {
  var parts = List<Shape>()
  for (x, y) in cells {
    var missing = copy box_top[..]
    for wall, next in [(x, y - 1), (x + 1, y), (x, y + 1), (x - 1, y)] {
      if cells.has(next) { missing.extend([2 * wall, 2 * wall + 1]) }
    }

    parts.push(without(box([F64(x), F64(y), 0.0], [F64(x + 1), F64(y + 1), 10.0]), missing))
  }

  together(parts).welded()
}

test "a missing face is covered just where it was, whatever its shape and slant" (seed: u32) {
  var rng = random.new(seed), cells = Set<(Int, Int)>()

  // Half the time it starts from rings within rings.
  (share, has_rings) = (0.6 + 0.4 * rng.float(), rng.below(2) == 0)
  for x in -3..=3 {
    for y in -3..=3 {
      is_moat = has_rings and max(x.abs(), y.abs()) == 2
      if rng.float() < share and not is_moat { cells.add((x, y)) }
    }
  }

  level = topless(cells).shuffled(seed)
  repair = repaired(each(level, exported(level, 360.0 * rng.float(), 360.0 * rng.float())))
  expect repair.report.gaps_left.is_empty()

  // Triangles that close the rings and add up to no more than the cells' area can cover no other.
  expect (repair.report.filled.map(fill => fill.area).sum() - F64(cells.size)).abs() < 1e-3
}

test "whatever is left of a tube's top is kept, and only the rest is covered" (seed: u32) {
  expect_rest_of_top_is_covered(seed)
}

test "the rest of a tube's top is covered, though what's left meets the wall at a hinge" {
  expect_rest_of_top_is_covered(25672)

  // That seed leaves these three triangles. The hinge runs from vertex 30 to 31.
  shape = without(tall_tube(12), numbers(48, 72).filter(at => not [60, 61, 63].has(at)))
  repair = repaired(shape, limit: 250.0)
  expect fills(repair) == [(200.0, 2, 21)] and repair.mesh.is_closed()
  expect repair.report.filled[0].holes[0].vertices[..2] == [30, 31]
}

fn expect_rest_of_top_is_covered(seed: u32) {
  var rng = random.new(seed)
  share = rng.float()
  missing = numbers(48, 72).filter(_ => rng.float() < share.sqrt())
  level = without(tall_tube(12), missing).shuffled(seed)
  repair =
    repaired(each(level, exported(level, 360.0 * rng.float(), 360.0 * rng.float())), limit: 250.0)
  expect repair.report.gaps_left.is_empty() and repair.report.turned.is_empty()

  // Each twelfth of the top has a triangle of 12.5 on its outer side, and one of 6.25 on its inner.
  lost = missing.sum(at => if at % 2 == 0 { 12.5 } else { 6.25 })
  expect (repair.report.filled.sum(fill => fill.area) - lost).abs() < 1e-2
}

test "a bore is closed off if the face that's missing around it isn't flat" {
  var shape = bored_box(0.0, 10.0)
  expect shape.vertices[4] == vec3(0.0, 0.0, 10.0)
  shape.vertices[4].z = 11.0

  report = repaired(shape, limit: 150.0).report
  expect report.filled.map(fill => fill.area.to_fixed(3)) == ["100.498", "16.000"]
  expect report.filled.all(fill => fill.holes.is_empty()) and report.gaps_left.is_empty()
}

// A three by three grid of squares at z = 0, without the middle one. Vertex 0 is at the origin.
fn pierced_sheet() -> Shape {
  corners = numbers(0, 16).map(at => vec3(F64(at % 4 * 10), F64(at / 4 * 10), 0.0))
  var sheet = Shape { vertices: corners }
  for at in [0, 1, 2, 4, 6, 8, 9, 10] {
    sheet.triangles.extend([[at, at + 1, at + 5], [at, at + 5, at + 4]])
  }

  sheet
}

test "a gap in a lone sheet is left if the sheet is flat, and filled if it isn't" {
  var sheet = pierced_sheet()
  flat = repaired(sheet, limit: 150.0)
  expect fills(flat).is_empty() and flat.report.gaps_left.size == 2

  sheet.vertices[0].z = 1.0
  bent = repaired(sheet, limit: 150.0)
  expect fills(bent) == [(100.0, 1, 2)] and bent.report.gaps_left.size == 1
}

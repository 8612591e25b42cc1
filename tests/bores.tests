// Repairs of flat faces that are missing, and had bores in them.

import random
import slicer { Repair, Vertex, slice_at }
import vectors { Vec3, vec2, vec3 }
import ./damage { loose, numbers, repaired, section, without }
import ./shapes { Shape, box, prism, revolve, together }

fn rectangle(left: F64, front: F64, right: F64, back: F64) -> List<(F64, F64)> {
  [(left, front), (right, front), (right, back), (left, back)]
}

// The walls around an outline, 10 high, with neither a floor nor a roof.
fn walls(outline: [(F64, F64)]) -> Shape {
  var shape = prism(outline, 0.0, 10.0)
  shape.triangles.truncate(2 * outline.size)
  shape
}

// A box with an upright square bore through it, 10 high and deep, without its top.
fn bored_box(left: F64, right: F64) -> Shape {
  bore = walls(rectangle(left + 3.0, 3.0, left + 7.0, 7.0)).inverted()
  var shape = together([walls(rectangle(left, 0.0, right, 10.0)), bore])
  for at in 0..4 {
    next = (at + 1) % 4
    shape.triangles.extend([[at, 8 + next, next], [at, 8 + at, 8 + next]])
  }

  shape
}

fn fills(repair: Repair) -> List<(F64, Int)> {
  repair.report.filled.map(fill => ((fill.area * 100.0).round() / 100.0, fill.triangles.size))
}

test "a missing face is covered around its bore" {
  repair = repaired(bored_box(0.0, 10.0), limit: each(150.0, 90.0))
  expect fills(repair) == [(84.0, 8)] and repair.report.gaps_left.is_empty()
  expect section(repair, 5.0, :y) == [(:outer, 30.0, none), (:outer, 30.0, none)]
}

test "both rings are left if the face between them is too large" {
  report = repaired(bored_box(0.0, 10.0), limit: 50.0).report
  expect report.filled.is_empty()
  expect report.gaps_left.map(gap => gap.vertices) == [[4, 7, 6, 5], [12, 13, 14, 15]]
}

// Tilts a shape, moves it 100 along each axis, and rounds it as an STL file does.
fn exported(shape: Shape, tilt: F64, degrees: F64) -> Shape {
  var tilted = shape.rotated(degrees).laid_along(:x).rotated(tilt).laid_along(:x).rotated(degrees)
  tilted = tilted.moved(100.0, 100.0, 100.0)
  loose(Shape { ..tilted, vertices: tilted.vertices.map(vertex => vertex.to_f32().to_f64()) })
}

test "a round tube gets its top back, even at a slant and rounded to 32 bits" {
  tube = revolve([(5.0, 0.0), (10.0, 0.0), (10.0, 20.0), (5.0, 20.0)], 64)
  open = without(tube, numbers(256, 384))
  repair = repaired(each(open, exported(open, 37.0, 21.0)), limit: 250.0)
  expect fills(repair) == [(235.24, 128)] and repair.report.gaps_left.is_empty()
}

test "a face may have several bores, and a pin in one gets a face of its own" {
  // The two halves are one body once the walls between them are gone.
  halves = [without(bored_box(0.0, 20.0), [2, 3]), without(bored_box(20.0, 30.0), [6, 7])]
  pin = without(box([4.0, 4.0, 0.0], [6.0, 6.0, 10.0]), [9, 11])
  repair = repaired(together(halves[..] + [pin]).welded(), limit: 400.0)
  expect fills(repair) == [(268.0, 16), (4.0, 2)] and repair.report.gaps_left.is_empty()
  expect section(repair, 5.0, :y)
    == [(:outer, 30.0, none), (:outer, 20.0, none), (:outer, 160.0, none), (:outer, 30.0, none)]
}

// Unit cells that are 10 high, as one solid without its top. They may meet at just a corner.
fn topless(cells: Set<(Int, Int)>) -> Shape {
  var parts = List<Shape>()
  for (x, y) in cells {
    var missing: List<Int> = [9, 11]
    for wall, next in [(x, y - 1), (x + 1, y), (x, y + 1), (x - 1, y)] {
      if cells.has(next) { missing.extend([2 * wall, 2 * wall + 1]) }
    }

    parts.push(without(box([F64(x), F64(y), 0.0], [F64(x + 1), F64(y + 1), 10.0]), missing))
  }

  together(parts).welded()
}

test "a missing face is covered just where it was, whatever its shape and slant" (seed: u32) {
  var rng = random.new(seed), cells = Set<(Int, Int)>()

  // Half the time it starts from rings within rings.
  (share, has_rings) = (0.6 + 0.4 * rng.float(), rng.below(2) == 0)
  for x in -3..=3 {
    for y in -3..=3 {
      is_moat = has_rings and max(x.abs(), y.abs()) == 2
      if rng.float() < share and not is_moat { cells.add((x, y)) }
    }
  }

  level = topless(cells).shuffled(seed)
  repair = repaired(each(level, exported(level, 360.0 * rng.float(), 360.0 * rng.float())))
  expect repair.report.gaps_left.is_empty()

  // Triangles that close the rings and add up to no more than the cells' area can cover no other.
  expect (repair.report.filled.map(fill => fill.area).sum() - F64(cells.size)).abs() < 1e-3
}

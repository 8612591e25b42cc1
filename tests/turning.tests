// The third step of a repair.

import slicer { Report, slice_at }
import vectors { vec3 }
import ./damage {
  hollow_cube, numbers, repaired, repeating, reversing, section, solid_cube, without,
}
import ./shapes { Shape, box, box_top, together }

test "one reversed triangle is turned, even the first" {
  at = each(0..12)
  repair = repaired(reversing(solid_cube(), [at]))
  expect repair.report == Report { turned: [at] }
  expect section(repair) == [(:outer, 100.0, none)]
}

test "the facing with more area wins, though it has fewer triangles" {
  scale = 1.0.ldexp(each(0, -400, 320))
  plate = reversing(box([0.0; 3], [10.0 * scale, 10.0 * scale, scale]), numbers(0, 8))
  expect repaired(plate, distance: 0.0).report == Report { turned: numbers(0, 8) }
}

test "a tie goes to the earliest triangle, and a body that's then inside out is solid" {
  half = each([0, 1, 2, 3, 4, 5], [6, 7, 8, 9, 10, 11])
  repair = repaired(reversing(solid_cube(), half).rotated(F64(each(0..30))))
  expect repair.report == Report { turned: numbers(6, 12) }
  expect section(repair) == [(:outer, 100.0, none)]
}

test "a body and its cavity are judged separately" {
  repair = repaired(reversing(hollow_cube(), [3, 12]))
  expect repair.report == Report { turned: [3, 12] }
  expect section(repair) == [(:outer, 100.0, none), (:hole, 36.0, 0)]
}

test "a cavity is made solid if most of its surface, or of the body's outside, is reversed" {
  // The cavity's triangles start at 12, and the outside's at 0.
  first = each(12, 0)
  few = repaired(reversing(hollow_cube(), numbers(first, first + 5)), limit: 150.0)
  expect few.report == Report { turned: numbers(first, first + 5) }
  expect slice_at(few.mesh, 5.0).area() == 64.0

  most = repaired(reversing(hollow_cube(), numbers(first, first + 7)), limit: 150.0)
  expect most.report == Report { turned: numbers(first + 7, first + 12) }
  expect section(most) == [(:outer, 100.0, none), (:outer, 36.0, none)]
}

test "a reversed triangle is kept and turned, though its repeat faces the right way" {
  shape = repeating(reversing(solid_cube(), [4]), [4], is_reversed: true)
  expect repaired(shape).report == Report { dropped: [12], turned: [4] }
}

test "a body isn't turned to face like a mirrored one that it touches" {
  twins = together([solid_cube(), solid_cube().mirrored()]).welded()
  expect repaired(reversing(twins, [2])).report == Report { turned: [2] }

  // Without their tops, the two sides of their wall have its top edge to themselves.
  cup = without(solid_cube(), box_top)
  expect repaired(together([cup, cup.mirrored()]).welded()).report.turned.is_empty()
}

test "a one-sided surface is left as it faces" {
  strip = Shape {
    vertices: solid_cube().vertices,
    triangles: [[0, 1, 2], [1, 2, 5], [2, 5, 7], [5, 7, 0], [7, 0, 1]],
  }

  expect repaired(strip).report.turned.is_empty()
}

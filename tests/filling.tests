// The last step of a repair.

import slicer { Fill, Gap, Mesh, Report, slice_at }
import vectors { vec3 }
import ./damage { numbers, repaired, section, solid_cube, without }
import ./shapes { Shape, box, box_top, loose, notched_square, prism, together }

test "a missing triangle is filled, and the outline names the new one" {
  repair = repaired(without(solid_cube(), [each(0..8)]))
  [Fill { area, triangles, .. }] = repair.report.filled else panic("one gap is filled")
  expect area == 50.0 and triangles == [11]
  expect repair.report == Report { filled: repair.report.filled }
  expect section(repair) == [(:outer, 100.0, none)]
  expect slice_at(repair.mesh, 5.0).loops[0].triangles.count(triangle => triangle == 11) == 1
}

test "two gaps that share a vertex are judged separately" {
  (first, second) = (each(0..12), each(0..12))
  shared = solid_cube().triangles[first].count(corner => solid_cube().triangles[second].has(corner))
  if shared != 1 { return }

  repair = repaired(without(solid_cube(), [first, second]))
  expect repair.report.filled.map(fill => (fill.area, fill.triangles))
    == [(50.0, [10]), (50.0, [11])]
  expect section(repair) == [(:outer, 100.0, none)]
}

test "a body that's inside out is solid once it's filled, and so is what's saved" {
  shape = without(solid_cube().inverted(), [box_top[0]])
  expect shape.section(5.0) == [(:hole, 100.0, none)]

  repair = repaired(shape)
  expect section(repair) == [(:outer, 100.0, none)] and repair.report.turned.is_empty()
  expect slice_at(Mesh.new(repair.vertices(), repair.triangles()), 5.0)
    == slice_at(repair.mesh, 5.0)
}

test "a concave face is covered exactly" {
  var shape = prism(notched_square, 0.0, 10.0)
  shape.vertices = shape.vertices.map(v => vec3(v.x, 10.0 - v.z, v.y))

  // After its 16 wall triangles, it has just the face at y = 10.
  shape.triangles.truncate(16)
  shape.triangles.extend([[0, 5, 1], [5, 4, 1], [1, 4, 2], [4, 3, 2], [0, 7, 5], [5, 7, 6]])

  repair = repaired(shape, limit: 70.0)
  expect repair.report.filled.map(fill => (fill.area, fill.triangles.size)) == [(63.0, 6)]
  expect section(repair) == [(:outer, 30.0, none), (:outer, 30.0, none)]
}

test "a crack is closed by a triangle with no area" {
  var shape = solid_cube()
  shape.vertices.push(vec3(10.0, 0.0, 5.0))
  shape.triangles[0] = [0, 1, 8]
  shape.triangles.push([0, 8, 5])

  repair = repaired(shape, limit: each(0.01, 0.0))
  expect repair.report
    == Report { filled: [Fill { gap: Gap { vertices: [1, 8, 5] }, area: 0.0, triangles: [13] }] }
  expect section(repair, each(2.0, 5.0, 8.0)) == [(:outer, 100.0, none)]
}

test "a loose body with a gap is mended beside its mirror image, and a thin plate is left alone" {
  pair = together([without(solid_cube(), [each(2, 3)]), solid_cube().mirrored()])
  has_plate = each(false, true)
  plate = if has_plate { box([20.0, 0.0, 0.0], [30.0, 0.001, 10.0]) } else { Shape {} }

  repair = repaired(loose(together([pair, plate])))
  expect repair.report == Report { welded: repair.report.welded, filled: repair.report.filled }
  expect repair.report.filled.size == 1
  expect section(repair)[..2] == [(:outer, 100.0, none), (:outer, 100.0, none)]
  expect section(repair)[2..] == if has_plate { [(:outer, 0.01, none)] } else { [] }
}

test "a gap is filled only if it's under half the area of its own piece" {
  // A tray's floor is as large as its gap, and so are its walls if they're 2.5 high.
  height = each(2.5, 2.6)
  tray = without(box([0.0; 3], [10.0, 10.0, height]), box_top)
  report = repaired(together([tray, solid_cube().moved(20.0, 0.0, 0.0)]), limit: 1000.0).report
  expect (report.filled.size, report.gaps_left.size) == if height == 2.5 { (0, 1) } else { (1, 0) }
}

test "a loose sheet isn't given a back" {
  sheet = without(solid_cube(), numbers(each(1..3), 12))
  expect repaired(sheet, limit: 1000.0).report.filled.is_empty()
}

test "new triangles are numbered after the last, even if that one is dropped" {
  var shape = without(solid_cube(), [0])
  shape.triangles.push([3, 3, 4])

  repair = repaired(shape)
  expect repair.report.dropped == [11] and repair.report.filled[0].triangles == [12]
  expect repair.triangles().size == 12 and repair.triangle(each(-1, 11, 13)) is none
}

test "two bodies that have both lost their tops keep their own outlines" {
  cup = without(solid_cube(), box_top)
  twins = together([cup, each(cup.mirrored(), cup.mirrored().inverted())]).welded()
  repair = repaired(twins, limit: 200.0)
  expect repair.mesh.is_closed() and slice_at(repair.mesh, 5.0).area() == 200.0
}

test "a gap beside a shared wall is filled, however the two bodies face or split the wall" {
  other = each(solid_cube().mirrored(), solid_cube().moved(-10.0, 0.0, 0.0))
  missing = [0, 1, 2, 3, 4, 5, 8, 9, 10, 11][each(0..10)]
  repair =
    repaired(loose(together([without(solid_cube(), [missing]), each(other, other.inverted())])))
  expect repair.report == Report { welded: repair.report.welded, filled: repair.report.filled }
  expect section(repair) == [(:outer, 100.0, none), (:outer, 100.0, none)]
}

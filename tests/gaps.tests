// Gaps that meet at vertices.

import random
import slicer { Triangle, slice_at }
import ./damage { numbers, repaired, solid_cube, without }
import ./shapes { Shape, box, box_top, circle, octahedron, revolve, together }

fn share_an_edge(a: Triangle, b: Triangle) -> Bool { a.count(corner => b.has(corner)) > 1 }

fn torus() -> Shape { revolve(circle(1.0, 6).map(((x, y)) => (3.0 + x, y)), 8) }

test "missing triangles that share no edge are each a gap" (seed: u32) {
  expect_each_is_found(seed)
}

test "a chain of gaps around a tube isn't taken for two cut ends" {
  expect_each_is_found(3432836503)
}

fn expect_each_is_found(seed: u32) {
  var rng = random.new(seed), missing = List<Int>()
  whole = each(solid_cube(), box([0.0; 3], [10.0, 8.0, 3.0]), torus()).shuffled(seed)
  for at in 0..1 + rng.below(whole.triangles.size / 3) {
    if not missing.any(other => share_an_edge(whole.triangles[at], whole.triangles[other])) {
      missing.push(at)
    }
  }

  report = repaired(without(whole, missing)).report
  found = report.filled.map(fill => fill.gap) + report.gaps_left
  expect found.map(gap => gap.vertices.sorted()).sorted()
    == missing.map(at => whole.triangles[at].sorted()).sorted()
}

test "a triangle that only hangs on by its corners is part of the surface" {
  whole = each(solid_cube(), box([0.0; 3], [10.0, 8.0, 0.1]), octahedron(), torus())
  island = whole.triangles[each(0..8)]
  around = numbers(0, whole.triangles.size).filter(at => {
    whole.triangles[at] != island and share_an_edge(whole.triangles[at], island)
  })

  report = repaired(without(whole, around)).report
  found = report.filled.map(fill => fill.gap) + report.gaps_left
  expect found.map(gap => gap.vertices.sorted()).sorted()
    == around.map(at => whole.triangles[at].sorted()).sorted()
}

test "cups that touch along their edges each get their own lid" (seed: u32) {
  cups = numbers(0, 9).filter(at => at % 2 == 1).map(at => {
    without(solid_cube(), box_top).moved(10.0 * F64(at % 3), 10.0 * F64(at / 3), 0.0)
  })

  repair = repaired(together(cups).welded().shuffled(seed), limit: 1000.0)
  expect repair.report.filled.map(fill => fill.area) == [100.0, 100.0, 100.0, 100.0]
  expect slice_at(repair.mesh, 5.0).area() == 400.0
}

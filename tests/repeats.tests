// The second step of a repair.

import random
import slicer { Report, Triangle, slice_at }
import vectors { vec3 }
import ./damage { numbers, repaired, repeating, section, solid_cube, stray, without }
import ./shapes { Shape, cube, loose, together }

test "a triangle that's given again is dropped, whichever way it faces" {
  repair = repaired(repeating(solid_cube(), [each(0..12)], each(false, true)))
  expect repair.report == Report { dropped: [12] }
  expect section(repair) == [(:outer, 100.0, none)]
}

type Number = Int where 0 <= it < 12
type Numbers = List<Number> where it.size <= 30

test "all repeats on a lone body are dropped" (alike: Numbers, reversed: Numbers) {
  shape = repeating(repeating(solid_cube(), alike.map(at => at)), reversed.map(at => at), true)
  dropped = if shape.mesh().is_closed() { [] } else { numbers(12, shape.triangles.size) }
  expect repaired(shape).report == Report { dropped }
}

test "all repeats are dropped, though every triangle has some and the first has the most" {
  shape = repeating(repeating(solid_cube(), numbers(0, 12)), [0, 0, 0])
  expect repaired(shape).report == Report { dropped: numbers(12, 27) }
}

test "a body or a sheet that's given twice is dropped, unless the mesh is closed" {
  once = each(solid_cube(), without(solid_cube(), [0]), without(solid_cube(), numbers(1, 12)))
  count = once.triangles.size
  twice = repeating(once, numbers(0, count), is_reversed: count < 12 or each(false, true))
  expect repaired(loose(twice)).report.dropped.is_empty()
  expect repaired(loose(together([twice, stray()]))).report.dropped == numbers(count, 2 * count)
}

test "loose triangles that are each given both ways are only welded, and have no solid" {
  repair = repaired(loose(repeating(solid_cube(), numbers(0, 12), is_reversed: true)), limit: 150.0)
  expect repair.report == Report { welded: repair.report.welded }
  expect section(repair) == [(:outer, 100.0, none), (:hole, 100.0, 0)]
  expect slice_at(repair.mesh, 5.0).area() == 0.0
}

test "loose triangles that are each given twice the same way are only welded, and are two bodies" {
  repair = repaired(loose(repeating(solid_cube(), numbers(0, 12))), limit: 150.0)
  expect repair.report == Report { welded: repair.report.welded }
  expect section(repair) == [(:outer, 100.0, none), (:outer, 100.0, none)]
}

test "a body that fills a cavity keeps its wall, whatever is missing from the body around it" {
  plug = each(cube(2.0, 8.0), cube(2.0, 8.0).inverted())
  shape = together([without(solid_cube(), [each(0..12)]), cube(2.0, 8.0).inverted(), plug])
  expect repaired(loose(shape)).report.dropped.is_empty()
}

test "a body that's given twice in a cavity is dropped" {
  shape = together([
    without(solid_cube(), [0]),
    cube(1.0, 9.0).inverted(),
    cube(2.0, 8.0),
    cube(2.0, 8.0),
  ])
  expect repaired(shape).report.dropped == numbers(35, 47)
}

// Triangles 6 and 7 of each are the wall at x = 0.
fn twins(is_mirrored: Bool) -> Shape {
  image = solid_cube().mirrored()
  together([solid_cube(), if is_mirrored { image } else { image.inverted() }]).welded()
}

fn off_the_wall() -> List<Int> { numbers(0, 24).filter(at => at % 12 != 6 and at % 12 != 7) }

test "a shared wall keeps both its sides, though any two other triangles are missing" {
  missing = [off_the_wall()[each(0..20)], off_the_wall()[each(0..20)]]
  expect repaired(without(twins(each(false, true)), missing)).report.dropped.is_empty()
}

test "repeats beside a shared wall are dropped" (seed: u32, is_mirrored: Bool) {
  var rng = random.new(seed)
  share = rng.float()
  repeated = off_the_wall().filter(_ => rng.float() < share)
  shape = together([repeating(twins(is_mirrored), repeated, rng.below(2) == 0), stray()])
  expect repaired(shape).report.dropped == numbers(24, 24 + repeated.size)
}

test "repeats beside a shared wall are dropped, though they're all around it" {
  single = each(0..24)
  repeated = off_the_wall().filter(at => at != single)
  shape = together([repeating(twins(false), repeated), stray()])
  expect repaired(shape).report.dropped == numbers(24, 24 + repeated.size)
}

test "bodies that touch keep their wall, though one or both are given twice" {
  count = each(12, 24)
  repair = repaired(together([repeating(twins(false), numbers(0, count)), stray()]))
  expect repair.report.dropped == numbers(24, 24 + count)
  expect section(repair) == [(:outer, 100.0, none), (:outer, 100.0, none)]
}

test "a body that's given twice is dropped, though it shares edges with another" {
  other = solid_cube().moved(10.0, each(0.0, 10.0), 0.0)
  shape = together([without(solid_cube(), [6]), other, other]).welded()
  expect repaired(shape).report.dropped == numbers(23, 35)
}

test "a body keeps its walls, though it shares them all" {
  mirrors = [vec3(0.0, 5.0, 5.0), vec3(5.0, 0.0, 5.0), vec3(5.0, 5.0, 0.0)]
  around = (mirrors[..] + mirrors.map(at => vec3(10.0, 10.0, 10.0) - at)).map(middle => {
    way = (middle - vec3(5.0, 5.0, 5.0)).scale(0.2)
    Shape {
      ..solid_cube(),
      vertices: solid_cube().vertices.map(v => v + way.scale(2.0 * (middle - v).dot(way))),
    }
  })

  whole = together([solid_cube()] + around).welded()
  missing = each(12..84)
  if solid_cube().triangles.any(corners => same_vertices(corners, whole.triangles[missing])) {
    return
  }

  expect repaired(without(whole, [missing])).report.dropped.is_empty()
}

fn same_vertices(a: Triangle, b: Triangle) -> Bool { a.sorted() == b.sorted() }

// Fills some of a grid with boxes. Each is the image of the last, so their walls match.
fn block(edit rng: random.Rng) -> Shape {
  var boxes = List<Shape>()
  share = 0.5 + rng.float()
  for at in 0..27 {
    cell = vec3(F64(at % 3), F64(at / 3 % 3), F64(at / 9))
    odd = cell.map(place => place % 2.0)
    vertices = solid_cube().vertices.map(v => (v - odd.scale(10.0)).abs() + cell.scale(10.0))
    shape = Shape { ..solid_cube(), vertices }
    if at == 0 or rng.float() < share {
      boxes.push(if rng.below(2) == 0 { shape } else { shape.inverted() })
    }
  }

  together(boxes).welded()
}

test "a block of boxes keeps all its walls, when its outside is damaged" (seed: u32) {
  expect_block_keeps_walls(seed)
}

test "a box keeps its walls, though most of the edges around them are open" {
  expect_block_keeps_walls(3776627161)
}

fn expect_block_keeps_walls(seed: u32) {
  var rng = random.new(seed)
  whole = block(edit rng).shuffled(seed)
  var outside = numbers(0, whole.triangles.size)
  outside.retain(
    at => whole.triangles.count(other => same_vertices(whole.triangles[at], other)) == 1
  )
  rng.shuffle(edit outside)

  shape = together([
    if rng.below(2) == 0 { without(whole, outside[..2]) } else { repeating(whole, outside[..6]) },
    stray(),
  ])

  count = shape.triangles.size - 1
  expect repaired(shape).report.dropped == numbers(min(whole.triangles.size, count), count)
}

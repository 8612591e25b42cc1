// The first step of a repair.

import random
import slicer { Report, Vertex, Weld, slice_at }
import vectors { vec3 }
import ./damage { open_edges, repaired, section, solid_cube, tall_tube }
import ./shapes { Shape, box, loose, shaken, together }

fn loose_tube() -> Shape { loose(tall_tube(64)) }

test "a tube of loose triangles only has its equal vertices welded" {
  repair = repaired(loose_tube(), distance: 0.0)
  expect repair.report.welded.size == 1280
  expect repair.report == Report { welded: repair.report.welded }
  expect section(repair) == [(:outer, 313.655, none), (:hole, 78.414, 0)]
}

test "a tube whose vertices are all a little off is welded too" {
  [outer, hole] = slice_at(repaired(shaken(loose_tube())).mesh, 5.0).loops else panic("two loops")
  expect (outer.area - 313.655).abs() < 0.1 and (hole.area - 78.414).abs() < 0.1
  expect hole.parent == 0
}

test "with no weld distance, each of that tube's triangles is left with its gap" {
  report = repaired(shaken(loose_tube()), distance: 0.0).report
  expect report.gaps_left.size == 512 and report == Report { gaps_left: report.gaps_left }
}

// Loose triangles whose first corners are on the x axis, and whose others are far from the rest.
fn fins(xs: [F64], scale: F64 = 1.0) -> Shape {
  var shape = Shape {}
  for at, x in xs {
    far = 100.0 * F64(at + 1) * scale
    shape.vertices.extend([vec3(x * scale, 0.0, 0.0), vec3(0.0, far, 0.0), vec3(0.0, 0.0, far)])
    shape.triangles.push([3 * at, 3 * at + 1, 3 * at + 2])
  }

  shape
}

test "a vertex joins the nearest that hasn't moved, and a tie goes to the earliest" {
  scale = 1.0.ldexp(each(0, -1000, 300))
  (xs, vertex, joined) =
    each(([0.0, 0.75, 1.5], 3, 0), ([0.0, 1.5, 1.0], 6, 3), ([0.0, 2.0, 1.0], 6, 0))
  expect repaired(fins(xs, scale), distance: scale).report.welded == [Weld { vertex, joined }]
}

test "a vertex follows the equal one that it joined" {
  expect repaired(fins([0.0, 0.5, 0.5]), distance: 1.0).report.welded
    == [Weld { vertex: 3, joined: 0 }, Weld { vertex: 6, joined: 0 }]
}

test "distances at the ends of the range of floats weld just what's in reach" {
  expect repaired(fins([0.0, 5e-324, 1e100]), distance: each(0.0, -0.0)).report.welded.is_empty()
  expect repaired(fins([0.0, 5e-324, 1e100]), distance: 5e-324).report.welded.size == 1
  expect repaired(fins([-1e100, 1e100]), distance: F64.max_value()).report.dropped == [0, 1]
}

test "a plate that's thinner than the weld distance is closed by its equal vertices alone" {
  plate = box([20.0, 0.0, 0.0], [30.0, 0.001, 10.0])
  expect section(repaired(loose(together([solid_cube(), plate]))))
    == [(:outer, 100.0, none), (:outer, 0.01, none)]
}

test "a triangle that welding flattens is dropped, and the others keep their numbers" {
  var shape = solid_cube()
  shape.vertices.push(vec3(0.0, 0.0, each(0.0, -0.0, 0.001)))
  shape.triangles.insert(0, [0, 8, 1])
  shape.triangles[1] = [8, 1, 5]

  repair = repaired(if shape.vertices[8].z == 0.0 { shape } else { loose(shape) })
  expect repair.report.dropped == [0]
  expect slice_at(repair.mesh, 5.0).loops[0].triangles.sorted() == [1, 2, 3, 4, 5, 6, 7, 8]
}

// Follows the rule in NOTES.md, with no grid.
fn model_welds(shape: Shape, distance: F64) -> List<Weld> {
  var used = shape.triangles.flat_map(corners => corners).sorted()
  used.dedup()
  earliest = Map.of(used, at => {
    (at, used.first_where(other => shape.vertices[other] == shape.vertices[at]) else at)
  })

  open = open_edges(shape.triangles.map(([a, b, c]) => [earliest[a], earliest[b], earliest[c]]))
  var unmoved = List<Int>(), moved_to = Map<Int, Int>()
  for at in used {
    if not open.any((edge, _) => edge.0 == at or edge.1 == at) { continue }

    nearest = unmoved.min_by(other => (apart(shape, at, other), other))
    if nearest is some(other) and apart(shape, at, other) <= distance {
      moved_to[at] = other
    } else {
      unmoved.push(at)
    }
  }

  used
    .map(vertex => Weld { vertex, joined: moved_to.get(earliest[vertex]) else earliest[vertex] })
    .filter(weld => weld.joined != weld.vertex)
}

fn apart(shape: Shape, a: Int, b: Int) -> F64 { (shape.vertices[a] - shape.vertices[b]).length() }

type Count = Int where 1 <= it <= 30

test "vertices are welded as a plain search would weld them" (seed: u32, count: Count) {
  var rng = random.new(seed), shape = Shape {}
  (step, origin) = ([1.0, 0.1, 1e-90, 1e80][rng.below(4)], [0.0, 14.0, 4e15, 3e16][rng.below(4)])
  for _ in 0..2 * count {
    shape.vertices.push(Vertex.zero().map(_ => (origin + F64(rng.below(5) - 2)) * step))
  }

  for _ in 0..count {
    [a, b, c] = [rng.below(2 * count), rng.below(2 * count), rng.below(2 * count)]
    shape.triangles.push([a, b, c])
    if rng.below(3) == 0 { shape.triangles.push([a, c, b]) }
  }

  distance = step * [0.0, 0.9, 1.0, 1.5, 2.0, 3.9][rng.below(6)]
  expected = if shape.mesh().is_closed() { [] } else { model_welds(shape, distance) }
  expect repaired(shape, distance).report.welded == expected
}

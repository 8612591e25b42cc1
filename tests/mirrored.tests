// Meshes in which some or all of the bodies are inside out.

import random { Rng }
import slicer { Axis, slice, slice_at }
import vectors { vec3 }
import ./damage { hollow_cube, repaired, section, stray }
import ./shapes { Shape, box, cube, revolve, together, tube }

fn either_way(shape: Shape) -> Shape { shape.inverted_if(each(false, true)) }

test "each of two bodies is solid, whichever way it faces" {
  parts = [either_way(cube(0.0, 10.0)), either_way(box([20.0, 0.0, 0.0], [25.0, 5.0, 10.0]))]
  expect together(parts).section(5.0) == [(:outer, 100.0, none), (:outer, 25.0, none)]
  expect slice_at(together(parts).mesh(), 5.0).area() == 125.0
}

test "a part and its mirror image are both solid" {
  expect together([cube(0.0, 10.0), cube(0.0, 10.0).mirrored()]).section(5.0)
    == [(:outer, 100.0, none), (:outer, 100.0, none)]
}

test "a body is turned with its cavity, and a body in that cavity by itself" {
  hollow = hollow_cube().moved(20.0, 0.0, 0.0)
  parts = [cube(0.0, 10.0), hollow.inverted()]
  expect together(parts).section(5.0)
    == [(:outer, 100.0, none), (:outer, 100.0, none), (:hole, 36.0, 1)]
  expect together(parts + [either_way(cube(4.0, 6.0).moved(20.0, 0.0, 0.0))]).section(5.0)
    == [(:outer, 100.0, none), (:outer, 100.0, none), (:hole, 36.0, 1), (:outer, 4.0, 2)]
}

test "within solid, facing tells a cavity from a buried body" {
  expect either_way(hollow_cube()).section(5.0) == [(:outer, 100.0, none), (:hole, 36.0, 0)]
  expect either_way(together([cube(0.0, 10.0), cube(2.0, 8.0)])).section(5.0)
    == [(:outer, 100.0, none), (:outer, 36.0, none)]
}

test "a body that's inside out and has a gap is taken as it faces" {
  shape = cube(0.0, 10.0).inverted().opened()
  expect not shape.mesh().is_closed()
  expect shape.section(5.0) == [(:hole, 100.0, none)]
}

test "one stray triangle stops a body that's inside out from being turned, even by a repair" {
  bodies = together([cube(0.0, 10.0), box([20.0, 0.0, 0.0], [30.0, 10.0, 10.0]).inverted()])
  expect section(repaired(bodies, limit: 150.0)) == [(:outer, 100.0, none), (:outer, 100.0, none)]

  repair = repaired(together([bodies, stray()]), limit: 150.0)
  expect repair.report.gaps_left.size == 1
  expect section(repair) == [(:outer, 100.0, none), (:hole, 100.0, none)]
}

test "a closed mesh that's inside out gives the same solid" {
  shift = each(0.0, -1e9, 1e9)
  hollow = together([cube(0.0, 4.0), cube(1.0, 2.0).inverted()]).moved(shift, shift, shift)
  level = shift + each(1.5, 2.0)
  expect slice_at(hollow.inverted().mesh(), level) == slice_at(hollow.mesh(), level)
}

test "a mesh with a gap is taken as it faces" {
  var shape = together([cube(0.0, 4.0), cube(1.0, 2.0).inverted()])
  _ = shape.triangles.remove(0)

  layer = slice_at(shape.mesh(), 1.5)
  expect layer.loops.map(outline => (outline.kind, outline.parent)) == [(:hole, none)]
  expect layer.open_chains.size == 1
}

test "a solid that's inside out is turned, though its volume underflows" {
  layer = slice_at(cube(0.0, 1e-120).inverted().mesh(), 1e-120)
  expect layer.loops.map(outline => outline.kind) == [:outer]
}

test "each body faces outward, though each one's volume underflows" {
  // The reversed one's volume is the least float, and each other's is an eighth of that.
  width = 1.0.ldexp(-358)
  solids = List.filled_by(9, at => cube(0.0, width / 2.0).moved(F64(at + 2) * width, 0.0, 0.0))
  layer = slice_at(together(solids + [cube(0.0, width).inverted()]).mesh(), width / 2.0)
  expect layer.loops.count(outline => outline.kind is :outer) == 10
}

test "a hollow solid faces outward, though rounding hides its volume" (seed: u32) {
  // The cavity is the solid itself, with one vertex moved inward by the least step that there is.
  solid = revolve([(0.3, 0.1), (1.7, 0.2), (0.9, 1.3)], 7).moved(0.1, 0.2, 0.3)
  var cavity = solid.inverted()
  cavity.vertices[7].x = cavity.vertices[7].x.nextafter(0.0)

  // Triangle 14 is on the solid's outer wall.
  hollow = together([solid, cavity])
  var shape = each(hollow, hollow.inverted()).shuffled(seed)
  loops = slice_at(shape.mesh(), 1.0).loops
  wall = shape.triangles.find_where(corners => corners.sorted() == hollow.triangles[14].sorted())
  expect loops.filter(outline => outline.triangles.has(wall else -1)).map(outline => outline.kind)
    == [:outer]
}

test "a body that's inside out beside a larger one is turned" {
  layer =
    slice_at(together([cube(0.0, 4.0), cube(1.0, 2.0).moved(9.0, 0.0, 0.0).inverted()]).mesh(), 1.5)
  expect layer.loops.map(outline => (outline.kind, outline.parent))
    == [(:outer, none), (:outer, none)]
}

test "a body that's inside out is turned, though the mesh has no volume" {
  (solid, reversed) = (cube(0.0, 1.0), cube(0.0, 1.0).moved(2.0, 0.0, 0.0).inverted())
  expect slice_at(together([solid, reversed]).mesh(), 0.5).loops.map(outline => outline.kind)
    == [:outer, :outer]
}

// The outside of a body, or a cavity. `parent` is the position of the part that it's in.
data Part { low: [Int; 3], high: [Int; 3], is_cavity: Bool, is_reversed: Bool, parent: Int? }

// Puts up to two bodies in a space, up to two cavities in each body, and so on. Their walls may
// touch, but for the left one, which keeps every loop different from its parent.
fn draw_parts(edit rng: Rng, count: Int) -> List<Part> {
  all = Part { low: [0; 3], high: [96; 3], is_cavity: true, is_reversed: false, parent: none }

  var parts = List<Part>(), spaces: List<(Part, Int?)> = [(all, none)]
  while parts.size < count and spaces.pop() is some((space, parent)) {
    var halves = [space, space]
    axis = rng.below(3)
    halves[0].high[axis] = (space.low[axis] + space.high[axis]) / 2
    halves[1].low[axis] = halves[0].high[axis]
    for half in halves[..1 + rng.below(2)] {
      is_reversed = if space.is_cavity { rng.below(2) == 0 } else { space.is_reversed }
      var part = Part { ..half, is_cavity: not space.is_cavity, is_reversed, parent }
      for at in 0..3 {
        part.low[at] += rng.below(2) + Int(at == 0)
        part.high[at] -= rng.below(2)
      }

      if [0, 1, 2].any(at => part.low[at] >= part.high[at]) { continue }
      spaces.insert(rng.below(spaces.size + 1), (part, parts.size))
      parts.push(part)
    }
  }

  parts
}

fn floats(point: [Int; 3]) -> [F64; 3] { [F64(point[0]), F64(point[1]), F64(point[2])] }

fn Part.shape(self) -> Shape {
  shape = box(floats(@low), floats(@high))
  shape.inverted_if(@is_cavity != @is_reversed)
}

fn Part.area(self) -> Int { (@high[0] - @low[0]) * (@high[1] - @low[1]) }

type Count = Int where 0 <= it <= 24

test "bodies are solid and cavities are holes, whichever bodies are inside out" (
  seed: u32,
  count: Count,
  degrees: u8,
) {
  var rng = random.new(seed)
  parts = draw_parts(edit rng, count)
  mesh = together(parts.map(part => part.shape())).rotated(F64(degrees)).mesh()
  for layer in slice(mesh, [12.0, 30.5, 48.0, 70.5]) {
    expect layer.loops.size
      == parts.count(part => F64(part.low[2]) < layer.level <= F64(part.high[2]))
    for outline in layer.loops {
      part = parts[outline.triangles[0] / 12]
      expect (outline.kind is :hole) == part.is_cavity
      expect outline.area.round() == F64(part.area())
      expect outline.parent.map(at => layer.loops[at].triangles[0] / 12) == part.parent
    }
  }
}

data RingBody { is_hollow: Bool, is_reversed: Bool }
type RingBodies = List<RingBody> where it.size <= 4

test "turning rings that are in each other's bores changes no layer, at any slant or scale" (
  seed: u32,
  rings: RingBodies,
) {
  var rng = random.new(seed), upright = List<Shape>(), given = List<Shape>()
  for at, ring in rings {
    (middle, steps) = (10.0 + 10.0 * F64(at), 12 + rng.below(4))
    walls = [3.0, 2.0].map(reach => {
      revolve(
        [(middle, -reach), (middle + reach, 0.0), (middle, reach), (middle - reach, 0.0)],
        steps,
      )
    })

    body = if ring.is_hollow { together([walls[0], walls[1].inverted()]) } else { walls[0] }
    upright.push(body)
    given.push(body.inverted_if(ring.is_reversed))
  }

  (slant, scale) = (rng.float(), 1.0.ldexp([0, -400, 275][rng.below(3)]))
  layers = [upright, given].map(bodies => {
    var shape = together(bodies)
    for edit vertex in shape.vertices {
      vertex = vec3(vertex.x, vertex.y, vertex.z + slant * vertex.x).scale(scale)
    }

    slice(shape.mesh(), [-scale, 0.0, 5.0 * scale])
  })

  expect layers[0] == layers[1]
  expect rings.is_empty() or layers[0][1].area() > 0.0
}

test "a surface that's partly in solid goes by where most of it lies" {
  // This much of its side of 10 is inside, along one axis.
  inside = each(1.0, 3.5, 6.5, 9.0)
  var low = [10.0, 10.0, 10.0]
  low[each(0..3)] = 30.0 - inside
  sunk = cube(0.0, 10.0).inverted().moved(low[0], low[1], low[2])

  shape = either_way(together([cube(0.0, 30.0), sunk])).rotated(each(0.0, 33.0))
  expect shape.section(low[2] + 0.5)[1].0 == if inside > 5.0 { :hole } else { :outer }
}

test "a mirrored rod is solid, though its middle passes through a plate" {
  parts = [
    box([0.0, 0.0, 4.0], [30.0, 30.0, 6.0]),
    box([4.0, 4.0, 0.0], [6.0, 6.0, 10.0]).inverted(),
  ]
  expect together(parts).section(9.0) == [(:outer, 4.0, none)]
}

test "a mirrored pin is solid, though it fills a bore or a cavity" {
  pin = tube(1.0, 2.0).moved(0.0, 0.0, 1.0)
  bore = tube(2.0, 3.0, height: 3.0)
  expect together([either_way(bore), either_way(pin)]).section(1.5)
    == [(:outer, 25.456, none), (:hole, 11.314, 0), (:outer, 11.314, 1), (:hole, 2.828, 2)]

  hollow = together([cube(0.0, 4.0), cube(1.0, 3.0).inverted()])
  expect together([either_way(hollow), either_way(cube(1.0, 3.0))]).section(2.0)
    == [(:outer, 16.0, none), (:hole, 4.0, 0), (:outer, 4.0, 1)]
}

test "a cavity is a hole, though it's spread over bodies that touch" {
  slabs = [0.0, 4.0, 8.0].map(x => box([x, 0.0, 0.0], [x + 4.0, 20.0, 20.0]))
  cavity = box([1.0, 1.0, 1.0], [11.0, 3.0, 3.0]).inverted()
  expect either_way(together(slabs + [cavity])).section(2.0).filter(found => found.0 is :hole).size
    == 1
}

test "a cavity is a hole, though a mirrored body overlaps it" {
  hollow = together([cube(0.0, 10.0), box([8.0, 4.0, 4.0], [9.0, 6.0, 6.0]).inverted()])
  parts = [hollow, cube(0.0, 10.0).moved(7.0, 0.0, 0.0).inverted()]
  expect together(parts).section(5.0).map(found => found.0) == [:outer, :outer, :hole]
}

test "a part and its mirror image are both solid, though they share a wall's vertices" {
  shape = together([cube(0.0, 10.0), cube(0.0, 10.0).mirrored()]).welded()
  expect shape.section(5.0) == [(:outer, 100.0, none), (:outer, 100.0, none)]

  // Each loop names only its own body's triangles.
  loops = slice_at(shape.mesh(), 5.0).loops
  expect loops.map(outline => outline.triangles.map(at => at / 12)) == [[1; 8], [0; 8]]
}

// Fills some of a grid with bricks that are one or two cells long on each side.
fn draw_bricks(edit rng: Rng, count: Int) -> List<Part> {
  var bricks = List<Part>()
  for _ in 0..count {
    low = [rng.below(3), rng.below(3), rng.below(3)]
    var high = low
    for edit at in high { at += 1 + rng.below(4) / 3 }
    if bricks.all(
      other => [0, 1, 2].any(at => high[at] <= other.low[at] or other.high[at] <= low[at])
    ) {
      bricks.push(Part {
        low,
        high,
        is_cavity: false,
        is_reversed: rng.below(2) == 0,
        parent: none,
      })
    }
  }

  bricks
}

// Splits each of a box's faces along either diagonal.
fn resplit(take shape: Shape, edit rng: Rng) -> Shape {
  for first in 0..12 {
    for second in 0..first {
      (a, b) = (shape.triangles[first], shape.triangles[second])
      is_one_face = [0, 1, 2].any(axis => {
        Set.of((a[..] + b).map(at => shape.vertices[at].component(axis).bits())).size == 1
      })

      if not is_one_face or rng.below(2) == 0 { continue }
      tip = a.find_where(at => not b.has(at)) else panic("they differ")
      far = b.first_where(at => not a.has(at)) else panic("they differ")
      shape.triangles[first] = [a[tip], a[(tip + 1) % 3], far]
      shape.triangles[second] = [a[tip], far, a[(tip + 2) % 3]]
    }
  }

  shape
}

test "bricks that share vertices are solid, whichever of them are inside out" (
  seed: u32,
  count: Count,
) {
  var rng = random.new(seed)
  bricks = draw_bricks(edit rng, 2 * count)
  shape = together(bricks.map(brick => resplit(brick.shape(), edit rng))).welded().shuffled(seed)
  for layer in shape.rotated(each(0.0, 360.0 * rng.float()))
      .layers_along(each(Axis.all), [0.5, 1.5, 2.0, 2.5]) {
    cut = bricks.filter(brick => F64(brick.low[2]) < layer.level <= F64(brick.high[2]))
    expect layer.loops.all(outline => outline.kind is :outer or outline.parent is not none)
    expect layer.area().round() == F64(cut.sum(brick => brick.area()))
  }
}

test "cavities that share vertices with their bodies are still empty, whichever are inside out" (
  seed: u32,
  count: Count,
) {
  expect_welded_parts_are_right(seed, count)
}

test "bodies are told apart where a cavity and an island both touch the wall between them" {
  expect_welded_parts_are_right(each(3241661914, 671, 9529, 20221, 47429), 21)
}

fn expect_welded_parts_are_right(seed: u32, count: Int) {
  var rng = random.new(seed)
  parts = draw_parts(edit rng, count)
  shape = together(parts.map(part => resplit(part.shape(), edit rng))).welded().shuffled(seed)
  for layer in shape.rotated(each(0.0, 360.0 * rng.float()))
      .layers_along(each(Axis.all), [12.0, 30.5, 48.0, 70.5]) {
    cut = parts.filter(part => F64(part.low[2]) < layer.level <= F64(part.high[2]))
    expect layer.loops.all(outline => outline.kind is :outer or outline.parent is not none)
    expect layer.area().round()
      == F64(cut.sum(part => if part.is_cavity { -part.area() } else { part.area() }))
  }
}

// Returns the surface of a set of cells, which needn't be connected.
fn lump(cells: Set<[Int; 3]>, edit rng: Rng) -> Shape {
  var sides = List<Shape>()
  for [x, y, z] in cells {
    var unit = resplit(cube(0.0, 1.0), edit rng).moved(F64(x), F64(y), F64(z))
    unit.triangles.retain(corners => {
      points = corners.map(at => unit.vertices[at])
      normal = (points[1] - points[0]).cross(points[2] - points[0])
      step = [normal.x, normal.y, normal.z].map(along => along.to_int_clamped(-1, 1))
      not cells.has([x + step[0], y + step[1], z + step[2]])
    })

    sides.push(unit)
  }

  together(sides).welded()
}

fn expect_lumps_are_solid(seed: u32, width: Int, count: Int) {
  var rng = random.new(seed), lumps = List.filled(count, Set<[Int; 3]>())
  bias = rng.below(8)
  for at in 0..width * width * width {
    owner = if rng.below(10) < bias { 0 } else { rng.below(count + 1) }
    if owner < count {
      lumps[owner].add([at % width, at / width % width, at / width / width])
    }
  }

  apart = together(lumps.map(cells => {
    body = lump(cells, edit rng)
    body.inverted_if(rng.below(2) == 0)
  }))

  for shape in [apart, apart.welded()] {
    for z, layer in slice(shape.shuffled(seed).mesh(), [0.5, 1.5, 2.5, 3.5]) {
      expect layer.area() == F64(lumps.sum(cells => cells.count(cell => cell[2] == z)))
      expect layer.loops.all(outline => outline.kind is :outer or outline.parent is not none)
    }
  }

  // At a slant, rounding parts the walls that coincide.
  areas = [apart, apart.welded()].map(upright => {
    var shape = upright.shuffled(seed).rotated(F64(seed))
    for edit v in shape.vertices { v = vec3(v.x, 0.8 * v.y - 0.6 * v.z, 0.6 * v.y + 0.8 * v.z) }
    slice_at(shape.mesh(), 1.51).area()
  })

  expect (areas[0] - areas[1]).abs() < 1e-9
}

type Few = Int where 2 <= it <= 4

test "lumps that interlock are solid, whichever of them are inside out" (
  seed: u32,
  width: Few,
  count: Few,
) {
  expect_lumps_are_solid(seed, width, count)
}

test "lumps are solid, though all the walls on some of their edges coincide in pairs" {
  (seed, width, count) = each((u32(611), 5, 2), (u32(678), 4, 3), (u32(3027), 5, 2))
  expect_lumps_are_solid(seed, width, count)
}

test "bodies in a deep nest are solid, whichever of them are inside out" {
  var rng = random.new(each(0..3)), parts = List<Shape>()
  for depth in 0..400 {
    reach = F64(1000 - 2 * depth)
    hollow = together([cube(-reach, reach), cube(1.0 - reach, reach - 1.0).inverted()])
    parts.push(hollow.inverted_if(rng.below(2) == 0))
  }

  loops = together(parts).rotated(each(0.0, 30.0)).section(0.0)
  expect loops.size == 800
  for at, (kind, _, parent) in loops {
    expect (kind is :hole) == (at % 2 == 1) and (parent else -1) == at - 1
  }
}

test "a cavity that touches its wall stays apart from a mirrored body that shares its edge" {
  hollow = together([cube(0.0, 10.0), box([2.0, 2.0, 2.0], [10.0, 8.0, 8.0]).inverted()])
  width = each(3.0, 6.0)
  beside = box([10.0, 2.0, 2.0], [12.0, 2.0 + width, 8.0])
  mesh = either_way(together([hollow, beside.inverted()])).welded().mesh()
  expect slice_at(mesh, 5.0).area() == 100.0 - 48.0 + 2.0 * width
}

test "bricks that share vertices are solid, though their edges are only just off level" (
  seed: u32,
) {
  var rng = random.new(seed)
  bricks = draw_bricks(edit rng, 30)
  var shape = together(bricks.map(brick => resplit(brick.shape(), edit rng))).welded()
  for edit vertex in shape.vertices { vertex.z += 1e-9 * vertex.x + 3e-10 * vertex.y }

  cut = bricks.filter(brick => brick.low[2] <= 1 < brick.high[2])
  expect slice_at(shape.mesh(), 1.5).area().round() == F64(cut.sum(brick => brick.area()))
}

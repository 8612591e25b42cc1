// Tries the rules on arbitrary triangles, which cross, repeat, collapse and often touch the planes.

import big { Integer }
import math
import random
import slicer { Axis, Layer, Loop, Point, Triangle, Vertex, each_layer, slice, slice_at }
import vectors { vec2, vec3 }
import ./shapes { Shape }

type Corner = Int where 0 <= it < 8
type Corners = [Corner; 3]

// Where the vertices are: at whole coordinates from 0 to 3, a hair away from those, anywhere, or in
// a small cluster that's far from the origin.
type Layout = grid | near_grid | scattered | distant

// Each axis is scaled by a power of two.
table Scale | exponents: [Int; 3] {
  ordinary  | [0, 0, 0]
  tiny      | [-400, -400, -400]
  faint     | [-359, -359, -359]  // A volume is just a few of the least floats.
  huge      | [275, 275, 275]
  flat      | [0, 0, -1020]
  stretched | [-300, 200, 30]
}

data Space { seed: u32, layout: Layout, scale: Scale }

// Each coordinate is a whole number of units, which lets the model work out a volume exactly.
data Tangle { shape: Shape, units: List<[Int; 3]>, levels: List<F64> }

fn Space.tangle(self, take triangles: List<Triangle>) -> Tangle {
  var rng = random.new(@seed)
  units = List.filled_by(8, _ => {
    var point = [0; 3]
    for edit count in point {
      count = match @layout {
        :grid => rng.below(4) << 50
        :near_grid => (rng.below(4) << 50) + rng.below(3) - 1
        :scattered => rng.below(1 << 53) - (1 << 52)
        :distant => (1 << 52) + rng.below(1000)
      }
    }

    point
  })

  [x, y, z] = @scale.exponents
  vertices =
    units.map(([a, b, c]) => vec3(F64(a).ldexp(x - 50), F64(b).ldexp(y - 50), F64(c).ldexp(z - 50)))

  // There are also planes through vertices, just above and below them, and between them.
  var levels = [0.0, 0.5, 1.0, 1.0, 1.75, 2.0, 3.0, 4.0].map(level => level.ldexp(z))
  for at, vertex in vertices[..3] {
    levels.extend([vertex.z, vertex.z.nextafter(1e300), vertex.z.nextafter(-1e300)])
    levels.push(vertex.mix(vertices[at + 1], rng.float()).z)
  }

  Tangle { shape: Shape { vertices, triangles }.shuffled(@seed), units, levels: levels.sorted() }
}

fn Space.open_tangle(self, triangles: [Corners]) -> Tangle {
  @tangle(triangles.map(([a, b, c]) => [a, b, c]))
}

// Tetrahedra are closed and consistently oriented, whichever vertices they share.
fn Space.closed_tangle(self, tetrahedra: [[Corner; 4]]) -> Tangle {
  var triangles = List<Triangle>()
  for [a, b, c, d] in tetrahedra {
    triangles.extend([[a, c, b], [a, b, d], [b, c, d], [c, a, d]])
  }

  @tangle(triangles)
}

fn Tangle.layers(self) -> List<Layer> { @shape.layers_along(each(Axis.all), @levels) }

// Counts the triangles that run from one vertex to another.
fn uses(shape: Shape, start: Int, end: Int) -> Int {
  shape.triangles.count(([a, b, c]) => [(a, b), (b, c), (c, a)].has((start, end)))
}

fn is_closed(shape: Shape) -> Bool {
  shape.triangles.all(([a, b, c]) => {
    [(a, b), (b, c), (c, a)].all(((p, q)) => uses(shape, p, q) == uses(shape, q, p))
  })
}

// The model's volume is a sum of determinants, one for each triangle.
fn Tangle.is_inside_out(self) -> Bool {
  var volume = Integer.from_int(0)
  for [a, b, c] in @shape.triangles {
    for (i, j, k) in [(0, 1, 2), (1, 2, 0), (2, 0, 1)] {
      first = Integer.from_int(@units[a][i])
      volume = volume.add(first.mul_int(@units[b][j]).mul_int(@units[c][k]))
      volume = volume.sub(first.mul_int(@units[b][k]).mul_int(@units[c][j]))
    }
  }

  volume.sign() < 0
}

// The model cuts each triangle alone, and knows nothing of its neighbors.
fn model_cut(corners: [Vertex], level: F64) -> (Point, Point)? {
  var start: Point? = none, end: Point? = none
  for at, a in corners {
    b = corners[(at + 1) % 3]
    point = a.mix(b, (level - a.z) / (b.z - a.z)).xy()
    if a.z >= level and b.z < level { start = point }
    if a.z < level and b.z >= level { end = point }
  }

  (try start, try end)
}

data OutlineSide { triangle: Int, start: Point, end: Point }

fn sides_of(points: [Point], triangles: [Int]) -> List<OutlineSide> {
  List.filled_by(triangles.size, at => {
    OutlineSide { triangle: triangles[at], start: points[at], end: points[(at + 1) % points.size] }
  })
}

fn sides_in(layer: Layer) -> List<OutlineSide> {
  layer.loops.flat_map(outline => sides_of(outline.points, outline.triangles))
    + layer.open_chains.flat_map(chain => sides_of(chain.points, chain.triangles))
    + layer.contacts.flat_map(contact => sides_of(contact.points, contact.triangles))
}

// Returns true if the sides that are named for a triangle are just its cut.
fn are_its_cut(found: [OutlineSide], corners: [Vertex], level: F64, slack: Point) -> Bool {
  (start, end) = model_cut(corners, level) else return found.is_empty()
  (found.size == 1 or (found.is_empty() and is_near(start, end, slack)))
    and found.all(side => is_near(side.start, start, slack) and is_near(side.end, end, slack))
}

// If `may_turn`, a triangle may face either way, but it has to be the same way at every level.
fn expect_every_cut_once(shape: Shape, layers: [Layer], may_turn: Bool) {
  cuts = layers.map(layer => (layer.level, sides_in(layer)))
  for (_, sides) in cuts {
    expect sides.all(side => side.start != side.end and 0 <= side.triangle < shape.triangles.size)
  }

  slack = rounding(shape)
  for triangle, corners in shape.triangles {
    given = corners.map(at => shape.vertices[at])
    ways: List<List<Vertex>> = if may_turn { [given, given.reversed()] } else { [given] }
    expect ways.any(way => cuts.all(((level, sides)) => {
      are_its_cut(sides.filter(side => side.triangle == triangle), way, level, slack)
    }))
  }
}

// How far rounding may move a point along each axis.
fn rounding(shape: Shape) -> Point {
  var reach = vec2(0.0, 0.0)
  for vertex in shape.vertices { reach = reach.max(vertex.xy().abs()) }
  reach.scale(16.0 * F64.epsilon())
}

fn is_near(a: Point, b: Point, slack: Point) -> Bool {
  (a.x - b.x).abs() <= slack.x and (a.y - b.y).abs() <= slack.y
}

test "every cut is reported once, with its triangle" (space: Space, triangles: List<Corners>) {
  tangle = space.open_tangle(triangles)
  expect_every_cut_once(tangle.shape, tangle.layers(), may_turn: is_closed(tangle.shape))
}

test "every cut of a closed mesh is reported once, whichever way it faced" (
  space: Space,
  tetrahedra: List<[Corner; 4]>,
) {
  var tangle = space.closed_tangle(tetrahedra)
  if each(false, true) { tangle.shape = tangle.shape.inverted() }
  expect_every_cut_once(tangle.shape, tangle.layers(), may_turn: true)
}

// A surface of 3 to 6 triangles around each of two tips, which may cross itself.
type Waist = Int where 3 <= it <= 6

test "a lone surface is turned just when its volume is negative" (space: Space, waist: Waist) {
  var triangles = List<Triangle>()
  for at in 0..waist {
    triangles.extend([[(at + 1) % waist, at, 6], [at, (at + 1) % waist, 7]])
  }

  var tangle = space.tangle(triangles)
  if each(false, true) { tangle.shape = tangle.shape.inverted() }

  facing_out = tangle.shape.inverted_if(tangle.is_inside_out())
  expect_every_cut_once(facing_out, tangle.layers(), may_turn: false)
}

fn expect_right_area(outline: Loop) {
  offsets = outline.points.map(point => point - outline.points[0])
  doubled = sides_of(offsets, outline.triangles).map(side => side.start.cross(side.end))

  var reach = vec2(0.0, 0.0)
  for offset in offsets { reach = reach.max(offset.abs()) }
  slack = 16.0 * F64.epsilon() * F64(offsets.size) * reach.x * reach.y

  signed_area = if outline.kind is :hole { -outline.area } else { outline.area }
  expect outline.area > 0.0 and (math.sum(doubled) / 2.0 - signed_area).abs() <= slack
}

test "a closed mesh gives only closed loops" (space: Space, tetrahedra: List<[Corner; 4]>) {
  for layer in space.closed_tangle(tetrahedra).layers() {
    expect layer.open_chains.is_empty()
    for at, outline in layer.loops {
      expect outline.points.size == outline.triangles.size and outline.points.size >= 3
      expect_right_area(outline)
      if outline.parent is some(parent) {
        expect parent < at and layer.loops[parent].kind != outline.kind
      }
    }
  }
}

test "loops are in order from the left, but wait for their parents" (
  space: Space,
  tetrahedra: List<[Corner; 4]>,
) {
  tangle = space.closed_tangle(tetrahedra)
  for layer in tangle.layers() {
    var lefts = layer.loops.filter_map(outline => outline.points.map(point => point.x).min())
    for at, outline in layer.loops {
      if outline.parent is some(parent) { lefts[at] = max(lefts[at], lefts[parent]) }
    }

    for at in 1..lefts.size { expect lefts[at - 1] <= lefts[at] + rounding(tangle.shape).x }
  }
}

test "an open chain starts and stops at gaps" (space: Space, triangles: List<Corners>) {
  tangle = space.open_tangle(triangles)
  shape = tangle.shape
  for layer in tangle.layers() {
    for chain in layer.open_chains {
      (start, end) = (chain.start_edge, chain.end_edge)
      expect uses(shape, start.above, start.below) > uses(shape, start.below, start.above)
      expect uses(shape, end.below, end.above) > uses(shape, end.above, end.below)
      expect chain.points.size == chain.triangles.size + 1
    }
  }
}

test "levels give the same layers together as alone" (
  space: Space,
  triangles: List<Corners>,
  tetrahedra: List<[Corner; 4]>,
) {
  set_time_limit(120s)

  tangle = each(space.open_tangle(triangles), space.closed_tangle(tetrahedra))
  axis = each(Axis.all)
  mesh = tangle.shape.laid_along(axis).mesh()
  alone = tangle.levels.map(level => slice_at(mesh, level, axis))
  expect slice(mesh, tangle.levels, axis) == alone

  var delivered = List<Layer>()
  each_layer(mesh, tangle.levels, layer => delivered.push(layer), axis)
  expect delivered == alone
}

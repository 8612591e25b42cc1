// Tries the rules on arbitrary triangles, which cross, repeat, collapse and often touch the planes.

import math
import random
import slicer { Layer, Point, Triangle, Vertex, each_layer, slice, slice_at }
import vectors { vec3 }
import ./shapes { Shape }

type Corner = Int where 0 <= it < 8
type Corners = [Corner; 3]

const levels = [0.0, 0.5, 1.0, 1.0, 1.75, 2.0, 3.0, 4.0]

fn tangle(seed: u32, take triangles: List<Triangle>) -> Shape {
  var rng = random.new(seed)
  vertices = List.filled_by(8, _ => vec3(F64(rng.below(4)), F64(rng.below(4)), F64(rng.below(4))))
  Shape { vertices, triangles }.shuffled(seed)
}

fn open_tangle(seed: u32, triangles: [Corners]) -> Shape {
  tangle(seed, triangles.map(([a, b, c]) => [a, b, c]))
}

// Tetrahedra are closed and consistently oriented, whichever vertices they share.
fn closed_tangle(seed: u32, tetrahedra: [[Corner; 4]]) -> Shape {
  var triangles = List<Triangle>()
  for [a, b, c, d] in tetrahedra {
    triangles.extend([[a, c, b], [a, b, d], [b, c, d], [c, a, d]])
  }

  tangle(seed, triangles)
}

// The model cuts each triangle alone, and knows nothing of its neighbors.
fn model_cut(corners: [Vertex], level: F64) -> (Point, Point)? {
  var start: Point? = none, end: Point? = none
  for at, a in corners {
    b = corners[(at + 1) % 3]
    point = a.mix(b, (level - a.z) / (b.z - a.z)).xy()
    if a.z >= level and b.z < level { start = point }
    if a.z < level and b.z >= level { end = point }
  }

  (try start, try end)
}

data Side { triangle: Int, start: Point, end: Point }

fn sides_of(points: [Point], triangles: [Int]) -> List<Side> {
  List.filled_by(triangles.size, at => {
    Side { triangle: triangles[at], start: points[at], end: points[(at + 1) % points.size] }
  })
}

fn is_near(a: Point, b: Point) -> Bool { (a - b).length() < 1e-12 }

fn expect_every_cut_once(shape: Shape, layer: Layer) {
  sides = layer.loops.flat_map(outline => sides_of(outline.points, outline.triangles))
    + layer.open_chains.flat_map(chain => sides_of(chain.points, chain.triangles))
    + layer.contacts.flat_map(contact => sides_of(contact.points, contact.triangles))
  expect sides.all(side => side.start != side.end)

  for triangle, corners in shape.triangles {
    found = sides.filter(side => side.triangle == triangle)
    if model_cut(corners.map(at => shape.vertices[at]), layer.level) is some((start, end)) {
      expect found.size == 1 or (found.is_empty() and is_near(start, end))
      expect found.all(side => is_near(side.start, start) and is_near(side.end, end))
    } else {
      expect found.is_empty()
    }
  }
}

test "every cut is reported once, with its triangle" (seed: u32, triangles: List<Corners>) {
  // A lone triangle is added, since a closed mesh might be turned right side out.
  var shape = open_tangle(seed, triangles)
  shape.vertices.push(vec3(9.0, 9.0, 9.0))
  shape.triangles.push([0, 1, 8])
  for layer in slice(shape.mesh(), levels) { expect_every_cut_once(shape, layer) }
}

test "a closed mesh gives only closed loops" (seed: u32, tetrahedra: List<[Corner; 4]>) {
  shape = closed_tangle(seed, tetrahedra)
  for layer in slice(shape.mesh(), levels) {
    expect layer.open_chains.is_empty()
    for at, outline in layer.loops {
      expect outline.points.size == outline.triangles.size and outline.points.size >= 3

      doubled = sides_of(outline.points, outline.triangles).map(side => side.start.cross(side.end))
      signed_area = if outline.kind is :hole { -outline.area } else { outline.area }
      expect outline.area > 0.0 and (math.sum(doubled) / 2.0).is_near(signed_area, 1e-9)
      if outline.parent is some(parent) {
        expect parent < at and layer.loops[parent].kind != outline.kind
      }
    }
  }
}

// Counts the triangles that run from one vertex to another.
fn uses(shape: Shape, start: Int, end: Int) -> Int {
  shape.triangles.count(([a, b, c]) => [(a, b), (b, c), (c, a)].has((start, end)))
}

test "an open chain starts and stops at gaps" (seed: u32, triangles: List<Corners>) {
  shape = open_tangle(seed, triangles)
  for layer in slice(shape.mesh(), levels) {
    for chain in layer.open_chains {
      (start, end) = (chain.start_edge, chain.end_edge)
      expect uses(shape, start.above, start.below) > uses(shape, start.below, start.above)
      expect uses(shape, end.below, end.above) > uses(shape, end.above, end.below)
      expect chain.points.size == chain.triangles.size + 1
    }
  }
}

test "levels give the same layers together as alone" (
  seed: u32,
  triangles: List<Corners>,
  tetrahedra: List<[Corner; 4]>,
) {
  mesh = each(open_tangle(seed, triangles), closed_tangle(seed, tetrahedra)).mesh()
  alone = levels.map(level => slice_at(mesh, level))
  expect slice(mesh, levels) == alone

  var delivered = List<Layer>()
  each_layer(mesh, levels, layer => delivered.push(layer))
  expect delivered == alone
}

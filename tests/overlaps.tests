// Bodies that overlap, so that more than one outer loop may be around a hole.

import random { Rng }
import slicer { Layer, Point, slice_at }
import vectors { vec2 }
import ./shapes { Shape, box, holds, prism, rectangle, revolve, together, tube }

test "a housing keeps its bore when a bushing is pressed into it" {
  loops = slice_at(together([tube(3.0, 5.0), tube(2.0, 3.01)]).mesh(), 0.5).loops
  expect loops.map(outline => (outline.kind, outline.parent))
    == [(:outer, none), (:outer, none), (:hole, 0), (:hole, 1)]
}

test "a bore belongs to the wall around it, though a sealed channel parts that from the outside" {
  channel = revolve(rectangle(2.0, 0.25, 3.0, 0.75), 8).inverted()
  loops = slice_at(together([tube(1.0, 4.0), channel, tube(0.5, 5.0)]).mesh(), 0.5).loops
  expect loops.map(outline => (outline.kind, outline.parent))
    == [(:outer, none), (:outer, none), (:hole, 1), (:outer, 2), (:hole, 3), (:hole, 0)]
}

// What a caller gets by drawing each outer loop, less its own holes.
fn is_drawn(layer: Layer, point: Point) -> Bool {
  for at, outline in layer.loops {
    if outline.kind is :hole or not holds(outline, point) { continue }
    if not layer.loops.any(hole => hole.parent == at and holds(hole, point)) { return true }
  }

  false
}

type Length = Int where 1 <= it <= 4
type Offset = Int where -2 <= it <= 2

data Pipe { bore: Length, wall: Length, x: Offset, y: Offset }
type Pipes = List<Pipe> where it.size <= 6

fn Pipe.shape(self) -> Shape {
  tube(F64(@bore), F64(@bore + @wall)).moved(F64(@x), F64(@y), 0.0)
}

test "each pipe keeps its own bore, however the pipes overlap" (pipes: Pipes) {
  shape = together(pipes.map(pipe => pipe.shape()))
  loops = slice_at(shape.mesh(), each(0.5, 1.0)).loops
  expect loops.count(outline => outline.kind is :hole) == pipes.size

  per_pipe = tube(1.0, 2.0).triangles.size
  for hole in loops.filter(outline => outline.kind is :hole) {
    expect hole.parent.map(at => loops[at].triangles[0] / per_pipe) == hole.triangles[0] / per_pipe
  }
}

// A hollow that's sealed isn't joined to the surface around it, as a bore is.
data Vessel { hollow: Length, wall: Length, is_sealed: Bool }
type Vessels = List<Vessel> where it.size <= 6

fn rod(radius: F64, height: F64) -> Shape {
  rim = tube(radius, radius).vertices[..8]
  prism(rim.map(vertex => (vertex.x, vertex.y)), -height, height)
}

fn Vessel.shape(self) -> Shape {
  (inside, outside) = (F64(@hollow), F64(@hollow + @wall))
  if not @is_sealed { return tube(inside, outside) }
  together([rod(outside, 2.0), rod(inside, 1.0).inverted()])
}

test "vessels that overlap are drawn solid just where one of them is" (
  seed: u32,
  vessels: Vessels,
) {
  layer = slice_at(together(vessels.map(vessel => vessel.shape())).shuffled(seed).mesh(), 0.5)
  for step in 0..9 {
    is_solid = vessels.any(vessel => vessel.hollow <= step < vessel.hollow + vessel.wall)
    expect is_drawn(layer, vec2(F64(step) + 0.5, 0.01)) == is_solid
  }
}

fn bracket() -> Shape {
  outside = [(-5.0, 15.0), (-5.0, -10.0), (105.0, -10.0), (105.0, 15.0)]
  prism(outside[..] + [(95.0, 15.0), (95.0, -7.0), (5.0, -7.0), (5.0, 15.0)], 0.0, 10.0)
}

test "a hollow beam keeps its hole, though its ends are sunk in a bracket" {
  cavity = box([2.0, 2.0, 2.0], [98.0, 8.0, 8.0]).inverted()
  shape = together([box([0.0; 3], [100.0, 10.0, 10.0]), cavity, bracket()])
  expect shape.section(each(2.1, 3.0, 5.0, 7.9, 8.0))
    == [(:outer, 770.0, none), (:outer, 1000.0, none), (:hole, 576.0, 1)]
}

test "a bar isn't an island in a hole that holds only its ends" {
  block = box([-20.0, -20.0, -5.0], [120.0, 30.0, 15.0])
  shape = together([block, bracket().inverted(), box([2.0, 2.0, 2.0], [98.0, 5.0, 8.0])])
  expect shape.section(each(2.1, 3.0, 5.0, 7.9, 8.0))
    == [(:outer, 7000.0, none), (:hole, 770.0, 0), (:outer, 288.0, none)]
}

// Columns of whole cells that stand side by side on one line, so that they make a comb of any
// shape.
data Skyline { left: Int, base: Int, heights: List<Int> }

fn Skyline.drawn(edit rng: Rng) -> Skyline {
  heights = List.filled_by(1 + rng.below(6), _ => [1, 2, 9, 12][rng.below(4)])
  left = rng.below(7 - heights.size)
  if rng.below(2) == 0 { return Skyline { left, base: rng.below(3), heights } }

  // A bar has no corners but at its ends.
  Skyline { left, base: rng.below(8), heights: List.filled(heights.size, 1 + rng.below(3)) }
}

fn Skyline.shared_cells(self, other: Skyline) -> Int {
  var count = 0
  for at, height in @heights {
    rival = other.heights.get(@left + at - other.left) else continue
    count += max(0, min(@base + height, other.base + rival) - max(@base, other.base))
  }

  count
}

fn Skyline.shape(self) -> Shape {
  var outline: List<(Int, Int)> = [(@left, @base), (@left + @heights.size, @base)]
  for at, height in reverse @heights {
    for x in [@left + at + 1, @left + at] {
      if outline.size > 2 and outline[outline.size - 1] == (x, @base + height) {
        _ = outline.pop()
      } else {
        outline.push((x, @base + height))
      }
    }
  }

  prism(outline.map(((x, y)) => (F64(x), F64(y))), 0.0, 1.0)
}

test "a hole's parent holds most of it, and an island's all, whatever their shapes" (seed: u32) {
  var rng = random.new(seed)
  skylines = List.filled_by(12, _ => Skyline.drawn(edit rng))
  var parts = skylines.map(skyline => skyline.shape())
  for edit part in parts[6..] { part = part.inverted() }
  parts[0] = parts[0].opened()

  var source = List<Int>()
  for at, part in parts { source.grow_by(part.triangles.size, at) }

  shape = together(parts).rotated(each(0.0, 360.0 * rng.float()))
  loops = slice_at(shape.mesh(), each(0.5, 1.0)).loops
  for outline in loops {
    own = skylines[source[outline.triangles[0]]]
    parent = outline.parent else continue
    held = own.shared_cells(skylines[source[loops[parent].triangles[0]]])
    expect if outline.kind is :hole {
      2 * held >= own.heights.sum()
    } else {
      held == own.heights.sum()
    }
  }
}

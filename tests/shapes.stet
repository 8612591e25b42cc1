// Meshes for the tests here and the programs in test/, and a way to look at their sections.

import math { tau }
import random
import slicer { Axis, Layer, Loop, LoopKind, Mesh, Point, Triangle, Vertex, slice, slice_at }
import vectors { Vec3, vec2, vec3 }

pub data Shape { vertices: List<Vertex> = [], triangles: List<Triangle> = [] }

pub fn Shape.mesh(self) -> Mesh { Mesh.new(@vertices, @triangles) }

// Joins rings of equally many vertices into a tube, and closes its ends with fans. The rings run
// counterclockwise and upward.
pub fn loft(rings: [List<Vertex>]) -> Shape {
  var shape = Shape { vertices: rings.flat_map(ring => ring) }
  count = rings[0].size
  for ring in 1..rings.size { shape.add_band((ring - 1) * count, ring * count, count) }

  top = (rings.size - 1) * count
  for at in 1..count - 1 {
    shape.triangles.push([0, at + 1, at])
    shape.triangles.push([top, top + at, top + at + 1])
  }

  shape
}

// Joins the two rings of `count` vertices that start at `lower` and `upper`.
fn Shape.add_band(edit self, lower: Int, upper: Int, count: Int) {
  for at in 0..count {
    next = (at + 1) % count
    @triangles.push([lower + at, lower + next, upper + next])
    @triangles.push([lower + at, upper + next, upper + at])
  }
}

pub fn prism(outline: [(F64, F64)], bottom: F64, top: F64) -> Shape {
  loft([bottom, top].map(z => outline.map(((x, y)) => vec3(x, y, z))))
}

// The walls around an outline, with neither a floor nor a roof.
pub fn walls(outline: [(F64, F64)], height: F64 = 10.0) -> Shape {
  var shape = prism(outline, 0.0, height)
  shape.triangles.truncate(2 * outline.size)
  shape
}

pub fn rectangle(left: F64, front: F64, right: F64, back: F64) -> List<(F64, F64)> {
  [(left, front), (right, front), (right, back), (left, back)]
}

// It runs counterclockwise around the origin.
pub fn circle(radius: F64, steps: Int) -> List<(F64, F64)> {
  List.filled_by(steps, step => {
    angle = tau * F64(step) / F64(steps)
    (radius * angle.cos(), radius * angle.sin())
  })
}

// An outline like a U, with an area of 63.
pub const notched_square = [
  (0.0, 0.0),
  (9.0, 0.0),
  (9.0, 9.0),
  (6.0, 9.0),
  (6.0, 3.0),
  (3.0, 3.0),
  (3.0, 9.0),
  (0.0, 9.0),
]

// Triangles 0 to 7 are its walls, two each for the front, the right, the back and the left.
pub fn box(low: [F64; 3], high: [F64; 3]) -> Shape {
  ([left, front, bottom], [right, back, top]) = (low, high)
  prism(rectangle(left, front, right, back), bottom, top)
}

// The positions of the two triangles of a box's top.
pub const box_top = [9, 11]

pub fn cube(low: F64, high: F64) -> Shape { box([low; 3], [high; 3]) }

// A square around the z axis, with each side in equal parts.
pub fn square(radius: F64, z: F64, parts: Int = 1) -> List<Vertex> {
  steps = List.filled_by(parts, at => radius * (2.0 * F64(at) / F64(parts) - 1.0))
  steps.map(step => vec3(step, -radius, z))
    + steps.map(step => vec3(radius, step, z))
    + steps.map(step => vec3(-step, radius, z))
    + steps.map(step => vec3(-radius, -step, z))
}

pub fn Shape.moved(self, x: F64, y: F64, z: F64) -> Shape {
  Shape { ..self, vertices: @vertices.map(vertex => vertex + vec3(x, y, z)) }
}

// Rotates a shape about the z axis.
pub fn Shape.rotated(self, degrees: F64) -> Shape {
  @rotated_to(vec2(degrees.to_radians().cos(), degrees.to_radians().sin()))
}

// Rotates it by about 37°, so that its walls run along no axis and its coordinates are rounded.
pub fn Shape.askew(self) -> Shape { @rotated_to(vec2(0.8, 0.6)) }

fn Shape.rotated_to(self, turn: Point) -> Shape {
  Shape { ..self, vertices: @vertices.map(vertex => Vec3.of(vertex.xy().rotate(turn), vertex.z)) }
}

// Turns a solid into a cavity.
pub fn Shape.inverted(self) -> Shape {
  Shape { ..self, triangles: @triangles.map(([a, b, c]) => [a, c, b]) }
}

pub fn Shape.inverted_if(self, is_inverted: Bool) -> Shape {
  if is_inverted { @inverted() } else { self }
}

// Returns the mirror image in the plane x = 0, which is inside out.
pub fn Shape.mirrored(self) -> Shape {
  Shape { ..self, vertices: @vertices.map(v => vec3(-v.x, v.y, v.z)) }
}

// Leaves out the last triangle, which for a prism is in its top. The mesh then has a gap, so each
// surface is taken as it faces, and none is turned.
pub fn Shape.opened(self) -> Shape {
  Shape { ..self, triangles: @triangles[..@triangles.size - 1] }
}

// Lays a shape down, so that its sections along an axis are the ones that it had along z.
pub fn Shape.laid_along(self, axis: Axis) -> Shape {
  match axis {
    :x => Shape { ..self, vertices: @vertices.map(v => vec3(v.z, v.x, v.y)) }

    // This is a mirror image, so its triangles are turned to keep it facing as it did.
    :y => Shape { ..@inverted(), vertices: @vertices.map(v => vec3(v.x, v.z, v.y)) }
    :z => self
  }
}

// Returns a shape's layers, with the shape laid along an axis. Each axis should give the same.
pub fn Shape.layers_along(self, axis: Axis, levels: [F64]) -> List<Layer> {
  slice(@laid_along(axis).mesh(), levels, axis)
}

// Puts shapes in one mesh, in which they share no vertices.
pub fn together(shapes: [Shape]) -> Shape {
  var all = Shape {}
  for shape in shapes {
    first = all.vertices.size
    all.vertices.extend(shape.vertices)
    for [a, b, c] in shape.triangles { all.triangles.push([first + a, first + b, first + c]) }
  }

  all
}

// Copies of a shape in rows of 200, `pitch` apart.
pub fn rows_of(shape: Shape, count: Int, pitch: F64) -> List<Shape> {
  List.filled_by(count, at => shape.moved(pitch * F64(at % 200), pitch * F64(at / 200), 0.0))
}

// Its equator is at height 0, and its poles are at -1 and 1.
pub fn octahedron() -> Shape {
  var shape = Shape { vertices: square(1.0, 0.0) + [vec3(0.0, 0.0, -1.0), vec3(0.0, 0.0, 1.0)] }
  for at in 0..4 {
    shape.triangles.extend([[(at + 1) % 4, at, 4], [at, (at + 1) % 4, 5]])
  }

  shape
}

// Turns a profile of (radius, height) pairs, which runs counterclockwise, around the z axis.
pub fn revolve(profile: [(F64, F64)], steps: Int) -> Shape {
  var shape = Shape {}
  for at, (radius, z) in profile {
    for (x, y) in circle(radius, steps) { shape.vertices.push(vec3(x, y, z)) }
    shape.add_band(at * steps, (at + 1) % profile.size * steps, steps)
  }

  shape
}

// It stands on z = 0. Its floor, outer wall, top and bore each have `2 * steps` triangles, in
// order.
pub fn tube(inside: F64, outside: F64, height: F64 = 1.0, steps: Int = 8) -> Shape {
  revolve(rectangle(inside, 0.0, outside, height), steps)
}

// Makes the triangles share their vertices wherever those coincide.
pub fn Shape.welded(self) -> Shape {
  // Adding 0 turns -0 into 0.
  var earliest = Map<[u64; 3], Int>(), first_equal = List<Int>()
  for at, v in @vertices {
    place = [(v.x + 0.0).bits(), (v.y + 0.0).bits(), (v.z + 0.0).bits()]
    first_equal.push(earliest.get_or_insert(place, at))
  }

  Shape {
    ..self,
    triangles: @triangles.map(([a, b, c]) => [first_equal[a], first_equal[b], first_equal[c]]),
  }
}

// Gives each triangle three vertices of its own.
pub fn loose(shape: Shape) -> Shape {
  Shape {
    vertices: shape.triangles.flat_map(corners => corners.map(at => shape.vertices[at])),
    triangles: List.filled_by(shape.triangles.size, at => [3 * at, 3 * at + 1, 3 * at + 2]),
  }
}

// Moves each vertex by up to 0.001 along each axis.
pub fn shaken(take shape: Shape) -> Shape {
  var rng = random.new(1)
  for edit vertex in shape.vertices { vertex = vertex.map(at => at + 0.002 * (rng.float() - 0.5)) }
  shape
}

// Lists the triangles in another order, each starting from any of its corners.
pub fn Shape.shuffled(self, seed: u32) -> Shape {
  var rng = random.new(seed), triangles = copy @triangles
  rng.shuffle(edit triangles)
  for edit corners in triangles { corners.rotate_left(rng.below(3)) }
  Shape { ..self, triangles }
}

pub fn holds(outline: Loop, point: Point) -> Bool {
  var is_inside = false
  for at, a in outline.points {
    b = outline.points[(at + 1) % outline.points.size]
    if (a.y > point.y) != (b.y > point.y) and point.x < a.mix(b, (point.y - a.y) / (b.y - a.y)).x {
      is_inside = not is_inside
    }
  }

  is_inside
}

// Gives each loop's kind, its area to three decimal places, and its parent.
pub fn summary(layer: Layer) -> List<(LoopKind, F64, Int?)> {
  layer.loops.map(outline => {
    (outline.kind, (outline.area * 1000.0).round() / 1000.0, outline.parent)
  })
}

pub fn Shape.section(self, level: F64, axis: Axis = :z) -> List<(LoopKind, F64, Int?)> {
  summary(slice_at(@mesh(), level, axis))
}

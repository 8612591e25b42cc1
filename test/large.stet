// Slices large meshes of several awkward kinds, checks what comes back, and prints the times. Its
// argument multiplies the sizes, except for those of the meshes with mirrored bodies.

import math { tau }
import slicer { Axis, Mesh, Triangle, Vertex }
import vectors { Vec3, vec2, vec3 }

data Model { vertices: List<Vertex> = [], triangles: List<Triangle> = [] }

// Adds a profile of (radius, height) pairs, turned around an upright axis at (x, y).
fn Model.revolve(edit self, profile: [(F64, F64)], steps: Int, x: F64 = 0.0, y: F64 = 0.0) {
  first = @vertices.size
  for band, (radius, z) in profile {
    (lower, upper) = (first + band * steps, first + (band + 1) % profile.size * steps)
    for step in 0..steps {
      angle = tau * F64(step) / F64(steps)
      @vertices.push(vec3(x + radius * angle.cos(), y + radius * angle.sin(), z))

      next = (step + 1) % steps
      @triangles.push([lower + step, lower + next, upper + next])
      @triangles.push([lower + step, upper + next, upper + step])
    }
  }
}

fn tube(inside: F64, outside: F64) -> [(F64, F64); 4] {
  [(inside, 0.0), (outside, 0.0), (outside, 1.0), (inside, 1.0)]
}

// Adds a box, which faces inward if `is_reversed`.
fn Model.box(edit self, low: Vertex, size: Vertex, is_reversed: Bool) {
  first = @vertices.size
  for at in 0..8 {
    @vertices.push(low + size.times(vec3(F64(at % 2), F64(at / 2 % 2), F64(at / 4))))
  }

  for face in [[0, 2, 3, 1], [4, 5, 7, 6], [0, 1, 5, 4], [1, 3, 7, 5], [3, 2, 6, 7], [2, 0, 4, 6]] {
    (a, b, c, d) = (first + face[0], first + face[1], first + face[2], first + face[3])
    @triangles.extend(if is_reversed { [[a, c, b], [a, d, c]] } else { [[a, b, c], [a, c, d]] })
  }
}

fn Model.rotate(edit self) {
  for edit vertex in @vertices {
    vertex = Vec3.of(vertex.xy().rotate(vec2(0.8, 0.6)), vertex.z)
  }
}

// Returns the model laid down, so that what was its height runs along an axis.
fn Model.laid_along(self, axis: Axis) -> Model {
  match axis {
    :x => Model { ..self, vertices: @vertices.map(v => vec3(v.z, v.x, v.y)) }
    :y => Model { ..self, vertices: @vertices.map(v => vec3(v.y, v.z, v.x)) }
    :z => self
  }
}

// Makes the triangles share their vertices wherever those coincide.
fn Model.weld(edit self) {
  var first_at = Map<[u64; 3], Int>()
  for edit corners in @triangles {
    for edit corner in corners {
      vertex = @vertices[corner]
      corner = first_at.get_or_insert([vertex.x.bits(), vertex.y.bits(), vertex.z.bits()], corner)
    }
  }
}

// Each layer must have this many outer loops and holes. The holes must all have parents, and as
// many different ones as there can be.
fn run(name: Str, model: Model, level_count: Int, outers: Int, holes: Int, axis: Axis = :z) {
  started = Clock.monotonic()
  mesh = Mesh.new(model.vertices, model.triangles)
  prepared = Clock.monotonic()

  var points = 0
  levels = List.filled_by(level_count, at => F64(at + 1) / F64(level_count))
  slicer.each_layer(mesh, levels, layer => {
    parents =
      layer.loops.filter_map(outline => if outline.kind is :hole { outline.parent } else { none })
    is_right = layer.loops.count(outline => outline.kind is :outer) == outers
      and layer.loops.size == outers + holes
      and parents.size == holes
      and Set.of(parents).size == min(outers, holes)
    if not is_right or not layer.open_chains.is_empty() { panic("a layer is wrong") }
    points += layer.loops.sum(outline => outline.points.size)
  }, axis)

  sizes = "{model.triangles.size} triangles, {level_count} levels, {points} points"
  times =
    "{(prepared - started).ms()} ms to prepare, {(Clock.monotonic() - prepared).ms()} ms to slice"
  Console.print("{name}, along {axis.name}: {sizes}: {times}")
}

fn main() {
  scale = if Env.args() is [given] { given.to_int() else panic("the scale is a number") } else { 1 }

  var torus = Model {}
  circle = List.filled_by(100 * scale, at => tau * F64(at) / F64(100 * scale))
  torus.revolve(circle.map(angle => (3.0 + angle.cos(), 0.5 + 0.6 * angle.sin())), 1000)
  for axis in Axis.all {
    run("a torus", torus.laid_along(axis), 200 * scale, 1, 1, axis)
  }

  for (name, columns) in [("a tray of washers", 100), ("a column of washers", 1)] {
    var washers = Model {}
    for at in 0..3000 * scale {
      washers.revolve(tube(1.0, 2.0), 8, F64(at % columns * 5), F64(at / columns * 5))
    }

    for axis in Axis.all {
      run(name, washers.laid_along(axis), 10, 3000 * scale, 3000 * scale, axis)
    }
  }

  var tubes = Model {}
  for at in 1..=200 * scale { tubes.revolve(tube(F64(2 * at), F64(2 * at + 1)), 32) }
  run("tubes inside tubes", tubes, 10, 200 * scale, 200 * scale)

  // Here the two loops coincide, so every comparison needs exact arithmetic.
  var rim = Model {}
  rim.revolve([(2.0, 0.0), (4.0, 0.0), (3.0, 1.0)], 2000 * scale)
  run("a sharp rim", rim, 1, 1, 1)

  // Rounding hides these walls, so the volume needs exact arithmetic too.
  var foil = Model {}
  foil.revolve([(1.0, 0.0), (1.0 + 1e-14, 0.0), (2.0 + 1e-14, 1.0), (2.0, 1.0)], 2000 * scale)
  run("a cone of foil", foil, 1, 1, 1)

  run_mirrored(30_000)
}

fn run_mirrored(count: Int) {
  unit = vec3(1.0, 1.0, 1.0)
  grid = List.filled_by(count, at => vec3(F64(at % 200), F64(at / 200), 0.0))

  var tray = Model {}, stack = Model {}, block = Model {}
  for at, place in grid {
    tray.box(place.scale(2.0), unit, is_reversed: at % 3 == 0)
    stack.box(vec3(0.0, 0.0, F64(at - 9)), unit, is_reversed: at % 3 == 0)
    block.box(place, unit, is_reversed: at % 3 == 0)
  }

  run("a tray of cubes, some mirrored", tray, 1, count, 0)
  run("a stack of them", stack, 1, 1, 0)
  block.weld()
  run("a block of them that share vertices", block, 1, count, 0)

  var plate = Model {}, vessels = Model {}
  plate.box(vec3(0.0, 0.0, -1.0), vec3(400.0, 400.0, 3.0), is_reversed: true)
  for at, place in grid {
    plate.box(place.scale(2.0), unit, is_reversed: false)
    vessels.box(place.scale(2.0), unit.scale(2.0), is_reversed: at % 3 == 0)
    vessels.box(place.scale(2.0), unit, is_reversed: at % 3 != 0)
  }

  plate.rotate()
  run("a mirrored plate of cavities", plate, 1, 1, count)
  vessels.rotate()
  run("vessels whose walls all touch, some mirrored", vessels, 1, count, count)

  // Slicing these takes time that grows with the square of their number.
  var nest = Model {}
  for at in 0..count / 10 {
    reach = F64(count - at)
    nest.box(
      unit.scale(-reach),
      unit.scale(2.0 * reach),
      is_reversed: (at % 2 == 1) != (at % 6 < 2),
    )
  }

  nest.rotate()
  run("vessels inside vessels, some mirrored", nest, 1, count / 20, count / 20)
}

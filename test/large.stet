// Slices large meshes of several awkward kinds, checks what comes back, and prints the times. Its
// argument multiplies the sizes.

import math { tau }
import slicer { Mesh, Triangle, Vertex }
import vectors { vec3 }

data Model { vertices: List<Vertex> = [], triangles: List<Triangle> = [] }

// Adds a profile of (radius, height) pairs, turned around an upright axis at (x, y).
fn Model.revolve(edit self, profile: [(F64, F64)], steps: Int, x: F64 = 0.0, y: F64 = 0.0) {
  first = @vertices.size
  for band, (radius, z) in profile {
    (lower, upper) = (first + band * steps, first + (band + 1) % profile.size * steps)
    for step in 0..steps {
      angle = tau * F64(step) / F64(steps)
      @vertices.push(vec3(x + radius * angle.cos(), y + radius * angle.sin(), z))

      next = (step + 1) % steps
      @triangles.push([lower + step, lower + next, upper + next])
      @triangles.push([lower + step, upper + next, upper + step])
    }
  }
}

fn tube(inside: F64, outside: F64) -> [(F64, F64); 4] {
  [(inside, 0.0), (outside, 0.0), (outside, 1.0), (inside, 1.0)]
}

// Each layer must have this many outer loops, and as many holes, each with a parent of its own.
fn run(name: Str, model: Model, level_count: Int, rings: Int) {
  started = Clock.monotonic()
  mesh = Mesh.new(model.vertices, model.triangles)
  prepared = Clock.monotonic()

  var points = 0
  levels = List.filled_by(level_count, at => F64(at + 1) / F64(level_count))
  slicer.each_layer(mesh, levels, layer => {
    holes =
      layer.loops.filter_map(outline => if outline.kind is :hole { outline.parent } else { none })
    is_right = layer.loops.size == 2 * rings and Set.of(holes).size == rings
    if not is_right or not layer.open_chains.is_empty() { panic("a layer is wrong") }
    points += layer.loops.sum(outline => outline.points.size)
  })

  sizes = "{model.triangles.size} triangles, {level_count} levels, {points} points"
  times =
    "{(prepared - started).ms()} ms to prepare, {(Clock.monotonic() - prepared).ms()} ms to slice"
  Console.print("{name}: {sizes}: {times}")
}

fn main() {
  scale = if Env.args() is [given] { given.to_int() else panic("the scale is a number") } else { 1 }

  var torus = Model {}
  circle = List.filled_by(100 * scale, at => tau * F64(at) / F64(100 * scale))
  torus.revolve(circle.map(angle => (3.0 + angle.cos(), 0.5 + 0.6 * angle.sin())), 1000)
  run("a torus", torus, 200 * scale, 1)

  for (name, columns) in [("a tray of washers", 100), ("a column of washers", 1)] {
    var washers = Model {}
    for at in 0..3000 * scale {
      washers.revolve(tube(1.0, 2.0), 8, F64(at % columns * 5), F64(at / columns * 5))
    }

    run(name, washers, 10, 3000 * scale)
  }

  var tubes = Model {}
  for at in 1..=200 * scale { tubes.revolve(tube(F64(2 * at), F64(2 * at + 1)), 32) }
  run("tubes inside tubes", tubes, 10, 200 * scale)

  // Here the two loops coincide, so every comparison needs exact arithmetic.
  var rim = Model {}
  rim.revolve([(2.0, 0.0), (4.0, 0.0), (3.0, 1.0)], 2000 * scale)
  run("a sharp rim", rim, 1, 1)

  // Rounding hides these walls, so the volume needs exact arithmetic too.
  var foil = Model {}
  foil.revolve([(1.0, 0.0), (1.0 + 1e-14, 0.0), (2.0 + 1e-14, 1.0), (2.0, 1.0)], 2000 * scale)
  run("a cone of foil", foil, 1, 1)
}

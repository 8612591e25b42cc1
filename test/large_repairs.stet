// Repairs large meshes of several awkward kinds, checks what comes back, and prints the times. With
// the argument 10, the loose ones have two million triangles.

import math { tau }
import random
import slicer { Repair, Triangle, Vertex }
import vectors { vec2, vec3 }

data Model { vertices: List<Vertex> = [], triangles: List<Triangle> = [] }

// Joins the two rings of `count` vertices that start at `lower` and `upper`.
fn Model.add_band(edit self, lower: Int, upper: Int, count: Int) {
  for at in 0..count {
    next = (at + 1) % count
    @triangles.push([lower + at, lower + next, upper + next])
    @triangles.push([lower + at, upper + next, upper + at])
  }
}

fn Model.add(edit self, other: Model) {
  first = @vertices.size
  @vertices.extend(other.vertices)
  for [a, b, c] in other.triangles { @triangles.push([first + a, first + b, first + c]) }
}

fn torus(bands: Int) -> Model {
  var model = Model {}
  for band in 0..bands {
    around = tau * F64(band) / F64(bands)
    for step in 0..1000 {
      (radius, angle) = (300.0 + 100.0 * around.cos(), tau * F64(step) / 1000.0)
      model.vertices.push(vec3(radius * angle.cos(), radius * angle.sin(), 100.0 * around.sin()))
    }

    model.add_band(band * 1000, (band + 1) % bands * 1000, 1000)
  }

  model
}

// The walls around an outline, with neither a floor nor a roof.
fn walls(outline: [(F64, F64)]) -> Model {
  var model = Model {}
  for z in [0.0, 1e5] {
    for (x, y) in outline {
      turned = vec2(x, y).rotate(vec2(0.8, 0.6))
      model.vertices.push(vec3(turned.x, turned.y, z))
    }
  }

  model.add_band(0, outline.size, outline.size)
  model
}

// Unit cubes in one layer, `pitch` apart. Each lacks a triangle of its top.
fn cubes(count: Int, pitch: F64) -> Model {
  var model = Model {}
  for at in 0..count {
    (first, x, y) = (8 * at, pitch * F64(at % 200), pitch * F64(at / 200))
    for z in [0.0, 1.0] {
      for (right, back) in [(0.0, 0.0), (1.0, 0.0), (1.0, 1.0), (0.0, 1.0)] {
        model.vertices.push(vec3(x + right, y + back, z))
      }
    }

    // The far walls are split to match the next cubes' near ones.
    for [a, b, c] in [
      [0, 1, 5],
      [0, 5, 4],
      [1, 2, 6],
      [1, 6, 5],
      [2, 3, 6],
      [3, 7, 6],
      [3, 0, 7],
      [0, 4, 7],
      [0, 2, 1],
      [0, 3, 2],
      [4, 5, 6],
    ] {
      model.triangles.push([first + a, first + b, first + c])
    }

    if pitch == 1.0 and (at % 2 == 1 or at / 200 % 2 == 1) {
      model.triangles.push([first + 4, first + 6, first + 7])
    }
  }

  model
}

// Gives each triangle its own vertices, each moved by up to `noise` along each axis.
fn Model.loose(self, noise: F64 = 0.0) -> Model {
  var rng = random.new(1), model = Model {}
  for at, corners in @triangles {
    for corner in corners {
      model.vertices.push(@vertices[corner].map(part => part + noise * (2.0 * rng.float() - 1.0)))
    }

    model.triangles.push([3 * at, 3 * at + 1, 3 * at + 2])
  }

  model
}

// Of each `period` triangles, one goes missing, one is reversed and one is repeated.
fn Model.damaged(self, period: Int) -> Model {
  var triangles = List<Triangle>()
  for at, [a, b, c] in @triangles {
    if at % period == 0 { continue }
    triangles.push(if at % period == 10 { [a, c, b] } else { [a, b, c] })
    if at % period == 20 { triangles.push([a, b, c]) }
  }

  var rng = random.new(2)
  rng.shuffle(edit triangles)
  Model { vertices: @vertices, triangles }
}

// `expected` is how many triangles are dropped and turned, and how many gaps are filled and left.
fn run(name: Str, model: Model, distance: F64, expected: [Int; 4], area: F64? = none) {
  started = Clock.monotonic()
  report = Repair.new(model.vertices, model.triangles, distance, 1e12).report
  Console.print("{name}: {model.triangles.size} triangles: {(Clock.monotonic() - started).ms()} ms")

  found = [report.dropped.size, report.turned.size, report.filled.size, report.gaps_left.size]
  if found != expected { panic("the report is wrong") }
  if area is some(own) and report.filled.any(fill => (fill.area - own).abs() > 1e-6 * own) {
    panic("a gap isn't covered exactly")
  }
}

fn run_ring(name: Str, outline: [(F64, F64)]) {
  var area = 0.0
  for at, (x, y) in outline {
    (next_x, next_y) = outline[(at + 1) % outline.size]
    area += (x * next_y - y * next_x) / 2.0
  }

  run(name, walls(outline), 0.0, [0, 0, 2, 0], area)
}

// The walls of a square plate with square bores in it.
fn perforated(rows: Int) -> Model {
  side = F64(2 * rows + 1)
  var model = walls([(0.0, 0.0), (side, 0.0), (side, side), (0.0, side)])
  for at in 0..rows * rows {
    (x, y) = (F64(at % rows * 2 + 1), F64(at / rows * 2 + 1))
    model.add(walls([(x, y), (x, y + 1.0), (x + 1.0, y + 1.0), (x + 1.0, y)]))
  }

  model
}

fn main() {
  scale = if Env.args() is [given] { given.to_int() else panic("the scale is a number") } else { 1 }

  whole = torus(100 * scale)
  count = whole.triangles.size
  run("a loose torus", whole.loose(), 0.01, [0; 4])
  run("a shaken one", whole.loose(0.001), 0.01, [0; 4])
  run("one that's shaken out of reach", whole.loose(0.001), 1e-9, [0, 0, 0, count])

  harmed = count.ceil_div(64)
  run("one that's damaged and shuffled too", whole.damaged(64).loose(0.001), 0.01, [
    harmed,
    harmed,
    harmed,
    0,
  ])

  run("a tray of cubes with gaps", cubes(30_000, 2.0).loose(), 0.01, [0, 0, 30_000, 0], 0.5)
  run("a block of them", cubes(16_000 * scale, 1.0).loose(), 0.01, [0, 0, 4000 * scale, 0], 0.5)

  // Each of these has two gaps of 10,000 vertices.
  circle = List.filled_by(10_000, at => tau * F64(at) / 10_000.0)
  run_ring("a round tube", circle.map(angle => (angle.cos(), angle.sin())))

  var rng = random.new(3)
  run_ring("a star", circle.map(angle => {
    radius = 1.0 + 1000.0 * rng.float()
    (radius * angle.cos(), radius * angle.sin())
  }))

  var comb: List<(F64, F64)> = [(0.0, -1.0), (4997.0, -1.0)]
  for tooth in reverse 0..2499 {
    x = F64(2 * tooth)
    comb.extend([(x + 1.0, 0.0), (x + 1.0, 5000.0), (x, 5000.0), (x, 0.0)])
  }

  run_ring("a comb", comb)

  arm = List.filled_by(5000, at => 10.0 + 0.05 * F64(at))
  run_ring(
    "a spiral",
    arm.map(angle => ((angle + 3.0) * angle.cos(), (angle + 3.0) * angle.sin()))
      + arm.reversed().map(angle => (angle * angle.cos(), angle * angle.sin())),
  )

  run_ring(
    "a wedge with vertices in line",
    List.filled_by(9999, at => (F64(at), 0.0)) + [(0.0, 9000.0)],
  )

  var crumpled = walls(circle.map(angle => (angle.cos(), angle.sin())))
  for edit vertex in crumpled.vertices { vertex += Vertex.zero().map(_ => rng.float()) }
  run("a crumpled tube", crumpled, 0.0, [0, 0, 2, 0])

  // In each of these, the missing faces have bores.
  run(
    "a plate with 30,000 bores",
    perforated(174),
    0.0,
    [0, 0, 2, 0],
    349.0 * 349.0 - 174.0 * 174.0,
  )

  var pipe = walls(circle.map(angle => (2.0 * angle.cos(), 2.0 * angle.sin())))
  pipe.add(walls(circle.map(angle => (angle.cos(), -angle.sin()))))
  run("a round pipe", pipe, 0.0, [0, 0, 2, 0], 1.5 * tau)

  var slats = Model {}
  for at in 0..1000 * scale {
    y = F64(4 * at)
    slats.add(walls([(0.0, y), (4000.0, y), (4000.0, y + 3.0), (0.0, y + 3.0)]))
    slats.add(walls([(1.0, y + 1.0), (1.0, y + 2.0), (3999.0, y + 2.0), (3999.0, y + 1.0)]))
  }

  run("hollow slats at an angle", slats, 0.0, [0, 0, 2000 * scale, 0], 8002.0)
}

// Repairs large meshes of several awkward kinds, checks what comes back, and prints the times. With
// the argument 10, the loose ones have two million triangles.

import math { tau }
import random
import slicer { Repair, Triangle, Vertex }
import ../tests/shapes {
  Shape, box_top, circle, cube, loose, rectangle, revolve, rows_of, shaken, together, walls,
}

// These are high enough that their missing floor and roof are always small beside them.
fn high_walls(outline: [(F64, F64)]) -> Shape { walls(outline, height: 1e5).askew() }

// Unit cubes in one layer, `pitch` apart. Each lacks a triangle of its top, except that where they
// touch, only every other one in every other row does.
fn cubes(count: Int, pitch: F64) -> Shape {
  // The back and left walls are split to match the next cubes' front and right ones.
  var unit = cube(0.0, 1.0)
  for at, corners in [[2, 3, 6], [3, 7, 6], [3, 0, 7], [0, 4, 7]] {
    unit.triangles[4 + at] = corners
  }

  var all = rows_of(unit, count, pitch)
  for at, edit one in all {
    if pitch != 1.0 or (at % 2 == 0 and at / 200 % 2 == 0) { _ = one.triangles.remove(box_top[1]) }
  }

  together(all)
}

// Of each `period` triangles, one goes missing, one is reversed and one is repeated.
fn damaged(shape: Shape, period: Int) -> Shape {
  var triangles = List<Triangle>()
  for at, [a, b, c] in shape.triangles {
    if at % period == 0 { continue }
    triangles.push(if at % period == 10 { [a, c, b] } else { [a, b, c] })
    if at % period == 20 { triangles.push([a, b, c]) }
  }

  var rng = random.new(2)
  rng.shuffle(edit triangles)
  Shape { vertices: shape.vertices, triangles }
}

// `expected` is how many triangles are dropped and turned, and how many gaps are filled and left.
fn run(name: Str, shape: Shape, distance: F64, expected: [Int; 4], area: F64? = none) {
  started = Clock.monotonic()
  report = Repair.new(shape.vertices, shape.triangles, distance, 1e12).report
  Console.print("{name}: {shape.triangles.size} triangles: {(Clock.monotonic() - started).ms()} ms")

  found = [report.dropped.size, report.turned.size, report.filled.size, report.gaps_left.size]
  if found != expected { panic("the report is wrong") }
  if area is some(own) and report.filled.any(fill => (fill.area - own).abs() > 1e-6 * own) {
    panic("a gap isn't covered exactly")
  }
}

fn run_ring(name: Str, outline: [(F64, F64)]) {
  var area = 0.0
  for at, (x, y) in outline {
    (next_x, next_y) = outline[(at + 1) % outline.size]
    area += (x * next_y - y * next_x) / 2.0
  }

  run(name, high_walls(outline), 0.0, [0, 0, 2, 0], area)
}

// The walls of a square plate with square bores in it.
fn perforated(rows: Int) -> Shape {
  side = F64(2 * rows + 1)
  bores = List.filled_by(rows * rows, at => {
    (x, y) = (F64(at % rows * 2 + 1), F64(at / rows * 2 + 1))
    high_walls(rectangle(x, y, x + 1.0, y + 1.0).reversed())
  })

  together([high_walls(rectangle(0.0, 0.0, side, side)), together(bores)])
}

fn main() {
  scale = if Env.args() is [given] { given.to_int() else panic("the scale is a number") } else { 1 }

  whole = revolve(circle(100.0, 100 * scale).map(((x, y)) => (300.0 + x, y)), 1000)
  count = whole.triangles.size
  run("a loose torus", loose(whole), 0.01, [0; 4])
  run("a shaken one", shaken(loose(whole)), 0.01, [0; 4])
  run("one that's shaken out of reach", shaken(loose(whole)), 1e-9, [0, 0, 0, count])

  harmed = count.ceil_div(64)
  run("one that's damaged and shuffled too", shaken(loose(damaged(whole, 64))), 0.01, [
    harmed,
    harmed,
    harmed,
    0,
  ])

  run("a tray of cubes with gaps", loose(cubes(30_000, 2.0)), 0.01, [0, 0, 30_000, 0], 0.5)
  run("a block of them", loose(cubes(16_000 * scale, 1.0)), 0.01, [0, 0, 4000 * scale, 0], 0.5)

  // Each of these has two gaps of 10,000 vertices.
  round = circle(1.0, 10_000)
  run_ring("a round tube", round)

  var rng = random.new(3)
  run_ring("a star", round.map(((x, y)) => {
    radius = 1.0 + 1000.0 * rng.float()
    (radius * x, radius * y)
  }))

  var comb: List<(F64, F64)> = [(0.0, -1.0), (4997.0, -1.0)]
  for tooth in reverse 0..2499 {
    x = F64(2 * tooth)
    comb.extend([(x + 1.0, 0.0), (x + 1.0, 5000.0), (x, 5000.0), (x, 0.0)])
  }

  run_ring("a comb", comb)

  arm = List.filled_by(5000, at => 10.0 + 0.05 * F64(at))
  run_ring(
    "a spiral",
    arm.map(angle => ((angle + 3.0) * angle.cos(), (angle + 3.0) * angle.sin()))
      + arm.reversed().map(angle => (angle * angle.cos(), angle * angle.sin())),
  )

  run_ring(
    "a wedge with vertices in line",
    List.filled_by(9999, at => (F64(at), 0.0)) + [(0.0, 9000.0)],
  )

  var crumpled = high_walls(round)
  for edit vertex in crumpled.vertices { vertex += Vertex.zero().map(_ => rng.float()) }
  run("a crumpled tube", crumpled, 0.0, [0, 0, 2, 0])

  // In each of these, the missing faces have bores.
  run(
    "a plate with 30,000 bores",
    perforated(174),
    0.0,
    [0, 0, 2, 0],
    349.0 * 349.0 - 174.0 * 174.0,
  )

  pipe = together([high_walls(circle(2.0, 10_000)), high_walls(round.map(((x, y)) => (x, -y)))])
  run("a round pipe", pipe, 0.0, [0, 0, 2, 0], 1.5 * tau)

  slats = together(List.filled_by(1000 * scale, at => {
    y = F64(4 * at)
    bore = rectangle(1.0, y + 1.0, 3999.0, y + 2.0).reversed()
    together([high_walls(rectangle(0.0, y, 4000.0, y + 3.0)), high_walls(bore)])
  }))

  run("hollow slats at an angle", slats, 0.0, [0, 0, 2000 * scale, 0], 8002.0)
}

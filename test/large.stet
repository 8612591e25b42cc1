// Slices large meshes of several awkward kinds, checks what comes back, and prints the times. Its
// argument multiplies the sizes, except for those of the meshes with mirrored bodies.

import slicer { Axis }
import ../tests/shapes { Shape, box, circle, cube, revolve, rows_of, together, tube }

// Each layer must have this many outer loops and holes. The holes must all have parents, and as
// many different ones as there can be.
fn run(name: Str, shape: Shape, level_count: Int, outers: Int, holes: Int, axis: Axis = :z) {
  started = Clock.monotonic()
  mesh = shape.mesh()
  prepared = Clock.monotonic()

  var points = 0
  levels = List.filled_by(level_count, at => F64(at + 1) / F64(level_count))
  slicer.each_layer(mesh, levels, layer => {
    parents =
      layer.loops.filter_map(outline => if outline.kind is :hole { outline.parent } else { none })
    is_right = layer.loops.count(outline => outline.kind is :outer) == outers
      and layer.loops.size == outers + holes
      and parents.size == holes
      and Set.of(parents).size == min(outers, holes)
    if not is_right or not layer.open_chains.is_empty() { panic("a layer is wrong") }
    points += layer.loops.sum(outline => outline.points.size)
  }, axis)

  sizes = "{shape.triangles.size} triangles, {level_count} levels, {points} points"
  times =
    "{(prepared - started).ms()} ms to prepare, {(Clock.monotonic() - prepared).ms()} ms to slice"
  Console.print("{name}, along {axis.name}: {sizes}: {times}")
}

fn main() {
  scale = if Env.args() is [given] { given.to_int() else panic("the scale is a number") } else { 1 }

  torus = revolve(circle(1.0, 100 * scale).map(((x, y)) => (3.0 + x, 0.5 + 0.6 * y)), 1000)
  for axis in Axis.all {
    run("a torus", torus.laid_along(axis), 200 * scale, 1, 1, axis)
  }

  for (name, columns) in [("a tray of washers", 100), ("a column of washers", 1)] {
    washers = together(List.filled_by(3000 * scale, at => {
      tube(1.0, 2.0).moved(F64(at % columns * 5), F64(at / columns * 5), 0.0)
    }))

    for axis in Axis.all {
      run(name, washers.laid_along(axis), 10, 3000 * scale, 3000 * scale, axis)
    }
  }

  tubes = List.filled_by(200 * scale, at => tube(F64(2 * at + 2), F64(2 * at + 3), steps: 32))
  run("tubes inside tubes", together(tubes), 10, 200 * scale, 200 * scale)

  // Here the two loops coincide, so every comparison needs exact arithmetic.
  rim = revolve([(2.0, 0.0), (4.0, 0.0), (3.0, 1.0)], 2000 * scale)
  run("a sharp rim", rim, 1, 1, 1)

  // Rounding hides these walls, so the volume needs exact arithmetic too.
  foil = revolve([(1.0, 0.0), (1.0 + 1e-14, 0.0), (2.0 + 1e-14, 1.0), (2.0, 1.0)], 2000 * scale)
  run("a cone of foil", foil, 1, 1, 1)

  run_mirrored(30_000)
}

// Puts bodies in one mesh, with every third one inside out.
fn some_mirrored(bodies: [Shape]) -> Shape {
  together(List.filled_by(bodies.size, at => bodies[at].inverted_if(at % 3 == 0)))
}

fn run_mirrored(count: Int) {
  unit = cube(0.0, 1.0)
  tray = rows_of(unit, count, 2.0)
  run("a tray of cubes, some mirrored", some_mirrored(tray), 1, count, 0)

  stack = some_mirrored(List.filled_by(count, at => unit.moved(0.0, 0.0, F64(at - 9))))
  run("a stack of them", stack, 1, 1, 0)

  block = some_mirrored(rows_of(unit, count, 1.0)).welded()
  run("a block of them that share vertices", block, 1, count, 0)

  plate = together([box([0.0, 0.0, -1.0], [400.0, 400.0, 2.0]).inverted(), together(tray)])
  run("a mirrored plate of cavities", plate.askew(), 1, 1, count)

  vessels = some_mirrored(rows_of(together([cube(0.0, 2.0), unit.inverted()]), count, 2.0))
  run("vessels whose walls all touch, some mirrored", vessels.askew(), 1, count, count)

  // Slicing these takes time that grows with the square of their number.
  nest = some_mirrored(List.filled_by(count / 20, at => {
    reach = F64(count - 2 * at)
    together([cube(-reach, reach), cube(1.0 - reach, reach - 1.0).inverted()])
  }))

  run("vessels inside vessels, some mirrored", nest.askew(), 1, count / 20, count / 20)
}

// Checks that loops which crowd each other are nested quickly, and prints the times. The limits
// leave room for a slow or busy machine.

import random
import slicer { Layer, LoopKind, Mesh, Triangle, Vertex }
import vectors { Vec3, vec2, vec3 }

data Model { vertices: List<Vertex> = [], triangles: List<Triangle> = [] }

fn Model.mesh(self) -> Mesh { Mesh.new(@vertices, @triangles) }

// Adds the body between two rings that run counterclockwise, or a cavity of that shape.
fn Model.add(edit self, lower: [Vertex], upper: [Vertex], is_cavity: Bool) {
  (first, count) = (@vertices.size, lower.size)
  @vertices.extend(lower)
  @vertices.extend(upper)

  var own = List<Triangle>()
  for at in 0..count {
    next = (at + 1) % count
    own.extend([[at, next, count + next], [at, count + next, count + at]])
    if 0 < at < next {
      own.extend([[0, next, at], [count, count + at, count + next]])
    }
  }

  for [a, b, c] in own {
    @triangles.push(
      if is_cavity { [first + a, first + c, first + b] } else { [first + a, first + b, first + c] }
    )
  }
}

fn Model.join(edit self, other: Model) {
  first = @vertices.size
  @vertices.extend(other.vertices)
  for [a, b, c] in other.triangles { @triangles.push([first + a, first + b, first + c]) }
}

fn Model.rotated(self, degrees: F64) -> Model {
  turn = vec2(degrees.to_radians().cos(), degrees.to_radians().sin())
  Model { ..self, vertices: @vertices.map(vertex => Vec3.of(vertex.xy().rotate(turn), vertex.z)) }
}

// A square around the z axis, with each side in equal parts.
fn square(radius: F64, z: F64, parts: Int = 1) -> List<Vertex> {
  steps = List.filled_by(parts, at => radius * (2.0 * F64(at) / F64(parts) - 1.0))
  steps.map(step => vec3(step, -radius, z))
    + steps.map(step => vec3(radius, step, z))
    + steps.map(step => vec3(-step, radius, z))
    + steps.map(step => vec3(-radius, -step, z))
}

// A block with a cavity, and an insert that exactly fills it. Each has its walls in so many strips.
fn insert(cavity_strips: Int, insert_strips: Int, top: F64 = 62.5) -> Model {
  var model = Model {}
  model.add(square(99.0, -5.0), square(99.0, 15.0), is_cavity: false)
  for (strips, is_cavity) in [(cavity_strips, true), (insert_strips, false)] {
    model.add(square(50.0, 0.0, strips), square(top, 10.0, strips), is_cavity)
  }

  model
}

// A tapered block, and a cavity in it that lies against two of its walls.
fn flush_cavity(strips: Int) -> Model {
  var model = Model {}
  model.add(square(48.0, -1.0, strips), square(72.0, 11.0, strips), is_cavity: false)
  model.add(
    square(25.0, 0.0, strips).map(vertex => vertex - vec3(25.0, 25.0, 0.0)),
    square(35.0, 10.0, strips).map(vertex => vertex - vec3(35.0, 35.0, 0.0)),
    is_cavity: true,
  )

  model
}

fn rectangle(left: F64, front: F64, right: F64, back: F64, z: F64) -> List<Vertex> {
  [vec3(left, front, z), vec3(right, front, z), vec3(right, back, z), vec3(left, back, z)]
}

// Adds a hollow slat that's 1 wide and 10 high, and runs along x from a corner.
fn Model.add_slat(edit self, x: F64, y: F64, length: F64) {
  for (wall, bottom, top) in [(0.0, 0.0, 10.0), (0.2, 1.0, 9.0)] {
    rings =
      [bottom, top].map(z => rectangle(x + wall, y + wall, x + length - wall, y + 1.0 - wall, z))
    @add(rings[0], rings[1], is_cavity: wall > 0.0)
  }
}

// They lie side by side, and together make a square.
fn slats(count: Int) -> Model {
  var model = Model {}
  for at in 0..count { model.add_slat(0.0, F64(2 * at), F64(2 * count)) }
  model
}

// Their ends are anywhere, and a second lot lies beside the first, at another angle.
fn ragged_slats(count: Int) -> Model {
  var rng = random.new(1), lot = Model {}
  for at in 0..count / 2 {
    lot.add_slat(F64(count) * (2.0 + rng.float()), F64(2 * at), F64(count) * (0.5 + rng.float()))
  }

  var model = lot.rotated(70.0)
  model.join(lot)
  model
}

// They point out from a hub.
fn spokes(count: Int) -> Model {
  var spoke = Model {}, model = Model {}
  spoke.add_slat(F64(count), 0.0, F64(4 * count))
  for at in 0..count { model.join(spoke.rotated(360.0 * F64(at) / F64(count))) }
  model
}

// Each slat has 24 triangles.
fn has_whole_slats(layer: Layer) -> Bool {
  layer.loops.size == 2000 and layer.loops.all(outline => {
    if outline.kind is :outer {
      return (outline.area - 2000.0).abs() < 1e-6 and outline.parent is none
    }

    (outline.area - 1199.76).abs() < 1e-6
      and outline.parent is some(parent)
      and layer.loops[parent].triangles[0] / 24 == outline.triangles[0] / 24
  })
}

// Gives each loop's kind, its area to two decimal places, and its parent.
fn outlines(layer: Layer) -> List<(LoopKind, F64, Int?)> {
  layer.loops.map(outline => (outline.kind, (outline.area * 100.0).round() / 100.0, outline.parent))
}

// Slices at evenly spaced levels, which should take a few seconds at most.
fn run(name: Str, model: Model, first: F64, last: F64, count: Int, is_right: fn(Layer) -> Bool) {
  started = Clock.monotonic()
  levels = List.filled_by(count, at => first + (last - first) * F64(at) / F64(count - 1))
  slicer.each_layer(model.mesh(), levels, layer => {
    if not is_right(layer) { panic("a layer is wrong") }
    if Clock.monotonic() - started > 40s { panic("slicing is too slow") }
  })

  Console.print("{name}: {count} levels: {(Clock.monotonic() - started).ms()} ms")
}

fn is_filled_cavity(layer: Layer) -> Bool {
  layer.loops.map(outline => (outline.kind, outline.parent))
    == [(:outer, none), (:hole, 0), (:outer, 1)]
}

// Returns the time that one layer takes, on average over some levels.
fn time_to_slice(mesh: Mesh, count: Int) -> F64 {
  started = Clock.monotonic()
  slicer.each_layer(mesh, List.filled_by(count, at => 3.3 + 0.1 * F64(at)), layer => {
    if layer.loops.any(outline => outline.kind is :hole and outline.parent is none) {
      panic("a hole has no parent")
    }
  })

  (Clock.monotonic() - started).float_seconds() / F64(count)
}

// Sixteen times the size may take at `most` so many times as long, at any angle. A time that grew
// with the square of the size would take 256.
fn check_growth(name: Str, size: Int, most: F64, model: fn(Int) -> Model) {
  for degrees in [0.0, 90.0, 180.0, 45.0, 1e-9, 0.3, 117.0] {
    (small, large) = (model(size).rotated(degrees).mesh(), model(16 * size).rotated(degrees).mesh())

    // Each is timed for about as long, and the best of three counts, so other work does no harm.
    var growth = F64.infinity()
    for _ in 0..3 {
      growth = min(growth, time_to_slice(large, 1) / time_to_slice(small, 16))
    }

    Console.print("{name}, at {degrees}°: 16 times the size takes {growth.round()} times as long")
    if growth > most { panic("the time grows too fast") }
  }
}

fn main() {
  check_growth("an insert", 20, 64.0, strips => insert(strips, strips))
  check_growth("one that's split another way", 20, 64.0, strips => insert(strips, strips + 7))
  check_growth("one that's upright", 200, 64.0, strips => insert(strips, strips, top: 50.0))
  check_growth("a cavity against its walls", 200, 64.0, strips => flush_cavity(strips))

  // The search for each parent takes up to four times as long among sixteen times as many loops.
  check_growth("slats", 60, 128.0, count => slats(count))
  check_growth("ragged ones", 60, 128.0, count => ragged_slats(count))
  check_growth("spokes", 60, 128.0, count => spokes(count))

  model = insert(100, 100)
  run("an insert in a tapered cavity", model, 0.05, 9.95, 100, is_filled_cavity)
  run("one that's split another way", insert(100, 107), 0.05, 9.95, 100, is_filled_cavity)

  middle = slicer.slice_at(model.mesh(), 5.0)
  if outlines(middle) != [(:outer, 39204.0, none), (:hole, 12656.25, 0), (:outer, 12656.25, 1)] {
    panic("the insert's section is wrong")
  }

  run("hollow slats at 45°", slats(1000).rotated(45.0), 1.02, 8.98, 200, has_whole_slats)
}

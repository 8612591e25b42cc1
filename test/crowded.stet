// Checks that loops which crowd each other are nested quickly, and prints the times. The limits
// leave room for a slow or busy machine.

import random
import slicer { Layer, Mesh }
import vectors { vec3 }
import ../tests/shapes { Shape, box, loft, square, summary, together }

// A block with a cavity, and an insert that exactly fills it. Each has its walls in so many strips.
fn insert(cavity_strips: Int, insert_strips: Int, top: F64 = 62.5) -> Shape {
  tapers = [cavity_strips, insert_strips].map(strips => {
    loft([square(50.0, 0.0, strips), square(top, 10.0, strips)])
  })

  together([box([-99.0, -99.0, -5.0], [99.0, 99.0, 15.0]), tapers[0].inverted(), tapers[1]])
}

// A tapered block, and a cavity in it that lies against two of its walls.
fn flush_cavity(strips: Int) -> Shape {
  cavity = loft([
    square(25.0, 0.0, strips).map(vertex => vertex - vec3(25.0, 25.0, 0.0)),
    square(35.0, 10.0, strips).map(vertex => vertex - vec3(35.0, 35.0, 0.0)),
  ])

  together([loft([square(48.0, -1.0, strips), square(72.0, 11.0, strips)]), cavity.inverted()])
}

// A hollow slat that's 1 wide and 10 high, and runs along x from a corner.
fn slat(x: F64, y: F64, length: F64) -> Shape {
  cavity = box([x + 0.2, y + 0.2, 1.0], [x + length - 0.2, y + 1.0 - 0.2, 9.0])
  together([box([x, y, 0.0], [x + length, y + 1.0, 10.0]), cavity.inverted()])
}

// They lie side by side, and together make a square.
fn slats(count: Int) -> Shape {
  together(List.filled_by(count, at => slat(0.0, F64(2 * at), F64(2 * count))))
}

// Their ends are anywhere, and a second lot lies beside the first, at another angle.
fn ragged_slats(count: Int) -> Shape {
  var rng = random.new(1)
  lot = together(List.filled_by(count / 2, at => {
    slat(F64(count) * (2.0 + rng.float()), F64(2 * at), F64(count) * (0.5 + rng.float()))
  }))

  together([lot.rotated(70.0), lot])
}

// They point out from a hub.
fn spokes(count: Int) -> Shape {
  spoke = slat(F64(count), 0.0, F64(4 * count))
  together(List.filled_by(count, at => spoke.rotated(360.0 * F64(at) / F64(count))))
}

// Each slat has 24 triangles.
fn has_whole_slats(layer: Layer) -> Bool {
  layer.loops.size == 2000 and layer.loops.all(outline => {
    if outline.kind is :outer {
      return (outline.area - 2000.0).abs() < 1e-6 and outline.parent is none
    }

    (outline.area - 1199.76).abs() < 1e-6
      and outline.parent is some(parent)
      and layer.loops[parent].triangles[0] / 24 == outline.triangles[0] / 24
  })
}

// Slices at evenly spaced levels, which should take a few seconds at most.
fn run(name: Str, shape: Shape, first: F64, last: F64, count: Int, is_right: fn(Layer) -> Bool) {
  started = Clock.monotonic()
  levels = List.filled_by(count, at => first + (last - first) * F64(at) / F64(count - 1))
  slicer.each_layer(shape.mesh(), levels, layer => {
    if not is_right(layer) { panic("a layer is wrong") }
    if Clock.monotonic() - started > 40s { panic("slicing is too slow") }
  })

  Console.print("{name}: {count} levels: {(Clock.monotonic() - started).ms()} ms")
}

fn is_filled_cavity(layer: Layer) -> Bool {
  layer.loops.map(outline => (outline.kind, outline.parent))
    == [(:outer, none), (:hole, 0), (:outer, 1)]
}

// Returns the time that one layer takes, on average over some levels.
fn time_to_slice(mesh: Mesh, count: Int) -> F64 {
  started = Clock.monotonic()
  slicer.each_layer(mesh, List.filled_by(count, at => 3.3 + 0.1 * F64(at)), layer => {
    if layer.loops.any(outline => outline.kind is :hole and outline.parent is none) {
      panic("a hole has no parent")
    }
  })

  (Clock.monotonic() - started).float_seconds() / F64(count)
}

// Sixteen times the size may take at `most` so many times as long, at any angle. A time that grew
// with the square of the size would take 256.
fn check_growth(name: Str, size: Int, most: F64, shape: fn(Int) -> Shape) {
  for degrees in [0.0, 90.0, 180.0, 45.0, 1e-9, 0.3, 117.0] {
    (small, large) = (shape(size).rotated(degrees).mesh(), shape(16 * size).rotated(degrees).mesh())

    // Each is timed for about as long, and the best of three counts, so other work does no harm.
    var growth = F64.infinity()
    for _ in 0..3 {
      growth = min(growth, time_to_slice(large, 1) / time_to_slice(small, 16))
    }

    Console.print("{name}, at {degrees}°: 16 times the size takes {growth.round()} times as long")
    if growth > most { panic("the time grows too fast") }
  }
}

fn main() {
  check_growth("an insert", 20, 64.0, strips => insert(strips, strips))
  check_growth("one that's split another way", 20, 64.0, strips => insert(strips, strips + 7))
  check_growth("one that's upright", 200, 64.0, strips => insert(strips, strips, top: 50.0))
  check_growth("a cavity against its walls", 200, 64.0, strips => flush_cavity(strips))

  // The search for each parent takes up to four times as long among sixteen times as many loops.
  check_growth("slats", 60, 128.0, count => slats(count))
  check_growth("ragged ones", 60, 128.0, count => ragged_slats(count))
  check_growth("spokes", 60, 128.0, count => spokes(count))

  shape = insert(100, 100)
  run("an insert in a tapered cavity", shape, 0.05, 9.95, 100, is_filled_cavity)
  run("one that's split another way", insert(100, 107), 0.05, 9.95, 100, is_filled_cavity)

  middle = slicer.slice_at(shape.mesh(), 5.0)
  if summary(middle) != [(:outer, 39204.0, none), (:hole, 12656.25, 0), (:outer, 12656.25, 1)] {
    panic("the insert's section is wrong")
  }

  run("hollow slats at 45°", slats(1000).rotated(45.0), 1.02, 8.98, 200, has_whole_slats)
}

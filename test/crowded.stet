// Checks that loops which crowd each other are nested quickly, and prints the times. The limits
// leave room for a slow or busy machine.

import slicer { Layer, LoopKind, Mesh, Triangle, Vertex }
import vectors { vec3 }

data Model { vertices: List<Vertex> = [], triangles: List<Triangle> = [] }

// Adds the body between two rings that run counterclockwise, or a cavity of that shape.
fn Model.add(edit self, lower: [Vertex], upper: [Vertex], is_cavity: Bool) {
  (first, count) = (@vertices.size, lower.size)
  @vertices.extend(lower)
  @vertices.extend(upper)

  var own = List<Triangle>()
  for at in 0..count {
    next = (at + 1) % count
    own.extend([[at, next, count + next], [at, count + next, count + at]])
    if 0 < at < next {
      own.extend([[0, next, at], [count, count + at, count + next]])
    }
  }

  for [a, b, c] in own {
    @triangles.push(
      if is_cavity { [first + a, first + c, first + b] } else { [first + a, first + b, first + c] }
    )
  }
}

// A square around the z axis, with each side in equal parts.
fn square(radius: F64, z: F64, parts: Int = 1) -> List<Vertex> {
  steps = List.filled_by(parts, at => radius * (2.0 * F64(at) / F64(parts) - 1.0))
  steps.map(step => vec3(step, -radius, z))
    + steps.map(step => vec3(radius, step, z))
    + steps.map(step => vec3(-step, radius, z))
    + steps.map(step => vec3(-radius, -step, z))
}

// A block with a tapered cavity, and an insert that exactly fills it.
fn insert(strips: Int) -> Model {
  var model = Model {}
  model.add(square(99.0, -5.0), square(99.0, 15.0), is_cavity: false)
  for is_cavity in [true, false] {
    model.add(square(50.0, 0.0, strips), square(62.5, 10.0, strips), is_cavity)
  }

  model
}

// Gives each loop's kind, its area to two decimal places, and its parent.
fn outlines(layer: Layer) -> List<(LoopKind, F64, Int?)> {
  layer.loops.map(outline => (outline.kind, (outline.area * 100.0).round() / 100.0, outline.parent))
}

// Slices at evenly spaced levels, which should take a few seconds at most.
fn run(name: Str, model: Model, first: F64, last: F64, count: Int, is_right: fn(Layer) -> Bool) {
  started = Clock.monotonic()
  levels = List.filled_by(count, at => first + (last - first) * F64(at) / F64(count - 1))
  slicer.each_layer(Mesh.new(model.vertices, model.triangles), levels, layer => {
    if not is_right(layer) { panic("a layer is wrong") }
    if Clock.monotonic() - started > 15s { panic("slicing is too slow") }
  })

  Console.print("{name}: {count} levels: {(Clock.monotonic() - started).ms()} ms")
}

fn is_filled_cavity(layer: Layer) -> Bool {
  layer.loops.map(outline => (outline.kind, outline.parent))
    == [(:outer, none), (:hole, 0), (:outer, 1)]
}

fn main() {
  model = insert(100)
  run("an insert in a tapered cavity", model, 0.05, 9.95, 100, is_filled_cavity)

  middle = slicer.slice_at(Mesh.new(model.vertices, model.triangles), 5.0)
  if outlines(middle) != [(:outer, 39204.0, none), (:hole, 12656.25, 0), (:outer, 12656.25, 1)] {
    panic("the insert's section is wrong")
  }
}

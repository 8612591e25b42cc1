// Slices a ring that lies flat, and then the same ring with a triangle missing.

import math { tau }
import slicer { Layer, Mesh, Triangle, Vertex }
import vectors { vec3 }

const steps = 24

// The ring's cross-section is a diamond, as (radius, height) pairs, counterclockwise.
const profile = [(10.0, 0.0), (12.0, 2.0), (10.0, 4.0), (8.0, 2.0)]

fn ring() -> (List<Vertex>, List<Triangle>) {
  var vertices = List<Vertex>(), triangles = List<Triangle>()
  for band, (radius, z) in profile {
    (lower, upper) = (band * steps, (band + 1) % profile.size * steps)
    for step in 0..steps {
      angle = tau * F64(step) / F64(steps)
      vertices.push(vec3(radius * angle.cos(), radius * angle.sin(), z))

      next = (step + 1) % steps
      triangles.push([lower + step, lower + next, upper + next])
      triangles.push([lower + step, upper + next, upper + step])
    }
  }

  (vertices, triangles)
}

fn describe(layer: Layer) {
  solid = if layer.open_chains.is_empty() { layer.area().to_fixed(1) } else { "unknown" }
  Console.print("z = {layer.level}: solid area {solid}")
  for at, outline in layer.loops {
    size = "{outline.points.size} points, area {outline.area.to_fixed(1)}"
    place = if outline.parent is some(parent) { ", inside loop {parent}" } else { "" }
    Console.print("  loop {at}: {outline.kind.name}, {size}{place}")
  }

  for chain in layer.open_chains {
    edge = chain.end_edge
    Console.print(
      "  open chain: there's a gap at the edge from vertex {edge.below} to {edge.above}"
    )
  }
}

fn main() {
  (vertices, triangles) = ring()

  // The planes at 0, 2 and 4 pass exactly through vertices.
  for layer in slicer.slice(Mesh.new(vertices, triangles), [0.0, 1.0, 2.0, 4.0]) { describe(layer) }

  Console.print("Without its first triangle:")
  describe(slicer.slice_at(Mesh.new(vertices, triangles[1..]), 1.0))
}

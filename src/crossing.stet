// Where an edge of the mesh passes through a plane.

import vectors { Vec2, vec2 }
import ./mesh { Vertex }

pub type Point = Vec2<F64>

// `below` and `above` are the edge's ends, and `point` is the crossing, rounded.
internal type Crossing {
  internal readonly below: Vertex,
  internal readonly above: Vertex,
  internal readonly point: Point,
}

internal fn Crossing.new(below: Vertex, above: Vertex, level: F64) -> Crossing {
  // Measuring from the upper end gives a vertex that's on the plane exactly, with no rounding.
  share = (above.z - level) / (above.z - below.z)
  point = vec2(above.x + share * (below.x - above.x), above.y + share * (below.y - above.y))
  Crossing { below, above, point }
}

// Returns a bound on how far each coordinate of `point` is from the true crossing. The roundings
// above add up to less than 6 epsilons of the largest coordinate.
internal fn Crossing.error(self) -> F64 {
  largest = max(@below.xy().max_abs_component(), @above.xy().max_abs_component())
  8.0 * F64.epsilon() * largest + F64.smallest_normal()
}

// Decides which vertices join which. A list of joins has the vertex that each one joins, which for
// most is itself.

import ../mesh { Triangle, Vertex, max_coordinate }
import ./measure { distance }

// Joins each vertex that's used to the earliest such vertex that's equal to it.
pub fn join_equal(vertices: [Vertex], triangles: [Triangle]) -> List<Int> {
  var is_used = List.filled(vertices.size, false)
  for corners in triangles {
    for corner in corners { is_used[corner] = true }
  }

  var earliest = Map<Place, Int>(), joins = List<Int>()
  for at, vertex in vertices {
    joins.push(if is_used[at] { earliest.get_or_insert(place_of(vertex), at) } else { at })
  }

  joins
}

// Joins each open vertex to the nearest earlier one that's in reach and hasn't moved.
pub fn join_near(vertices: [Vertex], is_open: [Bool], reach: F64) -> List<Int> {
  var unmoved = Grid.new(reach), joins = List<Int>()
  for at, vertex in vertices {
    nearest = if is_open[at] { unmoved.nearest(vertex) } else { none }
    if is_open[at] and nearest is none { unmoved.add(at, vertex) }
    joins.push(nearest else at)
  }

  joins
}

// A point as a key.
type Place = [u64; 3]

// Adding 0 turns -0 into 0.
fn place_of(point: Vertex) -> Place {
  [(point.x + 0.0).bits(), (point.y + 0.0).bits(), (point.z + 0.0).bits()]
}

// Vertices, by the cube of space that each is in. They're all out of reach of each other, so a cube
// only has room for a few hundred.
type Grid { reach: F64, margin: F64, width: F64, cubes: Map<Place, List<Entry>> }

data Entry { point: Vertex, vertex: Int }

// The margin is a little over the reach, for rounding. A cube is over four margins wide, so that
// even rounded, a search spans at most two along each axis.
fn Grid.new(reach: F64) -> Grid {
  margin = min(reach, 4.0 * max_coordinate) * (1.0 + 1e-9) + F64.smallest_normal()
  (_, exponent) = margin.frexp()
  Grid { reach, margin, width: 4.0.ldexp(exponent), cubes: Map() }
}

// Returns the middle of a coordinate's cube, which puts round numbers far from the borders. Where
// floats are further apart than cubes, each is a middle already, and dividing could overflow.
fn Grid.middle(self, coordinate: F64) -> F64 {
  if coordinate.abs() * F64.epsilon() >= @width { return coordinate }
  (coordinate / @width).round() * @width
}

fn Grid.add(edit self, vertex: Int, point: Vertex) {
  cube = place_of(point.map(coordinate => @middle(coordinate)))
  @cubes.get_or_insert(cube, []).push(Entry { point, vertex })
}

// Returns the nearest vertex that's in reach, or the earliest of those that tie.
fn Grid.nearest(self, point: Vertex) -> Int? {
  low = point.map(coordinate => @middle(coordinate - @margin))
  high = point.map(coordinate => @middle(coordinate + @margin))
  (xs, ys, zs) = ([low.x, high.x], [low.y, high.y], [low.z, high.z])

  var best: Int? = none, least = @reach
  for x in xs[..1 + Int(low.x != high.x)] {
    for y in ys[..1 + Int(low.y != high.y)] {
      for z in zs[..1 + Int(low.z != high.z)] {
        entries = @cubes.get(place_of(Vertex { x, y, z })) else continue
        for entry in entries {
          if (point - entry.point).max_abs_component() > @margin { continue }

          apart = distance(point, entry.point)
          if apart < least or (apart == least and entry.vertex <= (best else entry.vertex)) {
            (best, least) = (entry.vertex, apart)
          }
        }
      }
    }
  }

  best
}

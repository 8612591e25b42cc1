// Where gaps meet at a vertex, the triangles around it form several fans, with a gap after each.

import graph { UnionFind }
import ../mesh { Triangle, Vertex }
import ./half_edges { HalfEdge }
import ./measure { axes_across }

// Triangles around one vertex, from an open side that arrives there to one that leaves, which is
// the `arriving` of the fan at position `next`. `normal` is the way that they face on the whole.
pub data Fan { arriving: HalfEdge, next: Int, normal: Vertex }

// What's beyond a side: a triangle, or else a gap, in which case the side arrives at that fan.
type Beyond = triangle(Int) | gap(Int)

// Returns a fan for each side that has no partner.
pub fn find_fans(vertices: [Vertex], triangles: [Triangle?], edges: [[HalfEdge]]) -> List<Fan> {
  var patches = UnionFind.new()
  for sharing in edges {
    if sharing is [a, b] { _ = patches.union(a.triangle, b.triangle) }
  }

  var adjacency = Adjacency { triangles, beyond: List.filled(3 * triangles.size, none) }
  var open = List<HalfEdge>()
  for sharing in edges {
    var left = copy sharing

    // Where bodies touch, each one's own sides are paired first.
    if left.size > 2 {
      left = left
        .sorted_by(half => patches.find(half.triangle))
        .chunks_by(half => patches.find(half.triangle))
        .flat_map(own => adjacency.pair(own))
    }

    for half in adjacency.pair(left) {
      adjacency.set(half, :gap(open.size))
      open.push(half)
    }
  }

  open.map(half => adjacency.fan_from(vertices, half))
}

// `beyond` has three places for each triangle, for the sides that start at its corners.
type Adjacency { triangles: [Triangle?], beyond: List<Beyond?> }

fn Adjacency.corners(self, triangle: Int) -> Triangle {
  @triangles[triangle] else panic("a dropped triangle has no sides")
}

fn Adjacency.corner_at(self, triangle: Int, vertex: Int) -> Int {
  @corners(triangle).find(vertex) else panic("a triangle has the ends of its sides")
}

fn Adjacency.set(edit self, half: HalfEdge, found: Beyond) {
  @beyond[3 * half.triangle + @corner_at(half.triangle, half.start)] = found
}

// Links sides of one edge that run opposite ways, and returns those that are left.
fn Adjacency.pair(edit self, sharing: [HalfEdge]) -> List<HalfEdge> {
  var left = List<HalfEdge>()
  for half in sharing {
    if left.last()?.start == half.end and left.pop() is some(partner) {
      @set(half, :triangle(partner.triangle))
      @set(partner, :triangle(half.triangle))
    } else {
      left.push(half)
    }
  }

  left
}

// No two sides lead to the same one, and none leads to an open one, so this can't go in circles.
fn Adjacency.fan_from(self, vertices: [Vertex], arriving: HalfEdge) -> Fan {
  var triangle = arriving.triangle, normal = Vertex.zero()
  loop {
    (corners, corner) = (@corners(triangle), @corner_at(triangle, arriving.end))
    ahead = vertices[corners[(corner + 1) % 3]] - vertices[arriving.end]
    back = vertices[corners[(corner + 2) % 3]] - vertices[arriving.end]
    normal += ahead.normalize_or_zero().cross(back.normalize_or_zero())

    match @beyond[3 * triangle + corner] else panic("each side is paired or open") {
      :triangle(neighbor) => triangle = neighbor
      :gap(next) => return Fan { arriving, next, normal }
    }
  }
}

// Returns for each fan the `next` of the one that follows it counterclockwise around its vertex.
// That's the side that leaves on the far side of the gap.
pub fn across_gaps(vertices: [Vertex], fans: [Fan]) -> List<Int> {
  var order = List.filled_by(fans.size, at => at), across = fans.map(fan => fan.next)
  order.sort_by_int(at => fans[at].arriving.end)
  for meeting in order.chunks_by(at => fans[at].arriving.end) {
    if meeting.size == 1 { continue }

    var normal = Vertex.zero()
    for at in meeting { normal += fans[at].normal }
    (right, up) = axes_across(normal)
    around = meeting.sorted_by(at => {
      way = vertices[fans[at].arriving.start] - vertices[fans[at].arriving.end]
      way.dot(up).atan2(way.dot(right))
    })

    for place, at in around { across[at] = fans[around[(place + 1) % around.size]].next }
  }

  across
}

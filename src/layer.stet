// What a plane cuts from a mesh.

import ./crossing { Crossing, Point }
import ./edges { next_corner }
import ./mesh { Mesh }
import ./nesting
import ./ring { Ring }
import ./sweep { cut_among }
import ./walks { Slope, Walk }

// The loops are in order of their leftmost points, so a parent comes before its children.
pub data Layer { level: F64, loops: List<Loop>, open_chains: List<Chain>, contacts: List<Contact> }

// Seen from above, an outer loop runs counterclockwise and a hole clockwise, so the solid is always
// on the left.
pub type LoopKind = outer | hole

// A closed outline. `triangles[n]` made the side from `points[n]` to the next point, and the last
// side returns to the first point, which isn't repeated. `area` is positive, even for a hole, and
// covers all that the outline surrounds.
//
// `parent` is a position in the layer's loops: that of the innermost outer loop around a hole, or
// of the innermost hole around an outer loop. Only a damaged mesh can give a hole that has none.
pub data Loop { kind: LoopKind, points: List<Point>, triangles: List<Int>, area: F64, parent: Int? }

// A cut that stops at a gap in the mesh. `triangles[n]` made the side from `points[n]` to the next
// point, so there's one more point than triangles. It starts on `start_edge` and stops on
// `end_edge`, where a triangle lacks a neighbor that faces the same way.
pub data Chain { points: List<Point>, triangles: List<Int>, start_edge: Edge, end_edge: Edge }

// The positions of two vertices, one on each side of the plane.
pub data Edge { below: Int, above: Int }

// A closed cut with no area, or too little to tell from rounding, as where the plane just touches
// a peak or a ridge. Its lists are like a Loop's, except that a peak has one point and no
// triangles.
pub data Contact { points: List<Point>, triangles: List<Int> }

// Returns the area of the outer loops, less that of the holes. That's the area of the solid, unless
// the layer has open chains or bodies that overlap.
pub fn Layer.area(self) -> F64 {
  var total = 0.0
  for outline in @loops {
    total += if outline.kind is :hole { -outline.area } else { outline.area }
  }

  total
}

// A parent comes before its child, and is of the other kind.
pub spec fn Layer.has_parents_first(self) -> Bool {
  every at, outline in @loops {
    if outline.parent is some(parent) { 0 <= parent < at and @loops[parent].kind != outline.kind }
  }
}

// Each side has a starting point and a triangle. A chain also has its last point, and a peak its
// only one.
pub spec fn Layer.has_matching_lists(self) -> Bool {
  (every outline in @loops { outline.points.size == outline.triangles.size })
    and (every chain in @open_chains { chain.points.size == chain.triangles.size + 1 })
    and every touch in @contacts { touch.points.size == max(touch.triangles.size, 1) }
}

// Builds a layer from the faces that its plane cuts, which are in ascending order.
pub fn build(mesh: Mesh, level: F64, cut: [Int]) -> Layer {
  proved require cut == cut_among(mesh, level, mesh.faces.size)

  claim result.level == level or level.is_nan()
  claim if mesh.is_closed() { result.open_chains.is_empty() }
  claim result.has_parents_first() and result.has_matching_lists()

  var open_chains = List<Chain>(), contacts = List<Contact>()
  var rings = List<Ring>(), ring_walks = List<Walk>()
  for walk in take walks.link(mesh, level, cut) {
    if not walk.is_closed {
      open_chains.push(open_chain(mesh, level, walk))
      continue
    }

    ring = Ring.new(entries(mesh, level, walk))
    if ring.has_area() {
      rings.push(ring)
      ring_walks.push(walk)
    } else {
      contacts.push(contact(mesh, walk, ring))
    }
  }

  loops = nesting.nest(rings).map(placed => {
    closed_loop(mesh, ring_walks[placed.ring], rings[placed.ring], placed.parent)
  })

  Layer { level, loops, open_chains, contacts }
}

fn closed_loop(mesh: Mesh, walk: Walk, ring: Ring, parent: Int?) -> Loop {
  (points, triangles) = sides(mesh, walk, ring.crossings, ring.crossings[0].point)
  kind: LoopKind = if ring.is_hole() { :hole } else { :outer }
  Loop { kind, points, triangles, area: ring.signed_area.abs(), parent }
}

fn contact(mesh: Mesh, walk: Walk, ring: Ring) -> Contact {
  first = ring.crossings[0].point
  (points, triangles) = sides(mesh, walk, ring.crossings, first)
  Contact { points: if points.is_empty() { [first] } else { points }, triangles }
}

fn open_chain(mesh: Mesh, level: F64, walk: Walk) -> Chain {
  start_edge = crossed_edge(mesh, level, walk.faces[0], :down)
  end_edge = crossed_edge(mesh, level, walk.faces[walk.faces.size - 1], :up)
  end = end_edge.crossing(mesh, level).point
  (starts, triangles) = sides(mesh, walk, entries(mesh, level, walk), end)
  Chain { points: starts + [end], triangles, start_edge, end_edge }
}

// Returns where the cut enters each face.
fn entries(mesh: Mesh, level: F64, walk: Walk) -> List<Crossing> {
  walk.faces.map(face => crossed_edge(mesh, level, face, :down).crossing(mesh, level))
}

// Returns the start and the triangle of each side that has any length. A triangle whose peak is on
// the plane is cut in a single point, and would only repeat that point.
fn sides(mesh: Mesh, walk: Walk, entered: [Crossing], end: Point) -> (List<Point>, List<Int>) {
  claim result.0.size == result.1.size

  var starts = List<Point>(), triangles = List<Int>()
  for at, entry in entered {
    exit = if at + 1 < entered.size { entered[at + 1].point } else { end }
    if entry.point != exit {
      starts.push(entry.point)
      triangles.push(mesh.faces[walk.faces[at]].source)
    }
  }

  (starts, triangles)
}

fn crossed_edge(mesh: Mesh, level: F64, face: Int, slope: Slope) -> Edge {
  side = walks.crossed_side(mesh, level, face, slope)
  corners = mesh.faces[face].corners
  (start, end) = (corners[side], corners[next_corner(side)])
  if slope is :up { Edge { below: start, above: end } } else { Edge { below: end, above: start } }
}

fn Edge.crossing(self, mesh: Mesh, level: F64) -> Crossing {
  Crossing.new(mesh.vertices[@below], mesh.vertices[@above], level)
}

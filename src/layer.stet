// What a plane cuts from a mesh.

part proofs/layer

import ./crossing { Crossing, Point }
import ./cuts {
  cut_end, edge_with, gives_side, has_length, is_cut_of, is_mirrored, is_same, point_on,
}
import ./edges { next_corner }
import ./mesh { Mesh, surplus }
import ./nesting { Gaps, Placement }
import ./plane { Axis, Plane, Slope }
import ./ring { Ring }
import ./sweep { cut_among, spans }
import ./walks { Walk }

// The loops are in order of their leftmost points, except that a parent always comes before its
// children.
pub data Layer { level: F64, loops: List<Loop>, open_chains: List<Chain>, contacts: List<Contact> }

// In the layer's coordinates, an outer loop runs counterclockwise and a hole clockwise, so the
// solid is always on the left.
pub type LoopKind = outer | hole

// A closed outline. `triangles[n]` made the side from `points[n]` to the next point, and the last
// side returns to the first point, which isn't repeated. `area` is positive, even for a hole, and
// covers all that the outline surrounds.
//
// `parent` is a position in the layer's loops: that of the innermost outer loop that holds most of
// a hole, or of the innermost hole around an outer loop. Where bodies overlap, each keeps its own
// bores. Only a damaged mesh can give a hole that has no parent.
pub data Loop { kind: LoopKind, points: List<Point>, triangles: List<Int>, area: F64, parent: Int? }

// A cut that stops at a gap in the mesh. `triangles[n]` made the side from `points[n]` to the next
// point, so there's one more point than triangles. It starts on `start_edge` and stops on
// `end_edge`, where a triangle lacks a neighbor that faces the same way.
pub data Chain { points: List<Point>, triangles: List<Int>, start_edge: Edge, end_edge: Edge }

// The positions of two vertices, one on each side of the plane.
pub data Edge { below: Int, above: Int }

// A closed cut with no area, or too little to tell from rounding, as where the plane just touches
// a peak or a ridge. Its lists are like a Loop's, except that a peak has one point and no
// triangles.
pub data Contact { points: List<Point>, triangles: List<Int> }

// Returns the area of the outer loops, less that of the holes. That's the area of the solid, unless
// the mesh has a gap, or bodies that overlap.
pub fn Layer.area(self) -> F64 {
  var total = 0.0
  for outline in @loops {
    total += if outline.kind is :hole { -outline.area } else { outline.area }
  }

  total
}

// A parent comes before its child, and is of the other kind.
pub spec fn Layer.has_parents_first(self) -> Bool {
  every at, outline in @loops {
    if outline.parent is some(parent) { 0 <= parent < at and @loops[parent].kind != outline.kind }
  }
}

// Each side has a starting point and a triangle. A chain also has its last point, and a peak its
// only one.
pub spec fn Layer.has_matching_lists(self) -> Bool {
  (every outline in @loops { outline.points.size == outline.triangles.size })
    and (every chain in @open_chains { chain.points.size == chain.triangles.size + 1 })
    and every touch in @contacts { touch.points.size == max(touch.triangles.size, 1) }
}

// Each of the mesh's triangles that gives a side is named once, and nothing else is named.
pub spec fn Layer.has_every_cut_once_along(self, axis: Axis, mesh: Mesh) -> Bool {
  plane = Plane { axis, level: @level }
  every triangle: Int {
    @times_named(triangle) == Int(
      mesh.triangles.get(triangle) is some(corners) and gives_side(mesh.vertices, plane, corners)
    )
  }
}

pub spec fn Layer.times_named(self, triangle: Int) -> Int {
  @loops.sum(outline => outline.triangles.count_of(triangle))
    + @open_chains.sum(chain => chain.triangles.count_of(triangle))
    + @contacts.sum(touch => touch.triangles.count_of(triangle))
}

// Each side is the cut of the triangle that's named for it, so no gap is bridged.
pub spec fn Layer.has_only_true_sides_along(self, axis: Axis, mesh: Mesh) -> Bool {
  plane = Plane { axis, level: @level }
  (every outline in @loops { are_cuts(mesh, plane, outline.points, outline.triangles) })
    and (every chain in @open_chains { are_cuts(mesh, plane, chain.points, chain.triangles) })
    and every touch in @contacts { are_cuts(mesh, plane, touch.points, touch.triangles) }
}

spec fn are_cuts(mesh: Mesh, plane: Plane, points: [Point], triangles: [Int]) -> Bool {
  triangles.size <= points.size and every at, triangle in triangles {
    is_cut_of(
      mesh,
      plane,
      triangle,
      points[at],
      points[if at + 1 < points.size { at + 1 } else { 0 }],
    )
  }
}

pub spec fn Layer.stops_only_at_gaps_along(self, axis: Axis, mesh: Mesh) -> Bool {
  plane = Plane { axis, level: @level }
  every chain in @open_chains { chain.joins_gaps(mesh, plane) }
}

// A chain's ends are on its two edges, and along each of those more triangles run its way than the
// other.
spec fn Chain.joins_gaps(self, mesh: Mesh, plane: Plane) -> Bool {
  (start, end) = (@start_edge, @end_edge)
  (down, up) = if is_mirrored(plane.axis) { (end, start) } else { (start, end) }
  @points.size > 0
    and is_same(@points[0], point_on(mesh.vertices, plane, (start.below, start.above)))
    and is_same(@points[@points.size - 1], point_on(mesh.vertices, plane, (end.below, end.above)))
    and surplus(mesh.triangles, down.above, down.below) > 0
    and surplus(mesh.triangles, up.below, up.above) > 0
}

// A spec function can't have a default, so these are for a layer whose axis wasn't chosen.
pub spec fn Layer.has_every_cut_once(self, mesh: Mesh) -> Bool {
  @has_every_cut_once_along(:z, mesh)
}

pub spec fn Layer.has_only_true_sides(self, mesh: Mesh) -> Bool {
  @has_only_true_sides_along(:z, mesh)
}

pub spec fn Layer.stops_only_at_gaps(self, mesh: Mesh) -> Bool {
  @stops_only_at_gaps_along(:z, mesh)
}

// Builds a layer from the faces that its plane cuts, which are in ascending order.
pub fn build(mesh: Mesh, plane: Plane, cut: [Int]) -> Layer {
  proved require cut == cut_among(mesh, plane, mesh.faces.size) and plane.level.is_finite()

  claim identical(result.level, plane.level)
  claim if mesh.is_closed() { result.open_chains.is_empty() }
  claim result.has_parents_first() and result.has_matching_lists()
  claim result.has_every_cut_once_along(plane.axis, mesh)
  claim result.has_only_true_sides_along(plane.axis, mesh)
    and result.stops_only_at_gaps_along(plane.axis, mesh)

  found = walks.link(mesh, plane, cut)
  spec all = found

  var open_chains = List<Chain>(), contacts = List<Contact>()
  var rings = List<Ring>(), ring_walks = List<Walk>()
  for at, walk in take found {
    invariant rings.size == ring_walks.size
    invariant every chain in open_chains {
      are_cuts(mesh, plane, chain.points, chain.triangles) and chain.joins_gaps(mesh, plane)
    }

    invariant every touch in contacts { are_cuts(mesh, plane, touch.points, touch.triangles) }
    invariant every place, ring in rings {
      ring_walks[place].is_closed and are_entries(ring.crossings, mesh, plane, ring_walks[place])
    }

    invariant every triangle: Int {
      open_chains.sum(chain => chain.triangles.count_of(triangle))
          + contacts.sum(touch => touch.triangles.count_of(triangle))
          + times_walked(mesh, plane, ring_walks, triangle)
        == times_walked(mesh, plane, all[..at], triangle)
    }

    if not walk.is_closed {
      open_chains.push(open_chain(mesh, plane, walk))
      continue
    }

    ring = Ring.new(entries(mesh, plane, walk), mesh.shell_of[walk.faces[0]])
    if ring.has_area() {
      rings.push(ring)
      ring_walks.push(walk)
    } else {
      contacts.push(contact(mesh, plane, walk, ring))
    }
  }

  gaps: Gaps = if mesh.is_closed() {
    :nowhere
  } else if open_chains.is_empty() {
    :elsewhere
  } else {
    :here
  }

  placements = nesting.nest(rings, gaps)
  loops = placements.map(placed => {
    closed_loop(mesh, plane, ring_walks[placed.ring], rings[placed.ring], placed.parent)
  })

  prove every triangle: Int {
    loops.sum(outline => outline.triangles.count_of(triangle))
      == times_walked(mesh, plane, ring_walks, triangle)
  } by {
    nesting_keeps_sides(mesh, plane, ring_walks, placements, loops, triangle)
  }

  prove every triangle: Int {
    times_walked(mesh, plane, all, triangle) == Int(
      mesh.triangles.get(triangle) is some(corners) and gives_side(mesh.vertices, plane, corners)
    )
  } by {
    walks_give_each_side_once(mesh, plane, all, triangle)
  }

  Layer { level: plane.level, loops, open_chains, contacts }
}

fn closed_loop(mesh: Mesh, plane: Plane, walk: Walk, ring: Ring, parent: Int?) -> Loop {
  proved require walk.is_closed and are_entries(ring.crossings, mesh, plane, walk)

  claim result.triangles == sources(mesh, plane, walk.faces)
  claim are_cuts(mesh, plane, result.points, result.triangles)

  (points, triangles) = sides(mesh, plane, walk, ring.crossings, ring.crossings[0].point)
  kind: LoopKind = if ring.is_hole() { :hole } else { :outer }
  Loop { kind, points, triangles, area: ring.signed_area.abs(), parent }
}

fn contact(mesh: Mesh, plane: Plane, walk: Walk, ring: Ring) -> Contact {
  proved require walk.is_closed and are_entries(ring.crossings, mesh, plane, walk)

  claim result.triangles == sources(mesh, plane, walk.faces)
  claim are_cuts(mesh, plane, result.points, result.triangles)

  first = ring.crossings[0].point
  (points, triangles) = sides(mesh, plane, walk, ring.crossings, first)
  Contact { points: if points.is_empty() { [first] } else { points }, triangles }
}

fn open_chain(mesh: Mesh, plane: Plane, walk: Walk) -> Chain {
  proved require walk.is_whole(mesh, plane) and not walk.is_closed

  claim result.triangles == sources(mesh, plane, walk.faces)
  claim are_cuts(mesh, plane, result.points, result.triangles)
  claim result.joins_gaps(mesh, plane)

  proof gaps_have_surplus(mesh, plane, walk.faces[0], plane.way_in())
  proof gaps_have_surplus(mesh, plane, walk.faces[walk.faces.size - 1], plane.way_out())
  start_edge = crossed_edge(mesh, plane, walk.faces[0], plane.way_in())
  end_edge = crossed_edge(mesh, plane, walk.faces[walk.faces.size - 1], plane.way_out())
  end = end_edge.crossing(mesh, plane).point
  (starts, triangles) = sides(mesh, plane, walk, entries(mesh, plane, walk), end)
  Chain { points: starts + [end], triangles, start_edge, end_edge }
}

// Returns where the cut enters each face.
fn entries(mesh: Mesh, plane: Plane, walk: Walk) -> List<Crossing> {
  proved require walk.is_whole(mesh, plane)

  claim are_entries(result, mesh, plane, walk)

  walk.faces.map(face => crossed_edge(mesh, plane, face, plane.way_in()).crossing(mesh, plane))
}

// Returns the start and the triangle of each side that has any length. A triangle whose peak is on
// the plane is cut in a single point, and would only repeat that point.
fn sides(
  mesh: Mesh,
  plane: Plane,
  walk: Walk,
  entered: [Crossing],
  end: Point,
) -> (List<Point>, List<Int>) {
  proved require are_entries(entered, mesh, plane, walk)
  proved require identical(
    end,
    if walk.is_closed {
      entered[0].point
    } else {
      face_end(mesh, plane, walk.faces[walk.faces.size - 1], plane.way_out())
    },
  )

  claim result.0.size == result.1.size
  claim result.1 == sources(mesh, plane, walk.faces)
  claim lead_to(end, mesh, plane, result.0, result.1)
    and is_same(result.0.first() else end, entered[0].point)

  var starts = List<Point>(), triangles = List<Int>()
  for at, entry in entered {
    invariant triangles == sources(mesh, plane, walk.faces[..at])
    invariant lead_to(point_at(entered, at, end), mesh, plane, starts, triangles)
    invariant is_same(starts.first() else point_at(entered, at, end), entered[0].point)

    exit = if at + 1 < entered.size { entered[at + 1].point } else { end }
    proof cuts_meet(mesh, plane, walk, at)
    prove identical(exit, face_end(mesh, plane, walk.faces[at], plane.way_out()))
    if entry.point != exit {
      starts.push(entry.point)
      triangles.push(mesh.faces[walk.faces[at]].source)
    }
  }

  (starts, triangles)
}

fn crossed_edge(mesh: Mesh, plane: Plane, face: Int, slope: Slope) -> Edge {
  claim (result.below, result.above)
    == edge_with(mesh.vertices, plane, mesh.faces[face].corners, slope)

  side = walks.crossed_side(mesh, plane, face, slope)
  corners = mesh.faces[face].corners
  (start, end) = (corners[side], corners[next_corner(side)])
  if slope is :up { Edge { below: start, above: end } } else { Edge { below: end, above: start } }
}

fn Edge.crossing(self, mesh: Mesh, plane: Plane) -> Crossing {
  claim identical(result.point, point_on(mesh.vertices, plane, (@below, @above)))

  (below, above) = (mesh.vertices[@below], mesh.vertices[@above])
  Crossing.new(plane.axis.view(below), plane.axis.view(above), plane.level)
}

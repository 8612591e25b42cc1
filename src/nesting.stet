// Finds the outer loop that each hole is in, and the hole that each island is in.

import vectors { vec2 }
import ./bounds { Bounds, BoundsTree }
import ./crossing { Crossing, compare, turn }
import ./ring { Ring }

// `ring` is a position in the list of rings, and `parent` is a position in the list of Placements.
internal data Placement { ring: Int, parent: Int? }

// Orders the rings from left to right, and gives each a ring of the other kind that surrounds it.
// A parent comes before its children. Each ring must have an area. `has_gaps` says that the layer
// has open chains too.
internal fn nest(rings: [Ring], has_gaps: Bool) -> List<Placement> {
  claim is_permutation(result.map(placed => placed.ring), range_list(0, rings.size))
  claim has_parents_first(result, rings)

  var order = outermost_first(rings)
  extents = order.map(ring => rings[ring].extent())
  places = in_strips(extents)
  tree = BoundsTree.new(places.map(place => extents[place]))

  var placements = List<Placement>(), trees = SideTrees(), found = List<Int>()
  for place in 0..rings.size {
    invariant is_permutation(order, range_list(0, rings.size))
    invariant placements.map(placed => placed.ring) == order[..place]
    invariant has_parents_first(placements, rings)

    ring = rings[order[place]]
    tree.find(ring.crossings[0].bounds(), edit found)
    for edit hit in found { hit = places[hit] }
    found.sort()
    nearby = found[..found.partition_point(other => other < place)]

    // A hole comes before an outer loop that coincides with it, as if that were a plug. But if
    // there's no solid for the hole to be in, they're the two faces of a wall with no thickness.
    // That can't be told if a gap may have opened the loop around them.
    if ring.is_hole()
        and not has_gaps
        and found[nearby.size..].first_where(other => fills(rings[order[other]], ring))
          is some(twin)
        and not Site { rings, placements, ring: order[place], nearby }.is_in_solid(edit trees) {
      order.swap(place, twin)  // They have one outline, so the tree's extents still hold.
    }

    site = Site { rings, placements, ring: order[place], nearby }
    placements.push(Placement { ring: site.ring, parent: site.parent(edit trees) })
  }

  placements
}

// A ring that's about to be placed. `nearby` has the places of those that might surround it, from
// the outermost in.
type Site { rings: [Ring], placements: [Placement], ring: Int, nearby: [Int] }

// The tree of each placed ring's sides, made when it's first needed.
type SideTrees = Map<Int, BoundsTree>

fn Site.ring_at(self, place: Int) -> read Ring { @rings[@placements[place].ring] }

fn Site.is_in(self, place: Int, edit trees: SideTrees) -> Bool {
  around = @ring_at(place)
  surrounds(around, trees.get_or_insert_by(place, () => side_tree(around)), @rings[@ring])
}

spec fn Site.has_kind_at(self, place: Int, is_hole: Bool) -> Bool {
  @placements.get(place) is some(placed)
    and @rings.get(placed.ring) is some(ring)
    and ring.is_hole() == is_hole
}

fn Site.parent(self, edit trees: SideTrees) -> Int? {
  claim if result is some(place) { @has_kind_at(place, not @rings[@ring].is_hole()) }

  if @rings[@ring].is_hole() { @owner(edit trees) } else { @hole_around(edit trees) }
}

// Returns the innermost hole around an outer loop.
fn Site.hole_around(self, edit trees: SideTrees) -> Int? {
  claim if result is some(place) { @has_kind_at(place, is_hole: true) }

  for place in reverse @nearby {
    if @ring_at(place).is_hole() and @is_in(place, edit trees) { return place }
  }

  none
}

// Returns the outer loop that a hole belongs to. There's only a choice where bodies overlap. Then
// it has to be a loop that's still solid there, or another would be left to cover the hole. Of
// those, one from the hole's own shell is best, and otherwise the innermost.
fn Site.owner(self, edit trees: SideTrees) -> Int? {
  claim if result is some(place) { @has_kind_at(place, is_hole: false) }

  around = @outers_around(edit trees)
  if around.size <= 1 { return around.first() }

  var solid = List<Int>()
  for outer in around {
    if not @is_in_hole_of(outer, edit trees) { solid.push(outer) }
  }

  own = solid.first_where(outer => @ring_at(outer).shell == @rings[@ring].shell)
  own else solid.first() else around[0]
}

// Lists the outer loops around the ring, from the innermost out. It leaves out the innermost one's
// ancestors, since the ring is in a hole of each.
fn Site.outers_around(self, edit trees: SideTrees) -> List<Int> {
  claim every place in result { @has_kind_at(place, is_hole: false) }

  var around = List<Int>(), ancestor: Int? = none
  for place in reverse @nearby {
    while ancestor is some(later) and later > place { ancestor = @placements[later].parent }
    if ancestor == place or @ring_at(place).is_hole() or not @is_in(place, edit trees) { continue }

    if around.is_empty() { ancestor = @placements[place].parent }
    around.push(place)
  }

  around
}

fn Site.is_in_solid(self, edit trees: SideTrees) -> Bool {
  @owner(edit trees) is some(outer) and not @is_in_hole_of(outer, edit trees)
}

fn Site.is_in_hole_of(self, outer: Int, edit trees: SideTrees) -> Bool {
  for place in @nearby {
    if @placements[place].parent == outer and @is_in(place, edit trees) { return true }
  }

  false
}

internal spec fn has_parents_first(placements: [Placement], rings: [Ring]) -> Bool {
  every place, placed in placements {
    0 <= placed.ring < rings.size
      and if placed.parent is some(parent) {
        0 <= parent < place
          and rings.get(placements[parent].ring) is some(around)
          and around.is_hole() != rings[placed.ring].is_hole()
      }
  }
}

// A ring reaches further left than any that's inside it, unless they touch there. Then the larger
// is outermost, unless rounding hides which that is.
fn outermost_first(rings: [Ring]) -> List<Int> {
  claim is_permutation(result, range_list(0, rings.size))

  leftmost = rings.map(ring => leftmost_crossing(ring))

  var order = List.filled_by(rings.size, at => at)
  order.sort_with((a, b) => {
    sign = compare(leftmost[a], leftmost[b], :x)
    if sign != 0 { sign < 0 } else { rings[a].most_area() > rings[b].most_area() }
  })

  var settled = List<Int>()
  while settled.size < order.size {
    invariant settled.size <= order.size and is_permutation(settled, order[..settled.size])

    rest = order[settled.size..]
    tied = rest[..count_tied(rings, leftmost, rest)]
    if tied.all(at => rings[at].is_hole() == rings[tied[0]].is_hole()) {
      settled.extend(tied)
    } else {
      settled.extend(shallowest_first(rings, tied))
    }
  }

  settled
}

// Counts the rings at the start of `order` that reach equally far left, and are too close in size
// to tell apart.
fn count_tied(rings: [Ring], leftmost: [Crossing], order: [Int]) -> Size {
  var least = rings[order[0]].least_area()
  for count in 1..order.size {
    at = order[count]
    if rings[at].most_area() < least or compare(leftmost[order[0]], leftmost[at], :x) != 0 {
      return count
    }

    least = min(least, rings[at].least_area())
  }

  order.size
}

// Orders some of the rings by how many of the others enclose each one.
fn shallowest_first(rings: [Ring], some_rings: [Int]) -> List<Int> {
  claim is_permutation(result, some_rings)

  upward = some_rings.sorted_by(at => rings[at].crossings[0].point.y)
  tree = BoundsTree.new(upward.map(at => rings[at].extent()))

  var depths = Map<Int, Int>(), found = List<Int>()
  for at in upward {
    tree.find(rings[at].crossings[0].bounds(), edit found)
    depths[at] = found.count(hit => upward[hit] != at and encloses(rings[upward[hit]], rings[at]))
  }

  some_rings.sorted_by(at => depths[at])
}

fn encloses(around: Ring, inner: Ring) -> Bool {
  if not surrounds(around, side_tree(around), inner) { return false }
  if not surrounds(inner, side_tree(inner), around) { return true }

  // Each has all of the other's corners, but one may have a notch. If neither has, the outer loop
  // is taken for a plug that fills the hole.
  if around.is_hole() { not is_notched(around, inner) } else { is_notched(inner, around) }
}

// Returns true if `plug` is an outer loop with just the same outline as `hole`.
fn fills(plug: Ring, hole: Ring) -> Bool {
  not plug.is_hole()
    and plug.most_area() >= hole.least_area()
    and encloses(hole, plug)
    and surrounds(plug, side_tree(plug), hole)
    and not is_notched(plug, hole)
}

// Returns true if there's a point just outside a corner of `ring` that's inside `other`.
fn is_notched(ring: Ring, other: Ring) -> Bool {
  sides = side_tree(other)

  var found = List<Int>()
  for at in 0..ring.crossings.size {
    (start, end) = ring.side(at)
    if coincide(start, end) { continue }

    outside = Probe { start, end, leftward: if ring.is_hole() { 1 } else { -1 } }
    if outside.is_inside(other, sides, edit found) { return true }
  }

  false
}

fn leftmost_crossing(ring: Ring) -> Crossing {
  var leftmost = ring.crossings[0]
  for crossing in ring.crossings[1..] {
    if compare(crossing, leftmost, :x) < 0 { leftmost = crossing }
  }

  leftmost
}

// Orders rectangles that run from left to right so that neighbors stay together, by cutting them
// into upright strips and sorting each from bottom to top.
fn in_strips(extents: [Bounds]) -> List<Int> {
  var places = List.filled_by(extents.size, at => at)
  width = extents.size.isqrt() + 1
  for first in 0..places.size by width {
    places[first..min(first + width, places.size)].sort_by(place => extents[place].low.y)
  }

  places
}

fn side_tree(ring: Ring) -> BoundsTree {
  BoundsTree.new(List.filled_by(ring.crossings.size, at => side_bounds(ring.side(at))))
}

fn side_bounds(side: (Crossing, Crossing)) -> Bounds { side.0.bounds().union(side.1.bounds()) }

// Returns true if every corner of `inner` is inside `around`, whose sides are in `sides`. One
// corner would do if rings never crossed, but those of overlapping bodies do.
fn surrounds(around: Ring, sides: BoundsTree, inner: Ring) -> Bool {
  var is_known_inside = false, found = List<Int>()
  for at in 0..inner.crossings.size {
    (start, end) = inner.side(at)

    // A ring can only get out by a side that comes close to the other ring.
    sides.find(side_bounds((start, end)), edit found)
    stays_clear = found.is_empty()
    if is_known_inside and stays_clear { continue }
    if coincide(start, end) { continue }

    probe = Probe { start, end, leftward: if inner.is_hole() { -1 } else { 1 } }
    if not probe.is_inside(around, sides, edit found) { return false }
    is_known_inside = stays_clear
  }

  true
}

fn coincide(a: Crossing, b: Crossing) -> Bool { compare(a, b, :x) == 0 and compare(a, b, :y) == 0 }

// A point that's just beside a ring, and so is on no side of any other ring, even one that touches
// it. It's infinitesimally far from `start` toward `end`, and then less far again to the left, or
// to the right if `leftward` is -1.
type Probe { start: Crossing, end: Crossing, leftward: Int }

// The ring's sides are in `sides`, and `found` is scratch space.
fn Probe.is_inside(self, ring: Ring, sides: BoundsTree, edit found: List<Int>) -> Bool {
  sides.find(@ray(), edit found)
  found.sum(side => @winding(ring.side(side))) != 0
}

// Covers the ray from the probe to the right.
fn Probe.ray(self) -> Bounds {
  near = @start.bounds()
  Bounds { low: near.low, high: vec2(F64.infinity(), near.high.y) }
}

// Returns 1 if a side crosses the probe's ray going up, -1 if it does going down, and otherwise 0.
fn Probe.winding(self, side: (Crossing, Crossing)) -> Int {
  (tail, head) = side
  rise = Int(@is_lower_than(head)) - Int(@is_lower_than(tail))
  if rise != 0 and @turn_from(tail, head, rise) == rise { rise } else { 0 }
}

fn Probe.is_lower_than(self, crossing: Crossing) -> Bool {
  at_start = compare(@start, crossing, :y)
  if at_start != 0 { return at_start < 0 }

  heading = compare(@end, @start, :y)
  if heading != 0 { heading < 0 } else { @leftward * compare(@end, @start, :x) < 0 }
}

// Returns 1 if the probe is to the left of a side, and -1 if it's to the right. `rise` is 1 if the
// side runs up, and -1 if it runs down.
fn Probe.turn_from(self, tail: Crossing, head: Crossing, rise: Int) -> Int {
  at_start = turn(tail, head, @start)
  if at_start != 0 { return at_start }

  heading = turn(tail, head, @end)
  if heading != 0 { heading } else { @leftward * rise * compare(@end, @start, :y) }
}

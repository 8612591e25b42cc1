// Chooses each ring's parent from among the rings that hold it.

import ../bounds { Bounds, RegionTree }
import ../nesting { Gaps, Placement, has_parents_first }
import ../planks { Plank }
import ../ring { Ring }
import ./containment { Share, SideTrees, share }
import ./ordering { largest_first, positions_in }

// Places the rings from the largest down. Those that may hold a ring are then placed before it,
// whichever of them reaches furthest left.
pub fn find_parents(rings: [Ring], from_left: [Int], gaps: Gaps) -> List<Placement> {
  proved require is_permutation(from_left, range_list(0, rings.size))

  claim is_permutation(result.map(placed => placed.ring), range_list(0, rings.size))
  claim has_parents_first(result, rings)

  var order = largest_first(rings, from_left), index = RingIndex.new(rings, from_left, order)
  var placements = List<Placement>(), trees = SideTrees(), found = List<Int>()
  for place in 0..rings.size {
    invariant is_permutation(order, range_list(0, rings.size))
    invariant placements.map(placed => placed.ring) == order[..place]

    // A parent is always among the rings that are placed already.
    invariant has_parents_first(placements, rings)

    earlier = index.find(order[place], place, edit found)
    site = Site { rings, placements, ring: order[place], nearby: found[..earlier] }
    var parent = site.parent(edit trees)
    if site.gives_way_to(order, found[earlier..], parent, gaps, edit trees) is some(other) {
      index.places.swap(order[place], order[other])
      order.swap(place, other)

      count = index.find(order[place], place, edit found)
      parent =
        Site { rings, placements, ring: order[place], nearby: found[..count] }.parent(edit trees)
    }

    placements.push(Placement { ring: order[place], parent })
  }

  placements
}

// `leaves` has the ring at each of the tree's leaves, and `places` has each ring's turn to be
// placed.
type RingIndex { tree: RegionTree<Plank>, leaves: List<Int>, cores: List<Plank>, places: List<Int> }

fn RingIndex.new(rings: [Ring], from_left: [Int], order: [Int]) -> RingIndex {
  planks = rings.map(ring => ring.plank())
  leaves = in_strips(from_left, planks)
  RingIndex {
    tree: RegionTree.new(leaves.map(ring => planks[ring])),
    leaves,
    cores: List.filled_by(rings.size, ring => core(rings[ring], planks[ring])),
    places: positions_in(order),
  }
}

// Orders rings that run from left to right so that neighbors stay together, by cutting them into
// upright strips and sorting each from bottom to top.
fn in_strips(from_left: [Int], planks: [Plank]) -> List<Int> {
  var order = copy from_left
  width = order.size.isqrt() + 1
  for first in 0..order.size by width {
    order[first..min(first + width, order.size)].sort_by(ring => planks[ring].start().y)
  }

  order
}

// Returns a rectangle that a ring's parent must reach. An island's holds all of it. A hole's holds
// most of it, and what's left off each side of its plank has room for only half. A slanted line
// that misses the core cuts off no more than that.
fn core(ring: Ring, plank: Plank) -> Plank {
  if not ring.is_hole() { return Plank.upright(ring.crossings[0].bounds()) }

  Bounds { low, high } = plank.bounds
  margin = (high - low).scale(min(ring.least_area() / plank.area(), 1.0) / 2.0)
  Plank { way: plank.way, bounds: Bounds { low: low + margin, high: high - margin } }
}

// Puts in `found`, in order, the places of the rings that may be this one's parent, and returns
// how many of them are before its own `place`.
fn RingIndex.find(self, ring: Int, place: Int, edit found: List<Int>) -> Size {
  claim result <= found.size and every other in found[result..] { other >= place }

  @tree.find(@cores[ring], edit found)
  for edit hit in found { hit = @places[@leaves[hit]] }
  found.sort()
  found.partition_point(other => other < place)
}

// A ring that's about to be placed. `nearby` has the places of those that might hold it, from the
// outermost in.
type Site { rings: [Ring], placements: [Placement], ring: Int, nearby: [Int] }

fn Site.ring_at(self, place: Int) -> read Ring { @rings[@placements[place].ring] }

// Returns how much of this ring is inside one that's been placed.
fn Site.share_in(self, place: Int, edit trees: SideTrees) -> Share {
  share(@rings, @ring, @placements[place].ring, edit trees)
}

// Returns the first of some later places whose ring is really around this one, though it's no
// larger. Sizes can't settle that, so it goes by whether there's solid here.
fn Site.gives_way_to(
  self,
  order: [Int],
  later: [Int],
  parent: Int?,
  gaps: Gaps,
  edit trees: SideTrees,
) -> Int? {
  claim if result is some(place) { later.has(place) }

  is_hole = @rings[@ring].is_hole()
  for place in later {
    other = order[place]
    if @rings[other].is_hole() == is_hole { continue }

    if is_hole {
      if @is_solid_in(parent, edit trees) { return none }
      if @has_wall(other, gaps, edit trees) { return place }
    } else if @is_plug_in(other, edit trees) {
      return place
    }
  }

  none
}

// Returns true if an outer loop is the wall of a hole that has no solid to be in. A gap may have
// opened the real wall, and then a loop that's within the hole is an island or a plug.
fn Site.has_wall(self, outer: Int, gaps: Gaps, edit trees: SideTrees) -> Bool {
  held = share(@rings, @ring, outer, edit trees)
  if held is :little { return false }

  match gaps {
    :nowhere => true
    :elsewhere if held is :all => true
    else => share(@rings, outer, @ring, edit trees) is not :all
  }
}

// Returns true if an outer loop fills a hole, to within rounding. With no solid around them they're
// the two faces of a wall with no thickness, as they are too where a sharp rim is buried in another
// body.
fn Site.is_plug_in(self, hole: Int, edit trees: SideTrees) -> Bool {
  if @rings[hole].most_area() < @rings[@ring].least_area() { return false }

  owner = @owner(edit trees) else return false
  shell = @rings[@ring].shell
  @is_solid_in(owner, edit trees)
    and (@rings[hole].shell != shell or @ring_at(owner).shell == shell)
    and share(@rings, @ring, hole, edit trees) is :all
    and share(@rings, hole, @ring, edit trees) is :all
}

spec fn Site.has_kind_at(self, place: Int, is_hole: Bool) -> Bool {
  @placements.get(place) is some(placed)
    and @rings.get(placed.ring) is some(ring)
    and ring.is_hole() == is_hole
}

fn Site.parent(self, edit trees: SideTrees) -> Int? {
  claim if result is some(place) { @has_kind_at(place, not @rings[@ring].is_hole()) }

  if @rings[@ring].is_hole() { @owner(edit trees) } else { @hole_around(edit trees) }
}

// Returns the innermost hole around an outer loop.
fn Site.hole_around(self, edit trees: SideTrees) -> Int? {
  claim if result is some(place) { @has_kind_at(place, is_hole: true) }

  for place in reverse @nearby {
    if @ring_at(place).is_hole() and @share_in(place, edit trees) is :all { return place }
  }

  none
}

// Returns the outer loop that a hole belongs to. There's only a choice where bodies overlap. Then
// it has to be a loop that's still solid there, or another would be left to cover the hole. Of
// those, one from the hole's own shell is best, and otherwise the innermost that doesn't just
// overlap it.
fn Site.owner(self, edit trees: SideTrees) -> Int? {
  claim if result is some(place) { @has_kind_at(place, is_hole: false) }

  around = @outers_around(edit trees)
  if around.size <= 1 { return around.first() }

  var solid = List<Int>()
  for outer in around {
    if not @is_in_hole_of(outer, edit trees) { solid.push(outer) }
  }

  own = solid.first_where(outer => @ring_at(outer).shell == @rings[@ring].shell)
  own else solid.first_where(outer => not @only_overlaps(outer, solid, edit trees)) else around[0]
}

// Returns true if a loop has just part of the hole, and reaches out of a rival that has all of it.
fn Site.only_overlaps(self, outer: Int, rivals: [Int], edit trees: SideTrees) -> Bool {
  @share_in(outer, edit trees) is not :all and rivals.any(rival => {
    @share_in(rival, edit trees) is :all
      and share(@rings, @placements[outer].ring, @placements[rival].ring, edit trees) is not :all
  })
}

// Lists the outer loops that hold most of the ring, from the innermost out. It leaves out the
// innermost one's ancestors, since the ring is in a hole of each.
fn Site.outers_around(self, edit trees: SideTrees) -> List<Int> {
  claim every place in result { @has_kind_at(place, is_hole: false) }

  var around = List<Int>(), ancestor: Int? = none
  for place in reverse @nearby {
    while ancestor is some(later) and later > place { ancestor = @placements[later].parent }
    if ancestor == place or @ring_at(place).is_hole() { continue }
    if @share_in(place, edit trees) is :little { continue }

    if around.is_empty() { ancestor = @placements[place].parent }
    around.push(place)
  }

  around
}

fn Site.is_solid_in(self, owner: Int?, edit trees: SideTrees) -> Bool {
  owner is some(outer) and not @is_in_hole_of(outer, edit trees)
}

fn Site.is_in_hole_of(self, outer: Int, edit trees: SideTrees) -> Bool {
  for place in @nearby[@nearby.partition_point(other => other <= outer)..] {
    if @placements[place].parent == outer and @share_in(place, edit trees) is :all { return true }
  }

  false
}

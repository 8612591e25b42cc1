// Finds the gaps that are holes in a missing flat face, as the mouth of a bore is.
//
// A hole lies in a larger flat rim's plane, inside it, and runs the other way. That rim is its
// owner. A rim that's inside the hole is a face of its own.

import ../bounds { Block, BlockIndex }
import ../mesh { Vertex }
import ./flats { Flat, Polygon }
import ./gaps { Rim }
import ./measure { area_vector }

// A hole has to leave this share of its owner's area, so that rounding can't make a hole of a rim
// that's the same size.
const least_share_left = 1e-9

// Returns the position of each hole, with that of its owner.
pub fn find_owners(vertices: [Vertex], rims: [Rim]) -> Map<Int, Int> {
  var search = Search.new(vertices, rims), owners = Map<Int, Int>(), near = List<RimRank>()
  for rank in 0..rims.size {
    search.find_near(rank, edit near)
    owner = search.choose_owner(rank, near) else continue
    search.owners[rank] = owner
    owners[search.order[rank]] = search.order[owner]
  }

  owners
}

// A rim's turn in the search. The flat rims come first, from the largest down, so that whatever is
// around a rim is settled before it.
type RimRank = Int

// `order` has the position in `rims` for each rank, and everything else goes by rank. Only the flat
// rims are in `flats` and `index`, and each one's polygon is made when it's first needed.
type Search {
  vertices: [Vertex],
  rims: [Rim],
  order: List<Int>,
  flats: List<Flat>,
  polygons: List<Polygon?>,
  index: BlockIndex,
  owners: Map<RimRank, RimRank>,
}

fn Search.new(vertices: [Vertex], rims: [Rim]) -> Search {
  var flat_rims = List<(Int, Flat)>(), others = List<Int>()
  for at, rim in rims {
    // A loose triangle is flat, but has no holes.
    if not rim.is_loose_triangle() and Flat.new(rim.places(vertices)) is some(flat) {
      flat_rims.push((at, flat))
    } else {
      others.push(at)
    }
  }

  flat_rims.sort_by(((_, flat)) => -flat.area)
  Search {
    vertices,
    rims,
    order: flat_rims.map(((at, _)) => at) + others,
    flats: flat_rims.map(((_, flat)) => flat),
    polygons: List.filled(flat_rims.size, none),
    index: BlockIndex.new(flat_rims.map(((_, flat)) => flat.block)),
    owners: Map(),
  }
}

fn Search.rim(self, rank: RimRank) -> read Rim { @rims[@order[rank]] }

// Replaces what's in `near` with the earlier flat rims that may be around this one.
fn Search.find_near(self, rank: RimRank, edit near: List<RimRank>) {
  first = @vertices[@rim(rank).vertices[0]]
  @index.find(Block { low: first, high: first }, edit near)
  near.retain(other => other < rank and @flats[other].may_hold(first))
}

// Returns the best candidate that holds a rim, and doesn't already have a hole around it.
fn Search.choose_owner(edit self, rank: RimRank, near: [RimRank]) -> RimRank? {
  if near.is_empty() { return none }

  ring = @rim(rank).places(@vertices)
  for candidate in @candidates(rank, ring, near) {
    if @holds(candidate, ring) and not @has_hole_around(candidate, ring, near) { return candidate }
  }

  none
}

// Lists the rims that are larger than this one, run the other way, and aren't holes themselves.
// There's only a choice where bodies overlap. Its own body is first, and then the innermost.
fn Search.candidates(self, rank: RimRank, ring: [Vertex], near: [RimRank]) -> List<RimRank> {
  shown = area_vector(ring)
  var found = near.filter(other => {
    area = -shown.dot(@flats[other].normal)
    0.0 < area < @flats[other].area * (1.0 - least_share_left) and not @owners.has(other)
  })

  found.sort_by(other => (not @rim(other).shares_a_piece(@rim(rank)), -other))
  found
}

fn Search.has_hole_around(edit self, owner: RimRank, ring: [Vertex], near: [RimRank]) -> Bool {
  for other in near {
    if @owners.get(other) == owner and @holds(other, ring) { return true }
  }

  false
}

// Returns true if a ring is in a flat rim's plane, and inside it. They may touch.
fn Search.holds(edit self, rank: RimRank, ring: [Vertex]) -> Bool {
  flat = @flats[rank]
  if not ring.all(point => flat.is_level_with(point)) { return false }
  if @polygons[rank] is none {
    @polygons[rank] = Polygon.new(@rim(rank).places(@vertices).map(point => flat.see(point)))
  }

  @polygons[rank] is some(polygon) and polygon.holds(flat.see_shrunk(ring))
}

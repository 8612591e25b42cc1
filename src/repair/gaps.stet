// Finds the rings of open edges in a mesh.

import ./sides { Side, by_edge }

// Sides with no partner, each of which starts where the last one ends. No vertex comes twice, and
// the first is the earliest.
pub type Rim = List<Side>

// Puts each side that has no partner in one rim. The rims are in order of their first sides.
pub fn find_rims(sides: [Side], vertex_count: Int) -> List<Rim> {
  var open = List<Side>()
  for sharing in by_edge(sides) { open.append(unpaired(sharing)) }

  // As many open sides arrive at a vertex as leave it, so these two orders line up.
  open.sort_by_int(side => side.end)
  var next = List.filled_by(open.size, at => at)
  next.sort_by_int(at => open[at].start)

  var rims = trace(open, next, vertex_count)
  rims.sort_by(rim => (rim[0].start, rim[0].end))
  rims
}

// Returns the sides of one edge that are left once those that run opposite ways are paired.
fn unpaired(sharing: [Side]) -> List<Side> {
  var left = List<Side>()
  for side in sharing {
    if left.last() is some(last) and last.start == side.end {
      _ = left.pop()
    } else {
      left.push(side)
    }
  }

  left
}

// Follows each side to the next, and cuts off a rim whenever the path comes back to a vertex.
fn trace(open: [Side], next: [Int], vertex_count: Int) -> List<Rim> {
  var rims = List<Rim>(), path = List<Side>(), is_traced = List.filled(open.size, false)
  var place_in_path: List<Int?> = List.filled(vertex_count, none)
  for first in 0..open.size {
    var at = first
    while not is_traced[at] {
      decreases is_traced.count(is_done => not is_done)

      is_traced[at] = true
      place_in_path[open[at].start] = path.size
      path.push(open[at])
      if place_in_path[open[at].end] is some(place) {
        var rim = path.split_off(place)
        for side in rim { place_in_path[side.start] = none }
        rim.rotate_left(rim.find_min_by(side => side.start) else panic("a rim has sides"))
        rims.push(rim)
      }

      at = next[at]
    }
  }

  rims
}

// Orders rings: from the left, then by size to be given parents, and last as a layer lists them.

import ../bounds { BoundsTree }
import ../crossing { Crossing, compare }
import ../nesting { Placement, has_parents_first }
import ../ring { Ring }
import ./containment { wins_tie }

// A ring reaches further left than any that's inside it, unless they touch there. Then the larger
// is outermost, unless rounding hides which that is.
pub fn outermost_first(rings: [Ring]) -> List<Int> {
  claim is_permutation(result, range_list(0, rings.size))

  leftmost = rings.map(ring => leftmost_crossing(ring))

  var order = List.filled_by(rings.size, at => at)
  order.sort_with((a, b) => {
    sign = compare(leftmost[a], leftmost[b], :x)
    if sign != 0 { sign < 0 } else { rings[a].most_area() > rings[b].most_area() }
  })

  var settled = List<Int>()
  while settled.size < order.size {
    invariant settled.size <= order.size and is_permutation(settled, order[..settled.size])

    rest = order[settled.size..]
    tied = rest[..count_tied(rings, leftmost, rest)]
    if tied.all(at => rings[at].is_hole() == rings[tied[0]].is_hole()) {
      settled.extend(tied)
    } else {
      settled.extend(shallowest_first(rings, tied))
    }
  }

  settled
}

// Counts the rings at the start of `order` that reach equally far left, and are too close in size
// to tell apart.
fn count_tied(rings: [Ring], leftmost: [Crossing], order: [Int]) -> Size {
  var least = rings[order[0]].least_area()
  for count in 1..order.size {
    at = order[count]
    if rings[at].most_area() < least or compare(leftmost[order[0]], leftmost[at], :x) != 0 {
      return count
    }

    least = min(least, rings[at].least_area())
  }

  order.size
}

// Orders some of the rings by how many of the others are around each one.
fn shallowest_first(rings: [Ring], some_rings: [Int]) -> List<Int> {
  claim is_permutation(result, some_rings)

  upward = some_rings.sorted_by(at => rings[at].crossings[0].point.y)
  tree = BoundsTree.new(upward.map(at => rings[at].extent()))

  var depths = Map<Int, Int>(), found = List<Int>()
  for at in upward {
    tree.find(rings[at].crossings[0].bounds(), edit found)
    depths[at] = found.count(hit => upward[hit] != at and wins_tie(rings[upward[hit]], rings[at]))
  }

  some_rings.sorted_by(at => depths[at])
}

fn leftmost_crossing(ring: Ring) -> Crossing {
  var leftmost = ring.crossings[0]
  for crossing in ring.crossings[1..] {
    if compare(crossing, leftmost, :x) < 0 { leftmost = crossing }
  }

  leftmost
}

// Rings that are too close in size to tell apart stay in the order that they're given in.
pub fn largest_first(rings: [Ring], order: [Int]) -> List<Int> {
  claim is_permutation(result, order)

  var classes = List.filled(rings.size, 0), class = 0, least = F64.infinity()
  for at in order.sorted_by(at => -rings[at].most_area()) {
    if rings[at].most_area() < least { class += 1 }
    least = min(least, rings[at].least_area())
    classes[at] = class
  }

  order.sorted_by(at => classes[at])
}

// Puts placements in the order of their rings' ranks, except that a child waits for its parent.
pub fn reordered(placements: [Placement], rings: [Ring], ranks: [Int]) -> List<Placement> {
  proved require has_parents_first(placements, rings)

  claim is_permutation(result.map(placed => placed.ring), placements.map(placed => placed.ring))
  claim has_parents_first(result, rings)

  // A key is the rank that a ring waits for, its depth below that ring, and its own rank.
  var keys = List<(Int, Int, Int)>()
  for place, placed in placements {
    invariant keys.size == place and every at in 0..place {
      if placements[at].parent is some(parent) { keys[parent] < keys[at] }
    }

    rank = ranks[placed.ring]
    keys.push(
      if placed.parent is some(parent) and keys[parent].0 >= rank {
        (keys[parent].0, keys[parent].1 + 1, rank)
      } else {
        (rank, 0, rank)
      }
    )
  }

  order = List.filled_by(placements.size, place => place).sorted_by(place => keys[place])
  moved_to = positions_in(order)
  moved = order.map(place => {
    Placement { ..placements[place], parent: placements[place].parent.map(at => moved_to[at]) }
  })

  prove is_permutation(order, range_list(0, placements.size))
  prove every at in 0..placements.size { order.get(moved_to[at]) == at }
  moved
}

// Returns where each number is in a list of all those below its size.
pub fn positions_in(order: [Int]) -> List<Int> {
  claim result.size == order.size
  claim every number in order {
    0 <= number < order.size and order.get(result[number]) == number
  }

  var positions = List.filled(order.size, 0)
  for position, number in order { positions[number] = position }
  positions
}

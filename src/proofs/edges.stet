// The terms and lemmas that only the proof of `link` needs.

part of edges

// The ends of a side's edge, with the lesser first.
spec fn ends_of(corners: Triangle, side: Int) -> (Int, Int) {
  (start, end) = run_of(corners, side)
  (min(start, end), max(start, end))
}

spec fn edge_number(ends: (Int, Int), vertex_count: Int) -> Int { ends.0 * vertex_count + ends.1 }

proof fn edge_numbers_differ(a: (Int, Int), b: (Int, Int), vertex_count: Int) {
  require 0 <= a.1 < vertex_count and 0 <= b.1 < vertex_count

  claim (edge_number(a, vertex_count) == edge_number(b, vertex_count)) == (a == b)
}

spec fn runs_down(vertices: [Vertex], ends: (Int, Int)) -> Bool {
  vertices.get(ends.0) is some(start) and vertices.get(ends.1) is some(end) and start.z >= end.z
}

spec fn NumberedHalfEdge.id(self) -> Int { 3 * @triangle + @side }

spec fn NumberedHalfEdge.ends(self, triangles: [Triangle]) -> (Int, Int) {
  if triangles.get(@triangle) is some(corners) { ends_of(corners, @side) } else { (0, 0) }
}

spec fn NumberedHalfEdge.is_in(self, triangles: [Triangle]) -> Bool {
  triangles.get(@triangle) is some(corners)
    and @is_forward == (run_of(corners, @side).0 < run_of(corners, @side).1)
}

spec fn Links.is_open(self, half: NumberedHalfEdge) -> Bool {
  @neighbors.get(half.triangle) is some(across) and across[half.side] is none
}

// These are different sides of one edge, and none has a partner yet.
spec fn Links.are_waiting(self, halves: [NumberedHalfEdge], ends: (Int, Int)) -> Bool {
  halves.all_distinct(half => half.id()) and every half in halves {
    half.is_in(@triangles) and half.ends(@triangles) == ends and @is_open(half)
  }
}

spec fn Links.has_no_pair_among(self, halves: [NumberedHalfEdge]) -> Bool {
  every a in halves {
    every b in halves {
      if @is_open(a) and @is_open(b) { a.is_forward == b.is_forward }
    }
  }
}

spec fn Links.differs_only_on(self, before: Links, ends: (Int, Int)) -> Bool {
  @triangles == before.triangles
    and @neighbors.size == before.neighbors.size
    and every at, corners in @triangles {
      every side in 0..3 {
        ends_of(corners, side) == ends
          or (@neighbors[at][side] is none) == (before.neighbors[at][side] is none)
      }
    }
}

spec fn has_way(spokes: [Spoke], at: Int, is_leaving: Bool) -> Bool {
  spokes.get(at) is some(spoke) and spoke.is_leaving == is_leaving
}

spec fn times_paired(pairs: [(Int, Int)], at: Int) -> Int {
  pairs.count(pair => pair.0 == at or pair.1 == at)
}

proof fn a_later_pair_counts(pairs: [(Int, Int)], done: Int, at: Int) {
  require 0 <= done < pairs.size and (at == pairs[done].0 or at == pairs[done].1)

  claim times_paired(pairs[..done], at) < times_paired(pairs, at)

  if done + 1 < pairs.size { a_later_pair_counts(pairs[..pairs.size - 1], done, at) }
}

spec fn are_all_sides(halves: [NumberedHalfEdge], triangles: [Triangle]) -> Bool {
  every triangle in 0..triangles.size {
    every side in 0..3 {
      any half in halves { half.triangle == triangle and half.side == side }
    }
  }
}

proof fn no_pair_is_left(links: Links, halves: [NumberedHalfEdge]) {
  require are_all_sides(halves, links.triangles)
    and every half in halves { half.is_in(links.triangles) }
  require every corners in links.triangles { has_three_vertices(corners) }
  require every a in halves {
    every b in halves {
      if a.ends(links.triangles) == b.ends(links.triangles)
          and links.is_open(a)
          and links.is_open(b) {
        a.is_forward == b.is_forward
      }
    }
  }

  claim leaves_no_pair(links.triangles, links.neighbors)
}

// No two sides that lack a neighbor could have been paired.
spec fn leaves_no_pair(triangles: [Triangle], neighbors: [Neighbors]) -> Bool {
  neighbors.size == triangles.size and every at in 0..triangles.size {
    every side in 0..3 {
      every other in 0..triangles.size {
        every back in 0..3 {
          if neighbors[at][side] is none and neighbors[other][back] is none {
            not are_opposite(run_of(triangles[at], side), run_of(triangles[other], back))
          }
        }
      }
    }
  }
}

// What one side adds to the surplus from `start` to `end`.
spec fn flow(run: (Int, Int), start: Int, end: Int) -> Int {
  Int(run == (start, end)) - Int(run == (end, start))
}

spec fn linked_flow(
  triangles: [Triangle],
  neighbors: [Neighbors],
  at: Int,
  start: Int,
  end: Int,
) -> Int {
  corners = triangles.get(at) else return 0
  across = neighbors.get(at) else return 0
  (if across[0] is none { 0 } else { flow(run_of(corners, 0), start, end) })
    + (if across[1] is none { 0 } else { flow(run_of(corners, 1), start, end) })
    + (if across[2] is none { 0 } else { flow(run_of(corners, 2), start, end) })
}

// The part of a surplus that comes from sides that have a neighbor.
spec fn linked_surplus(triangles: [Triangle], neighbors: [Neighbors], start: Int, end: Int) -> Int {
  range_list(0, triangles.size).sum(at => linked_flow(triangles, neighbors, at, start, end))
}

proof fn linking_one_side(
  triangles: [Triangle],
  before: [Neighbors],
  after: [Neighbors],
  half: NumberedHalfEdge,
  start: Int,
  end: Int,
) {
  require before.size == triangles.size
    and after.size == triangles.size
    and 0 <= half.triangle < triangles.size
  require before[half.triangle][half.side] is none and after[half.triangle][half.side] is not none
  require every at in 0..triangles.size { at == half.triangle or after[at] == before[at] }
  require every side in 0..3 {
    side == half.side or after[half.triangle][side] == before[half.triangle][side]
  }

  claim linked_surplus(triangles, after, start, end)
    == linked_surplus(triangles, before, start, end)
      + flow(run_of(triangles[half.triangle], half.side), start, end)

  sum_differs_at(
    range_list(0, triangles.size),
    half.triangle,
    at => linked_flow(triangles, after, at, start, end),
    at => linked_flow(triangles, before, at, start, end),
  )
}

// Linked sides cancel, so a surplus comes from the sides that are left, which all run one way.
proof fn gaps_match_surpluses(links: Links) {
  require leaves_no_pair(links.triangles, links.neighbors)

  claim has_only_real_gaps(links.triangles, links.neighbors)
  claim if every across in links.neighbors {
    every side in 0..3 { across[side] is not none }
  } {
    is_balanced(links.triangles)
  }

  prove every at in 0..links.triangles.size {
    every side in 0..3 {
      if links.neighbors[at][side] is none {
        surplus(
          links.triangles,
          run_of(links.triangles[at], side).0,
          run_of(links.triangles[at], side).1,
        ) > 0
      }
    }
  } by {
    (start, end) = run_of(links.triangles[at], side)
    open_sides_add(links.triangles, links.neighbors, start, end, links.triangles.size)
  }

  if every across in links.neighbors {
    every side in 0..3 { across[side] is not none }
  } {
    prove every start: Int {
      every end: Int { surplus(links.triangles, start, end) == 0 }
    } by {
      open_sides_add(links.triangles, links.neighbors, start, end, links.triangles.size)
    }
  }
}

spec fn has_open_run(corners: Triangle, across: Neighbors, start: Int, end: Int) -> Bool {
  any side in 0..3 {
    across[side] is none and run_of(corners, side) == (start, end)
  }
}

// If no open side runs against an edge, those that run along it add to the linked sides' surplus.
proof fn open_sides_add(
  triangles: [Triangle],
  neighbors: [Neighbors],
  start: Int,
  end: Int,
  count: Int,
) {
  require neighbors.size == triangles.size and 0 <= count <= triangles.size
  require every at in 0..count { not has_open_run(triangles[at], neighbors[at], end, start) }

  spec linked = range_list(0, count).sum(at => linked_flow(triangles, neighbors, at, start, end))
  claim if any at in 0..count { has_open_run(triangles[at], neighbors[at], start, end) } {
    surplus(triangles[..count], start, end) > linked
  } else {
    surplus(triangles[..count], start, end) == linked
  }

  if count > 0 {
    open_sides_add(triangles, neighbors, start, end, count - 1)
    prove triangles[..count] == triangles[..count - 1] + [triangles[count - 1]]
  }
}

// The terms and lemmas that only the proof of `link` needs.

part of edges

// The ends of a side's edge, with the lesser first.
spec fn ends_of(corners: Triangle, side: Int) -> (Int, Int) {
  (start, end) = run_of(corners, side)
  (min(start, end), max(start, end))
}

spec fn edge_number(ends: (Int, Int), vertex_count: Int) -> Int { ends.0 * vertex_count + ends.1 }

proof fn edge_numbers_differ(a: (Int, Int), b: (Int, Int), vertex_count: Int) {
  require 0 <= a.1 < vertex_count and 0 <= b.1 < vertex_count

  claim (edge_number(a, vertex_count) == edge_number(b, vertex_count)) == (a == b)
}

spec fn runs_down(vertices: [Vertex], ends: (Int, Int)) -> Bool {
  vertices.get(ends.0) is some(start) and vertices.get(ends.1) is some(end) and start.z >= end.z
}

spec fn HalfEdge.id(self) -> Int { 3 * @triangle + @side }

spec fn HalfEdge.ends(self, triangles: [Triangle]) -> (Int, Int) {
  if triangles.get(@triangle) is some(corners) { ends_of(corners, @side) } else { (0, 0) }
}

spec fn HalfEdge.is_in(self, triangles: [Triangle]) -> Bool {
  triangles.get(@triangle) is some(corners)
    and @is_forward == (run_of(corners, @side).0 < run_of(corners, @side).1)
}

spec fn Links.is_open(self, half: HalfEdge) -> Bool {
  @neighbors.get(half.triangle) is some(across) and across[half.side] is none
}

// These are different sides of one edge, and none has a partner yet.
spec fn Links.are_waiting(self, halves: [HalfEdge], ends: (Int, Int)) -> Bool {
  halves.all_distinct(half => half.id()) and every half in halves {
    half.is_in(@triangles) and half.ends(@triangles) == ends and @is_open(half)
  }
}

spec fn Links.has_no_pair_among(self, halves: [HalfEdge]) -> Bool {
  every a in halves {
    every b in halves {
      if @is_open(a) and @is_open(b) { a.is_forward == b.is_forward }
    }
  }
}

spec fn Links.differs_only_on(self, before: Links, ends: (Int, Int)) -> Bool {
  @triangles == before.triangles
    and @neighbors.size == before.neighbors.size
    and every at, corners in @triangles {
      every side in 0..3 {
        ends_of(corners, side) == ends
          or (@neighbors[at][side] is none) == (before.neighbors[at][side] is none)
      }
    }
}

spec fn are_all_sides(halves: [HalfEdge], triangles: [Triangle]) -> Bool {
  every triangle in 0..triangles.size {
    every side in 0..3 {
      any half in halves { half.triangle == triangle and half.side == side }
    }
  }
}

proof fn no_pair_is_left(
  links: Links,
  halves: [HalfEdge],
  at: Int,
  side: Int,
  other: Int,
  back: Int,
) {
  require 0 <= at < links.triangles.size
    and 0 <= other < links.triangles.size
    and 0 <= side < 3
    and 0 <= back < 3
  require are_all_sides(halves, links.triangles)
    and every half in halves { half.is_in(links.triangles) }
  require has_three_vertices(links.triangles[at])
  require every a in halves {
    every b in halves {
      if a.ends(links.triangles) == b.ends(links.triangles)
          and links.is_open(a)
          and links.is_open(b) {
        a.is_forward == b.is_forward
      }
    }
  }

  claim if links.neighbors[at][side] is none and links.neighbors[other][back] is none {
    not are_opposite(run_of(links.triangles[at], side), run_of(links.triangles[other], back))
  }

  if halves.first_where(half => half.triangle == at and half.side == side) is some(a)
      and halves.first_where(half => half.triangle == other and half.side == back) is some(b) {
    prove if a.ends(links.triangles) == b.ends(links.triangles)
        and links.is_open(a)
        and links.is_open(b) {
      a.is_forward == b.is_forward
    }
  }
}

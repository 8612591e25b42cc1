// The terms in which a repair's claims are stated.

part of repair

spec fn is_usable(limit: F64) -> Bool { 0.0 <= limit < F64.infinity() }

// Each given triangle is dropped, welded and turned just as the report says, and keeps its number.
// The rest are those of the fills.
spec fn Report.accounts_for(self, numbered: [Triangle?], given: [Triangle]) -> Bool {
  numbered.size >= given.size
    and are_numbered(@filled, given.size, numbered.size)
    and every at in 0..given.size {
      [a, b, c] = given[at]
      corners = [joined_by(@welded, a), joined_by(@welded, b), joined_by(@welded, c)]
      if @dropped.has(at) {
        numbered[at] is none
      } else {
        numbered[at] == if @turned.has(at) { turned_over(corners) } else { corners }
      }
    }
}

// The fills name the numbers from `first` to just before `end`, in order, and no others.
spec fn are_numbered(fills: [Fill], first: Int, end: Int) -> Bool {
  fills.flat_map(filled => filled.triangles) == range_list(first, end)
}

spec fn joined_by(welds: [Weld], vertex: Int) -> Int {
  if welds.find_where(weld => weld.vertex == vertex) is some(at) {
    welds[at].joined
  } else {
    vertex
  }
}

spec fn joined_in(joins: [Int], vertex: Int) -> Int { joins.get(vertex) else vertex }

spec fn are_within(welds: [Weld], vertices: [Vertex], reach: F64) -> Bool {
  every weld in welds {
    vertices.get(weld.vertex) is some(start)
      and vertices.get(weld.joined) is some(end)
      and distance(start, end) <= reach
  }
}

// The mesh has each triangle under its number, as it's saved or, only if closed, turned over. One
// that was dropped names a vertex twice, and so is never cut.
spec fn Repair.slices_its_triangles(self) -> Bool {
  held = @numbered.map(corners => corners else [0, 0, 0])
  @mesh.triangles == held or (@mesh.is_closed() and are_given_or_turned(@mesh.triangles, held))
}

// The terms and lemmas that only the proof of `Mesh.new` needs.

part of mesh

// What one triangle adds to the surplus from `start` to `end`.
spec fn own_surplus(corners: Triangle, start: Int, end: Int) -> Int {
  sides_along(corners, start, end) - sides_along(corners, end, start)
}

spec fn with_turned(triangles: [Triangle], is_chosen: [Bool]) -> [Triangle] {
  range_list(0, triangles.size).map(at => {
    corners = triangles.get(at) else [0, 0, 0]
    if is_chosen.get(at) == true { turned_over(corners) } else { corners }
  })
}

// Whole shells are closed, so the mesh stays closed whichever of them are turned.
proof fn turning_shells_keeps_balance(
  before: [Triangle],
  neighbors: [Neighbors],
  is_chosen: [Bool],
) {
  require edges.are_paired(before, neighbors)
    and every corners in before { has_three_vertices(corners) }
  require every across in neighbors {
    every side in 0..3 { across[side] is not none }
  }

  require is_chosen.size == before.size
  require every at, across in neighbors {
    every side in 0..3 {
      if across[side] is some(other) { is_chosen.get(other) == is_chosen[at] }
    }
  }

  spec after = with_turned(before, is_chosen)
  claim is_balanced(after)

  prove every start: Int {
    every end: Int { surplus(after, start, end) == 0 }
  } by {
    partners = range_list(0, before.size).map(at => partner(before, neighbors, at, start, end))
    values = after.map(corners => own_surplus(corners, start, end))
    prove every at in 0..before.size { cancels(values, partners, at) } by {
      partners_lead_back(before, neighbors, at, start, end)
    }

    opposites_cancel(values, partners, before.size)
    prove surplus(after, start, end) == values.sum()
    prove paired_sum(values, partners, before.size) == values.sum()
  }
}

// The triangle across an edge, or the triangle itself if it isn't on that edge.
spec fn partner(
  triangles: [Triangle],
  neighbors: [Neighbors],
  at: Int,
  start: Int,
  end: Int,
) -> Int {
  corners = triangles.get(at) else return at
  across = neighbors.get(at) else return at
  if is_on(corners, 0, start, end) { return across[0] else at }
  if is_on(corners, 1, start, end) { return across[1] else at }
  if is_on(corners, 2, start, end) { across[2] else at } else { at }
}

spec fn is_on(corners: Triangle, side: Int, start: Int, end: Int) -> Bool {
  edges.run_of(corners, side) == (start, end) or edges.run_of(corners, side) == (end, start)
}

proof fn partners_lead_back(
  triangles: [Triangle],
  neighbors: [Neighbors],
  at: Int,
  start: Int,
  end: Int,
) {
  require edges.are_paired(triangles, neighbors)
    and every corners in triangles { has_three_vertices(corners) }
  require 0 <= at < triangles.size and every side in 0..3 { neighbors[at][side] is not none }

  spec other = partner(triangles, neighbors, at, start, end)
  claim 0 <= other < triangles.size and partner(triangles, neighbors, other, start, end) == at
  claim other == at or any side in 0..3 { neighbors[at][side] == other }
  claim own_surplus(triangles[other], start, end) == -own_surplus(triangles[at], start, end)
}

spec fn cancels(values: [Int], partners: [Int], at: Int) -> Bool {
  partners.get(at) is some(other)
    and partners.get(other) == at
    and values.get(at) is some(value)
    and values.get(other) == -value
}

// Adds up the first `count` values, but for those whose partners come after them all.
spec fn paired_sum(values: [Int], partners: [Int], count: Int) -> Int {
  range_list(0, count).sum(at => paired_value(values, partners, count, at))
}

spec fn paired_value(values: [Int], partners: [Int], count: Int, at: Int) -> Int {
  if partners.get(at) is some(other) and other < count { values.get(at) else 0 } else { 0 }
}

proof fn opposites_cancel(values: [Int], partners: [Int], count: Int) {
  require 0 <= count <= values.size and partners.size == values.size
  require every at in 0..values.size { cancels(values, partners, at) }

  claim paired_sum(values, partners, count) == 0

  if count == 0 { return }

  last = count - 1
  opposites_cancel(values, partners, last)
  if partners[last] < last {
    sum_differs_at(
      range_list(0, last),
      partners[last],
      at => paired_value(values, partners, count, at),
      at => paired_value(values, partners, last, at),
    )
  }
}

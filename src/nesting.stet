// Finds the outer loop that each hole is in, and the hole that each island is in.
//
// In nesting/, ordering.stet orders the rings, parents.stet chooses their parents, and
// containment.stet measures how they lie in each other for both.

import ./nesting/ordering { outermost_first, positions_in, reordered }
import ./nesting/parents { find_parents }
import ./ring { Ring }

// `ring` is a position in the list of rings, and `parent` is a position in the list of Placements.
internal data Placement { ring: Int, parent: Int? }

// Where the mesh has gaps. They're `here` if the layer has open chains.
internal type Gaps = nowhere | elsewhere | here

// Orders the rings from left to right, and gives each a ring of the other kind that holds it. A
// parent comes before its children, even those that reach further left. Each ring must have an
// area.
internal fn nest(rings: [Ring], gaps: Gaps) -> List<Placement> {
  claim is_permutation(result.map(placed => placed.ring), range_list(0, rings.size))
  claim has_parents_first(result, rings)

  from_left = outermost_first(rings)
  reordered(find_parents(rings, from_left, gaps), rings, ranks: positions_in(from_left))
}

internal spec fn has_parents_first(placements: [Placement], rings: [Ring]) -> Bool {
  every place, placed in placements {
    0 <= placed.ring < rings.size
      and if placed.parent is some(parent) {
        0 <= parent < place
          and rings.get(placements[parent].ring) is some(around)
          and around.is_hole() != rings[placed.ring].is_hole()
      }
  }
}

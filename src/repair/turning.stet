// Decides which triangles to turn, so that they face as their neighbors do.

import graph { UnionFind }
import ../mesh { Triangle, Vertex }
import ./half_edges { HalfEdge }
import ./hinges { Hinges }
import ./measure { areas }

// Areas tie if they differ by less than this share of their sum, since rounding could account for
// it.
const tie = 1e-12

// Says for each triangle whether to turn it. Those of a one-sided surface stay as they are.
pub fn find_reversed(
  vertices: [Vertex],
  triangles: [Triangle?],
  edges: [[HalfEdge]],
  hinges: Hinges,
) -> List<Bool> {
  // The number 2n stands for the way that triangle n faces, and 2n + 1 for the other way.
  var facings = UnionFind.new()
  for edge, sharing in edges {
    [a, b] = sharing else continue
    if hinges.has(edge, a.start) { continue }

    // The two sides of a shared wall belong to different bodies, even where nothing else is left.
    if tip(triangles, a) == tip(triangles, b) { continue }

    clash = Int(a.start == b.start)
    _ = facings.union(2 * a.triangle, 2 * b.triangle + clash)
    _ = facings.union(2 * a.triangle + 1, 2 * b.triangle + 1 - clash)
  }

  labels = facings.labels(2 * triangles.size)
  var totals = List.filled(labels.size, 0.0)
  for at, area in areas(vertices, triangles) { totals[labels[2 * at]] += area }

  // A label is the least number in its set, so the earliest triangle's facing has the lesser one.
  List.filled_by(triangles.size, at => {
    (own, other) = (labels[2 * at], labels[2 * at + 1])
    lead = totals[other] - totals[own]
    if lead.abs() <= tie * (totals[other] + totals[own]) { other < own } else { lead > 0.0 }
  })
}

// Returns the corner that's across from a side.
fn tip(triangles: [Triangle?], half: HalfEdge) -> Int {
  corners = triangles[half.triangle] else panic("a dropped triangle has no sides")
  corners.sum() - half.start - half.end
}

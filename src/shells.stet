// A shell is a set of triangles that are linked to each other, directly or through others. A body
// has one for its outside, which includes the walls of any bores, and one for each sealed cavity.

import ./edges { Neighbors }

// Names each triangle's shell by the first triangle that's in it.
internal fn label(neighbors: [Neighbors]) -> List<Int> {
  var shells = List.filled_by(neighbors.size, at => at), waiting = List<Int>()
  for first in 0..neighbors.size {
    if shells[first] != first { continue }

    waiting.push(first)
    while waiting.pop() is some(triangle) {
      for across in neighbors[triangle] {
        if across is some(next) and shells[next] != first {
          shells[next] = first
          waiting.push(next)
        }
      }
    }
  }

  shells
}

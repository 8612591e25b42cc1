// A shell is a set of triangles that are linked to each other, directly or through others. A body
// has one for its outside, which includes the walls of any bores, and one for each sealed cavity.

import ./edges { Neighbors }

const unlabeled = -1

// Returns each triangle's shell. They're numbered from 0, in the order of their first triangles.
internal fn label(neighbors: [Neighbors]) -> List<Int> {
  var shells = List.filled(neighbors.size, unlabeled), shell = 0, waiting = List<Int>()
  for first in 0..neighbors.size {
    if shells[first] != unlabeled { continue }

    shells[first] = shell
    waiting.push(first)
    while waiting.pop() is some(triangle) {
      for across in neighbors[triangle] {
        if across is some(next) and shells[next] == unlabeled {
          shells[next] = shell
          waiting.push(next)
        }
      }
    }

    shell += 1
  }

  shells
}

// A shell is a set of triangles that are linked to each other, directly or through others. A body
// has one for its outside, which includes the walls of any bores, and one for each sealed cavity.

import ./edges { Neighbors }

const unlabeled = -1

// Returns each triangle's shell. They're numbered from 0, in the order of their first triangles.
internal fn label(neighbors: [Neighbors]) -> List<Int> {
  proved require are_mutual(neighbors)

  claim result.size == neighbors.size
  claim every at in 0..neighbors.size { is_joined(neighbors[at], result, result[at]) }

  var shells = List.filled(neighbors.size, unlabeled), shell = 0, waiting = List<Int>()
  for first in 0..neighbors.size {
    invariant shell >= 0 and shells.size == neighbors.size and waiting.is_empty()
    invariant every at, own in shells { own == unlabeled or is_joined(neighbors[at], shells, own) }

    if shells[first] != unlabeled { continue }

    shells[first] = shell
    waiting.push(first)
    while waiting.pop() is some(triangle) {
      invariant every at in waiting { shells.get(at) == shell }

      // Only a triangle that's still waiting can have a neighbor outside its shell.
      invariant every at, own in shells {
        own == unlabeled or waiting.has(at) or is_joined(neighbors[at], shells, own)
      }

      for side, across in neighbors[triangle] {
        invariant shells[triangle] == shell and every at in waiting { shells.get(at) == shell }
        invariant every done in 0..side {
          if neighbors[triangle][done] is some(next) { shells.get(next) == shell }
        }

        invariant every at, own in shells {
          own == unlabeled
            or at == triangle
            or waiting.has(at)
            or is_joined(neighbors[at], shells, own)
        }

        if across is some(next) and shells[next] == unlabeled {
          shells[next] = shell
          waiting.push(next)
        }
      }
    }

    shell += 1
  }

  shells
}

// All of a triangle's neighbors are in this shell.
internal spec fn is_joined(across: Neighbors, shells: [Int], shell: Int) -> Bool {
  every side in 0..3 {
    if across[side] is some(next) { shells.get(next) == shell }
  }
}

spec fn are_mutual(neighbors: [Neighbors]) -> Bool {
  every at, across in neighbors {
    every side in 0..3 {
      if across[side] is some(next) {
        0 <= next < neighbors.size and any back in 0..3 { neighbors[next][back] == at }
      }
    }
  }
}

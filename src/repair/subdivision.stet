// Divides a polygon that has holes into polygons that have none, by cuts between its own corners.
//
// A line sweeps up the polygon. Where it comes to the foot of a hole, or of a notch, a cut goes
// back to the last corner that it passed in that stretch of the inside. Then it sweeps down and
// does the same. Each cut crosses a band that has no corner in it, so no two of them cross.

import math { tau }
import vectors { vec2 }
import ../crossing { Point }
import ./flats { is_left }

data RingCorner { place: Point, previous: Int, next: Int }

// The rings have the inside on their left, and don't touch. Their corners are numbered in one run,
// and each part is a list of those numbers. Whatever the rings are like, the parts run along each
// of their sides once, and along each cut once each way.
pub fn without_holes(rings: [List<Point>]) -> List<List<Int>> {
  // A slant keeps the line from coming to a whole row of corners at once.
  slant = vec2(1.0.cos(), 1.0.sin())

  var corners = List<RingCorner>()
  for ring in rings {
    first = corners.size
    for at, point in ring {
      corners.push(RingCorner {
        place: point.rotate(slant),
        previous: first + (at + ring.size - 1) % ring.size,
        next: first + (at + 1) % ring.size,
      })
    }
  }

  var cuts = Set.of(cuts_back(corners))
  cuts.extend(cuts_back(corners.map(corner => RingCorner { ..corner, place: -corner.place })))
  parts_between(corners, cuts)
}

// A stretch of the line that's inside. `side` is the corner that the side on its left runs down
// from, and `last` is the last corner that it passed.
data Stretch { side: Int, last: Int }

// Sweeps upward, and returns each cut with its earlier corner first.
fn cuts_back(corners: [RingCorner]) -> List<(Int, Int)> {
  var cuts = List<(Int, Int)>(), line = List<Stretch>()
  var is_passed = List.filled(corners.size, false)
  upward = List
    .filled_by(corners.size, at => at)
    .sorted_by(at => { (corners[at].place.y, corners[at].place.x) })

  for at in upward {
    RingCorner { place, previous, next } = corners[at]
    on_left = line.partition_point(Stretch { side, .. } => {
      side != at and is_left(place, (corners[side].place, corners[corners[side].next].place))
    })

    is_concave = not is_left(corners[next].place, (corners[previous].place, place))
    is_tip = is_passed[previous] == is_passed[next]
    if on_left > 0 and if is_tip { is_concave } else { is_passed[previous] } {
      last = replace(edit line[on_left - 1].last, at)
      if is_tip and not is_passed[next] { cuts.push((min(last, at), max(last, at))) }
    }

    // The stretch that ends here is the next one, unless sides cross.
    if is_passed[next] {
      ended = if line.get(on_left)?.side == at {
        on_left
      } else {
        line.find_where(stretch => stretch.side == at) else panic("it began at the next corner")
      }

      _ = line.remove(ended)
    }

    if not is_passed[previous] {
      line.insert(min(on_left, line.size), Stretch { side: previous, last: at })
    }

    is_passed[at] = true
  }

  cuts
}

// Follows the sides and the cuts, and turns as far left as it can at each corner.
fn parts_between(corners: [RingCorner], cuts: Set<(Int, Int)>) -> List<List<Int>> {
  var ends = List.filled(corners.size, List<Int>())
  for (a, b) in cuts {
    if corners[a].next == b or corners[b].next == a { continue }
    ends[a].push(b)
    ends[b].push(a)
  }

  var onward = Map<(Int, Int), Int>()
  for at, RingCorner { place, previous, next } in corners {
    ahead = corners[next].place - place
    ends[at].sort_by(end => {
      way = corners[end].place - place
      angle = ahead.cross(way).atan2(ahead.dot(way))
      if angle < 0.0 { angle + tau } else { angle }
    })

    var leaving = next
    for end in ends[at] { onward[(end, at)] = replace(edit leaving, end) }
    onward[(previous, at)] = leaving
  }

  var parts = List<List<Int>>()
  for first in onward.keys() {
    var step = first, part = List<Int>()
    while onward.swap_remove(step) is some(end) {
      decreases onward.size

      part.push(step.0)
      step = (step.1, end)
    }

    if not part.is_empty() { parts.push(part) }
  }

  parts
}

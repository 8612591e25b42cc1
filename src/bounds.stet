// Rectangles, and a tree that finds those that touch a given one.

import vectors { vec2 }
import ./crossing { Point }

const branching = 8

// A rectangle with sides along the axes, which includes its border.
internal data Bounds { low: Point, high: Point }

internal fn Bounds.around(point: Point, margin: F64) -> Bounds {
  Bounds { low: point - vec2(margin, margin), high: point + vec2(margin, margin) }
}

internal fn Bounds.union(self, other: Bounds) -> Bounds {
  Bounds { low: @low.min(other.low), high: @high.max(other.high) }
}

// Stretches a rectangle to the right without end.
internal fn Bounds.and_rightward(self) -> Bounds {
  Bounds { low: @low, high: vec2(F64.infinity(), @high.y) }
}

internal fn Bounds.touches(self, other: Bounds) -> Bool {
  @low.x <= other.high.x
    and other.low.x <= @high.x
    and @low.y <= other.high.y
    and other.low.y <= @high.y
}

// The first tier has the rectangles themselves, and each rectangle in a later tier covers a run of
// those in the tier before. The last tier has at most one.
internal type BoundsTree { tiers: List<List<Bounds>> }

// Searches are fast if rectangles that are close in the list are close in the plane too.
internal fn BoundsTree.new(take leaves: List<Bounds>) -> BoundsTree {
  var tiers = List<List<Bounds>>(), tier = leaves
  while tier.size > 1 {
    decreases tier.size

    covers = List.filled_by(tier.size.ceil_div(branching), run => {
      cover(tier[run * branching..].first_items(branching))
    })

    tiers.push(replace(edit tier, covers))
  }

  tiers.push(tier)
  BoundsTree { tiers }
}

fn cover(run: [Bounds]) -> Bounds {
  var all = run[0]
  for bounds in run[1..] { all = all.union(bounds) }
  all
}

// Replaces what's in `found` with the positions of the rectangles that touch `area`, in order.
internal fn BoundsTree.find(self, area: Bounds, edit found: List<Int>) {
  found.clear()
  @search(@tiers.size - 1, 0, area, edit found)
}

fn BoundsTree.search(self, tier: Size, first: Size, area: Bounds, edit found: List<Int>) {
  claim terminates

  for at in first..min(first + branching, @tiers[tier].size) {
    if not @tiers[tier][at].touches(area) { continue }

    // allow(deep-input): each tier is an eighth the size of the last, so there are at most 20.
    if tier == 0 { found.push(at) } else { @search(tier - 1, at * branching, area, edit found) }
  }
}

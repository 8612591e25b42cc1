// Rectangles and blocks, and a tree that finds those that touch a given one.

import vectors { vec2 }
import ./crossing { Point }
import ./mesh { Vertex }

const branching = 8

internal trait Region {
  union(self, other: Self) -> Self
  touches(self, other: Self) -> Bool
}

// A rectangle with sides along the axes, which includes its border.
internal data Bounds { low: Point, high: Point }

internal fn Bounds.around(point: Point, margin: F64) -> Bounds {
  Bounds { low: point - vec2(margin, margin), high: point + vec2(margin, margin) }
}

// Stretches a rectangle to the right without end.
internal fn Bounds.and_rightward(self) -> Bounds {
  Bounds { low: @low, high: vec2(F64.infinity(), @high.y) }
}

pub Bounds is Region {
  fn union(self, other: Bounds) -> Bounds {
    Bounds { low: @low.min(other.low), high: @high.max(other.high) }
  }

  fn touches(self, other: Bounds) -> Bool {
    @low.x <= other.high.x
      and other.low.x <= @high.x
      and @low.y <= other.high.y
      and other.low.y <= @high.y
  }
}

// The same in three dimensions.
internal data Block { low: Vertex, high: Vertex }

pub Block is Region {
  fn union(self, other: Block) -> Block {
    Block { low: @low.min(other.low), high: @high.max(other.high) }
  }

  fn touches(self, other: Block) -> Bool {
    @from_above().touches(other.from_above()) and @low.z <= other.high.z and other.low.z <= @high.z
  }
}

fn Block.from_above(self) -> Bounds { Bounds { low: @low.xy(), high: @high.xy() } }

// The first tier has the regions themselves, and each region in a later tier covers a run of
// those in the tier before. The last tier has at most one.
internal type RegionTree<R: Region + Plain> { tiers: List<List<R>> }
internal type BoundsTree = RegionTree<Bounds>

// Searches are fast if regions that are close in the list are close in space too.
internal fn RegionTree.new(take leaves: List<R>) -> RegionTree<R> {
  var tiers = List<List<R>>(), tier = leaves
  while tier.size > 1 {
    decreases tier.size

    covers = List.filled_by(tier.size.ceil_div(branching), run => {
      cover(tier[run * branching..].first_items(branching))
    })

    tiers.push(replace(edit tier, covers))
  }

  tiers.push(tier)
  RegionTree { tiers }
}

fn cover<R: Region + Plain>(run: [R]) -> R {
  var all = run[0]
  for region in run[1..] { all = all.union(region) }
  all
}

// Replaces what's in `found` with the positions of the regions that touch `area`, in order.
internal fn RegionTree.find(self, area: R, edit found: List<Int>) {
  found.clear()
  @search(@tiers.size - 1, 0, area, edit found)
}

fn RegionTree.search(self, tier: Size, first: Size, area: R, edit found: List<Int>) {
  claim terminates

  for at in first..min(first + branching, @tiers[tier].size) {
    if not @tiers[tier][at].touches(area) { continue }

    // allow(deep-input): each tier is an eighth the size of the last, so there are at most 20.
    if tier == 0 { found.push(at) } else { @search(tier - 1, at * branching, area, edit found) }
  }
}

// A tree of blocks that were given in any order. `leaves` has the position of each leaf's block.
internal type BlockIndex { tree: RegionTree<Block>, leaves: List<Int> }

// Keeps neighbors together by cutting the blocks into slabs along x, and those into columns.
internal fn BlockIndex.new(blocks: [Block]) -> BlockIndex {
  var width = 1
  while width * width * width < blocks.size { width += 1 }

  var leaves = List.filled_by(blocks.size, at => at)
  for axis, run in [width * width * width, width * width, width] {
    middles = blocks.map(block => (block.low + block.high).component(axis))
    for first in 0..leaves.size by run {
      leaves[first..min(first + run, leaves.size)].sort_by(at => middles[at])
    }
  }

  BlockIndex { tree: RegionTree.new(leaves.map(at => blocks[at])), leaves }
}

// Replaces what's in `found` with the positions of the blocks that touch `area`.
internal fn BlockIndex.find(self, area: Block, edit found: List<Int>) {
  @tree.find(area, edit found)
  for edit hit in found { hit = @leaves[hit] }
}

// Searches a ring's sides, and casts rays through them to the right.
//
// The rays are tilted, so that they don't run along a wall. This module makes them level by
// shearing every point, and up and down are meant of the sheared points. No other module needs to
// know, since shearing changes no area, nor what's inside what.

import math { ExactSum }
import ../bounds { Bounds, BoundsTree }
import ../crossing { Crossing, Point, compare, compare_sheared, turn }
import ../ring { Ring }

// An index of one ring's sides. Each method that takes a `ring` has to be given that same one.
pub type SideTree { tree: BoundsTree }

pub fn SideTree.new(ring: Ring) -> SideTree {
  leaves = List.filled_by(ring.crossings.size, at => sheared_bounds(ring.side(at)))
  SideTree { tree: BoundsTree.new(leaves) }
}

fn sheared_bounds(side: (Crossing, Crossing)) -> Bounds {
  side.0.sheared_bounds().union(side.1.sheared_bounds())
}

// Replaces what's in `found` with the positions of the sides that come close to another ring's
// side.
pub fn SideTree.find_near(self, side: (Crossing, Crossing), edit found: List<Int>) {
  @tree.find(sheared_bounds(side), edit found)
}

// Returns how many times the ring winds around one point, which is 0 if the point is outside. The
// answer is exact. `found` is scratch space.
pub fn SideTree.winding(self, ring: Ring, probe: Probe, edit found: List<Int>) -> Int {
  @tree.find(probe.start.sheared_bounds().and_rightward(), edit found)
  found.sum(side => probe.passing(ring.side(side)))
}

// Returns the area that's inside both rings. Each side of `inner` adds or takes away the part of
// `ring` that's to its right.
pub fn SideTree.shared_area(self, ring: Ring, inner: Ring) -> F64 {
  var total = ExactSum.new(), found = List<Int>()
  for at in 0..inner.crossings.size {
    side = inner.side(at)
    @tree.find(sheared_bounds(side).and_rightward(), edit found)
    for other in found { total.add(area_between(side, ring.side(other))) }
  }

  total.value().abs()
}

// Returns the area that has one side on its left and the other on its right. It's negative if one
// of them runs up and the other down.
fn area_between(left: (Crossing, Crossing), right: (Crossing, Crossing)) -> F64 {
  (a, b, c, d) = (left.0.sheared(), left.1.sheared(), right.0.sheared(), right.1.sheared())
  (low, high) = (max(min(a.y, b.y), min(c.y, d.y)), min(max(a.y, b.y), max(c.y, d.y)))
  if low >= high { return 0.0 }

  (below, above) = (x_at(c, d, low) - x_at(a, b, low), x_at(c, d, high) - x_at(a, b, high))
  (narrow, wide) = (min(below, above), max(below, above))
  if wide <= 0.0 { return 0.0 }

  // It's a trapezoid, or a triangle if the sides cross.
  widths = if narrow >= 0.0 { narrow + wide } else { wide * (wide / (wide - narrow)) }
  area = widths * (high - low) / 2.0
  if (a.y < b.y) == (c.y < d.y) { area } else { -area }
}

fn x_at(start: Point, end: Point, y: F64) -> F64 {
  start.x + (end.x - start.x) * ((y - start.y) / (end.y - start.y))
}

// A point that's just beside a ring, and so is on no side of any other ring, even one that touches
// it. It's infinitesimally far from `start` toward `end`, and then less far again to the left, or
// to the right if `leftward` is -1.
pub data Probe { start: Crossing, end: Crossing, leftward: Int }

// Returns 1 if a side passes to the probe's right going up, -1 if it does going down, or else 0.
fn Probe.passing(self, side: (Crossing, Crossing)) -> Int {
  (tail, head) = side
  rise = Int(@is_lower_than(head)) - Int(@is_lower_than(tail))
  if rise != 0 and @turn_from(tail, head, rise) == rise { rise } else { 0 }
}

fn Probe.is_lower_than(self, crossing: Crossing) -> Bool {
  at_start = compare_sheared(@start, crossing)
  if at_start != 0 { return at_start < 0 }

  heading = compare_sheared(@end, @start)
  if heading != 0 { heading < 0 } else { @leftward * compare(@end, @start, :x) < 0 }
}

// Returns 1 if the probe is to the left of a side, and -1 if it's to the right. `rise` is 1 if the
// side runs up, and -1 if it runs down.
fn Probe.turn_from(self, tail: Crossing, head: Crossing, rise: Int) -> Int {
  at_start = turn(tail, head, @start)
  if at_start != 0 { return at_start }

  heading = turn(tail, head, @end)
  if heading != 0 { heading } else { @leftward * rise * compare_sheared(@end, @start) }
}

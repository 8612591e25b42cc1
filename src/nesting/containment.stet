// Measures how one ring lies in another. There are two questions to ask:
// - `share` says how much of a ring is inside another. Every choice of a parent goes by that.
// - `wins_tie` says which of two rings is outermost when their sizes can't. It's only for ordering.

import ../crossing { Crossing, compare, rough_turn }
import ../ring { Ring }
import ./rays { Probe, SideTree }

// How much of one ring is inside another. `all` allows for rounding, which pushes walls that touch
// through each other.
pub type Share = little | most | all

// The tree of each ring's sides, made when it's first needed.
pub type SideTrees = Map<Int, SideTree>

// `inner` and `around` are positions in `rings`.
pub fn share(rings: [Ring], inner: Int, around: Int, edit trees: SideTrees) -> Share {
  edit sides = trees.get_or_insert_by(around, () => SideTree.new(rings[around]))
  if has_clearance(rings[around], sides, rings[inner]) { return :all }

  inside = sides.shared_area(rings[around], rings[inner])
  outside = rings[inner].signed_area.abs() - inside
  error = rings[inner].area_error + rings[around].area_error
  if outside > error {
    return if inside > outside + error { :most } else { :little }
  }

  // If rounding could account for both parts, the ring is too thin to go by its area.
  if inside > outside or not has_stray_corner(rings[around], sides, rings[inner]) {
    :all
  } else {
    :little
  }
}

// Of two rings that are too close in size to tell apart, returns true if the first is around the
// second. This makes no allowance for rounding.
pub fn wins_tie(around: Ring, inner: Ring) -> Bool {
  if has_stray_corner(around, SideTree.new(around), inner) { return false }
  if has_stray_corner(inner, SideTree.new(inner), around) { return true }

  // Each has all of the other's corners, but one may have a notch. If neither has, the outer loop
  // is taken for a plug that fills the hole.
  if around.is_hole() { not is_notched(around, inner) } else { is_notched(inner, around) }
}

// A shortcut for the usual case. Returns true if `inner` is inside `around`, whose sides are in
// `sides`, and surely doesn't meet it. False settles nothing.
fn has_clearance(around: Ring, sides: SideTree, inner: Ring) -> Bool {
  var found = List<Int>()
  for at in 0..inner.crossings.size {
    side = inner.side(at)
    sides.find_near(side, edit found)
    if found.any(other => may_meet(side, around.side(other))) { return false }
  }

  (start, end) = inner.side(0)
  sides.winding(around, Probe { start, end, leftward: 1 }, edit found) != 0
}

fn may_meet(a: (Crossing, Crossing), b: (Crossing, Crossing)) -> Bool {
  rough_turn(a.0, a.1, b.0) * rough_turn(a.0, a.1, b.1) <= 0
    and rough_turn(b.0, b.1, a.0) * rough_turn(b.0, b.1, a.1) <= 0
}

// Returns true if a corner of `inner` is outside `around`. Its sides may reach out even if none is,
// so this is only for rings whose areas can't settle it.
fn has_stray_corner(around: Ring, sides: SideTree, inner: Ring) -> Bool {
  var is_known_inside = false, found = List<Int>()
  for at in 0..inner.crossings.size {
    (start, end) = inner.side(at)

    // A ring can only get out by a side that comes close to the other ring.
    sides.find_near((start, end), edit found)
    stays_clear = found.is_empty()
    if is_known_inside and stays_clear { continue }
    if coincide(start, end) { continue }

    probe = Probe { start, end, leftward: if inner.is_hole() { -1 } else { 1 } }
    if sides.winding(around, probe, edit found) == 0 { return true }
    is_known_inside = stays_clear
  }

  false
}

// Returns true if there's a point just outside a corner of `ring` that's inside `other`.
fn is_notched(ring: Ring, other: Ring) -> Bool {
  sides = SideTree.new(other)

  var found = List<Int>()
  for at in 0..ring.crossings.size {
    (start, end) = ring.side(at)
    if coincide(start, end) { continue }

    outside = Probe { start, end, leftward: if ring.is_hole() { 1 } else { -1 } }
    if sides.winding(other, outside, edit found) != 0 { return true }
  }

  false
}

fn coincide(a: Crossing, b: Crossing) -> Bool { compare(a, b, :x) == 0 and compare(a, b, :y) == 0 }

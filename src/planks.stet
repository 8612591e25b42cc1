// Rectangles at any angle. One of them fits a long ring that's slanted, whose upright bounds would
// hold a great many of its neighbors.

import vectors { vec2 }
import ./bounds { Bounds, Region }
import ./crossing { Point }

// `bounds` is in coordinates whose x runs along `way`, which has a length of 1.
internal data Plank { way: Point, bounds: Bounds }

internal fn Plank.upright(bounds: Bounds) -> Plank { Plank { way: vec2(1.0, 0.0), bounds } }

// Returns a plank that holds everything within `margin` of some points, along each axis. It runs
// from the first toward the furthest.
internal fn Plank.around(points: [Point], margin: F64) -> Plank {
  end = points.max_by(point => (point - points[0]).length_squared()) else panic("there are points")
  along = (end - points[0]).normalize() else vec2(1.0, 0.0)
  way = if along.x < 0.0 { -along } else { along }

  var bounds = Bounds.around(seen_along(points[0], way), 0.0)
  for point in points {
    reach = 2.0 * margin + rounding_of(point)
    bounds = bounds.union(Bounds.around(seen_along(point, way), reach))
  }

  Plank { way, bounds }
}

internal fn Plank.area(self) -> F64 {
  size = @bounds.high - @bounds.low
  size.x * size.y
}

// Returns a corner at its left end.
internal fn Plank.start(self) -> Point { @bounds.low.rotate(@way) }

pub Plank is Region {
  fn union(self, other: Plank) -> Plank {
    own = Plank { way: @way, bounds: @bounds.union(other.bounds_along(@way)) }
    if other.way == @way { return own }

    rival = Plank { way: other.way, bounds: other.bounds.union(@bounds_along(other.way)) }
    if rival.area() < own.area() { rival } else { own }
  }

  // Two rectangles that don't touch can be parted by a line along a side of one of them.
  fn touches(self, other: Plank) -> Bool {
    if other.way == @way { return @bounds.touches(other.bounds) }
    @bounds.touches(other.bounds_along(@way)) and other.bounds.touches(@bounds_along(other.way))
  }
}

// Returns bounds that hold the plank, in coordinates whose x runs along another way.
fn Plank.bounds_along(self, way: Point) -> Bounds {
  if way == @way { return @bounds }

  turn = seen_along(@way, way)
  middle = (@bounds.low + @bounds.high).scale(0.5)
  half = (@bounds.high - @bounds.low).scale(0.5).abs()
  slack = rounding_of(middle) + rounding_of(half)
  reach = vec2(half.dot(turn.abs()) + slack, half.dot(vec2(turn.y, turn.x).abs()) + slack)
  Bounds { low: middle.rotate(turn) - reach, high: middle.rotate(turn) + reach }
}

fn seen_along(point: Point, way: Point) -> Point { vec2(way.dot(point), way.cross(point)) }

// Returns a bound on what rounding does to a point that's turned to another way.
fn rounding_of(point: Point) -> F64 { 16.0 * F64.epsilon() * point.max_abs_component() }

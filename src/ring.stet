// The shape of a closed walk.

import math { ExactSum }
import ./bounds { Bounds }
import ./crossing { Crossing }
import ./planks { Plank }

internal type Ring {
  // Side n runs from crossing n to the next one, and the last side runs back to the first crossing.
  internal readonly crossings: List<Crossing>,

  // The shell of the mesh that the ring is cut from.
  internal readonly shell: Int,

  // This is positive if the ring runs counterclockwise.
  internal readonly signed_area: F64,

  // A bound on how far rounding can have moved the area.
  internal readonly area_error: F64,
}

internal fn Ring.new(take crossings: List<Crossing>, shell: Int) -> Ring {
  require not crossings.is_empty()

  // The area is a sum of trapezoids that reach to the first point, so that it stays accurate far
  // from the origin.
  left = crossings[0].point.x
  var doubled_area = ExactSum.new(), length = 0.0, point_error = 0.0
  var start = crossings[crossings.size - 1].point
  for crossing in crossings {
    end = crossing.point
    doubled_area.add(((start.x - left) + (end.x - left)) * (end.y - start.y))
    length += (end.x - start.x).abs() + (end.y - start.y).abs()
    point_error = max(point_error, crossing.error())
    start = end
  }

  // A side that moves by the error sweeps a strip of that width. The factor leaves as much again
  // for rounding the trapezoids.
  strips = point_error * (length + F64(crossings.size) * point_error)
  area_error = 2.0 * strips + F64.smallest_normal()
  Ring { crossings, shell, signed_area: doubled_area.value() / 2.0, area_error }
}

// Returns false if the area is nothing, or so little that rounding could have changed its sign.
internal fn Ring.has_area(self) -> Bool { @signed_area.abs() > @area_error }

// The true area, without its sign, is between these two.
internal fn Ring.least_area(self) -> F64 { @signed_area.abs() - @area_error }
internal fn Ring.most_area(self) -> F64 { @signed_area.abs() + @area_error }

internal fn Ring.is_hole(self) -> Bool { @signed_area < 0.0 }

internal fn Ring.side(self, at: Int) -> (Crossing, Crossing) {
  (@crossings[at], @crossings[if at + 1 == @crossings.size { 0 } else { at + 1 }])
}

internal fn Ring.extent(self) -> Bounds {
  var extent = @crossings[0].bounds()
  for crossing in @crossings[1..] { extent = extent.union(crossing.bounds()) }
  extent
}

// Returns a rectangle that holds the ring. It's upright unless the ring fills little of that.
internal fn Ring.plank(self) -> Plank {
  upright = Plank.upright(@extent())
  if @most_area() > upright.area() / 4.0 { return upright }

  var error = 0.0
  for crossing in @crossings { error = max(error, crossing.error()) }
  slanted = Plank.around(@crossings.map(crossing => crossing.point), error)
  if slanted.area() < upright.area() / 2.0 { slanted } else { upright }
}

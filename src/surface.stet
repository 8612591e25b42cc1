// A closed surface, and the space that it encloses.

import ./bounds { Block, BlockIndex }
import ./exact { Exact, cross, difference }
import ./mesh { Triangle, Vertex }

// `volume` is six times the enclosed volume, to within `volume_error`. It's negative if the surface
// faces inward.
internal type Surface {
  triangles: List<Triangle>,
  internal readonly bounds: Block,
  internal readonly volume: F64,
  volume_error: F64,
}

// The volume is the sum of the columns between each triangle and the lowest point.
internal fn Surface.new(vertices: [Vertex], take triangles: List<Triangle>) -> Surface {
  var bounds = block_around(points(vertices, triangles[0]))
  for corners in triangles {
    bounds = bounds.union(block_around(points(vertices, corners)))
  }

  var volume = 0.0, magnitude = 0.0, heights = 0.0
  for corners in triangles {
    [a, b, c] = points(vertices, corners)
    (to_b, to_c, floor) = ((b - a).xy(), (c - a).xy(), bounds.low.z)
    height = (a.z - floor) + (b.z - floor) + (c.z - floor)
    volume += to_b.cross(to_c) * height
    magnitude += ((to_b.x * to_c.y).abs() + (to_b.y * to_c.x).abs()) * height
    heights += height + 1.0
  }

  // A column is rounded 8 times, and the sum once for each triangle. The last term is for
  // underflow.
  volume_error =
    F64(triangles.size + 8) * F64.epsilon() * magnitude + F64.smallest_normal() * heights
  Surface { triangles, bounds, volume, volume_error }
}

internal fn Surface.exact_volume(self, vertices: [Vertex]) -> Exact {
  var total = Exact(0.0)
  for corners in @triangles {
    [a, b, c] = points(vertices, corners)
    height = Exact(a.z).plus(Exact(b.z)).plus(Exact(c.z))
    total = total.plus(cross(exact.offset(a, b), exact.offset(a, c)).times(height))
  }

  total
}

internal fn Surface.faces_inward(self, vertices: [Vertex]) -> Bool {
  if @volume.abs() > @volume_error { @volume < 0.0 } else { @exact_volume(vertices).sign() < 0 }
}

// The true volume, without its sign, is between these two.
internal fn Surface.least_volume(self) -> F64 { @volume.abs() - @volume_error }
internal fn Surface.most_volume(self) -> F64 { @volume.abs() + @volume_error }

internal fn Surface.may_equal(self, other: Surface) -> Bool {
  @least_volume() <= other.most_volume() and other.least_volume() <= @most_volume()
}

// Returns an index of the triangles, which the searches below need.
internal fn Surface.index(self, vertices: [Vertex]) -> BlockIndex {
  index_triangles(vertices, @triangles)
}

internal fn index_triangles(vertices: [Vertex], triangles: [Triangle]) -> BlockIndex {
  BlockIndex.new(triangles.map(corners => block_around(points(vertices, corners))))
}

// Returns 1 if a point is inside a surface that faces outward, -1 if it's inside one that faces
// inward, and 0 if it's outside. The answer is exact, for a point that's infinitesimally higher,
// and less far again along x and then y. `found` is scratch space.
internal fn Surface.winding(
  self,
  vertices: [Vertex],
  index: BlockIndex,
  point: Vertex,
  edit found: List<Int>,
) -> Int {
  index.find(Block { low: point, high: Vertex { ..point, z: F64.infinity() } }, edit found)
  found.sum(at => facing_above(points(vertices, @triangles[at]), point))
}

// Of three rays from a point along the axes, returns how many cross an odd number of triangles. It
// doesn't matter how they face, and a gap is seldom in the way of more than one ray. `index` is
// from `index_triangles`, and `found` is scratch space.
internal fn odd_rays(
  vertices: [Vertex],
  triangles: [Triangle],
  index: BlockIndex,
  point: Vertex,
  edit found: List<Int>,
) -> Int {
  var odd = 0
  for axis in 0..3 {
    far = with_up(Vertex { ..with_up(point, axis), z: F64.infinity() }, axis)
    index.find(Block { low: point, high: far }, edit found)
    odd += found.count(at => {
      [a, b, c] = points(vertices, triangles[at])
      facing_above([with_up(a, axis), with_up(b, axis), with_up(c, axis)], with_up(point, axis))
        != 0
    }) % 2
  }

  odd
}

// Swaps one of a point's coordinates with its height.
fn with_up(point: Vertex, axis: Int) -> Vertex {
  match axis {
    0 => Vertex { ..point, x: point.z, z: point.x }
    1 => Vertex { ..point, y: point.z, z: point.y }
    else => point
  }
}

// Returns 1 if a triangle is straight above a point and faces up, -1 if it faces down, and
// otherwise
// 0.
fn facing_above(corners: [Vertex; 3], point: Vertex) -> Int {
  [a, b, c] = corners
  facing = side_of(a, b, point)
  is_in_line = facing != 0 and side_of(b, c, point) == facing and side_of(c, a, point) == facing
  if is_in_line and weighted_height(corners, point) == facing { facing } else { 0 }
}

// Returns 1 if a point is to the left of a line as seen from above, and -1 if it's to the right. An
// upright line has neither side.
fn side_of(start: Vertex, end: Vertex, point: Vertex) -> Int {
  if start.xy() == end.xy() { return 0 }

  (estimate, error) = doubled_area(point, start, end)
  if estimate.abs() > error {
    return if estimate > 0.0 { 1 } else { -1 }
  }

  sign = cross(exact.offset(point, start), exact.offset(point, end)).sign()
  if sign != 0 { sign } else if (end.y, start.x) < (start.y, end.x) { 1 } else { -1 }
}

// Returns the sign of the height of a triangle's plane above a point, times its area from above.
fn weighted_height(corners: [Vertex; 3], point: Vertex) -> Int {
  [a, b, c] = corners
  columns = [(a, b, c), (b, c, a), (c, a, b)]

  var estimate = 0.0, error = F64.smallest_normal()
  for (top, start, end) in columns {
    (area, area_error) = doubled_area(point, start, end)
    estimate += area * (top.z - point.z)
    error += 2.0 * area_error * (top.z - point.z).abs()
  }

  if estimate.abs() > error {
    return if estimate > 0.0 { 1 } else { -1 }
  }

  var total = Exact(0.0)
  for (top, start, end) in columns {
    area = cross(exact.offset(point, start), exact.offset(point, end))
    total = total.plus(area.times(difference(top.z, point.z)))
  }

  total.sign()
}

// Returns twice a triangle's signed area as seen from above, and a bound on its rounding.
fn doubled_area(a: Vertex, b: Vertex, c: Vertex) -> (F64, F64) {
  (to_b, to_c) = ((b - a).xy(), (c - a).xy())
  magnitude = (to_b.x * to_c.y).abs() + (to_b.y * to_c.x).abs()
  (to_b.cross(to_c), 4.0 * F64.epsilon() * magnitude + F64.smallest_normal())
}

// Returns points inside the surface that stand for equal shares of its area. They're clear of any
// wall that touches it. Those that would go right through a thin part are left out.
internal fn Surface.samples(
  self,
  vertices: [Vertex],
  count: Size,
  index: BlockIndex,
) -> List<Vertex> {
  var inside = @spots(vertices, count).map(spot => spot.point + spot.inward), found = List<Int>()
  inside.retain(point => @winding(vertices, index, point, edit found) != 0)
  inside
}

// A point on a surface, and a step to the inside. The step's length is the surface's volume over
// its area, which for a cube is a sixth of a side.
internal data Spot { point: Vertex, inward: Vertex }

internal fn Surface.spots(self, vertices: [Vertex], count: Size) -> List<Spot> {
  // In units of the surface's size, an area's square can't overflow.
  size = max((@bounds.high - @bounds.low).max_abs_component(), F64.smallest_normal())
  var normals = List<Vertex>(), areas_so_far = List<F64>(), area = 0.0, volume = 0.0
  for corners in @triangles {
    [a, b, c] = points(vertices, corners)
    normal = (b - a).scale(1.0 / size).cross((c - a).scale(1.0 / size))
    area += normal.length()
    volume += normal.dot((a - @bounds.low).scale(1.0 / size)) / 3.0
    normals.push(normal)
    areas_so_far.push(area)
  }

  depth = if area > 0.0 { size * (volume / area) } else { 0.0 }
  List.filled_by(count, nth => {
    share = (F64(nth) + 0.5) / F64(count)
    at = areas_so_far.partition_point(so_far => so_far < area * share)
    point = spread_over(points(vertices, @triangles[at]), nth)
    Spot { point, inward: normals[at].normalize_or_zero().scale(-depth) }
  })
}

// Returns one of a sequence of points that covers a triangle evenly. The steps are those of
// Roberts' R2 sequence, and the far half of its square is folded back.
fn spread_over(corners: [Vertex; 3], nth: Int) -> Vertex {
  [a, b, c] = corners
  s = (0.5 + 0.7548776662466927 * F64(nth + 1)) % 1.0
  t = (0.5 + 0.5698402909980532 * F64(nth + 1)) % 1.0
  (along_b, along_c) = if s + t > 1.0 { (1.0 - s, 1.0 - t) } else { (s, t) }
  a + (b - a).scale(along_b) + (c - a).scale(along_c)
}

fn points(vertices: [Vertex], corners: Triangle) -> [Vertex; 3] {
  [vertices[corners[0]], vertices[corners[1]], vertices[corners[2]]]
}

fn block_around(corners: [Vertex; 3]) -> Block {
  [a, b, c] = corners
  Block { low: a.min(b).min(c), high: a.max(b).max(c) }
}

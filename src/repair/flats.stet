// Rings that lie in a plane, and what lies inside them. It all allows for coordinates that were
// rounded to 32 bits.

import vectors { vec2 }
import ../bounds { Block, Bounds, BoundsTree }
import ../crossing { Point }
import ../mesh { Vertex }
import ./measure { area_vector, capped_slack, distance, length, rounding }

// If a ring is on average no wider than this share of its `blur`, rounding could have turned it
// over.
const least_width_in_blurs = 1.0 / 8.0

// Shrinking a ring takes at most about this share of its area, so that a thin one stays a ring.
const most_area_shrunk = 1.0 / 4.0

// It moves a corner by at most this share of the shorter side there, so that no side is reversed.
const most_side_shrunk = 1.0 / 8.0

// The plane of a flat ring, which runs counterclockwise as seen from the tip of `normal`. Rounding
// may have moved a vertex by `lift` off the plane, and by `blur` along it. The ring reaches `width`
// from the line that runs `right` from `origin`.
pub type Flat {
  origin: Vertex,
  right: Vertex,
  pub readonly normal: Vertex,
  width: F64,
  lift: F64,
  blur: F64,
  pub readonly area: F64,
  pub readonly block: Block,
}

// Returns none if the ring isn't flat, or is so thin that rounding could have turned it over.
pub fn Flat.new(ring: [Vertex]) -> Flat? {
  // Three vertices that are far apart give the plane that rounding tilts least.
  origin = try ring.max_by(point => distance(point, ring[0]))
  end = try ring.max_by(point => distance(point, origin))
  right = try (end - origin).normalize()
  tip = try ring.max_by(point => length(right.cross(point - origin)))
  across = try right.cross(tip - origin).normalize()
  shown = area_vector(ring).dot(across)

  var low = origin, high = origin
  for point in ring { (low, high) = (low.min(point), high.max(point)) }
  (far, size) = (low.abs().max(high.abs()), distance(origin, end))

  blur = capped_slack(rounding * (length(far) + size), size)
  lift = min(rounding * (across.abs().dot(far) + size), blur)
  if shown.abs() <= blur * size * least_width_in_blurs { return none }

  flat = Flat {
    origin,
    right,
    normal: if shown > 0.0 { across } else { -across },
    width: length(right.cross(tip - origin)),
    lift,
    blur,
    area: shown.abs(),
    block: Block { low: low.map(part => part - blur), high: high.map(part => part + blur) },
  }

  if ring.all(point => flat.is_level_with(point)) { flat } else { none }
}

pub fn Flat.is_level_with(self, point: Vertex) -> Bool {
  (point - @origin).dot(@normal).abs() <= @lift
}

// A quick test that any point inside the ring passes, however it's slanted.
pub fn Flat.may_hold(self, point: Vertex) -> Bool {
  @is_level_with(point) and @see(point).y.abs() <= @width + @blur
}

pub fn Flat.see(self, point: Vertex) -> Point {
  vec2((point - @origin).dot(@right), (point - @origin).dot(@normal.cross(@right)))
}

// Returns a ring in the plane's coordinates, with each corner drawn a hair inward. That parts it
// from any ring that it only touches.
pub fn Flat.see_shrunk(self, ring: [Vertex]) -> List<Point> {
  points = ring.map(point => @see(point))
  ways = List.filled_by(points.size, at => points[(at + 1) % points.size] - points[at])
  area = area_vector(ring).dot(@normal)
  hair = min(@blur, area.abs() / ways.sum(way => way.length()) * most_area_shrunk)

  List.filled_by(points.size, at => {
    (back, ahead) = (ways[(at + points.size - 1) % points.size], ways[at])
    heading = (back.normalize_or_zero() + ahead.normalize_or_zero()).normalize_or_zero()
    step = min(hair, min(back.length(), ahead.length()) * most_side_shrunk)
    points[at] + vec2(-heading.y, heading.x).scale(if area > 0.0 { step } else { -step })
  })
}

// A ring in a plane's coordinates, with a tree of its sides.
pub type Polygon { corners: List<Point>, sides: BoundsTree }

pub fn Polygon.new(take corners: List<Point>) -> Polygon {
  sides = List.filled_by(corners.size, at => bounds_of(side_of(corners, at)))
  Polygon { corners, sides: BoundsTree.new(sides) }
}

// Returns true if all of a ring is inside. It mustn't just touch the border.
pub fn Polygon.holds(self, ring: [Point]) -> Bool {
  var found = List<Int>()
  for at in 0..ring.size {
    own = side_of(ring, at)
    @sides.find(bounds_of(own), edit found)
    if found.any(other => {
      side = side_of(@corners, other)
      straddles(own, side) and straddles(side, own)
    }) {
      return false
    }
  }

  point = ring[0]
  @sides.find(Bounds.around(point, 0.0).and_rightward(), edit found)
  passing = found.count(other => {
    side = side_of(@corners, other)
    is_rising = side.1.y > point.y
    is_rising != (side.0.y > point.y) and is_rising == is_left(point, side)
  })

  passing % 2 == 1
}

fn side_of(ring: [Point], at: Int) -> (Point, Point) { (ring[at], ring[(at + 1) % ring.size]) }

fn bounds_of(side: (Point, Point)) -> Bounds {
  Bounds { low: side.0.min(side.1), high: side.0.max(side.1) }
}

fn straddles(side: (Point, Point), line: (Point, Point)) -> Bool {
  is_left(side.0, line) != is_left(side.1, line)
}

pub fn is_left(point: Point, line: (Point, Point)) -> Bool {
  (line.1 - line.0).cross(point - line.0) > 0.0
}

// Covers a ring of vertices with triangles, by cutting off one corner after another.
//
// The ring is seen from the side that shows the most area. An ear is a convex corner with no other
// vertex in its triangle, and a flat ring always has one. A ring that isn't flat may not, and
// a seam that winds around is better stitched across, by the shortest cuts whether or not they're
// ears.

import vectors { vec2 }
import ../bounds { Bounds, BoundsTree }
import ../crossing { Point }
import ../mesh { Triangle, Vertex }
import ./measure { area_vector, axes_across, length, total_area }

// Returns two fewer triangles than the ring has vertices. They run the way that it does.
pub fn cover(vertices: [Vertex], ring: [Int]) -> List<Triangle> {
  if ring is [a, b, c] { return [[a, b, c]] }

  points = ring.map(at => vertices[at])
  var best = cut_up(points, wants_ears: true)

  // No cover has less area than the ring shows, but for rounding.
  area = total_area(points, best)
  if area > length(area_vector(points)) * (1.0 + 1e-9) {
    stitched = cut_up(points, wants_ears: false)
    if total_area(points, stitched) < area { best = stitched }
  }

  best.map(([a, b, c]) => [ring[a], ring[b], ring[c]])
}

fn cut_up(points: [Vertex], wants_ears: Bool) -> List<Triangle> {
  var outline = Outline.new(points, wants_ears), triangles = List<Triangle>()
  for at in 0..points.size { outline.offer(at) }
  for _ in 2..points.size { triangles.push(outline.cut_best()) }
  triangles
}

// The corners to cut first are spikes with no width, as at the end of a crack. Then come ears, with
// the shortest cut first, and last any corner at all, with the least area first.
type Rank = spike | likely_ear | other

// An offer is out of date once its corner has had a later one.
data Offer { rank: Rank, cost: F64, corner: Int, version: Int }

fn is_better(a: Offer, b: Offer) -> Bool {
  (Int(a.rank), a.cost, a.corner) < (Int(b.rank), b.cost, b.corner)
}

// `blocks` lists the corners that weren't ears because this one was in the way.
data Corner {
  place: Vertex,
  seen: Point,
  previous: Int,
  next: Int,
  version: Int = 0,
  is_cut: Bool = false,
  blocks: List<Int> = [],
}

// `blur` is how far rounding may have moved a vertex.
type Outline {
  corners: List<Corner>,
  tree: BoundsTree,
  blur: F64,
  wants_ears: Bool,
  offers: Heap<Offer>,
}

// The places are measured from the first, in units of the ring's size.
fn Outline.new(points: [Vertex], wants_ears: Bool) -> Outline {
  var size = 0.0
  for point in points { size = max(size, (point - points[0]).max_abs_component()) }
  (_, exponent) = size.frexp()
  places = points.map(point => (point - points[0]).map(part => part.ldexp(-exponent)))
  blur = 4.0 * F64.epsilon() * (2.0 + points[0].max_abs_component().ldexp(-exponent))

  (right, up) = axes_across(area_vector(places))
  corners = List.filled_by(places.size, at => Corner {
    place: places[at],
    seen: vec2(places[at].dot(right), places[at].dot(up)),
    previous: (at + places.size - 1) % places.size,
    next: (at + 1) % places.size,
  })

  tree = BoundsTree.new(corners.map(corner => Bounds.around(corner.seen, blur)))
  Outline { corners, tree, blur, wants_ears, offers: Heap() }
}

fn Outline.triangle(self, at: Int) -> Triangle { [@corners[at].previous, at, @corners[at].next] }

fn Outline.offer(edit self, at: Int, is_blocked: Bool = false) {
  [a, b, c] = @triangle(at)
  (back, ahead) = (@corners[a].place - @corners[b].place, @corners[c].place - @corners[b].place)
  area = length(back.cross(ahead))

  var rank = Rank.other, cost = area
  if area <= @blur * (length(back) + length(ahead)) and back.dot(ahead) > 0.0 {
    rank = :spike
  } else if not @wants_ears or (not is_blocked and @side_of(a, b, c) > 0) {
    (rank, cost) = (Rank.likely_ear, length(ahead - back))
  }

  @corners[at].version += 1
  @offers.push(Offer { rank, cost, corner: at, version: @corners[at].version }, is_better)
}

fn Outline.cut_best(edit self) -> Triangle {
  while @offers.pop(is_better) is some(Offer { rank, corner, version, .. }) {
    if version != @corners[corner].version { continue }
    if @wants_ears and rank is :likely_ear and @find_blocker(corner) is some(blocker) {
      @corners[blocker].blocks.push(corner)
      @offer(corner, is_blocked: true)
    } else {
      return @cut(corner)
    }
  }

  panic("each corner that's left has an offer")
}

fn Outline.cut(edit self, at: Int) -> Triangle {
  [a, _, c] = @triangle(at)
  @corners[at].is_cut = true
  @corners[a].next = c
  @corners[c].previous = a
  for changed in replace(edit @corners[at].blocks, []) + [a, c] {
    if not @corners[changed].is_cut { @offer(changed) }
  }

  [a, at, c]
}

// Of the other vertices in or on a corner's triangle, returns the one that reaches furthest in.
fn Outline.find_blocker(self, at: Int) -> Int? {
  [a, b, c] = @triangle(at)
  (start, tip, end) = (@corners[a].seen, @corners[b].seen, @corners[c].seen)

  var found = List<Int>()
  @tree.find(Bounds { low: start.min(tip).min(end), high: start.max(tip).max(end) }, edit found)
  found.retain(other => {
    not (@corners[other].is_cut or [a, b, c].has(other))
      and @side_of(c, a, other) >= 0
      and @side_of(a, b, other) >= 0
      and @side_of(b, c, other) >= 0
  })

  found.max_by(other => (start - end).cross(@corners[other].seen - end))
}

// Returns 1 if c is to the left of the line from a to b, -1 if it's to the right, and 0 if it's on
// that line to within rounding.
fn Outline.side_of(self, a: Int, b: Int, c: Int) -> Int {
  (to_b, to_c) = (@corners[b].seen - @corners[a].seen, @corners[c].seen - @corners[a].seen)
  error = 2.0 * @blur * (to_b.max_abs_component() + to_c.max_abs_component())
  Int(to_b.cross(to_c) > error) - Int(to_b.cross(to_c) < -error)
}

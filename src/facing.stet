// Finds which surfaces of a closed mesh are inside out.
//
// A surface is a cavity if most of it lies in the solid of a body that faces the other way, and
// then it's turned just when that body is. Any other surface is the outside of a body, and has to
// face outward.

import ./bounds { Block, BlockIndex }
import ./exact { Exact }
import ./mesh { Vertex }
import ./surface { Surface }

// If nearly all of a few samples are inside a surface, and they agree, no more are taken.
const few_samples = 7
const many_samples = 64

// So that deep nests don't take quadratic time, only this many cavities around a point are counted.
// The last of them stands for all that's larger, which is only wrong if another body overlaps it.
const max_cavities = 8

// How many of the surfaces that were decided last are tried before any others are searched for.
const recent_count = 256

// Says for each surface whether it has to be turned over.
internal fn find_inside_out(vertices: [Vertex], surfaces: [Surface]) -> List<Bool> {
  faces_inward = surfaces.map(surface => surface.faces_inward(vertices))
  if not faces_inward.has(true) or not faces_inward.has(false) { return faces_inward }

  index = BlockIndex.new(surfaces.map(surface => surface.bounds))
  var scene = Scene { vertices, surfaces, index, verdicts: List.filled(surfaces.size, none) }
  var indexes = Indexes()
  for at in largest_first(vertices, surfaces, faces_inward, scene.index) {
    // A body that's been turned faced inward, so its cavities face outward.
    depth = scene.depth_around(at, among_turned: not faces_inward[at], edit indexes)
    is_turned = faces_inward[at] != (depth > 0)

    edit group = scene.groups[Int(is_turned)]
    cavity_depth = if depth > 0 { depth - 1 } else { none }
    scene.verdicts[at] = Verdict { surface: at, is_turned, place: group.size, cavity_depth }
    group.push(at)
  }

  scene.verdicts.map(verdict => verdict?.is_turned == true)
}

// Orders surfaces by volume, so that each comes after those around it. Of two that coincide, the
// one that faces outward is first, and the other is then its cavity.
fn largest_first(
  vertices: [Vertex],
  surfaces: [Surface],
  faces_inward: [Bool],
  index: BlockIndex,
) -> List<Int> {
  var order = List.filled_by(surfaces.size, at => at)
  order.sort_by(at => -surfaces[at].most_volume())

  // Exact volumes are slow, so they're only for surfaces that are close in both size and place.
  var volumes = surfaces.map(surface => Exact(surface.volume).abs())
  var least = F64.infinity(), nearby = List<Int>()
  for place, at in order {
    surface = surfaces[at]
    if surface.most_volume() >= least
        or (order.get(place + 1) is some(next) and surface.may_equal(surfaces[next])) {
      index.find(surface.bounds, edit nearby)
      if nearby.any(other => other != at and surface.may_equal(surfaces[other])) {
        volumes[at] = surface.exact_volume(vertices).abs()
      }
    }

    least = min(least, surface.least_volume())
  }

  order.sort_with((a, b) => {
    sign = volumes[a].minus(volumes[b]).sign()
    if sign != 0 { sign > 0 } else { faces_inward[b] and not faces_inward[a] }
  })

  order
}

// `groups` lists the surfaces that stay as they are, and those that are turned, as they're decided.
type Scene {
  vertices: [Vertex],
  surfaces: [Surface],
  index: BlockIndex,
  verdicts: List<Verdict?>,
  groups: [List<Int>; 2] = [[], []],
}

// `place` is the surface's position in its group. A depth is how many of a group's bodies are solid
// somewhere, and a cavity keeps the depth that's left inside it.
data Verdict { surface: Int, is_turned: Bool, place: Int, cavity_depth: Int? }

// The index of each surface's triangles, made when it's first needed.
type Indexes = Map<Int, BlockIndex>

fn index_of(edit indexes: Indexes, scene: Scene, at: Int) -> edit BlockIndex {
  indexes.get_or_insert_by(at, () => scene.surfaces[at].index(scene.vertices))
}

// Returns the depth of one group where most of a surface lies.
fn Scene.depth_around(self, at: Int, among_turned: Bool, edit indexes: Indexes) -> Int {
  bounds = @surfaces[at].bounds
  group = @groups[Int(among_turned)]

  // Where cavities are deeply nested, the last few settle it, and a search would find them all.
  var found =
    group.last_items(recent_count).filter(other => @surfaces[other].bounds.touches(bounds))
  if group.size > recent_count {
    recent = @innermost_first(found, among_turned)
    if recent.count(other => other.cavity_depth is not none) >= max_cavities
        and @sample(at, recent, edit indexes) is Depth { count, is_settled: true } {
      return count
    }

    @index.find(bounds, edit found)
  }

  others = @innermost_first(found, among_turned)
  if others.is_empty() { 0 } else { @sample(at, others, edit indexes).count }
}

fn Scene.innermost_first(self, found: [Int], among_turned: Bool) -> List<Verdict> {
  var verdicts = found.filter_map(other => @verdicts[other])
  verdicts.retain(verdict => verdict.is_turned == among_turned)
  verdicts.sort_by_int(verdict => -verdict.place)
  verdicts
}

// A depth is settled if no larger surfaces could add to it.
data Depth { count: Int, is_settled: Bool }

// Returns the median of the depths at a surface's samples.
fn Scene.sample(self, at: Int, others: [Verdict], edit indexes: Indexes) -> Depth {
  surface = @surfaces[at]

  // If there's no wall within its bounds, one point speaks for them all.
  var found = List<Int>()
  is_near_a_wall = others.any(other => {
    index_of(edit indexes, self, other.surface).find(surface.bounds, edit found)
    not found.is_empty()
  })

  if not is_near_a_wall { return @depth_at(surface.bounds.low, others, edit indexes) }

  var points = surface.samples(@vertices, few_samples, index_of(edit indexes, self, at))
  var depths = points.map(point => @depth_at(point, others, edit indexes))
  if points.size < few_samples - 1 or depths.any(depth => depth.count != depths[0].count) {
    points = surface.samples(@vertices, many_samples, index_of(edit indexes, self, at))
    if points.is_empty() {
      points = surface.spots(@vertices, many_samples).map(spot => spot.point)
    }

    depths = points.map(point => @depth_at(point, others, edit indexes))
  }

  depths.sort_by(depth => depth.count)
  Depth { ..depths[(depths.size - 1) / 2], is_settled: depths.all(depth => depth.is_settled) }
}

fn Scene.depth_at(self, point: Vertex, others: [Verdict], edit indexes: Indexes) -> Depth {
  var count = 0, cavities = 0, found = List<Int>()
  for other in others {
    surface = @surfaces[other.surface]
    if not surface.bounds.touches(Block { low: point, high: point }) { continue }

    winding =
      surface.winding(@vertices, index_of(edit indexes, self, other.surface), point, edit found)
    if winding != 0 and other.cavity_depth is some(depth) {
      cavities += 1
      if cavities == max_cavities { return Depth { count: count + depth, is_settled: true } }
    }

    count += if other.is_turned { -winding } else { winding }
  }

  Depth { count, is_settled: false }
}

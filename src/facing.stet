// Finds which surfaces of a closed mesh are inside out.
//
// A surface is a cavity if most of it lies in the solid of a body that faces the other way, and
// then it's turned just when that body is. Any other surface is the outside of a body, and has to
// face outward.

import ./bounds { BlockIndex }
import ./exact { Exact }
import ./mesh { Vertex }
import ./surface { Surface }

// Says for each surface whether it has to be turned over.
internal fn find_inside_out(vertices: [Vertex], surfaces: [Surface]) -> List<Bool> {
  faces_inward = surfaces.map(surface => surface.faces_inward(vertices))
  if not faces_inward.has(true) or not faces_inward.has(false) { return faces_inward }

  index = BlockIndex.new(surfaces.map(surface => surface.bounds))
  var scene = Scene { vertices, surfaces, is_turned: List.filled(surfaces.size, none) }
  var indexes = Indexes(), nearby = List<Int>()
  for at in largest_first(vertices, surfaces, faces_inward, index) {
    // A body that's been turned faced inward, so its cavities face outward.
    index.find(surfaces[at].bounds, edit nearby)
    nearby.retain(other => scene.is_turned[other] == not faces_inward[at])
    is_cavity = not nearby.is_empty() and scene.is_in_solid(at, nearby, edit indexes)
    scene.is_turned[at] = faces_inward[at] != is_cavity
  }

  scene.is_turned.map(is_turned => is_turned == true)
}

// Orders surfaces by volume, so that each comes after those around it. Of two that coincide, the
// one that faces outward is first, and the other is then its cavity.
fn largest_first(
  vertices: [Vertex],
  surfaces: [Surface],
  faces_inward: [Bool],
  index: BlockIndex,
) -> List<Int> {
  var volumes = List<Exact>(), nearby = List<Int>()
  for at, surface in surfaces {
    index.find(surface.bounds, edit nearby)
    is_close_call = nearby.any(other => other != at and surface.may_equal(surfaces[other]))
    volume = if is_close_call { surface.exact_volume(vertices) } else { Exact(surface.volume) }
    volumes.push(volume.abs())
  }

  var order = List.filled_by(surfaces.size, at => at)
  order.sort_with((a, b) => {
    sign = volumes[a].minus(volumes[b]).sign()
    if sign != 0 { sign > 0 } else { faces_inward[b] and not faces_inward[a] }
  })

  order
}

// `is_turned` is none for a surface that's yet to be decided.
type Scene { vertices: [Vertex], surfaces: [Surface], is_turned: List<Bool?> }

// The index of each surface's triangles, made when it's first needed.
type Indexes = Map<Int, BlockIndex>

fn index_of(edit indexes: Indexes, scene: Scene, at: Int) -> edit BlockIndex {
  indexes.get_or_insert_by(at, () => scene.surfaces[at].index(scene.vertices))
}

// Returns true if most of a surface is in the solid that some others bound.
fn Scene.is_in_solid(self, at: Int, others: [Int], edit indexes: Indexes) -> Bool {
  surface = @surfaces[at]

  var found = List<Int>()
  is_near_a_wall = others.any(other => {
    index_of(edit indexes, self, other).find(surface.bounds, edit found)
    not found.is_empty()
  })

  // If there's no wall within its bounds, one point speaks for them all.
  samples: List<Vertex> = if is_near_a_wall {
    surface.samples(@vertices, index_of(edit indexes, self, at))
  } else {
    [surface.bounds.low]
  }

  var depths = List.filled(samples.size, 0)
  for other in others {
    edit index = index_of(edit indexes, self, other)
    for sample, point in samples {
      winding = @surfaces[other].winding(@vertices, index, point, edit found)
      depths[sample] += if @is_turned[other] == true { -winding } else { winding }
    }
  }

  2 * depths.count(depth => depth > 0) > samples.size
}

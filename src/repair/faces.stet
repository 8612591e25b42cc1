// Finds the gaps that are holes in the same missing flat face.

import vectors { Vec3 }
import ../bounds { Block, BlockIndex }
import ../mesh { Triangle, Vertex }
import ./covering { cover }
import ./flats { Flat, Polygon }
import ./gaps { Rim, are_mended_by }
import ./measure { area_vector }
import ./sides { is_proper }
import ./subdivision { without_holes }

// What one fill would cover. Only a flat rim has holes.
pub data Face { rim: Rim, holes: List<Rim> }

// A hole lies in a larger flat rim's plane, inside it, and runs the other way. A rim inside that
// hole is a face of its own. The faces and their holes stay in the order of the rims.
pub fn find_faces(vertices: [Vertex], take rims: List<Rim>) -> List<Face> {
  owners = find_owners(vertices, rims)

  var faces = List<Face>(), holes = Map<Int, List<Rim>>()
  for hole in owners.keys().sorted() { holes.get_or_insert(owners[hole], []).push(rims[hole]) }
  for at, rim in take rims {
    if not owners.has(at) {
      faces.push(Face { rim, holes: holes.swap_remove(at) else [] })
    }
  }

  faces
}

pub fn Face.is_mended_by(self, area: F64) -> Bool {
  if @holes.is_empty() { return are_mended_by(@rim.pieces, area) }

  var pieces = @rim.pieces + @holes.flat_map(hole => hole.pieces)
  pieces.sort_by(piece => piece.number)
  pieces.dedup_by(piece => piece.number)
  are_mended_by(pieces, area)
}

// Returns triangles that close each of the rings, and cover only what lies between them.
pub fn Face.cover(self, vertices: [Vertex]) -> List<Triangle> {
  if @holes.is_empty() { return cover(vertices, @rim.vertices.reversed()) }

  outside = places(vertices, @rim)
  flat = Flat.new(outside) else panic("only a flat rim has holes")
  rings = [outside.map(point => flat.see(point))][..]
    + @holes.map(hole => flat.see_shrunk(places(vertices, hole)))

  numbers = @rim.vertices + @holes.flat_map(hole => hole.vertices)
  seen = rings.flat_map(ring => ring.map(point => Vec3.of(point, 0.0)))
  patch = without_holes(rings).flat_map(part => cover(seen, part))

  // Where two rings share a vertex, the hair between them needs no triangles.
  patch.map(([a, b, c]) => [numbers[a], numbers[c], numbers[b]]).filter(is_proper)
}

fn places(vertices: [Vertex], rim: Rim) -> List<Vertex> { rim.vertices.map(at => vertices[at]) }

// A flat rim, by its position. Its polygon is made when it's first needed.
data Sheet { rim: Int, flat: Flat, polygon: Polygon? = none }

// Returns the position of each hole, with that of its face's rim.
fn find_owners(vertices: [Vertex], rims: [Rim]) -> Map<Int, Int> {
  var sheets = List<Sheet>(), others = List<Int>()
  for at, rim in rims {
    if not rim.is_loose_triangle() and Flat.new(places(vertices, rim)) is some(flat) {
      sheets.push(Sheet { rim: at, flat })
    } else {
      others.push(at)
    }
  }

  // Whatever is around a rim is settled before it.
  sheets.sort_by(sheet => -sheet.flat.area)
  index = BlockIndex.new(sheets.map(sheet => sheet.flat.block))

  var owners = Map<Int, Int>(), near = List<Int>()
  for turn, at in sheets.map(sheet => sheet.rim) + others {
    first = vertices[rims[at].vertices[0]]
    index.find(Block { low: first, high: first }, edit near)
    near.retain(other => other < turn and sheets[other].flat.may_hold(first))
    if near.is_empty() { continue }

    ring = places(vertices, rims[at])
    shown = area_vector(ring)
    var faces = near.filter(other => {
      area = -shown.dot(sheets[other].flat.normal)
      0.0 < area < sheets[other].flat.area * (1.0 - 1e-9) and not owners.has(sheets[other].rim)
    })

    // There's only a choice where bodies overlap. Its own body is best, and then the innermost.
    faces.sort_by(other => (not rims[sheets[other].rim].shares_a_piece(rims[at]), -other))
    for face in faces {
      owner = sheets[face].rim
      var is_hole = sheets[face].holds(ring, vertices, rims)
      for other in near {
        if is_hole and owners.get(sheets[other].rim) == owner {
          is_hole = not sheets[other].holds(ring, vertices, rims)
        }
      }

      if is_hole {
        owners[at] = owner
        break
      }
    }
  }

  owners
}

fn Sheet.holds(edit self, ring: [Vertex], vertices: [Vertex], rims: [Rim]) -> Bool {
  if not ring.all(point => @flat.is_level_with(point)) { return false }
  if @polygon is none {
    @polygon = Polygon.new(places(vertices, rims[@rim]).map(point => @flat.see(point)))
  }

  @polygon is some(polygon) and polygon.holds(@flat.see_shrunk(ring))
}

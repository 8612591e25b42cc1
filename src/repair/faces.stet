// Groups gaps into missing faces, and covers each face around its holes.

import vectors { Vec3 }
import ../mesh { Triangle, Vertex }
import ./bores { find_owners }
import ./covering { cover }
import ./flats { Flat, Polygon }
import ./gaps { Rim, are_mended_by }
import ./half_edges { is_proper }
import ./subdivision { without_holes }

// What one fill would cover. Only a flat rim has holes.
pub data MissingFace { rim: Rim, holes: List<Rim> }

// The faces and their holes stay in the order of the rims.
pub fn find_faces(vertices: [Vertex], take rims: List<Rim>) -> List<MissingFace> {
  owners = find_owners(vertices, rims)

  var faces = List<MissingFace>(), holes = Map<Int, List<Rim>>()
  for hole in owners.keys().sorted() { holes.get_or_insert(owners[hole], []).push(rims[hole]) }
  for at, rim in take rims {
    if not owners.has(at) {
      faces.push(MissingFace { rim, holes: holes.swap_remove(at) else [] })
    }
  }

  faces
}

pub fn MissingFace.is_mended_by(self, area: F64) -> Bool {
  if @holes.is_empty() { return are_mended_by(@rim.pieces, area) }

  var pieces = @rim.pieces + @holes.flat_map(hole => hole.pieces)
  pieces.sort_by(piece => piece.number)
  pieces.dedup_by(piece => piece.number)
  are_mended_by(pieces, area)
}

// Returns triangles that close each of the rings, and cover only what lies between them.
pub fn MissingFace.cover(self, vertices: [Vertex]) -> List<Triangle> {
  if @holes.is_empty() { return cover(vertices, @rim.vertices.reversed()) }

  outside = @rim.places(vertices)
  flat = Flat.new(outside) else panic("only a flat rim has holes")
  rings = [outside.map(point => flat.see(point))][..]
    + @holes.map(hole => flat.see_shrunk(hole.places(vertices)))

  numbers = @rim.vertices + @holes.flat_map(hole => hole.vertices)
  seen = rings.flat_map(ring => ring.map(point => Vec3.of(point, 0.0)))
  patch = without_holes(rings).flat_map(part => cover(seen, part))

  // Where two rings share a vertex, the hair between them needs no triangles.
  patch.map(([a, b, c]) => [numbers[a], numbers[c], numbers[b]]).filter(is_proper)
}

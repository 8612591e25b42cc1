import vectors { vec3 }

type Height = Int where 0 <= it <= 5

test "a sweep holds just the triangles with a corner below the plane and one on or above it" (
  triangles: List<[Height; 3]>,
  levels: List<Height>,
) {
  vertices = triangles.flat_map(heights => heights.map(z => vec3(0.0, 0.0, F64(z))))
  mesh = Mesh.new(vertices, List.filled_by(triangles.size, at => [3 * at, 3 * at + 1, 3 * at + 2]))

  var sweep = Sweep.new()
  for level in levels.sorted() {
    sweep.rise_to(mesh, F64(level))

    var expected = List<Int>()
    for at, heights in triangles {
      if heights.any(z => z < level) and heights.any(z => z >= level) { expected.push(at) }
    }

    expect sweep.cut.is_sorted()
    expect sweep.cut.map(face => mesh.faces[face].source).sorted() == expected
  }
}

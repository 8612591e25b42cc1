import vectors { vec3 }

type Height = Int where 0 <= it <= 5

test "a sweep holds just the triangles with a corner below the plane and one on or above it" (
  triangles: List<[Height; 3]>,
  levels: List<Height>,
  axis: Axis,
) {
  // The other coordinates fall as the height rises.
  vertices = triangles.flat_map(heights => heights.map(height => {
    [x, y, z] = Axis.all.map(other => F64(if other == axis { height } else { 5 - height }))
      else panic("there are three axes")
    vec3(x, y, z)
  }))

  mesh = Mesh.new(vertices, List.filled_by(triangles.size, at => [3 * at, 3 * at + 1, 3 * at + 2]))

  stops = levels.sorted().map(level => F64(level))
  var sweep = Sweep.new(mesh, stops, axis)
  for level in levels.sorted() {
    expect sweep.rise(mesh) == Plane { axis, level: F64(level) }

    var expected = List<Int>()
    for at, heights in triangles {
      if heights.any(z => z < level) and heights.any(z => z >= level) { expected.push(at) }
    }

    expect sweep.cut.is_sorted()
    expect sweep.cut.map(face => mesh.faces[face].source).sorted() == expected
  }
}

import vectors { vec3 }
import ./mesh { Triangle }
import ./sweep { Sweep }

// Returns each walk's triangles, and whether it's closed.
fn walks_at(mesh: Mesh, level: F64) -> List<(List<Int>, Bool)> {
  levels = [level]
  var sweep = Sweep.new(mesh, levels, :z)
  plane = sweep.rise(mesh)
  link(mesh, plane, sweep.cut).map(walk => {
    (walk.faces.map(face => mesh.faces[face].source), walk.is_closed)
  })
}

// Vertices 0 to 3 are the base, counterclockwise, and 4 is the peak.
fn pyramid(triangles: [Triangle]) -> Mesh {
  base = [(0.0, 0.0), (2.0, 0.0), (2.0, 2.0), (0.0, 2.0)].map(((x, y)) => vec3(x, y, 0.0))
  Mesh.new(base + [vec3(1.0, 1.0, 1.0)], triangles)
}

test "a walk goes counterclockwise around a solid" {
  mesh = pyramid([[0, 1, 4], [2, 3, 4], [3, 0, 4], [1, 2, 4]])
  expect walks_at(mesh, each(0.5, 1.0)) == [([0, 3, 1, 2], true)]
  expect walks_at(mesh, each(0.0, 1.5)).is_empty()
}

test "an open walk runs from gap to gap, though it was found in the middle" {
  expect walks_at(pyramid([[1, 2, 4], [2, 3, 4], [0, 1, 4]]), 0.5) == [([2, 0, 1], false)]
}

test "a triangle that faces the wrong way is a walk of its own" {
  mesh = pyramid([[0, 1, 4], [2, 1, 4], [2, 3, 4], [3, 0, 4]])
  expect walks_at(mesh, 0.5) == [([2, 3, 0], false), ([1], false)]
}

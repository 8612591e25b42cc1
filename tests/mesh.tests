import slicer { Mesh, MeshError, Triangle }
import vectors { vec3 }
import ./shapes { cube }

test "a cube is closed, until any triangle is removed or turned over" {
  var shape = cube(0.0, 1.0)
  expect shape.mesh().is_closed()

  at = each(0..12)
  if each(true, false) { _ = shape.triangles.remove(at) } else { shape.triangles[at].swap(0, 1) }
  expect not shape.mesh().is_closed()
}

test "a triangle that repeats a vertex leaves a mesh closed" {
  var shape = cube(0.0, 1.0)
  shape.triangles.push(each([0, 0, 6], [0, 6, 6], [6, 0, 6], [3, 3, 3]))
  expect shape.mesh().is_closed()
}

type Corner = Int where 0 <= it < 4

fn runs_along(triangles: [Triangle], start: Int, end: Int) -> Int {
  triangles.sum(
    corners => [0, 1, 2].count(at => (corners[at], corners[(at + 1) % 3]) == (start, end))
  )
}

test "a mesh is closed exactly when each edge is used equally in both directions" (
  drawn: List<(Corner, Corner, Corner, Bool)>,
) {
  var triangles = List<Triangle>()
  for (a, b, c, is_two_sided) in drawn {
    triangles.push([a, b, c])
    if is_two_sided { triangles.push([b, a, c]) }
  }

  all = [0, 1, 2, 3]
  is_balanced =
    all.all(a => all.all(b => runs_along(triangles, a, b) == runs_along(triangles, b, a)))
  expect Mesh.new(cube(0.0, 1.0).vertices, triangles).is_closed() == is_balanced
}

test "a vertex that isn't a usable number is refused" {
  var shape = cube(0.0, 1.0)
  bad = each(F64.nan(), F64.infinity(), -F64.infinity(), 1.1e100, -1.1e100)
  shape.vertices[5] = each(vec3(bad, 0.0, 0.0), vec3(0.0, bad, 0.0), vec3(0.0, 0.0, bad))
  expect shape.mesh() fails :bad_vertex(5)
}

test "a triangle with a missing vertex is refused" {
  var shape = cube(0.0, 1.0)
  shape.triangles[7][each(0..3)] = each(-1, 8, Int.max_value())
  expect shape.mesh() fails :bad_triangle(7)
}

expect "{MeshError.bad_triangle(7)}" == "triangle 7 refers to a vertex that doesn't exist"
expect "{MeshError.bad_vertex(5)}" == "vertex 5 has a coordinate that isn't a number within ±1e+100"

import vectors { vec3 }

// An octahedron that reaches 4 along each axis, scaled by a power of two.
fn octahedron(exponent: Int, is_inverted: Bool) -> (List<Vertex>, Surface) {
  tips = [(4, 0, 0), (0, 4, 0), (-4, 0, 0), (0, -4, 0), (0, 0, -4), (0, 0, 4)]
  vertices = tips.map(((x, y, z)) => vec3(F64(x), F64(y), F64(z)).map(at => at.ldexp(exponent)))

  var triangles = List<Triangle>()
  for at in 0..4 {
    triangles.extend([[(at + 1) % 4, at, 4], [at, (at + 1) % 4, 5]])
  }

  if is_inverted { triangles = triangles.map(([a, b, c]) => [a, c, b]) }
  (vertices, Surface.new(vertices, triangles))
}

test "a point is inside or outside, even in line with edges and vertices, or on them" {
  (exponent, is_inverted) = (each(0, -400, -1000, 320), each(false, true))
  (vertices, surface) = octahedron(exponent, is_inverted)
  expect surface.faces_inward(vertices) == is_inverted

  index = surface.index(vertices)
  var found = List<Int>()
  for at in 0..9 * 9 * 9 {
    (x, y, z) = (at % 9 - 4, at / 9 % 9 - 4, at / 81 - 4)
    reach = x.abs() + y.abs() + z.abs()

    // A point on the surface counts as a little higher.
    is_inside = reach < 4 or (reach == 4 and z < 0)
    point = vec3(F64(x), F64(y), F64(z)).map(coordinate => coordinate.ldexp(exponent))
    expect surface.winding(vertices, index, point, edit found)
      == Int(is_inside) * if is_inverted { -1 } else { 1 }
  }
}

test "samples are inside a surface, and evenly spread, at any scale" {
  exponent = each(0, -400, -1000, 320)
  (vertices, surface) = octahedron(exponent, each(false, true))
  samples = surface.samples(vertices, 64, surface.index(vertices))
    .map(point => point.map(coordinate => coordinate.ldexp(-exponent)))

  // One is so near a tip that it goes right through.
  expect samples.size == 63
  expect samples.all(point => point.x.abs() + point.y.abs() + point.z.abs() < 4.0)

  // Half of the surface gets from 40% to 60% of them.
  axis = each(0..3)
  expect 26 <= samples.count(point => point.component(axis) > 0.0) <= 37
}

test "a surface with no inside has spots, but no samples" {
  vertices = [vec3(0.0, 0.0, 1.0), vec3(each(0.0, 2.0), 0.0, 1.0), vec3(0.0, each(0.0, 2.0), 1.0)]
  surface = Surface.new(vertices, [[0, 1, 2], [0, 2, 1]])
  expect surface.samples(vertices, 64, surface.index(vertices)).is_empty()

  points = surface.spots(vertices, 64).map(spot => spot.point)
  expect points.size == 64 and points.all(point => point.z == 1.0 and point.x + point.y <= 2.0)
}

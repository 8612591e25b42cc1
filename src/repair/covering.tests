import math { tau }
import random { Rng }
import vectors { vec3 }
import ./measure { area }

// Lays a ring in a plane that's level, or else at a slant and away from the origin.
fn laid(outline: [(F64, F64)], degrees: F64, scale: F64 = 1.0) -> List<Vertex> {
  turn = vec2(degrees.to_radians().cos(), degrees.to_radians().sin())
  outline.map(((x, y)) => {
    level = vec2(x, y).rotate(turn)
    upright = vec2(level.y, 0.0).rotate(turn)
    vec3(level.x + degrees, upright.x, upright.y - degrees).scale(scale)
  })
}

// Triangles whose sides add up to a ring cover it exactly if their areas add up to its own. They're
// returned in order of their areas.
fn expect_exact_cover(outline: [(F64, F64)], degrees: F64, scale: F64 = 1.0) -> List<F64> {
  points = laid(outline, degrees, scale)
  triangles = cover(points, List.filled_by(points.size, at => at))
  expect triangles.size == points.size - 2

  var sides = Set<(Int, Int)>(), doubled_area = 0.0
  for at, (x, y) in outline {
    next = (at + 1) % outline.size
    sides.add((next, at))
    doubled_area += x * outline[next].1 - y * outline[next].0
  }

  for [a, b, c] in triangles { sides.extend([(a, b), (b, c), (c, a)]) }
  expect sides.size == points.size + 3 * triangles.size
  expect sides.all(((start, end)) => sides.has((end, start)))

  areas = triangles.map(corners => area(points, corners) / scale / scale)
  var total = 0.0
  for own in areas { total += own }
  expect (total - doubled_area.abs() / 2.0).abs() < 1e-9
  areas.sorted()
}

type Count = Int where 3 <= it <= 40

test "a star is covered exactly, at any slant or scale" (seed: u32, count: Count, degrees: u8) {
  var rng = random.new(seed)
  star = List.filled_by(count, at => {
    (angle, radius) = (tau * F64(at) / F64(count), 0.1 + 9.0 * rng.float())
    (radius * angle.cos(), radius * angle.sin())
  })

  _ = expect_exact_cover(star, F64(degrees), 1.0.ldexp(each(0, -400, 300)))
}

// Grows a square by pushing its sides out, a cell at a time, and keeps each vertex along the way.
fn maze(edit rng: Rng, count: Int) -> List<(F64, F64)> {
  var ring: List<(Int, Int)> = [(0, 0), (1, 0), (1, 1), (0, 1)]
  for _ in 0..2 * count {
    at = rng.below(ring.size)
    (a, b) = (ring[at], ring[(at + 1) % ring.size])
    pushed = [b, a].map(((x, y)) => (x + b.1 - a.1, y + a.0 - b.0))
    if pushed.any(point => ring.has(point)) { continue }
    for point in pushed { ring.insert(at + 1, point) }
  }

  ring.map(((x, y)) => (F64(x), F64(y)))
}

test "a maze with vertices in line is covered exactly, and with no slivers" (
  seed: u32,
  count: Count,
  degrees: u8,
) {
  var rng = random.new(seed)
  outline = maze(edit rng, count)
  expect expect_exact_cover(outline, each(0.0, F64(degrees)))[0] > 0.49
}

test "a ring that touches itself or has a crack on it is covered exactly" {
  pinched = [(0.0, 0.0), (8.0, 0.0), (8.0, 3.0), (4.0, 0.0), (0.0, 3.0)]
  cracked = [(0.0, 0.0), (9.0, 0.0), (7.0, 0.0), (4.0, 0.0), (4.0, 4.0), (0.0, 4.0)]
  crack = [(0.0, 0.0), (2.0, 0.0), (5.0, 0.0), (9.0, 0.0), (7.0, 0.0), (3.0, 0.0)]
  _ = expect_exact_cover(each(pinched[..], cracked[..], crack[..]), F64(each(0..90)))
}

test "a narrow seam that winds around is stitched across" {
  edge = List.filled_by(40, at => vec3(F64(at).cos(), F64(at).sin(), 0.1 * F64(at)))
  points = edge + edge.reversed().map(point => point + vec3(0.0, 0.0, 0.001))
  expect cover(points, List.filled_by(80, at => at)).all(corners => area(points, corners) < 0.001)
}

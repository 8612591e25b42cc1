import random
import vectors { vec3 }

type Count = Int where 0 <= it <= 600

test "a tree finds the squares that touch an area, even just at a corner" (
  seed: u32,
  count: Count,
) {
  var rng = random.new(seed)
  squares = List.filled_by(count + 1, _ => (rng.below(30), rng.below(30), rng.below(4)))
  all = squares.map(((x, y, radius)) => Bounds.around(vec2(F64(x), F64(y)), F64(radius)))

  (area_x, area_y, reach) = squares[count]
  var expected = List<Int>()
  for at, (x, y, radius) in squares[..count] {
    if max((x - area_x).abs(), (y - area_y).abs()) <= radius + reach { expected.push(at) }
  }

  var found: List<Int> = [-1]
  BoundsTree.new(all[..count]).find(all[count], edit found)
  expect found == expected
}

test "an index finds the cubes that touch a block, even just at a corner" (
  seed: u32,
  count: Count,
) {
  var rng = random.new(seed)
  cubes = List.filled_by(count + 1, _ => {
    (vec3(0.0, 0.0, 0.0).map(_ => F64(rng.below(15))), F64(rng.below(3)))
  })

  all = cubes.map(((middle, radius)) => {
    Block { low: middle.map(at => at - radius), high: middle.map(at => at + radius) }
  })

  (area, reach) = cubes[count]
  var expected = List<Int>()
  for at, (middle, radius) in cubes[..count] {
    if (middle - area).max_abs_component() <= radius + reach { expected.push(at) }
  }

  var found: List<Int> = [-1]
  BlockIndex.new(all[..count]).find(all[count], edit found)
  expect found.sorted() == expected
}

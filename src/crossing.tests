import random
import vectors { vec3 }

// An edge with small whole coordinates that crosses level 0, and often ends on it.
type Small = Int where -2 <= it <= 2
type Depth = Int where 1 <= it <= 3
type Rise = Int where 0 <= it <= 2
data GridEdge { below: [Small; 2], above: [Small; 2], depth: Depth, rise: Rise }

fn GridEdge.crossing(self, scale: F64, shift: F64) -> Crossing {
  below = vec3(F64(@below[0]) + shift, F64(@below[1]) + shift, F64(-@depth))
  above = vec3(F64(@above[0]) + shift, F64(@above[1]) + shift, F64(@rise))
  Crossing.new(below.scale(scale), above.scale(scale), 0.0)
}

// The model lowers the plane by a millionth, which is as good as infinitesimal on this grid. It
// counts in units that every edge's height divides.
fn GridEdge.lowered(self, axis: Int) -> Int {
  run = (@below[axis] - @above[axis]) * (60 / (@depth + @rise))
  @above[axis] * 60_000_000 + run * (@rise * 1_000_000 + 1)
}

test "comparisons agree with a slightly lower plane" (a: GridEdge, b: GridEdge, c: GridEdge) {
  (scale, shift) = each((1.0, 0.0), (1.0, 1e15), (1.0.ldexp(-1060), 0.0), (1.0.ldexp(300), 7.0))
  [p, q, r] = [a.crossing(scale, shift), b.crossing(scale, shift), c.crossing(scale, shift)]
  expect compare(p, q, :x) == (a.lowered(0) - b.lowered(0)).sign()
  expect compare(p, q, :y) == (a.lowered(1) - b.lowered(1)).sign()

  product = (b.lowered(0) - a.lowered(0)) * (c.lowered(1) - a.lowered(1))
    - (b.lowered(1) - a.lowered(1)) * (c.lowered(0) - a.lowered(0))
  expect turn(p, q, r) == product.sign()
}

test "a rounded crossing is within its error of the true one" (seed: u32) {
  var rng = random.new(seed)
  for _ in 0..20 {
    var drawn = [0.0; 4]
    for edit number in drawn { number = (rng.float() - 0.5).ldexp(rng.below(6)) }
    [a, b, c, d] = drawn
    level = rng.float() - 0.5
    crossing =
      Crossing.new(vec3(a, 0.0, level - c.abs() - 1e-9), vec3(b, 0.0, level + d.abs()), level)

    truth = crossing.exact()
    miss = truth.at_level.x.minus(Exact(crossing.point.x).times(truth.scale))
    allowed = Exact(crossing.error()).times(truth.scale)
    expect allowed.minus(miss).sign() == 1 and allowed.plus(miss).sign() == 1
  }
}

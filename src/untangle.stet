// Keeps bodies apart at the edges that they share, if some of them are inside out.
//
// Where a body touches a mirrored one, their two walls face the same way, so the order around an
// edge doesn't show which wall is whose. A wrong pair would join the bodies, and then neither could
// be turned by itself. So the triangles are put in two teams, by what all the edges show of them,
// and a side is only paired within its team.

part of edges

// Walls are taken to coincide if they're less than about this many radians apart.
const least_angle = 1e-6

// Returns true if solid and space don't take turns around an edge that has no gap.
fn is_tangled(spokes: [Spoke]) -> Bool {
  is_even(spokes) and spokes.chunks_by(spoke => spoke.is_leaving).size < spokes.size
}

fn is_even(spokes: [Spoke]) -> Bool { 2 * spokes.count(spoke => spoke.is_leaving) == spokes.size }

// Returns true if both teams are on an edge, and each can be paired by itself.
fn can_split(spokes: [Spoke], teams: [Bool]) -> Bool {
  one = spokes.filter(spoke => teams[spoke.half.triangle])
  0 < one.size < spokes.size and is_even(one)
}

// Returns each triangle's team. Of bodies that touch, those that face one way are in one team.
fn find_teams(vertices: [Vertex], triangles: [Triangle], halves: [HalfEdge]) -> List<Bool> {
  edges = halves.chunks_by(half => half.edge)

  var teams = Teams { sets: UnionFind.new() }
  for sharing in edges {
    if sharing is [a, b] { teams.relate(a, b, are_together: true) }
  }

  for sharing in edges {
    if sharing.size <= 2 { continue }

    var spokes = spokes_around(vertices, triangles, halves, sharing)
    spokes.sort_with(is_before)
    if is_even(spokes) { teams.learn_from(spokes) }
  }

  List.filled_by(triangles.size, triangle => teams.sets.find(2 * triangle) % 2 == 0)
}

// The number 2n stands for triangle n's team, and 2n + 1 for the other team. `first_known` is the
// first side whose body was seen to face outward or not.
type Teams { sets: UnionFind, first_known: (HalfEdge, Bool)? = none }

// Only bodies that overlap can contradict what's known already, and then the first word stands.
fn Teams.relate(edit self, a: HalfEdge, b: HalfEdge, are_together: Bool) {
  (same, other) = (2 * b.triangle + Int(not are_together), 2 * b.triangle + Int(are_together))
  if @sets.find(2 * a.triangle) == @sets.find(other) { return }

  _ = @sets.union(2 * a.triangle, same)
  _ = @sets.union(2 * a.triangle + 1, other)
}

// Going around an edge, the depth of solid rises at each spoke that leaves, and falls at each that
// arrives. It's one more in a body than in empty space, and one less in a body that's inside out.
fn Teams.learn_from(edit self, spokes: [Spoke]) {
  // This has each wall that coincides with no other, or pair of walls that face each other, with
  // the sum of the depths on its two sides.
  var walls = List<(HalfEdge, Int)>(), depths = List<Int>(), depth = 0
  for bundle in bundles(spokes) {
    rise = bundle.sum(spoke => if spoke.is_leaving { 1 } else { -1 })
    if bundle is [a, b] { @relate(a.half, b.half, are_together: rise == 0) }
    if bundle.size == 1 or (bundle.size == 2 and rise == 0) {
      walls.push((bundle[0].half, 2 * depth + rise))
    }

    depth += rise
    depths.push(depth)
  }

  // With fewer than three depths, all the bodies face one way. With three, the middle one is empty.
  (low, high) = (depths.min() else return, depths.max() else return)
  for (half, sum) in walls {
    if high - low < 2 {
      @relate(walls[0].0, half, are_together: true)
    } else if sum != low + high {
      is_outward = sum > low + high
      (known, is_known_outward) = @first_known else (half, is_outward)
      @first_known = (known, is_known_outward)
      @relate(known, half, are_together: is_outward == is_known_outward)
    }
  }
}

// Groups spokes that are in order into those that coincide, which rounding may have swapped.
fn bundles(spokes: [Spoke]) -> List<List<Spoke>> {
  var all = List<List<Spoke>>()
  for at, spoke in spokes {
    if at == 0 or not coincide(spokes[at - 1], spoke) { all.push([]) }
    all[all.size - 1].push(spoke)
  }

  if all.size > 1 and coincide(spokes[spokes.size - 1], spokes[0]) and all.pop() is some(last) {
    all[0].append(last)
  }

  all
}

fn coincide(a: Spoke, b: Spoke) -> Bool {
  along = exact.dot(a.direction, b.direction).times(Exact(least_angle))
  along.minus(cross(a.direction, b.direction).abs()).sign() > 0
}

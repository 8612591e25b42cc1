// Tells apart the surfaces that share an edge, so that each can be turned by itself.
//
// Wedges don't do that if some of them are inside out. Where a body touches a mirrored one, their
// two walls face the same way, so the order around an edge doesn't show which wall is whose. The
// triangles are put in two teams, by what all the edges show of them, and no surface has both.

part of edges

// Walls are taken to coincide if they're less than about this many radians apart.
const least_angle = 1e-6

// Labels the triangles of a closed mesh, so that those with one label are closed too. Surfaces that
// touch may share a label if they face the same way.
internal fn find_bodies(vertices: [Vertex], triangles: [Triangle]) -> List<Size> {
  proved require are_proper(triangles, vertices.size)

  halves = sorted_halves(triangles, vertices.size)
  edges = halves.chunks_by(half => half.edge)

  var bodies = UnionFind.new(), teams = Teams { sets: UnionFind.new() }
  for sharing in edges {
    [a, b] = sharing else continue
    _ = bodies.union(a.triangle, b.triangle)
    teams.relate(a, b, are_together: true)
  }

  // A patch is all that's joined so far. If it has one side each way on an edge, those are a pair.
  patch_of = bodies.labels(triangles.size)

  var unsettled = List<List<Wall>>()
  for sharing in edges {
    if sharing.size <= 2 { continue }

    var unpaired = Set<Int>()
    for patch, own in sharing.group_by(half => patch_of[half.triangle]) {
      if own.size != 2 or not is_even(own) { unpaired.add(patch) }
    }

    if unpaired.is_empty() { continue }
    var spokes = spokes_around(vertices, triangles, halves, sharing)
    spokes.sort_with(is_before)

    var around = bundles(spokes)
    teams.learn_from(around)
    for edit bundle in around {
      bundle.retain(spoke => unpaired.has(patch_of[spoke.half.triangle]))
    }

    around.retain(bundle => not bundle.is_empty())

    pairs = pairs_at_common_wall(around)
    if pairs.is_empty() {
      unsettled.push([])
      for bundle, members in around {
        for spoke in members { unsettled[unsettled.size - 1].push(Wall { spoke, bundle }) }
      }
    }

    for (a, b) in pairs {
      _ = bodies.union(a.triangle, b.triangle)
      teams.relate(a, b, are_together: true)
    }
  }

  for walls in unsettled {
    // A body that's already closed along this edge needs nothing more.
    var open = List<Wall>()
    for _, own in walls.group_by(wall => bodies.find(wall.spoke.half.triangle)) {
      if not is_even(own.map(wall => wall.spoke.half)) { open.extend(own) }
    }

    one = open.filter(wall => teams.is_in_first(wall.spoke.half))
    other = open.filter(wall => not teams.is_in_first(wall.spoke.half))
    is_first_outward = teams.is_first_outward()
    if is_even(one.map(wall => wall.spoke.half)) {
      join_wedges(edit bodies, one, is_first_outward)
      join_wedges(edit bodies, other, not is_first_outward)
    } else {
      join_wedges(edit bodies, open, is_outward: true)
    }
  }

  bodies.labels(triangles.size)
}

// A spoke, and the position of its bundle around its edge.
data Wall { spoke: Spoke, bundle: Int }

// Joins the two walls of each wedge of solid. If the bodies are inside out, a wedge begins with the
// spoke that arrives.
fn join_wedges(edit bodies: UnionFind, walls: [Wall], is_outward: Bool) {
  spokes = walls
    .sorted_by(wall => (wall.bundle, wall.spoke.is_leaving == is_outward))
    .map(wall => Spoke { ..wall.spoke, is_leaving: wall.spoke.is_leaving == is_outward })
  for (a, b) in wedges(spokes) {
    _ = bodies.union(spokes[a].half.triangle, spokes[b].half.triangle)
  }
}

fn is_even(halves: [NumberedHalfEdge]) -> Bool {
  2 * halves.count(half => half.is_forward) == halves.size
}

// If just two surfaces meet, with walls that face each other, this pairs each with its own wall.
fn pairs_at_common_wall(around: [List<Spoke>]) -> List<(NumberedHalfEdge, NumberedHalfEdge)> {
  spokes = around.sorted_by(bundle => bundle.size).flat_map(bundle => bundle)
  [one, other, a, b] = spokes else return []
  if around.size == 1 or not coincide(a, b) or a.is_leaving == b.is_leaving { return [] }

  [one, other].map(
    side => (side.half, if side.is_leaving == a.is_leaving { b.half } else { a.half })
  )
}

// The number 2n stands for triangle n's team, and 2n + 1 for the other team. `first_known` is the
// first side whose body was seen to face outward or not.
type Teams { sets: UnionFind, first_known: (NumberedHalfEdge, Bool)? = none }

fn Teams.is_in_first(edit self, half: NumberedHalfEdge) -> Bool {
  @sets.find(2 * half.triangle) % 2 == 0
}

fn Teams.is_first_outward(edit self) -> Bool {
  (known, is_outward) = @first_known else return true
  @is_in_first(known) == is_outward
}

// Only bodies that overlap can contradict what's known already, and then the first word stands.
fn Teams.relate(edit self, a: NumberedHalfEdge, b: NumberedHalfEdge, are_together: Bool) {
  (same, other) = (2 * b.triangle + Int(not are_together), 2 * b.triangle + Int(are_together))
  if @sets.find(2 * a.triangle) == @sets.find(other) { return }

  _ = @sets.union(2 * a.triangle, same)
  _ = @sets.union(2 * a.triangle + 1, other)
}

// Going around an edge, the depth of solid rises at each spoke that leaves, and falls at each that
// arrives. It's one more in a body than in empty space, and one less in a body that's inside out.
fn Teams.learn_from(edit self, around: [List<Spoke>]) {
  // This has each bundle that's one wall, or two that face each other, with the sum of the depths
  // on its two sides.
  var walls = List<(NumberedHalfEdge, Int)>(), depths = List<Int>(), depth = 0
  for bundle in around {
    rise = bundle.sum(spoke => if spoke.is_leaving { 1 } else { -1 })
    if bundle is [a, b] { @relate(a.half, b.half, are_together: rise == 0) }
    if bundle.size + rise.abs() == 2 { walls.push((bundle[0].half, 2 * depth + rise)) }

    depth += rise
    depths.push(depth)
  }

  // With two depths, the bodies that have any thickness here face one way. With three, the middle
  // one is empty.
  (low, high) = (depths.min() else return, depths.max() else return)
  if high - low < 2 { walls.retain(((_, sum)) => sum % 2 != 0) }
  for (half, sum) in walls {
    if high - low < 2 {
      @relate(walls[0].0, half, are_together: true)
    } else if sum != low + high {
      is_outward = sum > low + high
      (known, is_known_outward) = @first_known else (half, is_outward)
      @first_known = (known, is_known_outward)
      @relate(known, half, are_together: is_outward == is_known_outward)
    }
  }
}

// Groups spokes that are in order into those that coincide, which rounding may have swapped.
fn bundles(spokes: [Spoke]) -> List<List<Spoke>> {
  var all = List<List<Spoke>>()
  for at, spoke in spokes {
    if at == 0 or not coincide(spokes[at - 1], spoke) { all.push([]) }
    all[all.size - 1].push(spoke)
  }

  if all.size > 1 and coincide(spokes[spokes.size - 1], spokes[0]) and all.pop() is some(last) {
    all[0].append(last)
  }

  all
}

fn coincide(a: Spoke, b: Spoke) -> Bool {
  along = exact.dot(a.direction, b.direction).times(Exact(least_angle))
  along.minus(cross(a.direction, b.direction).abs()).sign() > 0
}

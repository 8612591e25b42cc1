import slicer { LoopKind, slice_at }
import vectors { vec2, vec3 }
import ./damage { without }
import ./shapes { Shape, cube, holds, loft, prism, rectangle, revolve, together, tube }

fn nesting(shapes: [Shape], level: F64) -> List<(LoopKind, Int?)> {
  slice_at(together(shapes).mesh(), level).loops.map(outline => (outline.kind, outline.parent))
}

fn block(left: F64, front: F64, right: F64, back: F64) -> Shape {
  prism(rectangle(left, front, right, back), 0.0, 9.0)
}

test "each of a set of nested shells is in the next one out" {
  shells = [cube(3.0, 5.0).inverted(), cube(0.0, 8.0), cube(2.0, 6.0), cube(1.0, 7.0).inverted()]
  expect nesting(shells, each(4.0, 5.0)) == [(:outer, none), (:hole, 0), (:outer, 1), (:hole, 2)]
}

test "a hole belongs to the loop around it, and not to one that only wraps around that" {
  corners = [(0.0, 0.0), (9.0, 0.0), (9.0, 1.0), (1.0, 1.0), (1.0, 9.0), (0.0, 9.0)]
  parts = [prism(corners, 0.0, 9.0), block(3.0, 3.0, 4.0, 4.0).inverted().opened()]
  expect nesting(parts, 1.0) == [(:outer, none), (:hole, none)]
  expect nesting(parts + [block(2.0, 2.0, 5.0, 5.0)], 1.0)
    == [(:outer, none), (:outer, none), (:hole, 1)]
}

test "a hole stays in its loop where the wall between them thins to nothing" {
  // The rim is a sharp edge at height 1. The wall under it may lean in, lean out or taper.
  (inside, outside) = each((2.0, 4.0), (4.0, 5.0), (1.0, 2.0))
  cup = revolve([(inside, 0.0), (outside, 0.0), (3.0, 1.0)], each(3, 4, 17)).moved(100.1, -7.3, 0.0)
  level = 1.0 - F64(each(0..4)) * F64.epsilon() / 2.0
  expect nesting([cup], level) == [(:outer, none), (:hole, 0)]
}

test "an island stays in its hole where the moat between them narrows to nothing" {
  moat = revolve([(2.0, 0.0), (4.0, 0.0), (3.0, 1.0)], 11).inverted()
  level = 1.0 - F64(each(0..4)) * F64.epsilon() / 2.0
  expect nesting([moat, cube(-9.0, 9.0)], level) == [(:outer, none), (:hole, 0), (:outer, 1)]
}

test "a tube whose wall has no thickness is still hollow" {
  sheet = tube(3.0, 3.0)
  expect nesting([sheet], 0.5) == [(:outer, none), (:hole, 0)]
}

test "a plug that exactly fills a leaning hole is inside it" {
  // The two start from different corners, so their walls are split along different diagonals.
  corners = [(1.0, 1.0), (5.0, 2.0), (4.0, 6.0), (0.0, 5.0)]
  leaning = [0, each(0..4)].map(first => {
    loft([0.0, 3.0].map(z => List.filled_by(4, at => {
      (x, y) = corners[(first + at) % 4]
      vec3(x + z / 3.0, y + z / 1.5, z)
    })))
  })

  parts = [leaning[0], leaning[1].inverted(), cube(-9.0, 9.0)]
  expect nesting(parts, each(0.1, 1.0, 2.9, 3.0)) == [(:outer, none), (:hole, 0), (:outer, 1)]
}

test "a plug is still solid if the wall around its hole has a gap" {
  var housing = block(0.0, 0.0, 3.0, 3.0)
  _ = housing.triangles.remove(0)
  plug = block(1.0, 1.0, 2.0, 2.0)
  expect nesting([housing, plug.inverted(), plug], 1.0) == [(:hole, none), (:outer, 0)]
}

test "a hole whose wall has a gap goes to a body further out, if there is one" {
  // The missing triangles are the wall at y = 3.
  inner = together([without(cube(3.0, 7.0), [0, 1]), cube(4.0, 6.0).inverted()])
  expect inner.section(5.0) == [(:hole, 4.0, none)]

  shape = together([cube(0.0, 10.0), cube(1.0, 9.0).inverted(), inner])
  expect slice_at(shape.mesh(), 5.0).open_chains.size == 1
  expect shape.section(5.0) == [(:outer, 100.0, none), (:hole, 64.0, 0), (:hole, 4.0, 0)]
}

test "a hole may touch its loop along any wall" {
  (x, y) = (F64(each(0..3)), F64(each(0..3)))
  parts = [block(x, y, x + 1.0, y + 1.0).inverted(), block(0.0, 0.0, 3.0, 3.0)]
  expect nesting(parts, 1.0) == [(:outer, none), (:hole, 0)]
}

test "a hole that touches its loop on the left stays in it, though rounding hides the wall" {
  almost = 1.0.nextafter(0.0)
  parts = [block(0.0, 0.0, 1.0, 1.0), block(0.0, 1e-16, almost, almost).inverted()]
  expect nesting(parts, 1.0) == [(:outer, none), (:hole, 0)]
}

test "a notch that's smaller than rounding decides which of two loops is inside" {
  step = 1.0.ldexp(-30)
  notch = [(0.25, 0.0), (0.25 + step, step), (0.25 + 2.0 * step, 0.0)]
  notched = prism(notch + [(1.0, 0.0), (1.0, 1.0), (0.0, 1.0), (0.0, 0.0)], 0.0, 9.0)
  whole = block(0.0, 0.0, 1.0, 1.0)

  level = each(4.5, 9.0)
  expect nesting([whole, notched.inverted()], level) == [(:outer, none), (:hole, 0)]
  expect nesting([cube(-9.0, 9.0), whole.inverted(), notched], level)
    == [(:outer, none), (:hole, 0), (:outer, 1)]
}

// Leans a block, and leaves its section at height 4.5 where it was. Its far corners make that
// section's bounds on rounding much wider.
fn leaned(take shape: Shape, x: F64, y: F64) -> Shape {
  for edit vertex in shape.vertices { vertex += vec3(x, y, 0.0).scale(vertex.z / 4.5 - 1.0) }
  shape
}

test "a hole belongs to its island, though the island's bounds reach past the loop around it" {
  parts = [
    block(0.0, 0.0, 8.0, 8.0),
    block(1.0, 0.0, 7.0, 7.0).inverted(),
    leaned(block(2.0, 0.0, 6.0, 6.0), 1024.0, 0.0),
    block(3.0, 1.0, 5.0, 5.0).inverted().opened(),
  ]

  expect nesting(parts, 4.5) == [(:outer, none), (:hole, 0), (:outer, 1), (:hole, 2)]
}

test "a hole stays in its loop, though another loop comes between them in size" {
  wall = 1.0.ldexp(-32)
  hole = leaned(block(0.0, wall, 1.0, 1.0 - wall), 0.0, 1.0.ldexp(20)).inverted()
  parts = [block(0.0, 0.0, 1.0, 1.0), hole.opened(), block(0.0, 2.0, 1.0 + wall, 3.0)]
  expect nesting(parts, 4.5) == [(:outer, none), (:outer, none), (:hole, 1)]
}

// How far a shell's side is inside that of the shell around it.
type Clearance = touching | least | wide
type Shells = List<[Clearance; 4]> where it.size <= 6

fn Clearance.inward(self, side: F64) -> F64 {
  match self {
    :touching => side
    :least => side.nextafter(0.0)
    :wide => side * 0.875
  }
}

test "shells stay in each other, whichever of their sides touch or nearly touch" (
  seed: u32,
  shells: Shells,
) {
  var sides = [-1.1, -0.7, 2.3, 1.9]
  var parts: List<Shape> = [block(sides[0], sides[1], sides[2], sides[3])]
  var expected: List<(LoopKind, Int?)> = [(:outer, none)]
  for clearances in shells {
    is_hole = parts.size % 2 == 1
    for at, clearance in clearances { sides[at] = clearance.inward(sides[at]) }
    shell = block(sides[0], sides[1], sides[2], sides[3])
    expected.push((if is_hole { :hole } else { :outer }, parts.size - 1))
    parts.push(shell.inverted_if(is_hole))
  }

  expect nesting([together(parts).shuffled(seed)], each(1.0, 9.0)) == expected
}

// Each shell of a stack either coincides with the one around it, or is well inside it.
type Stack = List<Bool> where it.size <= 7
type Stacks = List<Stack> where it.size <= 4

test "shells that coincide still take turns as outer loop and hole" (seed: u32, stacks: Stacks) {
  // The stacks stand in a column, so that they tie for leftmost too.
  var parts = List<Shape>()
  for row, stack in stacks {
    var side = 8.0
    for depth, is_inset in stack {
      if is_inset { side -= 1.0 }
      shell = block(-side, -side, side, side).moved(0.0, 20.0 * F64(row), 0.0)
      parts.push(shell.inverted_if(depth % 2 == 1))
    }
  }

  loops = slice_at(together(parts).shuffled(seed).mesh(), 1.0).loops
  for row, stack in stacks {
    var innermost: Int? = none, depth = 0
    for at, outline in loops {
      if not holds(outline, vec2(0.0, 20.0 * F64(row))) { continue }
      expect outline.parent == innermost and (outline.kind is :hole) == (depth % 2 == 1)
      innermost = at
      depth += 1
    }

    expect depth == stack.size
  }
}

fn overlapped_hole(reach: F64) -> List<Shape> {
  var corners = rectangle(3.0, 3.0, 5.0, 5.0)
  corners.rotate_left(each(0..4))
  overlapping = prism([(2.0, 2.0), (reach, 2.0), (2.0, 7.0)], 0.0, 9.0)
  [cube(0.0, 9.0), overlapping, prism(corners, 0.0, 9.0).inverted()]
}

test "a body that overlaps a hole doesn't take it from the loop around it" {
  // It either has less than half of the hole, or has most of it and reaches out of the loop.
  expect nesting(overlapped_hole(each(5.0, 9.25)), 1.0)
    == [(:outer, none), (:outer, none), (:hole, 0)]
}

test "a buried body that has most of a hole is its wall" {
  expect nesting(overlapped_hole(7.0), 1.0) == [(:outer, none), (:outer, none), (:hole, 1)]
}

test "a hole that pokes through its wall keeps its parent, however little it does" {
  hole = block(1.0, 1.0, 3.0.nextafter(4.0), 2.0).inverted()
  expect nesting([block(0.0, 0.0, 3.0, 3.0), hole], 1.0) == [(:outer, none), (:hole, 0)]
}

test "a body that's buried in another is solid" {
  expect nesting([cube(0.0, 4.0), cube(1.0, 3.0)], 2.0) == [(:outer, none), (:outer, none)]
}

test "each of a tray of washers has its own hole" {
  washer = tube(1.0, 2.0, steps: 5)
  tray = together(List.filled_by(100, at => washer.moved(F64(at % 10 * 4), F64(at / 10 * 4), 0.0)))
  loops = slice_at(tray.mesh(), 0.5).loops
  expect loops.count(outline => outline.kind is :hole) == 100

  per_washer = washer.triangles.size
  for outline in loops {
    expect (outline.parent is none) == (outline.kind is :outer)
    if outline.parent is some(parent) {
      expect loops[parent].triangles[0] / per_washer == outline.triangles[0] / per_washer
    }
  }
}

// Checks outlines and their nesting on solids whose sections are known by other means.

import random
import slicer { Axis, Layer, Point }
import vectors { vec2, vec3 }
import ./shapes { Shape, cube, holds, together }

const width = 8

// The loops around a point must be one line of descent, which ends in an outer loop exactly if the
// point is solid.
fn expect_nested_around(layer: Layer, point: Point, is_solid: Bool) {
  var innermost: Int? = none
  for at, outline in layer.loops {
    if not holds(outline, point) { continue }
    expect outline.parent == innermost
    expect outline.parent is not none or outline.kind is :outer
    innermost = at
  }

  expect is_solid == (innermost is some(at) and layer.loops[at].kind is :outer)
}

// Raises the upper side of a slab to the given heights, which are 0 along its border.
fn terrain(heights: [Int]) -> Shape {
  var ground = Shape {}
  for at, z in heights {
    ground.vertices.push(vec3(F64(at % width), F64(at / width), F64(z)))
  }

  for y in 0..width - 1 {
    for x in 0..width - 1 {
      at = y * width + x
      ground.triangles.extend([[at, at + 1, at + width + 1], [at, at + width + 1, at + width]])
    }
  }

  var underside = ground.inverted()
  for edit vertex in underside.vertices { vertex.z = 0.0 }
  together([ground, underside]).welded()
}

test "a flooded landscape has the right shores, even through its peaks, ridges and passes" (
  seed: u32,
) {
  var rng = random.new(seed)
  heights = List.filled_by(width * width, at => {
    is_border = [at % width, at / width].any(place => place == 0 or place == width - 1)
    if is_border { 0 } else { 1 + rng.below(4) }
  })

  shape = terrain(heights).shuffled(seed)
  expect shape.mesh().is_closed()
  for layer in shape.layers_along(each(Axis.all), [1.0, 2.0, 2.5, 3.0, 4.0]) {
    level = layer.level
    expect layer.open_chains.is_empty()

    // One point in each triangle of the ground is tried. None of them is on a shore.
    for at in 0..width * (width - 1) {
      if at % width == width - 1 { continue }
      for (side, offset) in [(at + 1, vec2(0.87, 0.17)), (at + width, vec2(0.17, 0.87))] {
        hundredths = 13 * heights[at] + 70 * heights[side] + 17 * heights[at + width + 1]
        is_flat = heights[at] == heights[side] and heights[at] == heights[at + width + 1]
        expect is_flat or F64(hundredths) != 100.0 * level

        point = vec2(F64(at % width), F64(at / width)) + offset
        expect_nested_around(layer, point, F64(hundredths) >= 100.0 * level)
      }
    }
  }
}

// Returns a cube's two triangles on the side that faces a neighboring cell.
fn wall(dx: Int, dy: Int) -> Shape {
  unit = cube(0.0, 1.0)
  first = if dy < 0 { 0 } else if dx > 0 { 2 } else if dy > 0 { 4 } else { 6 }
  Shape { ..unit, triangles: unit.triangles[first..first + 2] }
}

test "cells that meet at their corners give the right outlines" (seed: u32) {
  var rng = random.new(seed), cells = Set<(Int, Int)>()
  density = 4 + rng.below(5)
  for at in 0..width * width {
    if rng.below(10) < density { cells.add((at % width, at / width)) }
  }

  // Lids aren't needed, since no plane cuts them.
  var walls = List<Shape>()
  for (x, y) in cells {
    for (dx, dy) in [(1, 0), (-1, 0), (0, 1), (0, -1)] {
      if not cells.has((x + dx, y + dy)) { walls.push(wall(dx, dy).moved(F64(x), F64(y), 0.0)) }
    }
  }

  layer = together(walls).welded().shuffled(seed).layers_along(each(Axis.all), [1.0])[0]
  expect layer.open_chains.is_empty() and layer.contacts.is_empty()
  expect layer.area() == F64(cells.size)
  for at in 0..width * width {
    (x, y) = (at % width, at / width)
    expect_nested_around(layer, vec2(F64(x) + 0.5, F64(y) + 0.5), cells.has((x, y)))
  }
}

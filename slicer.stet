// Cuts a triangle mesh with horizontal planes, and chains the cuts into nested outlines.

pub module

import ./src/crossing
import ./src/layer as layers
import ./src/mesh as meshes
import ./src/sweep { Sweep }

pub type Mesh = meshes.Mesh
pub type MeshError = meshes.MeshError
pub type Triangle = meshes.Triangle
pub type Vertex = meshes.Vertex

pub type Layer = layers.Layer
pub type Loop = layers.Loop
pub type LoopKind = layers.LoopKind
pub type Chain = layers.Chain
pub type Edge = layers.Edge
pub type Contact = layers.Contact
pub type Point = crossing.Point

pub const max_coordinate = meshes.max_coordinate

// Each case holds the position of the first level that's at fault.
pub type LevelError = not_finite(Int) | out_of_order(Int)

pub LevelError is Shown {
  fn text(self) -> Text {
    match self {
      :not_finite(at) => "level {at} isn't a finite number"
      :out_of_order(at) => "level {at} is lower than the one before it"
    }
  }
}

// Returns a layer for each level. The levels are heights along z, in ascending order, and may
// repeat. A vertex that's exactly on a plane counts as above it.
pub fn slice(mesh: Mesh, levels: [F64]) -> List<Layer> fails LevelError {
  check_levels(levels)

  var sweep = Sweep.new(), found = List<Layer>()
  for level in levels {
    sweep.rise_to(mesh, level)
    found.push(layers.build(mesh, level, sweep.cut))
  }

  found
}

// Returns the layer at one level. It looks at every triangle that begins below that level, so
// `slice` is faster for many.
pub fn slice_at(mesh: Mesh, level: F64) -> Layer fails LevelError {
  check_levels([level])

  var sweep = Sweep.new()
  sweep.rise_to(mesh, level)
  layers.build(mesh, level, sweep.cut)
}

// Like `slice`, but hands over each layer as it's made, so that they needn't all fit in memory. It
// stops if `visit` fails.
pub fn each_layer<E>(mesh: Mesh, levels: [F64], visit: fn(take Layer) fails E)
    fails LevelError | E {
  check_levels(levels)

  var sweep = Sweep.new()
  for level in levels {
    sweep.rise_to(mesh, level)
    visit(layers.build(mesh, level, sweep.cut))
  }
}

fn check_levels(levels: [F64]) fails LevelError {
  for at, level in levels {
    if not level.is_finite() { fail :not_finite(at) }
    if at > 0 and level < levels[at - 1] { fail :out_of_order(at) }
  }
}

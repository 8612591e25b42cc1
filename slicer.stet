// Cuts a triangle mesh with parallel planes, and chains the cuts into nested outlines.

pub module

import ./src/crossing
import ./src/layer as layers
import ./src/mesh as meshes
import ./src/plane as planes { Plane }
import ./src/repair as repairs
import ./src/sweep { Sweep, cut_at }

pub type Mesh = meshes.Mesh
pub type MeshError = meshes.MeshError
pub type Triangle = meshes.Triangle
pub type Vertex = meshes.Vertex

pub type Axis = planes.Axis
pub type Layer = layers.Layer
pub type Loop = layers.Loop
pub type LoopKind = layers.LoopKind
pub type Chain = layers.Chain
pub type Edge = layers.Edge
pub type Contact = layers.Contact
pub type Point = crossing.Point

pub type Repair = repairs.Repair
pub type Report = repairs.Report
pub type Weld = repairs.Weld
pub type Fill = repairs.Fill
pub type Gap = repairs.Gap
pub type LimitError = repairs.LimitError

pub const max_coordinate = meshes.max_coordinate

// Each case holds the position of the first level that's at fault.
pub type LevelError = not_finite(Int) | out_of_order(Int)

pub LevelError is Shown {
  fn text(self) -> Text {
    match self {
      :not_finite(at) => "level {at} isn't a finite number"
      :out_of_order(at) => "level {at} is lower than the one before it"
    }
  }
}

// Returns a layer for each level. The levels are coordinates along the axis, in ascending order,
// and may repeat. A vertex that's exactly on a plane counts as above it, on the greater side.
pub fn slice(mesh: Mesh, levels: [F64], axis: Axis = :z) -> List<Layer> fails LevelError {
  claim succeeds == are_usable(levels)
  claim if fails problem { is_first_fault(problem, levels) }
  claim if succeeds {
    result.size == levels.size
      and every at, layer in result { identical(layer, slice_at(mesh, levels[at], axis)) }
  }

  check_levels(levels)

  var sweep = Sweep.new(mesh, levels, axis), found = List<Layer>()
  for _ in levels { found.push(next_layer(edit sweep, mesh)) }

  found
}

// Returns the layer at one level. It looks at every triangle, so `slice` is faster for many.
pub fn slice_at(mesh: Mesh, level: F64, axis: Axis = :z) -> Layer fails LevelError {
  claim succeeds == level.is_finite()
  claim if succeeds { identical(result.level, level) }
  claim if succeeds and mesh.is_closed() { result.open_chains.is_empty() }
  claim if succeeds { result.has_parents_first() and result.has_matching_lists() }
  claim if succeeds { result.has_every_cut_once_along(axis, mesh) }
  claim if succeeds {
    result.has_only_true_sides_along(axis, mesh) and result.stops_only_at_gaps_along(axis, mesh)
  }

  if not level.is_finite() { fail :not_finite(0) }
  plane = Plane { axis, level }
  layers.build(mesh, plane, cut_at(mesh, plane))
}

// Like `slice`, but hands over each layer as it's made, so that they needn't all fit in memory. It
// stops if `visit` fails.
pub fn each_layer<E>(mesh: Mesh, levels: [F64], visit: fn(take Layer) fails E, axis: Axis = :z)
    fails LevelError | E {
  // Nothing is delivered if any level is bad. Otherwise each level's layer is, in order, until
  // `visit` fails.
  claim before deliver(layer, _) {
    are_usable(levels)
      and deliver.calls.size < levels.size
      and identical(layer, slice_at(mesh, levels[deliver.calls.size], axis))
      and deliver never failed
  }

  claim succeeds == (are_usable(levels) and deliver never failed)
  claim if succeeds { deliver.calls.size == levels.size }

  check_levels(levels)

  var sweep = Sweep.new(mesh, levels, axis)
  for _ in levels { deliver(next_layer(edit sweep, mesh), visit) }
}

// A claim can name the calls of this function, but not those of `visit` itself.
fn deliver<E>(take layer: Layer, visit: fn(take Layer) fails E) fails E { visit(layer) }

fn next_layer(edit sweep: Sweep, mesh: Mesh) -> Layer {
  proved require sweep.is_in(mesh) and sweep.passed < sweep.levels.size
  proved require sweep.levels[sweep.passed].is_finite()

  claim sweep.is_in(mesh) and sweep.passed == old sweep.passed + 1
  claim identical(sweep.levels, old sweep.levels) and sweep.axis == old sweep.axis
  claim identical(result, slice_at(mesh, sweep.levels[old sweep.passed], sweep.axis))

  plane = sweep.rise(mesh)
  layers.build(mesh, plane, sweep.cut)
}

fn check_levels(levels: [F64]) fails LevelError {
  claim succeeds == are_usable(levels)
  claim if fails problem { is_first_fault(problem, levels) }

  for at, level in levels {
    if not level.is_finite() { fail :not_finite(at) }
    if at > 0 and level < levels[at - 1] { fail :out_of_order(at) }
  }
}

spec fn are_usable(levels: [F64]) -> Bool {
  (every level in levels { level.is_finite() })
    and every at in 1..levels.size { levels[at - 1] <= levels[at] }
}

spec fn is_first_fault(problem: LevelError, levels: [F64]) -> Bool {
  match problem {
    :not_finite(at) =>
      0 <= at < levels.size and are_usable(levels[..at]) and not levels[at].is_finite()
    :out_of_order(at) =>
      0 < at < levels.size and are_usable(levels[..at]) and levels[at] < levels[at - 1]
  }
}

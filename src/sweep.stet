// Moves a plane upward through a mesh, keeping only the faces that it cuts.

import ./mesh { Face, Mesh }

// The one place that says which side of a plane a height is on. A height on the plane is above it.
internal fn is_below(height: F64, level: F64) -> Bool { height < level }

fn is_cut(face: Face, level: F64) -> Bool {
  is_below(face.bottom, level) and not is_below(face.top, level)
}

// The faces before `reached` begin below the plane, and `cut` lists, in order, those of them that
// the plane still cuts.
pub type Sweep { reached: Size = 0, pub readonly cut: List<Int> = [] }

pub fn Sweep.new() -> Sweep { Sweep {} }

// Moves the plane to `level`, which mustn't be lower than before.
pub fn Sweep.rise_to(edit self, mesh: Mesh, level: F64) {
  @cut.retain(face => is_cut(mesh.faces[face], level))
  while @reached < mesh.faces.size and is_below(mesh.faces[@reached].bottom, level) {
    if is_cut(mesh.faces[@reached], level) { @cut.push(@reached) }
    @reached += 1
  }
}

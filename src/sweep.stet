// Moves a plane upward through a mesh, keeping only the faces that it cuts.

import ./cuts { height_of }
import ./mesh { Face, Mesh }
import ./plane { Plane }

// The one place that says which side of a plane a height is on. A height on the plane is above it.
internal fn is_below(height: F64, level: F64) -> Bool { height < level }

fn is_cut(face: Face, level: F64) -> Bool {
  is_below(face.bottom, level) and not is_below(face.top, level)
}

// The faces before `reached` begin below the plane, and `cut` lists, in order, those of them that
// the plane still cuts.
pub type Sweep {
  pub readonly level: F64 = -F64.infinity(),
  reached: Size = 0,
  pub readonly cut: List<Int> = [],
}

pub fn Sweep.new() -> Sweep { Sweep {} }

// Moves the plane to `level`, which mustn't be lower than before.
pub fn Sweep.rise_to(edit self, mesh: Mesh, level: F64) {
  proved require @is_in(mesh) and @level <= level

  claim @level == level and @is_in(mesh)
  claim @cut == cut_among(mesh, Plane { axis: :z, level: level }, mesh.faces.size)

  proof rising_only_drops(mesh, @level, level, @reached)
  @level = level
  @cut.retain(face => is_cut(mesh.faces[face], level))
  while @reached < mesh.faces.size and is_below(mesh.faces[@reached].bottom, level) {
    if is_cut(mesh.faces[@reached], level) { @cut.push(@reached) }
    @reached += 1
  }

  proof higher_faces_add_nothing(mesh, level, @reached, mesh.faces.size)
}

// Returns the faces that a plane cuts, in order, by looking at every face.
pub fn cut_at(mesh: Mesh, plane: Plane) -> List<Int> {
  claim result == cut_among(mesh, plane, mesh.faces.size)

  // A face is cut exactly if it has a corner below the plane, and one on it or above it.
  claim if plane.level.is_finite() {
    every at, face in mesh.faces {
      result.has(at)
        == ((any corner in face.corners {
          height_of(mesh.vertices[corner], plane.axis) < plane.level
        })
          and any corner in face.corners {
            height_of(mesh.vertices[corner], plane.axis) >= plane.level
          })
    }
  }

  var cut = List<Int>()
  if plane.axis is :z {
    for at, face in mesh.faces {
      invariant cut == cut_among(mesh, plane, at)

      if is_cut(face, plane.level) { cut.push(at) }
    }
  } else {
    // A face doesn't hold these heights, and a short list is faster to look them up in.
    is_low = mesh.vertices.map(vertex => is_below(plane.axis.view(vertex).z, plane.level))
    for at, face in mesh.faces {
      invariant cut == cut_among(mesh, plane, at)

      [a, b, c] = face.corners
      if is_low[a] != is_low[b] or is_low[a] != is_low[c] { cut.push(at) }
    }
  }

  cut
}

// Those of the first `count` faces that have a corner below a plane, and one that isn't.
pub spec fn cut_among(mesh: Mesh, plane: Plane, count: Int) -> [Int] {
  range_list(0, count).filter(at => spans(mesh, at, plane))
}

pub spec fn spans(mesh: Mesh, at: Int, plane: Plane) -> Bool {
  face = mesh.faces.get(at) else return false
  [a, b, c] = face.corners
  is_under(mesh, a, plane) != is_under(mesh, b, plane)
    or is_under(mesh, a, plane) != is_under(mesh, c, plane)
}

spec fn is_under(mesh: Mesh, corner: Int, plane: Plane) -> Bool {
  mesh.vertices.get(corner) is some(vertex) and height_of(vertex, plane.axis) < plane.level
}

pub spec fn Sweep.is_in(self, mesh: Mesh) -> Bool {
  @reached <= mesh.faces.size
    and (every at in 0..@reached { mesh.faces[at].bottom < @level })
    and @cut == cut_among(mesh, Plane { axis: :z, level: @level }, @reached)
}

proof fn rising_only_drops(mesh: Mesh, from: F64, to: F64, count: Int) {
  require from <= to and 0 <= count <= mesh.faces.size
  require every at in 0..count { mesh.faces[at].bottom < from }

  claim cut_among(mesh, Plane { axis: :z, level: from }, count)
      .filter(at => spans(mesh, at, Plane { axis: :z, level: to }))
    == cut_among(mesh, Plane { axis: :z, level: to }, count)

  if count > 0 { rising_only_drops(mesh, from, to, count - 1) }
}

proof fn higher_faces_add_nothing(mesh: Mesh, level: F64, reached: Int, count: Int) {
  require 0 <= reached <= count <= mesh.faces.size
  require reached == mesh.faces.size or not (mesh.faces[reached].bottom < level)

  claim cut_among(mesh, Plane { axis: :z, level: level }, count)
    == cut_among(mesh, Plane { axis: :z, level: level }, reached)

  if count > reached { higher_faces_add_nothing(mesh, level, reached, count - 1) }
}

// Moves a plane up an axis through a mesh, keeping only the faces that it cuts.

import ./cuts { height_of }
import ./mesh { Face, Mesh, Vertex }
import ./plane { Axis, Plane }

// The one place that says which side of a plane a height is on. A height on the plane is above it.
internal fn is_below(height: F64, level: F64) -> Bool { height < level }

// This is in every walk's inner loop, where going through `Axis.view` would be slower.
internal fn is_under(vertex: Vertex, plane: Plane) -> Bool {
  claim result == (height_of(vertex, plane.axis) < plane.level)

  is_below(vertex.component(Int(plane.axis)), plane.level)
}

// Says whether a plane along z cuts a face.
fn is_cut(face: Face, level: F64) -> Bool {
  is_below(face.bottom, level) and not is_below(face.top, level)
}

// A plane that stops at each of `levels`, which are in ascending order, and has been to `passed` of
// them. `cut` lists, in order, the faces that it cuts at the last of those.
//
// Along z, the faces are in the order that the plane meets them, and it has met those before
// `reached`. Along x or y they aren't, so `arrivals` has the faces that each level is first to cut.
pub type Sweep {
  pub readonly levels: [F64],
  pub readonly axis: Axis,
  pub readonly passed: Size = 0,
  pub readonly cut: List<Int> = [],
  reached: Size = 0,
  arrivals: List<List<Int>>,
}

pub fn Sweep.new(mesh: Mesh, levels: [F64], axis: Axis) -> Sweep {
  proved require are_ascending(levels)

  claim result.is_in(mesh) and result.passed == 0
  claim identical(result.levels, levels) and result.axis == axis

  Sweep { levels, axis, arrivals: if axis is :z { [] } else { find_arrivals(mesh, levels, axis) } }
}

// Moves the plane to the next level, and returns it.
pub fn Sweep.rise(edit self, mesh: Mesh) -> Plane {
  proved require @is_in(mesh) and @passed < @levels.size

  claim @is_in(mesh) and @passed == old @passed + 1
  claim identical(@levels, old @levels) and @axis == old @axis
  claim identical(result, Plane { axis: @axis, level: @levels[old @passed] })
  claim @cut == cut_among(mesh, result, mesh.faces.size)

  plane = Plane { axis: @axis, level: @levels[@passed] }
  if @axis is :z {
    proof rising_only_drops(
      mesh,
      plane_before(@levels, @axis, @passed).level,
      plane.level,
      @reached,
    )
    @reached = meet_in_order(edit @cut, mesh, plane.level, @reached)
  } else {
    proof cut_is_listed(mesh, plane_before(@levels, @axis, @passed), mesh.faces.size)
    meet_arrivals(edit @cut, mesh, plane, @arrivals[@passed])
  }

  @passed += 1
  plane
}

// Brings `cut` up to a level along z, and returns how many faces begin below it.
fn meet_in_order(edit cut: List<Int>, mesh: Mesh, level: F64, met: Size) -> Size {
  spec plane = Plane { axis: :z, level }
  proved require met <= mesh.faces.size and every at in 0..met { mesh.faces[at].bottom < level }
  proved require cut.filter(at => spans(mesh, at, plane)) == cut_among(mesh, plane, met)
  proved require every at in cut { 0 <= at < mesh.faces.size }

  claim result <= mesh.faces.size and every at in 0..result { mesh.faces[at].bottom < level }
  claim cut == cut_among(mesh, plane, result) and cut == cut_among(mesh, plane, mesh.faces.size)

  prove every at, face in mesh.faces { is_cut(face, level) == spans(mesh, at, plane) } by {
    spans_along_z(mesh, at, level)
  }

  cut.retain(face => is_cut(mesh.faces[face], level))

  var reached = met
  while reached < mesh.faces.size and is_below(mesh.faces[reached].bottom, level) {
    invariant reached <= mesh.faces.size and cut == cut_among(mesh, plane, reached)
    invariant every at in 0..reached { mesh.faces[at].bottom < level }

    if is_cut(mesh.faces[reached], level) { cut.push(reached) }
    reached += 1
  }

  proof higher_faces_add_nothing(mesh, level, reached, mesh.faces.size)
  reached
}

// Brings `cut` up to a plane along x or y.
fn meet_arrivals(edit cut: List<Int>, mesh: Mesh, plane: Plane, arrivals: [Int]) {
  proved require is_rising(cut) and is_rising(arrivals)
  proved require every at in cut {
    mesh.faces.get(at) is some(face)
      and any corner in face.corners { is_corner_below(mesh, corner, plane) }
  }

  proved require every at: Int {
    arrivals.has(at) == (spans(mesh, at, plane) and not cut.has(at))
  }

  claim cut == cut_among(mesh, plane, mesh.faces.size)

  // These are scattered through the mesh, so a walk would wait for each of them to be loaded.
  for face in arrivals {
    mesh.faces.prefetch(face)
    mesh.neighbors.prefetch(face)
  }

  // A face that was cut still has a corner below the plane, so it only needs one that isn't.
  cut.retain(
    face => mesh.faces[face].corners.any(corner => not is_under(mesh.vertices[corner], plane))
  )

  cut.extend(arrivals)
  cut.sort()

  // Two lists in ascending order are equal if they have the same faces.
  prove every at: Int { cut.has(at) == spans(mesh, at, plane) }
  proof cut_is_listed(mesh, plane, mesh.faces.size)
  proof same_members_sorted(cut, cut_among(mesh, plane, mesh.faces.size), (a, b) => a < b)
}

// Lists for each level, in order, the faces that it's the first to cut. That's faster than sorting
// the faces by height.
fn find_arrivals(mesh: Mesh, levels: [F64], axis: Axis) -> List<List<Int>> {
  proved require are_ascending(levels)

  claim are_arrivals(result, mesh, levels, axis, mesh.faces.size)

  ranks = mesh.vertices.map(vertex => rank(vertex, levels, axis))

  var arrivals = List.filled(levels.size, List<Int>())
  for at, face in mesh.faces {
    invariant are_arrivals(arrivals, mesh, levels, axis, at)

    [a, b, c] = face.corners
    first = min(ranks[a], min(ranks[b], ranks[c]))
    if first < max(ranks[a], max(ranks[b], ranks[c])) { arrivals[first].push(at) }
  }

  arrivals
}

// Returns the position of the first level that a vertex is below.
fn rank(vertex: Vertex, levels: [F64], axis: Axis) -> Int {
  proved require are_ascending(levels)

  claim 0 <= result <= levels.size
  claim every at, level in levels { (height_of(vertex, axis) < level) == (at >= result) }

  levels.partition_point(level => not is_under(vertex, Plane { axis, level }))
}

// Returns the faces that a plane cuts, in order, by looking at every face.
pub fn cut_at(mesh: Mesh, plane: Plane) -> List<Int> {
  claim result == cut_among(mesh, plane, mesh.faces.size)

  // A face is cut exactly if it has a corner below the plane, and one on it or above it.
  claim if plane.level.is_finite() {
    every at, face in mesh.faces {
      result.has(at)
        == ((any corner in face.corners {
          height_of(mesh.vertices[corner], plane.axis) < plane.level
        })
          and any corner in face.corners {
            height_of(mesh.vertices[corner], plane.axis) >= plane.level
          })
    }
  }

  proof cut_is_listed(mesh, plane, mesh.faces.size)
  prove every vertex in mesh.vertices { not height_of(vertex, plane.axis).is_nan() }

  var cut = List<Int>()
  if plane.axis is :z {
    for at, face in mesh.faces {
      invariant cut == cut_among(mesh, plane, at)

      if is_cut(face, plane.level) { cut.push(at) }
    }
  } else {
    // A face doesn't hold these heights, and a short list is faster to look them up in.
    is_low = mesh.vertices.map(vertex => is_under(vertex, plane))
    for at, face in mesh.faces {
      invariant cut == cut_among(mesh, plane, at)

      [a, b, c] = face.corners
      if is_low[a] != is_low[b] or is_low[a] != is_low[c] { cut.push(at) }
    }
  }

  cut
}

// Those of the first `count` faces that have a corner below a plane, and one that isn't.
pub spec fn cut_among(mesh: Mesh, plane: Plane, count: Int) -> [Int] {
  range_list(0, count).filter(at => spans(mesh, at, plane))
}

pub spec fn spans(mesh: Mesh, at: Int, plane: Plane) -> Bool {
  face = mesh.faces.get(at) else return false
  [a, b, c] = face.corners
  is_corner_below(mesh, a, plane) != is_corner_below(mesh, b, plane)
    or is_corner_below(mesh, a, plane) != is_corner_below(mesh, c, plane)
}

spec fn is_corner_below(mesh: Mesh, corner: Int, plane: Plane) -> Bool {
  mesh.vertices.get(corner) is some(vertex) and height_of(vertex, plane.axis) < plane.level
}

pub spec fn are_ascending(levels: [F64]) -> Bool {
  every later, level in levels {
    every earlier in 0..later + 1 { levels[earlier] <= level }
  }
}

spec fn is_rising(faces: [Int]) -> Bool { faces.strictly_sorted((a, b) => a < b) }

// Where the plane is once it has been to `passed` levels. It starts below everything.
spec fn plane_before(levels: [F64], axis: Axis, passed: Int) -> Plane {
  Plane { axis, level: levels.get(passed - 1) else -F64.infinity() }
}

pub spec fn Sweep.is_in(self, mesh: Mesh) -> Bool {
  plane = plane_before(@levels, @axis, @passed)
  are_ascending(@levels)
    and @passed <= @levels.size
    and if @axis is :z {
      @reached <= mesh.faces.size
        and (every at in 0..@reached { mesh.faces[at].bottom < plane.level })
        and @cut == cut_among(mesh, plane, @reached)
    } else {
      are_arrivals(@arrivals, mesh, @levels, @axis, mesh.faces.size)
        and @cut == cut_among(mesh, plane, mesh.faces.size)
    }
}

// Each level has those of the first `count` faces that it cuts and the level before it doesn't.
spec fn are_arrivals(
  arrivals: [List<Int>],
  mesh: Mesh,
  levels: [F64],
  axis: Axis,
  count: Int,
) -> Bool {
  arrivals.size == levels.size and every nth, faces in arrivals {
    is_rising(faces) and every at: Int {
      faces.has(at)
        == (at < count
          and spans(mesh, at, Plane { axis, level: levels[nth] })
          and not spans(mesh, at, plane_before(levels, axis, nth)))
    }
  }
}

internal proof fn cut_is_listed(mesh: Mesh, plane: Plane, count: Int) {
  require 0 <= count <= mesh.faces.size

  spec cut = cut_among(mesh, plane, count)
  claim every face: Int { cut.has(face) == (face < count and spans(mesh, face, plane)) }
  claim every face in cut { cut[0] <= face }
  claim is_rising(cut)

  if count > 0 { cut_is_listed(mesh, plane, count - 1) }
}

proof fn spans_along_z(mesh: Mesh, at: Int, level: F64) {
  require 0 <= at < mesh.faces.size

  claim spans(mesh, at, Plane { axis: :z, level })
    == (mesh.faces[at].bottom < level and not (mesh.faces[at].top < level))
}

proof fn rising_only_drops(mesh: Mesh, from: F64, to: F64, count: Int) {
  require from <= to and 0 <= count <= mesh.faces.size
  require every at in 0..count { mesh.faces[at].bottom < from }

  claim cut_among(mesh, Plane { axis: :z, level: from }, count)
      .filter(at => spans(mesh, at, Plane { axis: :z, level: to }))
    == cut_among(mesh, Plane { axis: :z, level: to }, count)

  if count > 0 { rising_only_drops(mesh, from, to, count - 1) }
}

proof fn higher_faces_add_nothing(mesh: Mesh, level: F64, reached: Int, count: Int) {
  require 0 <= reached <= count <= mesh.faces.size
  require reached == mesh.faces.size or not (mesh.faces[reached].bottom < level)

  claim cut_among(mesh, Plane { axis: :z, level: level }, count)
    == cut_among(mesh, Plane { axis: :z, level: level }, reached)

  if count > reached {
    spans_along_z(mesh, count - 1, level)
    higher_faces_add_nothing(mesh, level, reached, count - 1)
  }
}

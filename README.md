# slicer

A Stet package that cuts a triangle mesh with horizontal planes, and chains the cuts into nested outlines, for layered fabrication or section drawings. Planes may pass exactly through vertices, edges and flat faces.

Add it to a program with `stet add PATH/TO/THIS/FOLDER local/slicer`.

```stet
import vectors { vec3 }
import local/slicer { Mesh }

fn main() {
  // A tetrahedron. Each triangle runs counterclockwise as seen from outside.
  mesh = Mesh.new(
    [vec3(0.0, 0.0, 0.0), vec3(4.0, 0.0, 0.0), vec3(0.0, 4.0, 0.0), vec3(0.0, 0.0, 4.0)],
    [[0, 2, 1], [0, 1, 3], [1, 2, 3], [2, 0, 3]],
  )

  for layer in slicer.slice(mesh, [1.0, 2.0]) {
    if not layer.open_chains.is_empty() { Log.line("the mesh has a gap at z = {layer.level}") }
    for outline in layer.loops {
      Console.print("z = {layer.level}: {outline.kind.name} loop with area {outline.area}")
    }
  }
}
```
```text
z = 1: outer loop with area 4.5
z = 2: outer loop with area 2
```
demo/main.stet is a longer example, with a hole and a gap. Build it with `stet build demo/main.stet -o tmp/demo`.

## Calls
| Call | What it does |
|-|-|
| `Mesh.new(vertices, triangles)` | Checks a mesh and links its triangles. It fails if an index is out of range, or a coordinate isn't a number within ±1e100. |
| `mesh.is_closed()` | Says whether the mesh is closed and consistently oriented. |
| `slice(mesh, levels)` | Returns a layer for each height along z. It fails unless the levels are finite and ascending. They may repeat. |
| `each_layer(mesh, levels, visit)` | The same, but hands over one layer at a time, to save memory. |
| `slice_at(mesh, level)` | Returns one layer. |

Triangles are neighbors only if they use the same vertex indexes, so merge the equal vertices of an STL file first.

## Layers
A vertex exactly on a plane counts as above it. So a box has one outline at the height of its top, and none at its bottom.

- **`loops`** are the closed outlines. Each has a `kind` (`:outer`, counterclockwise, or `:hole`, clockwise), `points`, a positive `area`, and `triangles`, the source of each side. `parent` is the position of the outer loop that a hole is in, or of the hole that an island is in. Parents come first.
- **`open_chains`** are cuts that stop at a gap, or at a triangle that faces the wrong way. `start_edge` and `end_edge` say where in the mesh to look.
- **`contacts`** are closed cuts with no area, where the plane just touches a peak or a ridge.
- **`area()`** is the area of the outer loops, less that of the holes.

NOTES.md says what happens when bodies touch, overlap or are inside out.

## Speed
On one core, a torus of two million triangles takes 0.7 s to prepare, and 0.7 s more to slice at 2,000 levels (8 million points). A layer of 30,000 washers takes 0.4 s. To measure these, build test/large.stet and run it with the argument 10.

## What's proved, and what's tested
These are proved for every call that returns:
- `slice` gives, for each level, exactly the layer that `slice_at` gives for it alone.
- A mesh for which `is_closed()` is true never gives an open chain. That `is_closed()` is true of just the closed, consistently oriented meshes is only tested.
- Of the triangles that a Mesh holds, those chosen for cutting are exactly the ones with a corner below the plane and a corner on or above it. That it holds the caller's triangles, and how they're then cut, are only tested.
- `Mesh.new`, `slice` and `slice_at` refuse the input that the table above says they do, and no other.

These are only tested:
- Every cut is reported once, with its triangle, and open chains end at real gaps. This is tried on random tangles of triangles, against a model that cuts each one alone.
- Flat faces give no doubled outlines, and areas, kinds and parents are right. This is tried on landscapes flooded to their peaks and passes, grids of cells that meet at corners, and walls thinner than rounding.
- `each_layer` delivers what `slice` returns, and errors name the right position.

Indexes, and that a cut never runs in a circle that misses its start, are checked at run time. Only a bug in the package could make those checks panic.

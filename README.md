# slicer

This Stet package cuts a triangle mesh with a stack of parallel planes, and returns the outlines of the solid at each one. It's for programs that make layers for fabrication, or draw sections. A plane may pass exactly through vertices, edges and flat faces. The package can also repair a mesh first, which the loose triangles of an STL file need.

Add it to your program with `stet add PATH/TO/THIS/FOLDER local/slicer`.

## Slicing a mesh
Make a `Mesh` from a list of vertices and a list of triangles, each of which is three positions among those vertices. Then pass it to `slice`, with the levels in ascending order. To try this program, save it as main.stet, and run `stet run main.stet`.
```stet
import vectors { vec3 }
import local/slicer { Mesh }

fn main() {
  // A tetrahedron. Each triangle runs counterclockwise as seen from outside.
  mesh = Mesh.new(
    [vec3(0.0, 0.0, 0.0), vec3(4.0, 0.0, 0.0), vec3(0.0, 4.0, 0.0), vec3(0.0, 0.0, 4.0)],
    [[0, 2, 1], [0, 1, 3], [1, 2, 3], [2, 0, 3]],
  )

  for layer in slicer.slice(mesh, [1.0, 2.0]) {
    if not layer.open_chains.is_empty() { Log.line("the mesh has a gap at z = {layer.level}") }
    for outline in layer.loops {
      Console.print("z = {layer.level}: {outline.kind.name} loop with area {outline.area}")
    }
  }
}
```
```text
z = 1: outer loop with area 4.5
z = 2: outer loop with area 2
```
demo/main.stet is a longer example, with a hole and a gap. You can run it with `stet run demo/main.stet`.

## Starting from loose triangles
Triangles are neighbors only if they use the same positions in the list of vertices. So if each triangle has its own three vertices, or the mesh may be damaged, start with `Repair.new`. It joins vertices across cracks up to `weld_distance`, fills gaps whose area is at most `gap_limit`, and reports what it did.
```stet
import vectors { vec3 }
import local/slicer { Repair }

fn main() {
  // The same tetrahedron, as an STL file would give it, but with one face missing.
  facets = [
    [vec3(0.0, 0.0, 0.0), vec3(0.0, 4.0, 0.0), vec3(4.0, 0.0, 0.0)],
    [vec3(4.0, 0.0, 0.0), vec3(0.0, 4.0, 0.0), vec3(0.0, 0.0, 4.0)],
    [vec3(0.0, 4.0, 0.0), vec3(0.0, 0.0, 0.0), vec3(0.0, 0.0, 4.0)],
  ]

  vertices = facets.flat_map(corners => corners)
  triangles = List.filled_by(facets.size, at => [3 * at, 3 * at + 1, 3 * at + 2])

  repair = Repair.new(vertices, triangles, weld_distance: 0.01, gap_limit: 50.0)
  Console.print("welded {repair.report.welded.size} vertices")
  for fill in repair.report.filled { Console.print("filled a gap with area {fill.area}") }
  for gap in repair.report.gaps_left { Log.line("a gap is left at vertices {gap.vertices}") }

  for layer in slicer.slice(repair.mesh, [1.0, 2.0]) {
    Console.print("z = {layer.level}: solid area {layer.area()}")
  }
}
```
```text
welded 5 vertices
filled a gap with area 8
z = 1: solid area 4.5
z = 2: solid area 2
```
A repair has to guess what was meant, so read [Limits](#limits) before you make a part from one.

## What a layer holds
A vertex exactly on a plane counts as above it. So a box has one outline at the height of its top, and none at its bottom.

- **`loops`** are the closed outlines. Each has its `points`, a positive `area`, and the `triangles` that its sides came from. Its `kind` is `:outer` if it runs counterclockwise around solid, and `:hole` if it runs clockwise around empty space. Its `parent` is the position of the outer loop that holds most of a hole, or of the hole that an island is in. Loops run from left to right, except that parents always come first.
- **`open_chains`** are cuts that stop at a gap, or at a triangle that faces the wrong way. `start_edge` and `end_edge` say where in the mesh to look.
- **`contacts`** are closed cuts with no area, where the plane just touches a peak or a ridge.
- **`area()`** is the area of the outer loops, less that of the holes.

An open chain is a sign of damage. So is a hole with no parent, which can come from a gap, a wall that crosses itself, or a cavity that's mostly outside its body at that level.

## Calls
| Call | What it does |
|-|-|
| `Mesh.new(vertices, triangles)` | It checks a mesh, prepares it for slicing, and turns any body that's inside out. It fails if an index is out of range, or a coordinate isn't a number within ±1e100. |
| `Repair.new(vertices, triangles, weld_distance, gap_limit)` | It mends a mesh, and then prepares it. It fails as `Mesh.new` does, or with a `LimitError` that says whether the distance or the limit is negative or not finite. |
| `mesh.is_closed()` | It says whether the mesh is *closed*, which means that as many triangles run along each edge one way as the other. |
| `slice(mesh, levels, axis)` | It returns a layer for each level. It fails unless the levels are finite and ascending, though they may repeat. |
| `each_layer(mesh, levels, visit, axis)` | It does the same, but hands over one layer at a time, to save memory. |
| `slice_at(mesh, level, axis)` | It returns one layer, and fails unless the level is finite. |

The axis is `:z` if you leave it out, and one mesh serves all three. For example, `slicer.slice_at(mesh, 1.0, axis: :y)` cuts a front section at y = 1. A layer's points are the mesh's other two coordinates, with their signs unchanged: (y, z) along x, (x, z) along y, and (x, y) along z. Left, right and counterclockwise are meant in those, and *above* means at a greater coordinate along the axis.

## What's proved
These are proved for every call that returns, along each axis. The claims are in proved.stet, slicer.stet, src/mesh.stet and src/repair.stet.
- **A closed mesh gives no open chain,** and `is_closed()` is true exactly when your triangles are closed.
- **Every cut comes back once.** A layer names each triangle that its plane cuts in more than one rounded point exactly once, and names no other. A flat face, or a triangle that names a vertex twice, is never cut.
- **Slicing bridges no gap.** Each side is the cut of the triangle that's named for it, and an open chain starts and stops on edges where the mesh really is open.
- **Levels give the same layers together as alone.** `slice` returns exactly what `slice_at` does for each level. `each_layer` hands over the same layers, and none if a level is bad, which is proved for one visitor that collects them and may fail at any.
- **A layer's lists fit together.** A parent comes before its child and is of the other kind, and there's one triangle for each side.
- **Bad input is refused, and no other,** as the table above says. An error about a mesh, or from `slice`, has the position of the first fault.
- **A Mesh holds your vertices and triangles.** A triangle is only turned over if the mesh is closed.
- **A repair changes only what it reports.** Your triangles keep their numbers, and are dropped, welded and turned just as the report says, before `Mesh.new` gets them. The only others are the fills', and no fill's reported area is over the gap limit. Reading the mesh back from the repair is only tested.
- **A closed mesh needs no repair.** It gets an empty report, and the very Mesh that `Mesh.new` gives.

Two more rules are checked on every repair, which panics if one is broken. No vertex joins one that's further than the weld distance, as measured in floats. And `gaps_left` is empty if the repaired mesh is closed, and only then.

Following the cuts from triangle to triangle is proved to end, and never to panic. The rest of the package checks its indexes and arithmetic as it runs, and only a bug of its own could make those checks panic.

## What's only tested
Nothing is proved about which parts of a layer are solid, so a closed mesh, or a repair that leaves no gap, isn't proof of the right shape. These things are only tested:
- **Points and areas are accurate,** loops are in order, and each has at least three points. A point is proved to be what the formula for its edge gives in floats, but not to be near the true crossing. The tests compare random tangles of triangles, at scales from 1e-120 to 1e83, with a model that cuts each triangle alone.
- **The right bodies are turned.** This is tried on lone surfaces, and on bodies that are nested or share vertices, with any of them inside out.
- **Each closed cut is rightly an outer loop, a hole or a contact, and has the right parent.** This is tried on flooded landscapes, grids of cells, walls that are thinner than rounding, holes that cross their walls, bodies that overlap, and long slats at any angle.
- **Bodies that touch keep their own loops.** This is tried on cubes and wedges that share edges.
- **A repair makes the right choices.** It's also only tested that a fill's area is that of its triangles, that the gaps left are all the open edges, and that a mesh that's closed once its equal vertices are merged gets no other repair. Welding is compared with a plain search. The rest is tried on damaged boxes and tubes, jagged faces with bores, bodies that share edges or walls, and random tangles.

The tangles, the landscapes, the grids, a hollow box and many of the bodies that share vertices are sliced along each axis. Most other shapes are only sliced along z. To check everything, run `stet prove --thorough`, and then `stet test --thorough --scripts`.

## Bodies that are inside out
Mirroring a body leaves it inside out. In a closed mesh, each such body is turned by itself, with its sealed cavities, and its triangles and edges keep your numbering. A surface that lies in empty space, even in another body's cavity or bore, is the outside of a body. Within solid, one that faces the other way is a cavity.

## What a repair does
An edge is *open* if more triangles run along it one way than the other, and a *gap* is a ring of open edges. A closed mesh is left alone. Any other gets these steps, in order, until it's closed. If it's closed in the end, its inside-out bodies are turned as above.

1. **It welds vertices** that are equal, and then those on open edges that are within the weld distance. `report.welded` lists each `vertex` and the one that it `joined`.
2. **It drops repeated triangles,** but a wall that two bodies share keeps both its sides. `report.dropped` lists them, with any that welding left naming a vertex twice.
3. **It turns reversed triangles** to face as most of their surface's area does. `report.turned` lists them.
4. **It fills gaps** with triangles on their own vertices, if their area is at most the gap limit, and under half that of the piece that they mend. A flat face is covered exactly, and around its bores. `report.filled` lists each `gap`, any `holes` in it, its `area` and its new `triangles`. `report.gaps_left` lists the other gaps, with their `vertices` in order.

Layers and the report keep your numbering. New triangles are numbered after your last, so a side that names one is a guess. `repair.triangle(number)` returns any of them, or none if it was dropped. To save the mesh, use `repair.vertices()`, which are the ones that you gave, and `repair.triangles()`. That list leaves out the dropped triangles, so its positions may not be your numbers, and it leaves an inside-out body for `Mesh.new` to turn.

## Limits
The triangles can't always say what shape was meant. These are the known ways to get a wrong part or a slow job, and NOTES.md has the finer rules behind them.

### Exports and repairs
- **A repair makes a cavity solid if most of its surface, or of the body's outside, is reversed.** The rest of that surface is turned to match, and no gap is left to warn you.
- **An export that gives every triangle both ways has no solid.** Welding closes it, so nothing is dropped, and each outer loop has a hole of the same size. If a closed body's triangles are each given twice the same way, each loop comes twice.
- **A whole surface that's there twice is only judged if the mesh is still open after welding.** It's then a body that fills a cavity if it lies in solid, and otherwise it's a repeat. Nine rays decide that, so large gaps in the body around it can mislead them.
- **A tube that has lost a whole wall is repaired into a rod.** Any gap that isn't part of a flat face with holes is judged and covered by itself, as the two rims of that wall are. Likewise a bore is closed off if the face that's missing around it isn't flat, or if its gap runs on into a wall.
- **A gap in a lone flat sheet is left.** It lies inside the sheet's own rim and runs the other way, so it counts as a hole in the sheet's missing back, which is too large to fill. If the sheet isn't flat, its gap is judged like any other.
- **A gap that isn't flat may not get back the shape that was lost.**
- **A wall that two bodies share may be taken for a repeat, or the reverse,** if most of the edges around it are damaged, or a repeat and a gap meet on one.
- **Two bodies that each have a triangle split on the edge that they share may already be closed,** and then get no repair. If one of them is inside out, it's subtracted from the other, and nothing is reported.
- **Bodies that touch along a damaged edge may still be mended as one** if a gap there isn't flat, or is too large to fill, or is a wall with vertices partway along that edge.
- **A one-sided surface has none of its triangles turned.** A Möbius strip is one. Its open edges are gaps like any others.

### Mirrored bodies
- **One stray triangle stops every mirrored body from being turned.** A mesh with any gap, even after a repair, is taken as it faces, since a basin in a terrain can't be told from a mirrored cup. A body that's inside out then gives holes with no parent.
- **A surface that's partly in solid may be taken for either a body or a cavity.** As a rule, a mirrored body that's sunk more than halfway into another becomes a cavity, and a cavity that's more than halfway out becomes a body. But that goes by samples, which can be far off, and may miss a thin part such as a blade. A mirrored post that's only a fifth in solid, where it runs through evenly spaced shelves, can be taken for a cavity, and a channel that's four fifths in solid for a body.
- **Bodies that share edges and overlap, even by rounding, may be taken for one,** and then aren't turned separately. A larger body that overlaps just part of a nest of eight or more cavities may not count as solid there.

### Overlaps and gaps
- **Bodies that overlap aren't merged,** so their loops cross, and `area()` counts the overlap twice. If they share vertices, they may come back as one loop, with the same area.
- **One body may cover another's cavity.** If the sealed cavities of two bodies cross, and both are inside both bodies, one body gets both holes and the other covers them.
- **A hole whose wall has a gap goes to a body further out that holds it,** even if it's in that body's cavity. If there's no such body, it has no parent. So check `open_chains` too.

### Shapes that are slow
- **Preparing thousands of hollow slats at an angle takes time that grows with the square of their number.** A thousand take about 1.5 s, and 4,000 take 30 s. The cause is surfaces that face opposite ways and have bounding boxes that overlap, so other such meshes can take minutes too.
- **Slicing takes time that grows with the square of how deeply loops are nested.** One layer takes 5 to 7 s at a depth of 30,000. Bent bodies that lie within each other's bends count as nested.
- **A loop that winds back and forth past many holes is slow.** One layer of a comb with 4,000 hollow teeth takes about 1 s, and twice the teeth take four times as long.
- **Filling a gap can take time that grows with the square of its size.** One with 10,000 vertices takes up to 2 s.
- **A weld distance that only closes some of the seams is slow.** If it leaves a million gaps, the repair can take 20 s.

## Speed
On one core, a torus of two million triangles takes 0.8 s to prepare, and 0.8 s more to slice at 2,000 levels. One layer of 30,000 washers takes 0.4 s, and one of a rough terrain of two million triangles takes 1 to 10 s. Repairing two million loose triangles takes 2 to 8 s, and about 1.3 GB. To measure such times, build a program in test/, and run it with the argument 10.

Slicing along x or y can take two or three times as long as along z. Each such call also looks at the whole mesh, so ask for many levels at once.

# slicer

A Stet package that cuts a triangle mesh with planes at levels along x, y or z, and chains the cuts into nested outlines, for layered fabrication or section drawings. Planes may pass exactly through vertices, edges and flat faces.

Add it to a program with `stet add PATH/TO/THIS/FOLDER local/slicer`.

```stet
import vectors { vec3 }
import local/slicer { Mesh }

fn main() {
  // A tetrahedron. Each triangle runs counterclockwise as seen from outside.
  mesh = Mesh.new(
    [vec3(0.0, 0.0, 0.0), vec3(4.0, 0.0, 0.0), vec3(0.0, 4.0, 0.0), vec3(0.0, 0.0, 4.0)],
    [[0, 2, 1], [0, 1, 3], [1, 2, 3], [2, 0, 3]],
  )

  for layer in slicer.slice(mesh, [1.0, 2.0]) {
    if not layer.open_chains.is_empty() { Log.line("the mesh has a gap at z = {layer.level}") }
    for outline in layer.loops {
      Console.print("z = {layer.level}: {outline.kind.name} loop with area {outline.area}")
    }
  }
}
```
```text
z = 1: outer loop with area 4.5
z = 2: outer loop with area 2
```
demo/main.stet is a longer example, with a hole and a gap. Build it with `stet build demo/main.stet -o tmp/demo`.

## Calls
| Call | What it does |
|-|-|
| `Mesh.new(vertices, triangles)` | Checks a mesh, links its triangles, and turns any body that's inside out. It fails if an index is out of range, or a coordinate isn't a number within ±1e100. |
| `Repair.new(vertices, triangles, weld_distance, gap_limit)` | Mends a damaged mesh first, as below. It fails as `Mesh.new` does, or with a `LimitError` that says whether the distance or the limit is negative or not finite. |
| `mesh.is_closed()` | Says whether the mesh is closed and consistently oriented. |
| `slice(mesh, levels, axis)` | Returns a layer for each level along the axis, which is `:z` if you leave it out. It fails unless the levels are finite and ascending. They may repeat. |
| `each_layer(mesh, levels, visit, axis)` | The same, but hands over one layer at a time, to save memory. |
| `slice_at(mesh, level, axis)` | Returns one layer. It fails unless the level is finite. |

Triangles are neighbors only if they use the same vertex indexes, so the loose triangles of an STL file need a repair.

## Side and front sections
One mesh, repaired or not, serves all three axes. This cuts a front section of the tetrahedron above, at y = 1:
```stet
front = slicer.slice_at(mesh, 1.0, axis: :y)
for point in front.loops[0].points { Console.print("x = {point.x}, z = {point.y}") }
```
```text
x = 0, z = 0
x = 3, z = 0
x = 0, z = 3
```
A layer's points are the mesh's other two coordinates, with their signs unchanged. Left, right and counterclockwise are meant in those, and *above* a plane means at a greater coordinate along the axis, as it does in an edge's `below` and `above`.

| `axis` | View | `point.x` | `point.y` |
|-|-|-|-|
| `:x` | Side | y | z |
| `:y` | Front | x | z |
| `:z` | Plan | x | y |

## Layers
A vertex exactly on a plane counts as above it. So a box has one outline at the height of its top, and none at its bottom.

- **`loops`** are the closed outlines. Each has a `kind` (`:outer`, counterclockwise, or `:hole`, clockwise), `points`, a positive `area`, and `triangles`, the source of each side. `parent` is the position of the outer loop that holds most of a hole, even one that pokes through its wall, or of the hole that an island is in. Loops run from left to right, except that parents always come first. A hole with no parent is a sign of damage, such as a gap, a wall that crosses itself, or a cavity that's mostly outside its body at that level. But a hole with a gap in its wall can also go to a body further out, which may not be solid there, so check `open_chains` too.
- **`open_chains`** are cuts that stop at a gap, or at a triangle that faces the wrong way. `start_edge` and `end_edge` say where in the mesh to look.
- **`contacts`** are closed cuts with no area, where the plane just touches a peak or a ridge.
- **`area()`** is the area of the outer loops, less that of the holes.

NOTES.md says what happens when bodies touch or overlap.

## Mirrored bodies
In a closed mesh, each body that's inside out is turned by itself, with its sealed cavities. A surface that lies in empty space, even in another body's cavity or bore, is the outside of a body. Within solid, one that faces the other way is a cavity. Triangles and edges keep your numbering. There are limits:
- **A mesh with a gap is taken as it faces,** since a basin in a terrain can't be told from a mirrored cup. A body that's inside out then gives holes with no parent.
- **A surface that's partly in solid and partly outside may be taken for either a body or a cavity.** The input can't settle what it is, so it goes by samples of its area, at up to 64 points. As a rule, a mirrored body that's sunk more than halfway into another becomes a cavity, and a cavity that's more than halfway out becomes a body. But the samples can be far off. A mirrored post that's only a fifth in solid, where it runs through evenly spaced shelves, can be taken for a cavity, and a channel that's four fifths in solid for a body. Each point is moved inward, by the surface's volume over its area, so that a wall that only touches doesn't count. So a thin part, such as a blade on a handle, may not count as it should.
- **Bodies that share edges and overlap, even by rounding, may be taken for one,** and then aren't turned separately. A larger body that overlaps just part of a nest of eight or more cavities may not count as solid there.

## Repairing a mesh
```stet
repair = slicer.Repair.new(vertices, triangles, weld_distance: 0.01, gap_limit: 50.0)
for gap in repair.report.gaps_left { Log.line("there's still a gap through vertices {gap.vertices}") }
layers = slicer.slice(repair.mesh, [1.0, 2.0])
```
An edge is *open* if more triangles run along it one way than the other, and a *gap* is a ring of open edges. A closed mesh is left alone. Any other gets these steps, in order, until it's closed. If it's closed in the end, its inside-out bodies are turned as above.

| Step | What it does | In `repair.report` |
|-|-|-|
| Weld | Equal vertices become the earliest of them. Then each that's on an open edge joins the nearest earlier such vertex that hasn't moved, if that's within the weld distance. A triangle that then names a vertex twice is dropped. | `welded`, with each `vertex` and the one that it `joined`, and `dropped` |
| Drop repeats | A triangle with the same vertices as an earlier one is dropped, but a wall that two bodies share keeps both its sides. | `dropped` |
| Turn | Triangles that are joined across edges that only two share take the facing with more area, or in a tie, that of the earliest. Bodies that only touch along an edge aren't joined there, even if each has lost or split a triangle on it. | `turned` |
| Fill | A gap is covered with triangles on its own vertices, if their area is at most the gap limit, and under half that of the piece that they mend. A flat gap is covered exactly, and around its bores. | `filled`, with each `gap`, any `holes` in it, its `area` and its new `triangles`, and `gaps_left`, with each one's `vertices` in order |

A gap that lies in a flat gap's plane, inside it, and runs the other way, is a *hole* in the same missing face, and a gap inside that hole is a face of its own. This holds at any slant, and allows for coordinates that were rounded to 32 bits. The face is one fill, which covers only what lies between its rings. The limits go by that area, and if it's too large, every ring is left as a gap.

Layers and the report keep your numbering. New triangles are numbered after your last, so a side that names one is a guess. `repair.triangle(number)` returns any of them, or none if it was dropped. To save the mesh, use `repair.vertices()`, which are the ones that you gave, and `repair.triangles()`. That list leaves out the dropped triangles, so its positions may not be your numbers, and it leaves an inside-out body for `Mesh.new` to turn.

The input can't settle everything, so there are limits:
- **A tube that has lost a whole wall is repaired into a rod.** Any gap that isn't part of a flat face with holes is judged and covered by itself, as the two rims of that wall are. Likewise a bore is closed off if the face that's missing around it isn't flat, or if its gap runs on into a wall.
- **A gap in a lone flat sheet is left.** It lies inside the sheet's own rim and runs the other way, so it counts as a hole in the sheet's missing back, which is too large to fill. If the sheet isn't flat, its gap is judged like any other.
- **A gap that isn't flat** has its corners cut off, shortest cut first. That's done once avoiding corners that are concave as seen from its broadest side, and once taking any, and the cover with less area is used. It may not be the shape that was lost.
- **A shared wall is told from a repeat by the edges around it,** since a whole mesh has an even number of triangles on each. If most of those edges are damaged too, or a repeat and a gap meet on one, it may be misjudged. Damage to the wall itself gets no special care: copies after two are dropped, a reversed triangle may stay so, and a gap is filled like any other.
- **A whole surface that's there twice** is a body that fills a cavity if it lies in solid, and otherwise it's a repeat. Nine rays decide that, so large gaps in the body around it can mislead them.
- **Two bodies that each have a triangle split on the edge that they share may already be closed,** and then get no repair. If one of them is inside out, it's subtracted from the other, and nothing is reported.
- **Bodies that touch along a damaged edge may still be mended as one** if a gap there isn't flat, or is too large to fill, or is a wall with vertices partway along that edge.
- **A one-sided surface,** such as a Möbius strip, has none of its triangles turned. Its open edges are gaps like any others.
- **Gaps that meet at several vertices** can be traced around the holes between the triangles there, or along each body's own rim. The way that's used leaves fewer edges around loose sheets, or else needs fewer new triangles, or else less area.

## Speed
On one core, a torus of two million triangles takes 0.8 s to prepare, and 0.8 s more to slice at 2,000 levels (8 million points). A layer of 30,000 washers takes 0.4 s. A mesh of 30,000 bodies or cavities, some of them mirrored, takes about 1 s to prepare and slice once, and about 4 s if they share vertices or all their walls touch. A large body with a sealed cavity takes about half as long again to prepare as one without. One whose volume is lost in rounding needs exact arithmetic, and takes about three times as long. To measure most of these, build test/large.stet and run it with the argument 10.

Preparing serves all three axes, and along x or y the same sections take up to about twice as long to slice as along z. Each call along x or y also looks at the whole mesh once, which adds 10 to 40 ms for two million triangles that share their vertices, and more for loose ones that were welded, so ask for many levels in one call. Tens of thousands of layers with only a few dozen points each take about three times as long. With preparing counted, all of these are under twice as long.

An insert that exactly fills a tapered cavity with 400 strips in its walls takes 0.4 s to slice at 100 levels, or 2 s if its own walls are split another way. That grows in proportion to the strips. A thousand long hollow slats take 0.5 s to slice at 200 levels if they run along an axis, and 1 to 4 s at other angles, or in several directions at once. To measure most of these, build test/crowded.stet and run it.

Finding a hole's parent takes longer the more often the loop around it winds back and forth to its right. So one layer of a comb with 4,000 hollow teeth takes about 1 s, and twice the teeth take four times as long. It also grows with the square of how deeply loops are nested, and takes 5 to 7 s at a depth of 30,000. Bent bodies that lie within each other's bends count as nested for that. Preparing is slower where bodies that face opposite ways have bounding boxes that overlap. It takes 3 s for 30,000 long slats at an angle, each within the bounds of 1,000 others. One layer of a rough terrain of two million triangles takes 1 to 3 s, and up to 10 s if the plane passes through a tenth of its vertices.

Repairing two million loose triangles takes 2 to 4 s, and 6 to 8 s if they're also damaged and in random order, or are bodies that share walls. It needs about 1.3 GB. A weld distance that only closes some of their seams, and leaves a million gaps, can take 20 s. Filling 30,000 gaps takes under 1 s, as does one face with 30,000 bores, and one gap of 10,000 vertices up to 2 s, which grows with the square of its size at worst. To measure most of these, build test/large_repairs.stet and run it with the argument 10.

## What's proved, and what's tested
These are proved for every call that returns, along each of the three axes. proved.stet states the main ones from the caller's own vertices and triangles, and src/cuts.stet defines a triangle's cut.
- **Closed meshes give no open chains,** at any level. *Closed* means that as many of the triangles that you passed run along each edge one way as the other, and `is_closed()` is true exactly then.
- **Every cut comes back once.** A triangle with three different vertices, one below the plane and one on or above it, is named exactly once among a layer's loops, chains and contacts, unless its cut starts and ends at the same rounded point. No other triangle is named, so a flat face never is.
- **Slicing bridges no gap.** Each side runs from the start to the end of the cut of the triangle that's named for it. An open chain starts on `start_edge` and stops on `end_edge`, and along each of those more triangles run one way than the other.
- **A Mesh holds your vertices and triangles.** Each triangle is in its place, as it was given or, only if the mesh is closed, turned over.
- **Levels give the same layers together as alone.** `slice` returns, for each level, exactly what `slice_at` does. `each_layer` hands over those same layers in order until its visitor fails, and none if a level is bad. That's proved for one visitor, which collects the layers and may fail at any of them.
- **A layer's lists fit together.** A parent comes before its child and is of the other kind. A loop has as many triangles as points, and a chain has one fewer. A contact has as many, or else one point and no triangles.
- **Bad input is refused, and no other.** The table under Calls says what's bad. An error about a mesh, or from `slice`, has the position of the first fault.
- **A repair changes only what it reports.** Each of your triangles keeps its number, and is dropped, welded and turned just as the report says. The only other triangles are the fills', numbered in order after yours, and no fill's reported area is over the gap limit. The mesh to slice holds your vertices and those triangles, each as it is or, only if the mesh is closed, turned over. What you read back or save with `repair.triangle`, `repair.triangles` and `repair.vertices` is only tested.
- **A closed mesh needs no repair.** It gets an empty report, and the very Mesh that `Mesh.new` gives.

Two more rules are checked on every repair, which panics if one is broken. No vertex joins one that's further than the weld distance, as measured in floats. And `gaps_left` is empty if the repaired mesh is closed, and only then.

Nothing is proved about which parts of a layer are solid, so a closed mesh, or a repair that leaves no gap, isn't proof of the right shape. A point is proved to be what the formula for its edge gives in floats, but not to be near the true crossing. These are only tested:
- How accurate points and areas are, that a loop has at least three points, and the order of the loops. This is tried along each axis on random tangles of triangles, open and closed, against a model that cuts each triangle alone. Their vertices are on a grid, a hair off it, scattered or far from the origin, at scales from 1e-120 to 1e83.
- Which triangles are turned. A lone surface is held to the model's exact volume. The rest is tried on boxes in cavities in boxes, rings in each other's bores, and bricks and lumps that share vertices, with any of them inside out.
- Whether a closed cut is an outer loop, a hole or a contact, and which loop is its parent, or that it has one. This is tried on landscapes flooded to their peaks and passes, grids of cells that meet at corners, walls that are thinner than rounding or have no thickness, holes that touch or cross their walls at any rotation, pipes and vessels that overlap, combs and bars that cross, and long thin slats at any angle.
- Which triangles are paired where more than two share an edge, so that bodies that touch keep their own loops. This is tried on cubes and wedges, with and without triangles that have no area.
- That those choices are as good along x and y as along z. The landscapes, the grids of cells, the bricks and most of the cubes and wedges are tried along each axis, and so is a box with a cavity. The other shapes are only tried along z.
- What a repair chooses to do, that a fill's area is that of its triangles, that the gaps left are all the open edges, and that a mesh that's closed once its equal vertices are merged gets no other repair. Welding is held to a plain search. Covers are tried on stars and mazes at any slant, and on jagged faces and grids of cells with bores in them. The rest is tried on damaged boxes, tubes, bodies that share edges or walls, and random tangles.

Following the cuts from triangle to triangle is proved to end, and never to panic. The rest of the package checks its indexes and arithmetic as it runs, and only a bug of its own could make those checks panic.

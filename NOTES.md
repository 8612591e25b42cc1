# Notes

## Open questions
- Should a fill's `gap` and one of its `holes` be reported as one ring if they were parted at a hinge? Today both list that edge, though it isn't open, as when a tube has lost all but three triangles of its top. The new triangles and their area are right either way.

## Rules that must always hold
1. A closed, consistently oriented mesh never gives an open chain, at any level along any axis.
2. A vertex exactly on a plane counts as above it, so a flat face never gives a doubled outline. *Above* means at a greater coordinate along the axis.
3. Along any axis, slicing many levels together gives exactly what slicing each alone does.
4. No cut is lost or reported twice, and each names the triangle that it came from. A gap shows as an open chain, and is never bridged, unless a repair was asked for and reports that it filled it.
5. Solid is never called a hole, or a hole solid. Each hole belongs to the outer loop around it, which holds most of it, and an island's parent holds all of it. That's so whatever their shapes and however thin the wall between them. Where walls at most touch, it's also so however the model is rotated about the axis that it's cut along. README.md gives the limits, for mirrored bodies, overlaps and gaps.
6. A layer's points are the mesh's other two coordinates, with their signs unchanged: (y, z) along x, (x, z) along y, and (x, y) along z. In those coordinates, outer loops run counterclockwise and holes clockwise.
7. A bad mesh or list of levels is refused, with the position of the fault, before any layer is delivered.
8. In a closed mesh whose bodies are clear of each other, turning any of them inside out changes no loop's kind, area or parent.
9. Layers and a repair's report keep the caller's numbering, and new triangles are numbered after the last.
10. A repair changes only what it reports, and lists no gap as left exactly when the repaired mesh is closed. No vertex moves further than the weld distance, and no fill is larger than the gap limit.
11. A closed mesh gives the same layers with a repair as without, and an empty report. One that's closed once its equal vertices are merged gets no other repair.
12. Bodies that only touch along an edge are each mended as they would be alone, within the limits in README.md.
13. A repair never covers a bore in a missing flat face.

## Other rules
- A triangle that the plane cuts in a single point adds no side, so it isn't among the source triangles, and no point comes twice in a row. An open chain may then be just one point.
- An open chain has the solid on its left in the layer's coordinates, as a loop does, along every axis.
- A triangle that names a vertex twice is ignored, and is dropped by the repair of any mesh that isn't closed.
- A one-sided wall inside a body is a gap, and the open chain may take part of the body's outline with it.
- Any closed cut is a contact if rounding could account for its area, which is when its average width is under about 1e-14 of its coordinates, or its area is under about 1e-308. So is a self-crossing cut whose lobes cancel.
- A ridge that's on the plane and joins a loop is part of that loop, as a spike with no width. A ridge that forms a circle gives an outer loop and a hole that coincide.
- The order of loops goes by their leftmost points. If one reaches further left than its parent, the parent keeps its place, and the child waits.
- Bodies that touch along an edge or a wall keep their own loops, even if they share vertices or face different ways. But those that share an edge may be joined there if they overlap, even by rounding, as two rotated cubes with a common wall do. They also may if a triangle on that edge has no area but for rounding, or has none and lies between two shared edges. A cavity that touches its wall may be joined to a body outside that wall, if the two share an edge.
- A body that exactly fills a hole has that hole as its parent. Where there's no solid around them, the same two loops are a wall with no thickness, and the outer loop is the parent. In a layer that has open chains, they're always read as a plug.
- *Most* of a hole means of its area, so a hole that pokes through its wall keeps its parent. Near a half, either answer will do. *All* of an island is to within rounding.
- Where bodies overlap, several outer loops may hold most of a hole. It goes to one that doesn't already have a hole around it: the one that its walls are joined to, as a bore's are, or else the innermost. But a loop that has only part of the hole loses to one that has all of it, unless that one surrounds both.
- An outer loop that's smaller than a hole is its parent only if there's no other solid for the hole to be in. In a mesh with a gap, it also has to reach out of the hole, or it's an island.
- A body that's buried in another, and faces the same way, is solid. A surface is a cavity if it lies in the solid of bodies that face the other way, and that each enclose at least as much as it does. Any other surface of a closed mesh is turned if its volume is negative, by however little. So of two cavities of one body, one that's mostly inside the other is a mirrored body, and is turned. So is the second of two that coincide.
- Whether a surface lies in solid goes by samples of its area, at up to 64 points. Each is moved inward by the surface's volume over its area, so that a wall that only touches doesn't count.
- A vertex is checked even if no triangle uses it. A repair checks the mesh first, then the weld distance, and then the gap limit, even if the mesh is closed.
- In a weld, equal vertices become the earliest of them, and 0 and -0 are equal. Then each that's on an open edge joins the nearest earlier such vertex that hasn't moved, if that's in reach. If the earliest of some equal vertices then joins another, they're all reported as joining that one.
- A repeat has the same vertices as an earlier triangle, which is the one that's kept. A shared wall is told from a repeat by the edges around it, since a whole mesh has an even number of triangles on each. Damage to the wall itself gets no special care: copies after two are dropped, a reversed triangle may stay so, and a gap is filled like any other.
- Triangles are turned to face alike if they're joined across edges that only two share. Areas that differ by under 1e-12 of their sum are a tie, which the earliest triangle's facing wins.
- A gap passes through no vertex twice. If it borders several pieces, their areas are added up, and so are those around all the rings of one face.
- Gaps that meet at several vertices can be traced around the holes between the triangles there, or along each body's own rim. The way that's used leaves fewer edges around loose sheets, or else needs fewer new triangles, or else less area.
- A gap that isn't flat has its corners cut off, shortest cut first. That's done once avoiding corners that are concave as seen from its broadest side, and once taking any, and the cover with less area is used.
- A triangle that hangs on by one corner or none is a loose sheet, so the gap around it is judged and covered as if it weren't there. But if it lies in a flat gap and faces as the missing face did, it's a hole in that face, and is kept as part of it. A loose triangle has no holes of its own.
- A gap that lies in a flat gap's plane, inside it, and runs the other way, is a *hole* in the same missing face, and a gap inside that hole is a face of its own. This holds at any slant, and for coordinates that were rounded to 32 bits. The face is one fill, and the limits go by the area between its rings. If that's too large, every ring is left as a gap.
- A gap is flat, and another is in its plane, to within a millionth of their coordinates, or a hundredth of its size if that's less. A hole may touch the side of its face, or another hole, but it has to be smaller than the face. A gap that's so thin that rounding could have turned it over has no holes.
- Where missing faces overlap, a hole goes to the one that's on its own piece, or else to the smallest.
- An edge with two triangles is a *hinge*, and doesn't join them in a repair, if it lies along another edge, to within the weld distance, or runs across a gap with a body on each side. A *body* is a piece that could be closed with under half its own area.
- A gap is parted at a hinge if its parts are flat, and their areas don't cancel to under an eighth of their sum, as those of two equal parts do if they face each other within about 14°. Parts that are both left are reported as one gap.

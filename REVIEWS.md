# Reviews

## 2027-01-07, of commit 5f4f0e1
I called the package from a separate program, and compared areas and solid points with a model that cuts each triangle alone.

These gave the right answers along all three axes:
- 4,800 blocks of cells that touch, with and without shared vertices, and mirrored, rotated, sheared or rounded to 32 bits, at levels through their vertices and between them.
- 10,000 such blocks with at most one triangle missing, reversed or repeated. The one exception was a reversed triangle with two edges that other bodies share, which left an area 3% short.
- Lone bodies with cracks on every edge, shaken vertices or missing faces, unless a gap was too large to fill. Six of about 1,200 with mixed damage closed with a slightly wrong shape, where gaps had all but cut off a reversed triangle.

There was no panic on 40,000 tangles at scales from 1e-320 to 1e100. I also ran both programs in test/ at full size.

### Bugs, worst first
Each box here is 12 triangles, and a cavity is a box that faces inward.

**1. Where two bodies share a damaged edge, a repair turns one inside out, and it's subtracted from the other.**
- Input: the boxes from (-20, -20, 0) to (0, 0, 10) and from (0, 0, 0) to (10, 10, 10), both facing outward, and sharing their two vertices on the z axis. Split two triangles in two at a new vertex (0, 0, 5): the first box's (0, -20, 0), (0, 0, 0), (0, 0, 10), and the second's (0, 10, 0), (0, 0, 0), (0, 0, 10). Repair it with a weld distance of 0.01 and a gap limit of 50.
- Right answer: a solid area of 500 at z = 3, as there is if only one of the two is split, and an outer loop of 100 at x = 5. Solid is never called a hole (rule 5 in NOTES.md), and these bodies don't overlap.
- What it did: it turned all 13 triangles of the second box, and reported no gap. z = 3 gives one outer loop of 300, and x = 5 a hole of 100 with no parent. If the boxes are the same size, z = 3 gives no loop at all, and one contact. Loose triangles give the same.
- Without a repair: give that mesh with the second box inside out. It's closed, so the box should be turned, but `Mesh.new` gives the same loop of 300.
- With missing triangles: leave those two triangles out instead, and give the second box a cavity from (2, 2, 2) to (8, 8, 8). With a gap limit of 150, z = 5 should have a hole of 36 and an area of 464. The repair turns that box's outside and reports no gap, and the cavity is an outer loop, for an area of 536. A mirrored box that shares a whole wall with it can do the same.
- Perhaps related: of 1,316 bodies that touch themselves along an edge, and have such cracks all over, 386 were left open. In the two that I looked at, triangles that faced the right way were turned. None of 1,684 without such an edge was left open.

**2. A hole can go to a concave loop that holds almost none of it, so a hollow beam is drawn solid.**
- Input: the beam from (0, 0, 0) to (100, 10, 10), with a cavity from (2, 2, 2) to (98, 8, 8). Its ends are sunk in a U-shaped bracket, which is a prism from z = 0 to 10 with the corners (-5, -10), (105, -10), (105, 15), (95, 15), (95, -7), (5, -7), (5, 15) and (-5, 15).
- Right answer: the hole of 576 has the beam's loop of 1,000 as its parent, as it does at z = 3 and 5. README.md and NOTES.md both say that a hole's parent holds most of it, even where bodies overlap.
- What it did: at z = 2.1, 7.9 and 8, the parent is the bracket's loop of 770, which holds 36 of the 576. Drawing each outer loop less its holes then fills the beam.
- Islands do it too. Make the bracket a cavity in the box from (-20, -20, -5) to (120, 30, 15), and replace the beam with a solid bar from (2, 2, 2) to (98, 5, 8). At z = 8, the bar's parent is the U-shaped hole, which holds only its ends. An island's parent should hold all of it.

**3. Long hollow bodies at an angle take minutes to slice.**
- Input: 1,000 slats that are clear of each other, which is 24,000 triangles. Slat i runs from (0, 2i, 0) to (2000, 2i + 1, 10), with a cavity from (0.2, 2i + 0.2, 1) to (1999.8, 2i + 0.8, 9). Rotate them all by 45° about z, and slice at 200 levels from 1.02 to 8.98.
- Right answer: a few seconds. Unrotated, those levels take 0.7 s. README.md warns only that such slats are slow to prepare.
- What it did: slicing took 124 s, after 1.5 s to prepare. With 4,000 slats that are four times as long, one layer takes 13 s, against 0.02 s unrotated.

### For the owner to decide
README.md or NOTES.md allows each of these, but they could spoil a part. A is the box from (0, 0, 0) to (10, 10, 10), and the slices are at z = 5.
- **A repair fills in a cavity if most of either surface is reversed.** A, with a cavity from (2, 2, 2) to (8, 8, 8), and 7 of the 12 triangles of either one reversed, gives an area of 136 and not 64. No gap is reported. A hollow part whose triangles face at random will lose its cavity about half the time.
- **A two-sided export has no solid.** A, as loose triangles that are each given both ways, is closed once it's welded. It gives an outer loop and a hole of 100, for an area of 0. With one of the 24 triangles missing, the repeats are dropped and the area is 100. Given twice the same way, the area is 200.
- **One stray triangle stops every mirrored body from being turned.** A, an inside-out box beside it, and one loose triangle far from both, give a hole with no parent even after a repair. The report does list the stray triangle's gap.
- **A body or a cavity that's partly inside can change kind, with no warning.** A mirrored box from (6, 2, 2) to (12, 8, 8) is cut out of A as a hole of 36. A cavity from (8, 2, 2) to (14, 8, 8) becomes solid, and so does one that's mostly inside another cavity.
- **A bore can be closed off though the face around it stays open.** Take A's top off, with a square bore of 16 through it. A gap limit of 50 covers the bore, and leaves the outer ring as a gap.
- **Cavities that cross in bodies that overlap** both go to one body, so the other covers them.
- **Preparing can take minutes** where the bounds of surfaces that face opposite ways overlap. The 4,000 slats above take 30 s, and 20,000 wedges around one edge, with every other one mirrored, take 170 s.

## 2027-01-07, second review, of commit 644b100
The code is the same as above, so those bugs still stand. I looked at bodies that overlap, curved and nested bodies, gaps inside cavities, and the speed of close fits. Again I used a separate program, and a model that cuts each triangle alone.

These gave the right areas and solid points along all three axes:
- 17,500 sets of boxes that overlap and share vertices. They were whole, loose, rotated, rounded to 32 bits, inside out, or had one triangle missing, reversed or repeated.
- 5,000 sets of tetrahedra, rings, pipes and liners that touch, with and without mirrored ones. Also 600 sets of pipes that cross, 600 porous blocks, and 100 nests of hollow balls with walls as thin as 1e-9.
- 1,000 damaged cylinders, tubes, cups and brackets, and 100 cylinders whose caps and wall have different numbers of sides.

Gaps of 10,000 vertices in seven shapes were each filled in under 0.2 s. A program that imports the package passes `stet prove`.

### Bugs, worst first
A box is 12 triangles, and a cavity is a box that faces inward. Each mesh goes straight to `Mesh.new`.

**1. A mirrored body that's only a fifth in solid can be taken for a cavity, and the reverse.**
- Input: seven shelves, where shelf i is the box from (-50, -50, 10i + 4) to (50, 50, 10i + 6), for i from 0 to 6. An inside-out post from (0, 0, 0) to (1, 1, 70) runs through them. Its walls have a ring of vertices at each whole z, so it has 564 triangles.
- Right answer: an outer loop of 1 at z = 1, and an area of 10,001 at z = 5. Only 20% of the post's area is in solid. README.md says that a surface goes by where most of its area lies, and is in doubt only from about 40% to 60%.
- What it did: the post is a hole at both levels, for areas of -1 and 9,999, though the mesh is closed. With 21 or 64 shelves, and a post to match, it's wrong too. With 5, 6, 8, 16 or 32 it's right, and so is a post of 12 triangles.
- The reverse: keep the post, and use eight slabs from z = 10i - 4 to 10i + 4. It's 80% in solid, so it's a channel, and z = 1 should have a hole and an area of 9,999. It comes back solid, at 10,001.
- With a thin part: an inside-out prism from z = 0 to 20 has the corners (0, 0), (20, 0), (20, 20), (11, 20), (11, 220), (10, 220), (10, 20) and (0, 20). That's a handle with a blade. The box from (-20, -20, -20) to (40, 20, 40) holds just the handle, which is 22% of the area, though two thirds of the volume. y = 100 should give an outer loop of 20, and gives a hole of 20 with no parent.

**2. An insert that exactly fills a tapered cavity takes minutes to slice.**
- Input: the box from (-99, -99, -5) to (99, 99, 15), with a cavity that widens from the square ±50 at z = 0 to the square ±62.5 at z = 10. Each of its four walls is 100 equal strips of two triangles, and its ends are fans. The insert is a copy of it that faces outward, with its own vertices. That's 3,212 triangles in all. Slice at 100 levels from 0.05 to 9.95.
- Right answer: a few seconds at most. It takes 0.1 s if the insert is 0.01% narrower, and 3 s if the walls are upright. NOTES.md provides for a body that exactly fills a hole, and README.md doesn't warn that it's slow to slice.
- What it did: the areas were right, but it took 160 s. Twice the strips take four times as long. With 250 to a wall, one layer takes 11 s.

**3. Inside a cavity, a hole whose wall has a gap is given to the wrong loop.**
- Input: the box from (0, 0, 0) to (10, 10, 10), with a cavity from (1, 1, 1) to (9, 9, 9). In that is the box from (3, 3, 3) to (7, 7, 7), with a cavity from (4, 4, 4) to (6, 6, 6). Leave out the inner box's triangle (3, 3, 3), (7, 3, 3), (7, 3, 7), and slice at z = 5.
- Right answer: the hole of 4 has no parent, as when the inner box is alone. NOTES.md says, "A hole has no parent if the wall around it has a gap."
- What it did: its parent is the outer box's loop of 100, which isn't solid there. That loop then has two holes, one inside the other, so an even-odd fill draws the small cavity solid. The open chain is reported. x = 5 gives the same.

### For the owner to decide
README.md or NOTES.md allows each of these, but they could spoil a part.
- **A tube that has lost its outer wall is repaired into a rod where its bore was.** Take a tube with 32 sides, radii of 4 and 5 and a height of 10, and leave out that wall. A gap limit of 100 covers both rims, and leaves no gap. z = 5 then has one outer loop of 49.9, and not a ring of 28.1. With the bore's wall missing instead, it's a solid rod of 78.0. README.md warns only of a missing face that has a bore in it.
- **Rounding alone can lose a mirrored body that shares walls.** I took up to 27 unit cubes that share vertices, mirrored 40% of them, rotated them, moved them 100 along each axis, and rounded to 32 bits, as an STL file does. In 15 of 1,000 such blocks, an area was wrong, in one by more than half. None of 1,000 was wrong without mirroring, and none of 400 at the origin. README.md allows this for bodies that overlap, but these only do so by rounding.
- **A buried body can take a cavity from the wall around it.** The box from (0, 0, 0) to (100, 100, 100) has a cavity from (20, 20, 20) to (80, 80, 80). Add the solid box from (5, 5, 5) to (55, 95, 95). At z = 50, the hole's parent is the added box, so drawing each outer loop less its holes fills the 1,500 that's still empty.

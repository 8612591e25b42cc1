# Reviews

## 2027-01-07, of commit 5f4f0e1
I called the package from a separate program, and compared areas and solid points with a model that cuts each triangle alone.

These gave the right answers along all three axes:
- 4,800 blocks of cells that touch, with and without shared vertices, and mirrored, rotated, sheared or rounded to 32 bits, at levels through their vertices and between them.
- 10,000 such blocks with at most one triangle missing, reversed or repeated. The one exception was a reversed triangle with two edges that other bodies share, which left an area 3% short.
- Lone bodies with cracks on every edge, shaken vertices or missing faces, unless a gap was too large to fill. Six of about 1,200 with mixed damage closed with a slightly wrong shape, where gaps had all but cut off a reversed triangle.

There was no panic on 40,000 tangles at scales from 1e-320 to 1e100. I also ran both programs in test/ at full size.

### Bugs, worst first
Each box here is 12 triangles, and a cavity is a box that faces inward.

**1. Where two bodies share a damaged edge, a repair turns one inside out, and it's subtracted from the other.**
- Input: the boxes from (-20, -20, 0) to (0, 0, 10) and from (0, 0, 0) to (10, 10, 10), both facing outward, and sharing their two vertices on the z axis. Split two triangles in two at a new vertex (0, 0, 5): the first box's (0, -20, 0), (0, 0, 0), (0, 0, 10), and the second's (0, 10, 0), (0, 0, 0), (0, 0, 10). Repair it with a weld distance of 0.01 and a gap limit of 50.
- Right answer: a solid area of 500 at z = 3, as there is if only one of the two is split, and an outer loop of 100 at x = 5. Solid is never called a hole (rule 5 in NOTES.md), and these bodies don't overlap.
- What it did: it turned all 13 triangles of the second box, and reported no gap. z = 3 gives one outer loop of 300, and x = 5 a hole of 100 with no parent. If the boxes are the same size, z = 3 gives no loop at all, and one contact. Loose triangles give the same.
- Without a repair: give that mesh with the second box inside out. It's closed, so the box should be turned, but `Mesh.new` gives the same loop of 300.
- With missing triangles: leave those two triangles out instead, and give the second box a cavity from (2, 2, 2) to (8, 8, 8). With a gap limit of 150, z = 5 should have a hole of 36 and an area of 464. The repair turns that box's outside and reports no gap, and the cavity is an outer loop, for an area of 536. A mirrored box that shares a whole wall with it can do the same.
- Perhaps related: of 1,316 bodies that touch themselves along an edge, and have such cracks all over, 386 were left open. In the two that I looked at, triangles that faced the right way were turned. None of 1,684 without such an edge was left open.

**2. A hole can go to a concave loop that holds almost none of it, so a hollow beam is drawn solid.**
- Input: the beam from (0, 0, 0) to (100, 10, 10), with a cavity from (2, 2, 2) to (98, 8, 8). Its ends are sunk in a U-shaped bracket, which is a prism from z = 0 to 10 with the corners (-5, -10), (105, -10), (105, 15), (95, 15), (95, -7), (5, -7), (5, 15) and (-5, 15).
- Right answer: the hole of 576 has the beam's loop of 1,000 as its parent, as it does at z = 3 and 5. README.md and NOTES.md both say that a hole's parent holds most of it, even where bodies overlap.
- What it did: at z = 2.1, 7.9 and 8, the parent is the bracket's loop of 770, which holds 36 of the 576. Drawing each outer loop less its holes then fills the beam.
- Islands do it too. Make the bracket a cavity in the box from (-20, -20, -5) to (120, 30, 15), and replace the beam with a solid bar from (2, 2, 2) to (98, 5, 8). At z = 8, the bar's parent is the U-shaped hole, which holds only its ends. An island's parent should hold all of it.

**3. Long hollow bodies at an angle take minutes to slice.**
- Input: 1,000 slats that are clear of each other, which is 24,000 triangles. Slat i runs from (0, 2i, 0) to (2000, 2i + 1, 10), with a cavity from (0.2, 2i + 0.2, 1) to (1999.8, 2i + 0.8, 9). Rotate them all by 45° about z, and slice at 200 levels from 1.02 to 8.98.
- Right answer: a few seconds. Unrotated, those levels take 0.7 s. README.md warns only that such slats are slow to prepare.
- What it did: slicing took 124 s, after 1.5 s to prepare. With 4,000 slats that are four times as long, one layer takes 13 s, against 0.02 s unrotated.

### For the owner to decide
README.md or NOTES.md allows each of these, but they could spoil a part. A is the box from (0, 0, 0) to (10, 10, 10), and the slices are at z = 5.
- **A repair fills in a cavity if most of either surface is reversed.** A, with a cavity from (2, 2, 2) to (8, 8, 8), and 7 of the 12 triangles of either one reversed, gives an area of 136 and not 64. No gap is reported. A hollow part whose triangles face at random will lose its cavity about half the time.
- **A two-sided export has no solid.** A, as loose triangles that are each given both ways, is closed once it's welded. It gives an outer loop and a hole of 100, for an area of 0. With one of the 24 triangles missing, the repeats are dropped and the area is 100. Given twice the same way, the area is 200.
- **One stray triangle stops every mirrored body from being turned.** A, an inside-out box beside it, and one loose triangle far from both, give a hole with no parent even after a repair. The report does list the stray triangle's gap.
- **A body or a cavity that's partly inside can change kind, with no warning.** A mirrored box from (6, 2, 2) to (12, 8, 8) is cut out of A as a hole of 36. A cavity from (8, 2, 2) to (14, 8, 8) becomes solid, and so does one that's mostly inside another cavity.
- **A bore can be closed off though the face around it stays open.** Take A's top off, with a square bore of 16 through it. A gap limit of 50 covers the bore, and leaves the outer ring as a gap.
- **Cavities that cross in bodies that overlap** both go to one body, so the other covers them.
- **Preparing can take minutes** where the bounds of surfaces that face opposite ways overlap. The 4,000 slats above take 30 s, and 20,000 wedges around one edge, with every other one mirrored, take 170 s.

# Notes

## Open questions
- **What if a plane only touches a peak or a ridge?** Its vertices count as above the plane, so the cuts close, but around no area. SPEC.md doesn't say whether that's a loop. It's returned as a *contact*, apart from the loops, so that nothing is lost and every loop has an area.
- **What makes a loop a hole: how its triangles face, or how deeply it's nested?** They differ only where bodies overlap. Facing decides here, so a body that's buried in another is solid, and not a hole.

## Rules that must always hold
1. A closed, consistently oriented mesh never gives an open chain, at any level.
2. A vertex exactly on a plane counts as above it, so a flat face never gives a doubled outline.
3. Slicing many levels together gives exactly what slicing each alone does.
4. No cut is lost or reported twice, and each names the triangle that it came from. A gap shows as an open chain, and is never bridged.
5. Solid is never called a hole, or a hole solid, and each hole belongs to the outer loop around it, however thin the wall between them.
6. A bad mesh or list of levels is refused, with the position of the fault, before any layer is delivered.

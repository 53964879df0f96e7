# Notes

## Open questions
- SPEC.md doesn't say what happens when a grid isn't a whole number of tiles. Here the mesh stops at
  the grid's last row and column, and invents no ground beyond them. So triangles that would cross
  that border are split, even on a plain. Should such tiles overhang the grid instead?
- SPEC.md doesn't mention holes in the data. A mesh has none, so a grid with missing heights is
  refused unless the user names a height to fill them with.

## Rules that must always hold
1. Every height in my grid is within the tolerance of the decoded surface.
2. Neighboring tiles have exactly the same vertices and heights along their common edge.
3. No triangle's corner lands partway along another triangle's side, and the triangles cover my grid
   with no gap or overlap.
4. A triangle is only split if the ground, the grid's border or a neighbor's split demands it.
5. I can decode one tile without reading any other.
6. A damaged file is refused, and never read as different ground.

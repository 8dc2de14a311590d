# Notes

## Open questions about the spec
- **Which file format does the solver read?** The spec asks for numbered points and cells with
  boundary names, and names no format. The program writes SU2's, which is plain text and has just
  those.
- **Should a conflicting demand be refused?** Here it's kept and traced, since only the researcher
  knows which of the two is the wrong one. The blocks that depend on it stay empty until she decides.
- **What counts as badly skewed?** A cell is skewed when a corner is more than 45° from square, and
  badly skewed beyond 72° (equiangle skewness 0.5 and 0.8). Skew is colored, and doesn't stop an
  export.

## Rules that must always hold
1. Opposite sides of a block have the same number of cells.
2. An edge gets the number of cells that I asked for. If it can't, I'm shown the edges whose demands
   conflict, and the blocks that tie them together.
3. A point on a shared edge is exported once, and the cells on both sides use it.
4. A grid with an inside-out cell is never marked ready, and only a ready grid is exported.
5. A ready grid covers no air twice and doesn't cut through the wing, and every part of its boundary
   has a name.
6. What I've drawn isn't lost: it's saved as I work, and a file that isn't my design is never saved
   over.

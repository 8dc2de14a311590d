# Notes

## Open questions about the spec
- **Which file format does the solver read?** The spec asks for numbered points and cells with
  boundary names, and names no format. The program writes SU2's, which is plain text and has just
  those.
- **Should a conflicting demand be refused?** Here it's kept and traced, since only the researcher
  knows which of the two is the wrong one. The blocks that depend on it stay empty until she decides.
- **What counts as badly skewed?** A cell is skewed when a corner is more than 45° from square, and
  badly skewed beyond 72° (equiangle skewness 0.5 and 0.8). Skew is colored, and doesn't stop an
  export.
- **How few cells may an edge on the wing have?** Its cells have straight sides, so they always shave
  the wing's curves a little. That keeps a grid from being ready only if they reach the wing's middle,
  midway between its surfaces at half chord. So a grid is ready although a single cell cuts off the
  front 40% of the wing, or the underside of a cambered one. The alternative is a limit on how far a
  cell's side may stray from the outline, such as 1% of the chord, which would refuse coarse grids.
- **Should two arcs be able to join the same two corners?** Here they're always one shared edge, so an
  O-grid needs at least three blocks round the wing, and one of two halves is inside out. The
  alternative is a key that splits a shared edge in two.
- **How large can a grid be?** The spec gives no limit. One of more than ten million cells isn't
  filled or ready, so that a slip in typing a count can't use up the memory and end the session.

## Rules that must always hold
1. Opposite sides of a block have the same number of cells.
2. An edge gets the number of cells that I asked for. If it can't, I'm shown the edges whose demands
   conflict, and the blocks that tie them together.
3. A point on a shared edge is exported once, and the cells on both sides use it.
4. A grid with an inside-out cell is never marked ready, and only a ready grid is exported.
5. A ready grid covers no air twice, has no edge that cuts through the wing, and has a name for every
   part of its boundary.
6. What I've drawn isn't lost: it's saved as I work, and a file that isn't my design is never saved
   over.

## Other rules
- Edges that are tied together have 8 cells if none of them asks for a number.
- Bunching isn't carried to other edges unless `B` is pressed. Its ratio is the largest cell over the
  smallest, and `r` on an evenly spaced edge bunches it toward its first corner.
- A cell that's dented, has a flat corner or has collapsed counts as inside out.
- Points are rounded to a billionth of a chord before they're checked. Corners lie within a million
  chords of the wing.
- Blocks join only along whole edges. A corner that touches the middle of another block's edge keeps
  the grid from being ready, and a gap beside one shows as edges that need names.
- A corner that's moved onto another joins it, unless that would merge two edges that ask for
  different numbers of cells.
- Snapping a shared edge to the wing opens it into two, one along each surface.
- An edge can't follow the wing round its trailing edge. That needs a corner, or two if it's blunt.
- The trailing edge's corners are the points in the last tenth of the chord where the outline turns
  by over 50°, or over 20° at an end of its file. If there are none, it's the file's first point.
- A ready grid needn't surround the wing, so half of a symmetric model can be gridded.
- An edge on the wing is named `wing` until it's given another name. A name has only letters, digits,
  `_` and `-`. A shared edge isn't a boundary.
- Corners, edges and blocks may be numbered afresh when blocks are deleted, joined or opened.
- An outline from a file is scaled to one chord with its nose at the origin, and its points are joined
  by straight lines. It has to begin and end in the last tenth of the chord, and not cross or touch
  itself.
- A NACA section has a sharp trailing edge. A design keeps the section that it began with.
- The wing turns about its quarter chord, and takes along only the corners that are on it.
- A change is saved within half a second of being shown, or sooner if another key comes, and on
  leaving. If that last save fails, the design is printed and the exit code is 1. Undo reaches back
  to the start of the session.
- An export replaces only an SU2 grid or an empty file, and an old export stays until the next one.
- `p` goes to each edge at fault, to a block's first inside-out cell, to the middle of a covered wing,
  and to the edge that asks for the most cells if there are too many.
- Lines that are too close to tell apart are left off the screen, and a note says so.

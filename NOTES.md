# Notes

## Open questions about the spec
None.

## Rules that must always hold
1. Opposite sides of a block have the same number of cells.
2. An edge gets the number of cells that I asked for. If it can't, I'm shown the edges whose demands
   conflict, and the blocks that tie them together.
3. A point on a shared edge is exported once, and the cells on both sides use it.
4. A grid with an inside-out cell is never marked ready, and only a ready grid is exported.
5. A ready grid covers no air twice, has no edge that cuts through the wing, and has a name for every
   part of its boundary.
6. What I've drawn isn't lost: it's saved as I work, and a file that isn't my design is never saved
   over. If I changed my design, then once I've left, it's in its file or I've been told that it isn't.
7. In a ready grid, every cell that I gave a size has it, apart from the rounding of points, whatever
   I've changed since. If it can't, I'm shown the edge.
8. A size never changes a number of cells.
9. A design without sizes, however old, opens and exports exactly as it did before there were sizes.
10. In an export in meters, every point is where it would be in chords, times my chord, to within a
    billionth of a meter.
11. Setting the chord changes nothing that I've drawn or asked of an edge. Taking it away gives back
    the same export, byte for byte.
12. A design without a chord, however old, opens and exports exactly as it did before there was one.
13. In a new design, a symmetric wing with one nose is centered on y = 0, whichever way its file runs.
14. A design that's already saved opens and exports exactly as before, and with the command that made
    it.

## Other rules
- The export is in SU2's format.
- `C` takes a chord from 0.001 to 100 meters, or nothing to take it away. All else is refused. It's
  kept to about 16 figures, and all that are kept are shown. Only the export is in meters.
- In meters, a coordinate is the one in chords times the chord that's shown, rounded to nine decimals,
  with a tie going away from zero. The message after an export says which unit it's in.
- A grid that's sound in chords isn't ready if rounding it in meters would turn a cell inside out, or
  make its boundary touch or cover itself. The chord is kept, and the panel says why. Skew, jumps, the
  colors, the smallest size and the checks against the wing go by the points in chords.
- Sizes are met in chords, before any rounding in meters.
- A conflicting demand is kept and traced. The blocks that depend on it stay empty until it's settled.
- A cell is skewed when a corner is more than 45° from square, and badly skewed beyond 72°
  (equiangle skewness 0.5 and 0.8). Skew is colored, and doesn't stop an export.
- A coarse wall may be ready. Its cells may shave any amount off the wing, unless they reach the
  wing's middle, midway between its surfaces at half chord.
- Two arcs that join the same two corners are one shared edge, so an O-grid needs three blocks.
- A grid of more than ten million cells isn't filled or ready.
- Edges that are tied together have 8 cells if none of them asks for a number.
- Bunching isn't carried to other edges unless `B` is pressed. Its ratio is the largest cell over the
  smallest, and `r` on an evenly spaced edge bunches it toward its first corner.
- `z` takes two entries, for an edge's first and last cells: a positive number of chords, `y` and a
  positive y+, or `-` for a free end. Nothing, or `- -`, spaces it evenly. All else is refused.
- Sizes and growth are measured along the edge, so on an arc or the wing they follow the curve.
- With one size, each cell is the same factor times the one before. With two, that factor itself
  changes by a constant factor from cell to cell.
- A size stays with its corner through every edit, and an edge that's opened gives its sizes to both
  halves.
- An edge has sizes or bunching, never both. `z` replaces its bunching. `b` and `r` drop its sizes,
  say so, and act as on an evenly spaced edge. `B` replaces whichever the tied edges had.
- Edges that join keep the sizes of both, in place of any bunching.
- A Reynolds number is from 1e3 to 1e9, and only undo takes it away. A y+ is
  y+ / (Re × √(0.013 / Re^(1/7))) chords, and is refused until there's a Reynolds number.
- An edge can't have its sizes if together they reach its length (to the nearest billionth of a
  chord), if it has no more cells than sizes, or if one is under 1e-7 chords. Nor can it if its file
  was edited to give it a y+ and no Reynolds number. The demand is kept, the edge is at fault, and
  only the blocks on that edge stay empty.
- Sizes that can be had, but leave the other cells too thin to export, show as inside-out cells.
- An edge's growth is the largest ratio of two neighboring cells' lengths, longer over shorter. It's
  1.00 for a single cell, and isn't shown for an edge that isn't divided.
- A jump is the larger area over the smaller of two cells that share a side, within a block or across
  blocks, leaving out inside-out cells. It's measured on the rounded points, so one that's shown as
  2.00 may be just over 2.
- Every cell in a jump over 2 is counted, but a skewed one keeps its own color and mark. `v` is
  refused if no two cells make a jump. Growth and jumps never stop an export.
- At 80 by 24, the help shows every key, and the panel its first problem. That may take up to half
  of the panel from the lines above it, and is cut short if it needs more. The verdict, the Reynolds
  number and the chord can always be read in full, and so can the number of cells and the worst skew,
  unless the help covers them. Any other line that's too long for the panel wraps while there's room.
- A cell that's dented, has a flat corner or has collapsed counts as inside out.
- Points are rounded to a billionth of a chord before they're checked. Corners lie within a million
  chords of the wing.
- Blocks join only along whole edges. A corner that touches the middle of another block's edge keeps
  the grid from being ready, and a gap beside one shows as edges that need names.
- A corner that's moved onto another joins it, unless that would merge two edges that ask for
  different numbers of cells, or for different sizes at one corner. A y+ always differs from a size
  in chords.
- Snapping a shared edge to the wing opens it into two, one along each surface.
- An edge can't follow the wing round its trailing edge. That needs a corner, or two if it's blunt.
- The trailing edge's corners are the points in the last tenth of the chord where the outline turns
  by over 50°, or over 20° at an end of its file. If there are none, it's the file's first point.
- A ready grid needn't surround the wing, so half of a symmetric model can be gridded.
- An edge on the wing is named `wing` until it's given another name there. A name has only letters,
  digits, `_` and `-`. A shared edge isn't a boundary.
- An edge that's put on the wing, by `s` or by moving a corner, loses any name that it had. So do both
  halves of one that's opened, and a neighbor that `s` brings along. The message gives each such name.
- Corners, edges and blocks may be numbered afresh when blocks are deleted, joined or opened.
- The points of an outline from a file are joined by straight lines. It has to begin and end in the
  last tenth of the chord, and not cross or touch itself.
- A file whose first row could be Lednicer's counts is read as Selig's if only that makes it a wing.
- Points tie for furthest forward if they're under half a billionth of a chord behind the foremost.
  Unless all that tie are neighbors, the wing has two noses, and the file's first foremost point goes
  at the origin.
- In a design that was saved with its nose off center, `t` and the cursor keep the nose that they had.
- A NACA section has a sharp trailing edge. A design keeps the section that it began with.
- The wing turns about its quarter chord, and takes along only the corners that are on it.
- A change is saved within half a second of being shown, or sooner if another key comes, and on
  leaving. If that last save fails, the design is printed and the exit code is 1. Undo reaches back
  to the start of the session.
- If the editor has saved anything since it started, leaving checks the file. A missing one is written
  again. One that holds anything else, even the same design laid out differently, is left alone, and
  counts as a last save that failed. An editor with nothing saved and nothing to save doesn't look.
- An export replaces only an SU2 grid or an empty file, and an old export stays until the next one.
- `p` goes to each edge at fault, to a block's first inside-out cell, to the middle of a covered wing,
  to the edge that asks for the most cells if there are too many, and to the first cell that would be
  inside out in meters.
- Every line in view is drawn, unless it's too close to another to tell apart, and then a note says so.

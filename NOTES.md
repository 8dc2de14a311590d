# Notes

## Open questions about the spec
None.

## Rules that must always hold
1. Opposite sides of a block have the same number of cells.
2. An edge gets the number of cells that I asked for. If it can't, I'm shown the edges whose demands
   conflict, and the blocks that tie them together.
3. A point on a shared edge is exported once, and the cells on both sides use it.
4. Only a ready grid is exported. It has no inside-out cell, covers no air twice, has no edge that cuts
   through the wing, and has a name for every part of its boundary.
5. What I've drawn isn't lost: it's saved as I work, and a file that isn't my design is never saved
   over. If I changed my design, then once I've left, it's in its file or I've been told that it isn't.
6. In a ready grid, every cell that I gave a size has it, apart from the rounding of points, whatever
   I've changed since. If it can't, I'm shown the edge. A size never changes a number of cells.
7. My chord only scales the export, where every point is its place in chords times the chord, to within
   a billionth of a meter. It changes nothing that I've drawn or asked of an edge, and taking it away
   gives back the same export, byte for byte.
8. In a new design, a symmetric wing with one nose is centered on y = 0, whichever way its file runs.
9. A saved design, however old, opens with the command that made it, keeps its wing and its nose, and
   exports exactly as it did.

## Other rules
These are the ones that neither SPEC.md nor README.md gives.

### The wing
- A NACA section has a sharp trailing edge. A design keeps the section that it began with.
- The points of an outline from a file are joined by straight lines. It has to begin and end in the
  last tenth of the chord, and not cross or touch itself.
- A file whose first row could be Lednicer's counts is read as Selig's if only that makes it a wing.
- Points tie for furthest forward if they're under half a billionth of a chord behind the foremost.
  Unless all that tie are neighbors, the wing has two noses, and the file's first foremost point goes
  at the origin.
- The trailing edge's corners are the points in the last tenth of the chord where the outline turns
  by over 50°, or over 20° at an end of its file. If there are none, it's the file's first point.
- The wing turns about its quarter chord, and takes along only the corners that are on it.

### Blocks and edges
- Corners lie within a million chords of the wing.
- Blocks join only along whole edges. A corner that touches the middle of another block's edge keeps
  the grid from being ready, and a gap beside one shows as edges that need names.
- A corner that's moved onto another joins it, unless that would merge two edges that ask for
  different numbers of cells, or for different sizes at one corner. A y+ always differs from a size
  in chords. Edges that join keep the sizes of both, in place of any bunching.
- Snapping a shared edge to the wing opens it into two, one along each surface, and both get its sizes.
- An edge can't follow the wing round its trailing edge. That needs a corner, or two if it's blunt.
- A name has only letters, digits, `_` and `-`. A shared edge isn't a boundary.
- When an edge that's put on the wing loses its name, so do both halves of one that's opened, and a
  neighbor that `s` brings along. The message gives each such name.
- Corners, edges and blocks may be numbered afresh when blocks are deleted, joined or opened.

### Numbers of cells, bunching and sizes
- Edges that are tied together have 8 cells if none of them asks for a number.
- A demand that's in a conflict is kept, and the blocks that depend on it stay empty until it's settled.
  Sizes that can't be had are kept too, and only the blocks on their edge stay empty.
- A bunching's ratio is the largest cell over the smallest, and `r` on an evenly spaced edge bunches it
  toward its first corner. Only `B` carries it to other edges, where it replaces bunching or sizes.
- `b` and `r` say when they drop an edge's sizes, and then act as on an evenly spaced edge.
- Each of the two entries for `z` is a positive number of chords, `y` and a positive y+, or `-`. Two
  dashes space the edge evenly, and all else is refused.
- With one size, each cell is the same factor times the one before. With two, that factor itself
  changes by a constant factor from cell to cell.
- A Reynolds number is from 1e3 to 1e9, and only undo takes it away. A y+ is
  y+ / (Re × √(0.013 / Re^(1/7))) chords, and is refused until there's a Reynolds number. If a file was
  edited to have a y+ without one, that edge can't have its sizes.
- Whether sizes reach their edge's length is judged to the nearest billionth of a chord. Sizes that can
  be had, but leave the other cells too thin to export, show as inside-out cells.

### The grid
- Points are rounded to a billionth of a chord before they're checked. A cell that's dented, has a flat
  corner or has collapsed counts as inside out.
- A ready grid needn't surround the wing, so half of a symmetric model can be gridded.
- A cell is skewed when a corner is more than 45° from square, and badly skewed beyond 72°
  (equiangle skewness 0.5 and 0.8). Skew doesn't stop an export.
- An edge's growth is the largest ratio of two neighboring cells' lengths along its curve, longer over
  shorter. It's 1.00 for a single cell, and isn't shown for an edge that isn't divided.
- A jump is the larger area over the smaller of two cells that share a side, within a block or across
  blocks, leaving out inside-out cells. It's measured on the rounded points, so one that's shown as
  2.00 may be just over 2. A skewed cell in a jump over 2 is counted, though it keeps its own color.

### Meters
- A chord is kept to about 16 figures, and all of them are shown. The export is scaled by the chord
  that's shown, and a tie in the ninth decimal goes away from zero.
- A chord is kept even if rounding in meters would turn a cell inside out, or make the grid's boundary
  touch or cover itself. Sizes, skew, jumps and the colors go by the points in chords.

### The screen
- At 80 by 24, the help shows every key, and the panel its first problem. That may take up to half
  of the panel from the lines above it, and is cut short if it needs more. The verdict, the Reynolds
  number and the chord can always be read in full, and so can the number of cells and the worst skew,
  unless the help covers them. Any other line that's too long for the panel wraps while there's room.
- Every line in view is drawn, unless it's too close to another to tell apart, and then a note says so.
- `p` goes to each edge at fault, to a block's first inside-out cell, to the middle of a covered wing,
  to the edge that asks for the most cells if there are too many, and to the first cell that would be
  inside out in meters. `v` is refused if no two cells make a jump.

### Files
- A change is saved within half a second of being shown, or sooner if another key comes, and on
  leaving. Undo reaches back to the start of the session.
- If the save on leaving fails, the design is printed and the exit code is 1. A file that holds the same
  design, laid out differently, counts as holding something else. An editor with nothing saved and
  nothing to save doesn't look at its file on leaving.
- If both the design's file and the outline are bad, only the design's error is reported.
- An old export stays until the next one replaces it.

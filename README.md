# Airflow Grid Blocks

Before you can simulate a wind tunnel test, the air around the model has to be divided into small
cells. This full-screen terminal program does that for a wing section. You draw four-sided blocks,
snap their edges to the wing, and say how many cells an edge has and how they're spaced. The program
carries those counts through neighboring blocks, fills in the grid, and colors the bad cells. It
exports the numbered points, the cells and the named boundaries in the SU2 solver's text format.

## Running it
You need a terminal of at least 80 by 24 that can show braille characters. A larger one shows more of
the grid. Build the program and start it, from the top of this project:

    stet build
    tmp/main wing.json wing.su2 --naca 2412

Press `t` to lay six ready-made blocks around the NACA 2412 section, and `x` to export them. The
message at the bottom then says:

    Exported 3,200 points and 3,072 cells in chords to wing.su2.

Press `q` to quit. Your drawing, which is called the design, is saved in `wing.json` as you work, and
the same command opens it again. Lengths are in chords, where a chord is the wing's length from nose
to tail, though the export can be in meters.

Without `--naca`, a new design has NACA 0012. For your own section, give `--outline FILE` in its
place, with a Selig or Lednicer coordinate file. The outline is scaled by its width in x, and is never
turned level, so one that's tilted stays tilted and is a little over a chord long. Its nose, the point
that's furthest forward, goes at the origin. When neighboring points tie for that, the nose is midway
between the highest and the lowest, so a symmetric wing is centered on y = 0. A saved design keeps
its wing where it is.

## A first grid
Start a new design with `tmp/main first.json first.su2`. On the screen, C stands for a corner, E for
an edge and B for a block.

1. Press `t` for the ready-made blocks, which are called a C-grid because they wrap round the nose.
   Press `w` to see the wing, and `f` to see all of the grid.
2. Press `g`, type `4 1` and Enter, which puts the cursor on the outlet. Press `c`, type `30` and
   Enter. The panel says that E4 asks for 24 cells and E9 for 30, and which blocks tie them together.
3. Press `p` to go to E4, and then `c` and Enter to clear its demand. The 30 now reaches every block.
4. The top left says READY, so press `x` to export, and `q` to quit.

To draw a block of your own, steer the cursor and press Space at each corner in turn. The `*` shows
where a corner will land: it snaps to another corner, the nose, the tail or the outline. Blocks that
have two corners in common share that edge, and an edge with both corners on the wing follows it.
Every outer edge needs a boundary name, which you give with `n`. An edge on the wing is named `wing`
until you give it another name there, and one that you snap or move onto the wing loses its old name.

## A viscous grid
A viscous flow needs very thin cells at the wall, whose height is usually given as a y+. Start a new
design with `tmp/main viscous.json viscous.su2`.

1. Press `t`. Then press `R`, type `6e6` and Enter, to set the Reynolds number.
2. Go to `-1 0` with `g`, which is on E4, ahead of the nose. Ask for `80` cells with `c`.
3. The panel calls the edge C4-C1, so its last cell is the one at the nose. Press `z`, and type `- y1`
   and Enter, for a free first cell and a last one of y+ 1. The panel says that's 4.457e-6 chords, and
   that the growth from one cell to the next is 1.15.
4. Press `B`. All seven edges that leave the wing or the wake's center line now have that cell there.
   They keep their y+ if you change the Reynolds number, the angle, a count or a corner.
5. Cells marked `#` have a neighbor of over twice or under half their area. Press `v` to go to the
   worst jump, 4.54, where the inlet's long cells meet the top's short ones.
6. Go to `-1.2 1.4`, on the inlet, and give it `0.05 -` with `z`. Do the same at `-1.2 -1.4`, with
   `- 0.05`. The worst jump is now 1.32, and no cell is marked.
7. Press `x` to export. Growth and jumps never stop that.

`z` takes a size in chords too, as in `0.001 2e-2`, and nothing at all spaces the edge evenly again.
A size is measured along its edge's curve, so it's a cell's height only if the edge stands square to
the wall, and cells between two edges are blended from both. An edge can't have its sizes if together
they reach its length, if it has no more cells than sizes, or if one is under 1e-7 chords. It's then
red, the panel says why, and the grid isn't ready.

## Exporting in meters
1. Press `C`, type your model's chord in meters, such as `0.15`, and Enter. It can be from 0.001 to
   100. It's shown at the top of the panel, and saved with the design.
2. Press `x`. Each coordinate is the one in chords times 0.15, to nine decimals, and the message says
   that the export is in meters. The file itself doesn't say, and nothing else in it changes.
3. To export in chords again, press `C` and then Enter.

You still draw in chords: the cursor, `g`, `z` and the panel's lengths don't change, and nor does the
Reynolds number or a y+.

A billionth of a meter is coarse for the thinnest cells of a very small model. With a chord of 0.001,
a cell of 4.457e-6 chords is written as 4e-9 m, a tenth too thin. If that rounding would turn a cell
inside out, or make two edges touch, the grid isn't ready. The panel says why, and `p` goes there.
Make the cell or the gap larger, or export in chords.

## Keys
| Keys | What they do |
|-|-|
| arrows or `hjkl`, with Shift for 5 steps; `g` | Move the cursor; go to an exact x and y |
| Tab; `e` `E`; `p`; `v` | Go to the next corner; edge; problem; to the worst jump |
| `+` `-`; `f`; `w` | Zoom; fit everything; fit the wing |
| Space; Backspace; Esc | Put a corner; take one back; cancel |
| `m`; `d`; `t` | Move the nearest corner; delete the block here; start from a C-grid |
| `s`; `(` `)` | Snap the nearest edge to the wing; bend it into an arc |
| `c`; `n` | Ask for its number of cells; name it as a boundary |
| `b`; `r` | Change where its cells bunch; how strongly. Either drops its sizes |
| `z` | Ask for the sizes of its first and last cells, in place of bunching |
| `B` | Give the edges tied to it the same bunching or sizes |
| `a`; `R`; `C` | Set the angle of attack; the Reynolds number; the chord in meters |
| `u` `U`; `x`; `?`; `q` | Undo, redo; export; help; quit |

The nearest edge is bright green, the edges tied to it are green, and edges with a problem are red.
Skewed cells are yellow, badly skewed ones red with a `!`, and inside-out ones purple with an `X`.
Other cells in a jump over 2 are blue with a `#`.

## Limits
- A grid of more than ten million cells isn't filled or ready. On a four-core machine, a C-grid of ten
  million takes about a second to fill, two more to export, and 1.5 GB of memory to edit. With a chord,
  filling takes about half as long again, and editing needs 2 GB. If all the cells are in one row,
  filling takes about ten seconds, and editing needs over 3 GB.
- Many thin, slanted cells make every key slow, and more so on a larger terminal. These are the times
  for one move of the cursor on that machine, with all of a grid in view:

  | Grid | Terminal | One key |
  |-|-|-|
  | A C-grid of ten million cells | 80 by 24 | 0.2 s |
  | Ten million upright cells in one row | 80 by 24 | 1 s |
  | A million slanted cells in one row | 80 by 24 | 0.8 s |
  | A million slanted cells in one row | 200 by 50 | 3 s |
  | Ten million slanted cells in one row | 80 by 24 | 8 to 15 s |
  | Ten million slanted cells in one row | 200 by 50 | 32 s |

- A corner at exactly 45° from square may count as skewed, so cells of the same shape can be colored
  differently. That doesn't affect the export.
- The grid's lines aren't smoothed, or made square to the wall.
- A wall with few or long cells can be READY though it cuts off much of the wing. With one cell on
  each of the C-grid's four wing edges, NACA 0012 loses 28% of its area. The grid is only refused if a
  cell reaches the wing's middle, which is midway between its surfaces at half chord.
- An outline file that's cut short within the last tenth of the chord is accepted, and is closed with
  a straight line.
- An O-grid, which is a ring of blocks round the wing, needs at least three blocks. That's because two
  arcs between the same two corners count as one shared edge.
- A C-grid's nose can't be drawn as one block on the corners that `t` gives. The program refuses it,
  and says that there's already a block on that side of an edge.

## What's proved
`stet prove` shows that these rules hold for every drawing. They're about the design and its grid, and
they don't rule out a crash.

**Numbers of cells**
- Opposite sides of a block have the same number of cells.
- An edge gets the number that you asked of it, whatever its sizes, or else it's named in a conflict.
  If your numbers can all be met, there's no conflict.
- A conflict names only edges that ask for a number, and a row of blocks that ties together two whose
  numbers differ.

**Editing**
- Blocks with a side between the same two corners share one edge, unless both corners are on the wing.
- When you add or delete a block, move or join corners, or snap an edge, each remaining block keeps the
  numbers and sizes that you asked of its own edges, with each size at the same end. A number that it
  only got from a deleted block's other edges isn't kept.

**Sizes**
- In a ready grid, an end cell that has a size takes up that size's share of its edge, before its points
  are rounded.
- If an edge is found unable to have its sizes, it's named as a problem, and the grid isn't ready.
- A block stays empty only if one of its edges is such an edge or is tied to a conflict, or if the
  whole grid is too large.

**A ready grid**
- It has at least one cell, every block is filled, and every edge has the cells that it asks for.
- None of its cells is inside out. The check is exact: a cell passes only if it turns counterclockwise
  at all four corners, which gives it a positive area. Every such cell passes.
- A point on a shared edge has one number, which the cells on both sides use, and the grid has no more
  points than its blocks need.
- Across every side of every cell there's another cell or a named boundary.
- It has passed the check for overlaps and for edges that cut the wing.

**Meters**
- With a chord, each coordinate of a ready grid is its value in chords times the chord, taken as a
  fraction, to within half a billionth of a meter. Without a chord, the coordinates stay in chords.
- A ready grid has no inside-out cell in meters either, and has passed the check for overlaps in meters.
- Setting the chord or taking it away doesn't change the wing, the blocks, what you asked of their
  edges, or the Reynolds number.

**Saving and exporting**
- The editor's grid, and whether it's ready, always come from the design as it is now.
- Only a ready grid is exported. Trying to export one that isn't ready writes nothing.
- After any change, undo or redo, the design counts as unsaved until a save of that design succeeds.
  Leaving the editor fails if it's still unsaved.
- If the editor has saved anything or has anything to save, leaving fails unless the design is then
  written to its file or found there.
- Nothing but saving and exporting changes a file.

## What's checked at run time
- After each change that leaves no conflict and no inside-out cell, the program checks that no blocks
  overlap, that no edge cuts through the wing or goes round its trailing edge, and that no cell
  reaches the wing's middle.
- If all that passes and there's a chord, it checks that no cell is inside out and no blocks overlap
  once the points are rounded in meters. The wing is only checked in chords.
- After each change, it checks that the grid has no more than ten million cells, and that no edge has
  both sizes and bunching.
- On opening, it checks that the design's file holds a design, and that an outline is a wing's.
- Before a save, it checks that nobody else has changed the design's file. Before an export, it checks
  that the grid's file is missing, empty or an SU2 grid.
- On leaving, if anything was saved, it checks that the design is still in its file. A missing file is
  written again. One that holds something else is left alone, the design is printed, and the exit code
  is 1.

## What's only tested
Nothing in this list is proved. `stet test --scripts` tests it, on worked cases and on generated
C-grids, O-grids and fans of blocks, which it bends, sizes, snaps, joins, moves and extends at random.
No SU2 solver has been run on an export.

- **The checks above** find what they look for, and a sound grid is called ready. The search for
  overlaps is compared with trying every two cells.
- **Each key** does what it says. An edit is accepted when it should be, and the edits that aren't
  named above keep what you asked for. After any run of edits, the wing has only the names that were
  given on it.
- **The wing and the edges** have the right shapes, and the trailing edge's corners are found. A
  symmetric wing is centered, however its file lists it.
- **The cells are spaced** as you asked. That covers bunching, working out a y+, measuring along an
  edge, the cells between the two ends, and finding the edges that can't have their sizes. A size
  doesn't change the default of 8 cells.
- **The points** lie where they should, and no two lie in one place. Each boundary has the right name,
  and nothing in it but its own edges.
- **Skew, growth and jumps** are measured rightly. The last two are compared with measuring every two
  neighbors.
- **The screen** shows the grid as it is. Points on every line are compared with the picture, and the
  panel's figures are read at 80 by 24 for up to ten million cells.
- **The exported text** matches the grid. It's read back and compared with the drawing, and a separate
  reader checks the built program's files.
- **A chord** is turned into the right fraction, and leaves the grid in chords as it was. An export in
  meters is compared with the one in chords, and taking the chord away gives that back byte for byte.
- **A change is saved** within half a second, and before the next key. That's tried with a power cut, a
  full disk, a second editor, and a file that's removed or replaced. Leaving compares the file rightly,
  and prints the design if it fails. slow/hang_up.py, which is run by hand, closes the terminal while
  a large grid is being filled.
- **A saved design** reads back the same, and one from an earlier version opens and exports as it did.

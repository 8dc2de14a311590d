# Airflow Grid Blocks

A full-screen terminal program for dividing the air around a wing section into the cells of a
calculation grid. You draw four-sided blocks, snap their edges to the wing, and say how many cells an
edge has, and where they bunch up or how long the end ones are. It carries those counts through
neighboring blocks, fills in the grid, colors the bad cells, and exports numbered points, cells and
named boundaries in the SU2 solver's text format.

    stet build
    tmp/main wing.json wing.su2 --naca 2412

The drawing is saved in `wing.json` as you work, and the same command opens it again. `x` exports to
`wing.su2`. For your own section, give `--outline FILE`, a Selig or Lednicer coordinate file, in
place of `--naca`. Lengths are in chords, though the export can be in meters. The terminal needs
braille characters and 80 by 24 cells, and a larger one shows more of the grid.

A file is scaled by its width in x, and is never turned level, so one that's tilted stays tilted and
is a little over a chord long. Its nose, the point that's furthest forward, goes at the origin. When
neighboring points tie for that, to a billionth of a chord, the nose is midway between the highest and
the lowest, so a symmetric wing is centered on y = 0. A saved design keeps its wing where it is.

## A first grid
1. Press `t` for six ready-made blocks around the wing, and `w` and `f` to see the wing or all of it.
2. Press `g`, type `4 1` and Enter, which puts the cursor on the outlet. Press `c`, type `30` and
   Enter. The panel says that E4 asks for 24 cells and E9 for 30, and which blocks tie them together.
3. Press `p` to go to E4, and then `c` and Enter to clear its demand. The 30 now reaches every block.
4. The top left says READY, so press `x` to export, and `q` to quit.

To draw a block of your own, steer the cursor and press Space at each corner in turn. The `*` shows
where a corner will land: it snaps to another corner, the nose, the tail or the outline. Blocks that
have two corners in common share that edge, and an edge with both corners on the wing follows it. An
edge that you snap or move onto the wing loses its name, and is `wing` until you give it another.

## A viscous grid
1. In a new design, press `t`. Then press `R`, type `6e6` and Enter, to set the Reynolds number.
2. Go to `-1 0` with `g`, which is on E4, ahead of the nose. Ask for `80` cells with `c`.
3. The panel calls the edge C4-C1, so its last cell is the one at the nose. Press `z`, and type `- y1`
   and Enter, for a free first cell and a last one of y+ 1. The panel says that's 4.457e-6 chords, and
   that the growth from one cell to the next is 1.15.
4. Press `B`. All seven edges that leave the wing or the wake's center line now have that cell there.
   They keep their y+ if you change the Reynolds number, the angle, a count or a corner.
5. Cells marked `#` have a neighbor of over twice or under half their area. Press `v` to go to the
   worst jump, 4.54, where the inlet's long cells meet the top's short ones.
6. Go to `-1.2 1.4`, on the inlet, and give it `0.05 -` with `z`. Do the same at `-1.2 -1.4`, with
   `- 0.05`. The worst jump is now 1.32, and no cell is marked.
7. Press `x` to export. Growth and jumps never stop that.

`z` takes a size in chords too, as in `0.001 2e-2`, and nothing at all spaces the edge evenly again.
A size is measured along its edge, so it's a cell's height only if the edge stands square to the wall,
and cells between two edges are blended from both. An edge can't have its sizes if together they reach
its length, if it has no more cells than sizes, or if one is under 1e-7 chords. It's then red, the
panel says why, and the grid isn't ready.

## Exporting in meters
1. Press `C`, type your model's chord in meters, such as `0.15`, and Enter. It can be from 0.001 to
   100. It's shown at the top of the panel, and saved with the design.
2. Press `x`. Each coordinate is the one in chords times 0.15, to nine decimals, and the message says
   that the export is in meters. The file itself doesn't say, and nothing else in it changes.
3. To export in chords again, press `C` and then Enter.

You still draw in chords: the cursor, `g`, `z` and the panel's lengths don't change, and nor does the
Reynolds number or a y+.

A billionth of a meter is coarse for the thinnest cells of a very small model. With a chord of 0.001,
a cell of 4.457e-6 chords is written as 4e-9 m, a tenth too thin. If that rounding would turn a cell
inside out, or make two edges touch, the grid isn't ready. The panel says why, and `p` goes there.
Make the cell or the gap larger, or export in chords.

## Keys
| Keys | |
|-|-|
| arrows or `hjkl`, with Shift for 5 steps; `g` | Move the cursor; go to an exact x and y |
| Tab; `e` `E`; `p`; `v` | Go to the next corner; edge; problem; to the worst jump |
| `+` `-`; `f`; `w` | Zoom; fit everything; fit the wing |
| Space; Backspace; Esc | Put a corner; take one back; cancel |
| `m`; `d`; `t` | Move the nearest corner; delete the block here; start from a C-grid |
| `s`; `(` `)` | Snap the nearest edge to the wing; bend it into an arc |
| `c`; `n` | Ask for its number of cells; name it as a boundary |
| `b`; `r` | Change where its cells bunch; how strongly. Either drops its sizes |
| `z` | Ask for the sizes of its first and last cells, in place of bunching |
| `B` | Give the edges tied to it the same bunching or sizes |
| `a`; `R`; `C` | Set the angle of attack; the Reynolds number; the chord in meters |
| `u` `U`; `x`; `?`; `q` | Undo, redo; export; help; quit |

The nearest edge is bright green, the edges tied to it are green, and edges with a problem are red.
Skewed cells are yellow, badly skewed ones red with a `!`, and inside-out ones purple with an `X`.
Other cells in a jump over 2 are blue with a `#`.

## What's proved
These hold for every drawing, but don't rule out a crash. They're about the design and its grid. That
a key does what it says, and that the screen and the files' text show the result, is only tested.

**Numbers of cells**
- Opposite sides of a block have the same number of cells.
- An edge gets the number that you asked of it, or else it's named in a conflict. If your numbers can
  all be met, there's no conflict.
- A conflict names only edges that ask for a number, and a row of blocks that ties together two whose
  numbers differ.

**Editing**
- Blocks with a side between the same two corners share one edge, unless both corners are on the wing.
- When you add or delete a block, move or join corners, or snap an edge, each remaining block keeps the
  numbers and sizes that you asked of its own edges, with each size at the same end. A number that it
  only got from a deleted block's other edges isn't kept. That such an edit is accepted when it should
  be is only tested, and so is what the other edits keep.

**Sizes**
- In a ready grid, an end cell that has a size takes up that size's share of its edge, before its points
  are rounded. Working out a y+, measuring along an edge, and spacing the other cells are only tested.
- If an edge is found unable to have its sizes, it's named as a problem, and the grid isn't ready.
  Finding such edges is only tested.
- A block stays empty only if one of its edges can't have its sizes or is tied to a conflict, or if the
  whole grid is too large.
- Sizes never change a number of cells that you asked for. For the default of 8, that's only tested.

**A ready grid**
- It has at least one cell, every block is filled, and every edge has the cells that it asks for.
- None of its cells is inside out. The check is exact: a cell passes only if it turns counterclockwise
  at all four corners, which gives it a positive area. Every such cell passes.
- A point on a shared edge has one number, which the cells on both sides use, and the grid has no more
  points than its blocks need. Where the points lie, and that no two lie in one place, is only tested.
- Across every side of every cell there's another cell or a named boundary. Which name it gets, and
  that a boundary has nothing else in it, is only tested.
- It has passed the check for overlaps and for edges that cut the wing. That this check finds them is
  only tested, and so is that a sound grid is called ready.

**Meters**
- With a chord, each coordinate of a ready grid is its value in chords times the chord, to within half a
  billionth of a meter. That can be much of a very thin cell's size. Without a chord, the coordinates
  stay in chords. Turning the chord into an exact fraction, for that product, is only tested.
- A ready grid has no inside-out cell in meters either, and has passed the check for overlaps in meters.
- Setting the chord or taking it away doesn't change the wing, the blocks, what you asked of their
  edges, or the Reynolds number. That the grid in chords stays the same too is only tested.

**Saving and exporting**
- The editor's grid, and whether it's ready, always come from the design as it is now.
- Only a ready grid is exported. Trying to export one that isn't ready writes nothing.
- After any change, undo or redo, the design counts as unsaved until a save of that design succeeds.
  Leaving the editor fails if it's still unsaved. How soon a change is saved while you work is only
  tested.
- If the editor has saved anything or has anything to save, leaving fails unless the design is then
  written to its file or found there. Reading and comparing the file, and printing the design if
  leaving fails, are only tested.
- Nothing but saving and exporting changes a file.

## What's checked at run time
- After each change that leaves no conflict and no inside-out cell: that no blocks overlap, that no
  edge cuts through the wing or goes round its trailing edge, and that no cell reaches the wing's
  middle. A long cell that stands on the wing can still cut off other parts of it.
- With a chord, if all that passes: that no cell is inside out and no blocks overlap once the points
  are rounded in meters. The wing is only checked in chords.
- After each change: that the grid has no more than ten million cells, and that no edge has both sizes
  and bunching.
- On opening: that the design's file is one, and that an outline is a wing's.
- Before a save, that nobody else has changed the design's file. Before an export, that its file is
  missing, empty or an SU2 grid.
- On leaving, if anything was saved: that the design is still in its file. A missing file is written
  again. One that holds something else is left alone, the design is printed, and the exit code is 1.

## What's only tested
The tests generate C-grids and O-grids around sharp and blunt wings, and fans of blocks, and then
bend, size, snap, join, move and extend them at random.
- The checks above. The search for overlaps is compared with trying every two cells.
- The exported text. It's read back and compared with the drawing, and a separate reader checks the
  built program's files. An export in meters is compared with the one in chords, and taking the chord
  away gives that back byte for byte. No SU2 solver has been run on them.
- Saving: within half a second, before the next key, on leaving, and through a power cut, a full disk,
  a second editor or a file that's removed or replaced. slow/hang_up.py closes the terminal while a
  large grid is being filled.
  A saved design reads back the same, and one without sizes or a chord is saved and exported as it
  was before.
- Placing an outline. Symmetric wings are listed in many ways, and have to be centered. A design from
  before noses were centered opens and exports as it did.
- Names on the wing. After any run of edits, it has only the names that were given on it.
- The grid's lines. Points on every line are compared with the screen, and the panel's figures are read
  at 80 by 24 up to ten million cells.
- Growth and jumps. Both are compared with measuring every two neighbors.
- The shapes of the wing and the edges, finding the trailing edge's corners, bunching, skew, the keys,
  the picture and the panel.

The largest grid, of ten million cells, takes about a second to fill, two more to export, and 1.6 GB
of memory to edit. If they're all in one row, it's ten times slower and needs twice the memory,
and any key takes about three seconds. With a chord, filling takes about half as long again, and
editing needs a third more memory.

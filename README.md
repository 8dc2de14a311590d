# Airflow Grid Blocks

A full-screen terminal program for dividing the air around a wing section into the cells of a
calculation grid. You draw four-sided blocks, snap their edges to the wing, and say how many cells an
edge has and where they bunch up. It carries those counts through neighboring blocks, fills in the
grid, colors the bad cells, and exports numbered points, cells and named boundaries in the SU2
solver's text format.

    stet build
    tmp/main wing.json wing.su2 --naca 2412

The drawing is saved in `wing.json` as you work, and the same command opens it again. `x` exports to
`wing.su2`. For your own section, give `--outline FILE`, a Selig or Lednicer coordinate file, in
place of `--naca`. Lengths are in chords. The terminal needs braille characters and 80 by 24 cells,
and a larger one shows more of the grid.

## A first grid
1. Press `t` for six ready-made blocks around the wing, and `w` and `f` to see the wing or all of it.
2. Press `g`, type `4 1` and Enter, which puts the cursor on the outlet. Press `c`, type `30` and
   Enter. The panel says that E4 asks for 24 cells and E9 for 30, and which blocks tie them together.
3. Press `p` to go to E4, and then `c` and Enter to clear its demand. The 30 now reaches every block.
4. The top left says READY, so press `x` to export, and `q` to quit.

To draw a block of your own, steer the cursor and press Space at each corner in turn. The `*` shows
where a corner will land: it snaps to another corner, the nose, the tail or the outline. Blocks that
have two corners in common share that edge, and an edge with both corners on the wing follows it.

| Keys | |
|-|-|
| arrows or `hjkl`, with Shift for 5 steps; `g` | Move the cursor; go to an exact x and y |
| Tab; `e` `E`; `p` | Go to the next corner; edge; problem |
| `+` `-`; `f`; `w` | Zoom; fit everything; fit the wing |
| Space; Backspace; Esc | Put a corner; take one back; cancel |
| `m`; `d`; `t` | Move the nearest corner; delete the block here; start from a C-grid |
| `s`; `(` `)` | Snap the nearest edge to the wing; bend it into an arc |
| `c`; `n` | Ask for its number of cells; name it as a boundary |
| `b`; `r`; `B` | Change where its cells bunch; how strongly; bunch the edges tied to it alike |
| `a`; `u` `U`; `x`; `?`; `q` | Angle of attack; undo, redo; export; help; quit |

The nearest edge is bright green, the edges tied to it are green, and edges with a problem are red.
Skewed cells are yellow, badly skewed ones red with a `!`, and inside-out ones purple with an `X`.

## What's proved
- Opposite sides of a block are given the same number of cells, and no edge is given a number other
  than the one it asks for. If the demands can all be met, every edge gets a number. That the blocks
  are then filled with those numbers, and the tracing of a conflict, are only tested.
- Every cell is checked after each change, and a grid isn't ready unless they all pass. The check is
  exact: it passes just the cells that turn counterclockwise at all four corners, and those have a
  positive area.
- Only a ready grid can be written out, and trying to export one that isn't ready writes nothing.

## What's only tested
- Points on a shared edge are exported once. This is tested on generated layouts, and by a separate
  reader of the built program's files. No SU2 solver has been run on them.
- The exported text has the very points and cells that were checked, and the screen's verdict is
  about the grid that it shows.
- The checks for overlaps, for edges through the wing and for unnamed boundaries, which also run
  after each change.
- The shapes of the wing and the edges, bunching, skew, the keys, and saving through a power cut, a
  full disk or a second editor.

The largest grid, of ten million cells, takes about a second to fill, two more to export, and 1.5 GB
of memory to edit. If they're all in one row, it's ten times slower and needs twice the memory.

# Reviews

## 2027-01-09, at 092a146

### What was tried
All of it was on the built program, in a terminal.
- 1,500 random designs, each edited over three sessions with nearly every key, and with sizes, chords,
  angles and places at their limits. A separate reader checked the 1,061 exports for inside-out cells,
  repeated points, cracks and unnamed sides, and each came out the same after reopening. Nothing
  panicked.
- About 35 outline files: Selig, Lednicer, reversed, in millimeters, rounded, cut short, doubled, oddly
  titled, and one of 50,000 points. 18 NACA sections at six angles.
- Design and grid files that were links, pipes, folders, each other, cut short, or replaced or removed
  while in use. Pasting, and terminals down to 1 by 1. 900 blocks, and up to ten million cells.

No grid was found ready with an inside-out cell, a crack or a repeated point, and no file was wrongly
saved over.

### Bugs, worst first
In the keys below, ⏎ is Enter and ␣ is Space.

**1. A symmetric wing is exported off its center line if its file has no point at the very nose.**
- Input: these six lines as `--outline`, and then `t` and `x`.

      1 0
      0.3 0.06
      0.0001 0.002
      0.0001 -0.002
      0.3 -0.06
      1 0

- Right: the wing is symmetric about y = 0, with its tail at `1.000000000 0.000000000`. NOTES.md puts
  the nose at the origin, and a symmetric section's nose is on its center line. The order of a file's
  points shouldn't move the wing.
- Seen: READY, with no warning, and the tail at `1.000000000 -0.002000200`. With the lines in reverse
  order, it's at `1.000000000 0.002000200`.
- An ordinary file does it too, since a symmetric section with an even number of points has none at the
  nose. NACA 0012 in 160 cosine-spaced points is exported from y = -0.0618 to 0.0583. The shift is
  small, but the model is off the tunnel's axis, and its C-grid is lopsided at 0°.

**2. With many thin, slanted cells, every key takes from 9 to 100 seconds.**
- Input: `g0 2⏎␣` `g1 2⏎␣` `g3 3⏎␣` `g2 3⏎␣`, and `pnf⏎` four times. Then `g2 2.5⏎` `c1⏎`, and `q`. Open it
  again, and type `g0.5 2⏎` `c10000000⏎`. Then time one `l`, which only moves the cursor.
- Right: README.md says that with ten million cells in one row, "any key takes about three seconds".
- Seen, beside a square block with the same counts, in two runs at a time:

  | Cells | Terminal | Square | Slanted |
  |-|-|-|-|
  | 1,000,000 | 200 by 50 | 0.2 s | 9 s |
  | 10,000,000 | 80 by 24 | 4.5 s | 25 s |
  | 10,000,000 | 200 by 50 | 5.3 s | 100 s |

  So typing a smaller count, which is several keys, would take minutes.

**3. Cells that are exactly 45° from square are called skewed, and identical cells are colored
differently.**
- Input: `g0 2⏎␣` `g1 2⏎␣` `g2 3⏎␣` `g1 3⏎␣`, and `pnf⏎` four times. Then `g0.5 2⏎` `c10⏎` `g1.5 2.5⏎` `c10⏎`.
  The cursor's round steps make such a block easy to draw.
- Right: 0 skewed, both before and after the counts. NOTES.md says "more than 45° from square".
- Seen: "64 skewed" of 64 cells, and then "76 skewed" of 100. In the export, all 100 have exactly the
  same shape, with sides of (0.1, 0) and (0.1, 0.1). The export isn't affected.

### For the owner to decide
Each of these follows NOTES.md or README.md, or isn't ruled out, but could hurt a user.
1. **Should a grid be ready when its wall is far from the wing's shape?** On the C-grid, one cell on each
   of the four wing edges exports a wing with 28% less area. It needn't be few cells: `t` `g.6 .05⏎`
   `z0.6 0.005⏎` `B` `g.6 -.05⏎` `z0.005 0.6⏎` `B` keeps all 80, loses 10%, and is READY with no skewed cell.
   Only the jumps hint at it.
2. **Should an edge keep its name when it's snapped to the wing?** Draw the upper half of a tunnel, with
   an edge from (-0.1, 0) to (1.1, 0), and name its edges `tunnel` as `p` asks. Draw the lower half, and
   snap that edge, which is now shared and shows no name. Both surfaces get the old name, so the export
   has a single boundary, `tunnel`, and no `wing`. A solver would count the model as a tunnel wall.
3. **Should a size be met in meters too?** With a chord of 0.001, first cells of 6e-7 and of 1.4e-6
   chords are both exported as 1e-9 m, 67% too thick and 29% too thin, with no warning. That's worse than
   README.md's example of a tenth, and bears on the open question in NOTES.md.
4. **Should deleting a block say that it took a count away?** On the C-grid, delete B1 and B4. The other
   blocks drop from 24 cells off the wall to 8, and the message says only that a block was deleted.
5. **Should leaving check that the design's file is still there?** Press `t`, wait for the save, remove
   the file or overwrite it with another design, and press `q`. It exits with 0 and prints nothing, and
   the drawing is gone. After one more change, an overwritten file is noticed and the design is printed.
6. **Should an outline that's cut short be accepted?** A Selig file that lost its last five of 61 lines
   ends at x = 0.93. It's closed with a straight line, and is READY with no warning.

## 2027-01-09, at 5422775, a second look

The code hasn't changed since the review above, so its bugs and questions still stand.

### What was tried
All of it was on the built program, in a terminal, and aimed at what the first review left out.
- 400 random designs, made with the builds from before sizes and before the chord. Each opened
  unchanged, and the 298 that were ready exported byte for byte as before. Undoing a further session of
  edits gave back the same files, and redoing it gave back the edits.
- The panel's counts of skew and jumps, and the worst of each, against a separate reader of 158 exports.
  They all agreed.
- `t` and `x` on all 8,118 NACA codes, and 3,000 damaged or hand-edited design files. Nothing panicked,
  and no file that was refused was changed. 713 of the C-grids weren't ready. Each was at least 30%
  thick, or thin for its camber, like 4105.
- Signals and Ctrl-C during a large export, and while a second editor had made saving fail. A limit on
  file size, odd file names, file modes, and other terminals' key codes. The grid's file was always
  whole, though SIGKILL left a hidden, partial copy beside it. A design that couldn't be saved was printed.
- Outlines that were tilted, flapped, noisy, or had numbers or control codes for a title. Nose blocks
  drawn by hand. A viscous C-grid of 9.6 million cells, where moving and zooming took under half a second.

No wrong export or lost work was found. Both bugs are in what the screen shows.

### Bugs, worst first
In the keys below, ⏎ is Enter, ␣ is Space and ⇥ is Tab.

**1. From 100,000 cells up, the worst skew can't be read, on a terminal of any size.**
- Input: `t` `g-1 0⏎` `c782⏎`, and then `c7813⏎`.
- Right: `worst skew 0.31`, as is shown with `c781⏎`. The panel is the only place that gives this
  figure, and 100,000 cells is an ordinary viscous grid.
- Seen: `100,096 cells, worst skew 0.…`, and then `1,000,064 cells, worst skew …`, both at 80 by 24 and
  at 300 by 60. So 0.31 looks the same as 0.99.

**2. Grid lines that are far apart can be left off the screen, with no note.**
- Input, at 80 by 24. Draw a block round the nose: `g.5 -.06⏎␣` `g.5 .06⏎␣` `g.4 1⏎␣` `g.4 -1⏎␣` `g.6 0⏎s`
  `g.4 0⏎`, `)` twelve times, and `pnf⏎` three times. Bunch it toward one end: `g.45 .5⏎` `c40⏎` `g0 0⏎`
  `c60⏎` `r1000⏎` `B`. Then look at the nose: `x` `w` `g-.02 0⏎` `++++`.
- Right: the lines that run round the nose are drawn, as they are without `r1000⏎` `B`. In the export they
  cross y = 0 at x = -0.009, -0.024, -0.039 and so on, about six columns apart. NOTES.md leaves off only
  lines that are too close to tell apart, and says that a note shows then.
- Seen: none of them is drawn in front of the nose, so the cells there look many times their real
  height, and "Zoom in for every line" isn't shown. `r300⏎` or `z0.0001 -⏎` does it too. The export
  isn't affected.

### For the owner to decide
1. **Should an outline be scaled by its chord, or by its width in x?** It's the width today. A section
   whose file is already tilted by 10°, with `C0.15⏎`, is exported 0.1523 m from nose to tail, and one at
   15° is 0.1552 m. It's READY with no warning, and the title says "at 0°". A file with its flap turned
   down is enlarged likewise. NOTES.md says only "scaled to one chord".
2. **Should it be possible to draw a C-grid's nose as one block?** Press `t`, and delete the two front
   blocks with `g-.5 .5⏎d` `g-.5 -.5⏎d`. Then join the four corners that they leave: `g.24 .06⏎⇥␣` `g.25 2⏎␣`
   `g.25 -2⏎␣` `g.24 -.06⏎⇥␣`. In either direction it's refused with "there's already a block on that side
   of an edge", though the air in front is empty, and an edge can't be bent until its block exists.
   Drawing the outer corners at x = 0.2, moving them back and bending the inlet gives a READY grid, but
   nothing suggests that.

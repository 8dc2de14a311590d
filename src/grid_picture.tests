import extra/tui { Frame }
import ./camera { Viewport }
import ./design { Design }
import ./layout { Layout }
import ./plane { vec }
import ./samples { row }

// Shows the first square of a row in 8 columns and 4 rows.
fn drawn(layout: Layout) -> (Frame, Bool) {
  var picture =
    Picture(Viewport { center: vec(0.49, 2.51), column_width: 0.125, columns: 8, rows: 4 })
  is_whole = draw(edit picture, Review.of(Design(:naca("0012"), layout: layout)))
  var frame = Frame.new((8, 4))
  picture.paint(edit frame)
  (frame, is_whole)
}

fn square_of(cells: Int) -> Layout {
  var layout = row(1)
  for edge in 0..2 { layout.change_edge(edge, settings => settings.cells = cells) }
  layout
}

test "lines that are too close to tell apart are thinned out" {
  (coarse, is_coarse_whole) = drawn(square_of(4))
  (fine, is_fine_whole) = drawn(square_of(64))
  expect is_coarse_whole and not is_fine_whole
  expect coarse.text().lines()[1] == "⠉⠉⡏⠉⡏⠉⡏⠉" and fine.text() == coarse.text()
}

test "bad cells are colored and marked, and good ones aren't" {
  expect colors(drawn(square_of(4)).0) == Set.of([Tint.clear.background])

  (dented, _) = drawn(square_of(4).with_corners_moved([(2, :free(vec(0.3, 2.3)))]))
  expect colors(dented).has(Tint.alarm.background) and dented.text().contains("X")

  leaning = square_of(4).with_corners_moved([(2, :free(vec(1.9, 2.2))), (3, :free(vec(0.9, 2.2)))])
  expect colors(drawn(leaning).0).has(Tint.strong.background)
    and drawn(leaning).0.text().contains("!")
}

test "a cell that's only skewed is colored, and not marked" {
  leaning = square_of(4).with_corners_moved([(2, :free(vec(1.6, 2.4))), (3, :free(vec(0.6, 2.4)))])
  (frame, _) = drawn(leaning)
  expect colors(frame) == Set.of([Tint.clear.background, Tint.mild.background])
  expect not frame.text().contains("!") and not frame.text().contains("X")
}

test "cells in a jump have a color and a mark of their own, unless they're skewed" {
  // It has four rows, and two columns of which one is three times as wide.
  var uneven = samples.sized(square_of(4), 0, :chords(0.25), none)
  uneven = samples.sized(uneven, 2, none, :chords(0.25))
  uneven.change_edge(0, settings => settings.cells = 2)
  (frame, _) = drawn(uneven)
  expect colors(frame).has(jump_tint.background) and frame.text().count("#") == 8
  expect not Grade.all.any(grade => tint_of(grade) == jump_tint or mark_of(grade) == jump_mark)

  leaning = uneven.with_corners_moved([(2, :free(vec(1.6, 2.4))), (3, :free(vec(0.6, 2.4)))])
  expect Review.of(Design(:naca("0012"), layout: leaning)).jumps.marked.size == 8
  expect colors(drawn(leaning).0) == Set.of([Tint.clear.background, Tint.mild.background])
  expect not drawn(leaning).0.text().contains("#")
}

test "an inside-out cell is marked even if badly skewed ones share its character" {
  var picture = Picture(Viewport { center: vec(0.0, 0.0), column_width: 50.0, columns: 1, rows: 1 })
  dented = square_of(8).with_corners_moved([(2, :free(vec(0.3, 2.3)))])
  grid = Review.of(Design(:naca("0012"), layout: dented))
  _ = draw(edit picture, grid)
  var frame = Frame.new((1, 1))
  picture.paint(edit frame)
  expect grid.quality.badly_skewed > 0 and frame.text().trim() == "X"
}

fn colors(frame: Frame) -> Set<tui.Color> {
  Set.of(frame.runs().flat_map(runs => runs.map(run => run.style.background)))
}

// What the panel says, and that it can all be read on the smallest terminal.
import ../app { App }
import ../bunching
import ../design
import ../layout
import ../problems
import ../samples
import ../typing { typed_block, typed_square, viscous, busy_keys }
import ./rig { Rig, panel_after, panel_of }

test "the panel says where an edge's count comes from" {
  expect panel_after(typed_square).contains("E1: C1-C2, on B1 8 cells, by default Evenly spaced")
  expect panel_after("{typed_square}c3\rr4\r")
    .contains("3 cells, asked here Bunched 4:1 at C1 First 0.14, last 0.57")
  expect panel_after("{typed_square}bb").contains("Bunched 5:1 at C2")
  expect panel_after("{typed_square}c3\ree").contains("3 cells, from E1")
}

test "the panel says how an edge is bunched and bent" {
  bunched = "{typed_square}c5\rr4\rbb"
  expect panel_after(bunched).contains("Bunched 4:1 at both ends First 0.10, last 0.10")
  expect panel_after("{bunched}b").contains("Bunched 4:1 in the middle First 0.31, last 0.31")
  expect panel_after("{bunched}b((").contains("Bent -30°")
}

test "the panel says when an edge is only tied to a conflict" {
  expect panel_after("tg4 1\rc30\rg.25 1\r").contains("E2: C2-C3, on B1 and B2 Tied to a conflict")
}

// Draws a block that has one row of cells.
fn one_row(corners: [Str; 4], middle_of_first_edge: Str, cells: Int) -> Text {
  typed_block(corners) + "g{middle_of_first_edge}\rc{cells}\rec1\r"
}

test "the panel counts the cells of each grade" {
  square = one_row(["0 2", "1 2", "1 3", "0 3"], "0.5 2", 7)
  leaning = one_row(["0 4", "1 4", "3 5", "2 5"], "0.5 4", 2)
  nearly_flat = one_row(["0 6", "1 6", "5 7", "4 7"], "0.5 6", 3)
  dented = one_row(["0 8", "4 8", "1 9", "0 12"], "2 8", 1)
  expect panel_after(square + leaning + nearly_flat + dented)
    .starts_with("13 cells, worst skew 0.84 2 skewed ! 3 badly skewed X 1 inside out")
}

// Its inlet is bent and named, and has two small sizes, so the panel has the most to say about it.
const busy_edge = "tR6e6\rg-1.2 1.4\rzy1 y2\r"

test "at 80 by 24, the panel shows its first problem, however much else it has to say" {
  var rig = Rig()
  more_demands = each("", "g4 -1\rc31\rg0.25 1\rc32\rg0.25 -1\rc33\r")
  _ = rig.press("{busy_edge}g4 1\rc30\r{more_demands}g-1.2 1.4\r")
  is_unsaved = each(false, true)
  if is_unsaved {
    rig.app.note_failed_save("wing.json: there's no room left on the disk")
  }

  panel = panel_of(rig.screen())
  expect panel.contains(problems.describe(rig.app.review.problems[0]))
  expect panel.starts_with("NOT SAVED") == is_unsaved and panel.contains("y+ 2 at")
  if more_demands.is_empty() and not is_unsaved { expect panel.contains("Boundary: inlet") }
}

test "many problems crowd out neither the first of them nor the nearest edge" {
  expect panel_after("{viscous}R1e9\r").contains(
    "y+ 1 at C1 is 3.854e-8 {"─".repeat(29)} E2 can't have its sizes: one is under 1e-7 chords."
  )
}

test "whatever is pressed, the panel shows its first problem" (picks: List<u8>) {
  var rig = Rig()
  _ = rig.press(viscous.replace("c80", "c6"))
  for pick in picks.first_items(12) {
    panel = panel_of(rig.press(busy_keys[Int(pick) % busy_keys.size]))
    if rig.app.review.problems.first() is some(first) {
      expect panel.contains(problems.describe(first))
    }
  }
}

test "at 80 by 24, the verdict, the Reynolds number and the chord are all shown in full" {
  var rig = Rig()
  (reynolds, chord) = each(("6e6", "0.3"), ("1.2345678901234567e6", "0.0012345678901234567"))
  (trouble, verdict) = each(("", " READY "), ("g4 1\rc30\r", " NOT READY "))
  _ = rig.press("{busy_edge}R{reynolds}\rC{chord}\r{trouble}g-999999.1234567 -999999.1234567\r")
  if each(false, true) { rig.app.note_failed_save("a long reason ".repeat(30)) }

  screen = rig.press(each("", "?", "C"))
  expect screen.starts_with(verdict) and screen.contains("Re {reynolds} ")
  expect screen.contains("Chord {chord} m")
}

test "at 80 by 24, a large grid's cells and worst skew are shown with all that's promised" {
  var rig = Rig()
  (cells, total) = each((782, "100,096"), (7813, "1,000,064"))
  figures = "{total} cells, worst skew 0.31"
  expect panel_of(rig.press("tg-1 0\rc{cells}\r")).starts_with(figures)

  screen = rig.press("R6e6\rC0.15\r")
  expect screen.starts_with(" READY ") and screen.contains("Re 6e6")
  expect panel_of(screen).starts_with("Chord 0.15 m {figures}")
}

// What can make the panel's lines long, on the C-grid's inlet.
data Wordy {
  cells: samples.Few,
  bunching: bunching.Bunching,
  name_length: u8,
  has_chord: Bool,
  has_conflict: Bool,
  // Of why it isn't saved.
  reason_words: u8?,
}

fn Wordy.rig(self) -> Rig {
  var rig = Rig()
  _ = rig.press("t")
  var design = copy rig.app.design.value
  if @has_chord { design.chord = 0.15 }

  // The third number makes over 100,000 cells, and the last too many to fill.
  cells = [1, 20, 4200, layout.max_cells][@cells]
  design.layout.change_edge(0, settings => settings.cells = if @has_conflict { 7 } else { none })
  design.layout.change_edge(2, settings => {
    settings.cells = cells
    settings.bunching = @bunching
    settings.name = "n".repeat(Int(@name_length) + 1)
  })

  rig.app = App(design, is_saved: true)
  if @reason_words is some(count) { rig.app.note_failed_save("reason ".repeat(Int(count))) }
  _ = rig.press("g-1.2 1.4\r")
  rig
}

test "the cells and the worst skew always show, and no line is cut short while there's room" (
  wordy: Wordy,
) {
  var rig = wordy.rig()
  grid = copy rig.app.review
  (cells, skew) = (grid.mesh.cells.size.with_commas(), grid.quality.worst_skew.to_fixed(2))
  panel = panel_of(rig.screen())
  expect panel.contains("{cells} cells, worst skew {skew}")
  expect panel.contains("NOT SAVED") == (wordy.reason_words is not none)
  if grid.problems.first() is some(first) { expect panel.contains(problems.describe(first)) }

  rig.session.resize((80, 120))
  expect not rig.screen().contains("…")
}

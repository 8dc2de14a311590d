import ./layout { Layout }
import ./plane { Vec, vec }
import ./samples { asking, design_of, named, row, upright }

// Shows a row of three squares, each 20 columns wide, with the cursor under the first.
const viewport = Viewport { center: vec(1.51, 2.51), column_width: 0.05, columns: 80, rows: 24 }

fn scene_of(blocks: Layout) -> Frame {
  var frame = Frame.new((80, 24))
  draw(edit frame, App(design_of(blocks), is_saved: true), viewport)
  frame
}

fn style_at(frame: Frame, place: Vec) -> Style {
  (column, line) = viewport.character_at(viewport.locate(place)) else panic("it's in view")
  frame.runs()[line].flat_map(run => List.filled(run.text.char_count(), run.style))[column]
}

test "a conflict shows its demands, and names just the blocks that tie them" {
  frame = scene_of(asking(asking(named(row(3)), [upright(row(3), 0)], 2), [upright(row(3), 2)], 3))
  expect frame.text().contains("E4=2") and frame.text().contains("E6=3")
  expect ["B1", "B2", "B3"].map(label => frame.text().contains(label)) == [true, true, false]
  expect style_at(frame, vec(each(0.0, 1.0, 2.0, 3.0), 2.75)) == Ink.fault.style
}

test "the nearest edge, those tied to it and one that's at fault each have their color" {
  var blocks = named(row(3))
  blocks.change_edge(upright(blocks, 3), settings => settings.name = none)
  frame = scene_of(blocks)
  expect style_at(frame, vec(0.25, 2.0)) == Ink.selected.style
  expect style_at(frame, vec(0.25, 3.0)) == Ink.tied.style
  expect style_at(frame, vec(3.0, 2.75)) == Ink.fault.style
  expect style_at(frame, vec(2.0, 2.75)) == Ink.edge.style
}

test "an edge that can't have its sizes is red, and is named in red even if it's the nearest" {
  (edge, label) = each((upright(row(3), 2), "E6"), (0, "E1"))
  frame = scene_of(samples.sized(named(row(3)), edge, :chords(1.0), none))
  expect frame.runs()
    .join([])
    .any(run => run.text == label and run.style.color == Ink.fault.style.color)
  expect (style_at(frame, vec(2.0, 2.75)) == Ink.fault.style) == (edge != 0)
}

test "the nearest edge and those tied to it show their number of cells" {
  text = scene_of(asking(asking(row(3), [0], 37), [upright(row(3), 0)], 59)).text()
  expect text.count("37") == 2 and not text.contains("59")
}

test "a note says when lines are left out" {
  cells = each(2, 200)
  expect scene_of(asking(asking(row(1), [0], cells), [1], 2))
      .text()
      .contains("Zoom in for every line")
    == (cells == 200)
}

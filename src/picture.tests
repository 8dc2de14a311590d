// Four columns and two rows, which show from (0, 0) to (4, 4).
fn blank() -> Picture {
  Picture(Viewport { center: vec(2.0, 2.0), column_width: 1.0, columns: 4, rows: 2 })
}

fn Picture.rows(self) -> List<Text> {
  var frame = Frame.new((4, 2))
  @paint(edit frame)
  frame.text().lines().map(line => "{line.trim_end()}")
}

test "a line that's far longer than the screen is cut to it" {
  var picture = blank()
  picture.line(vec(-1e6, 3.9), vec(1e6, 3.9), :wing)
  picture.line(vec(0.1, -1e6), vec(0.1, 1e6), :wing)
  expect picture.rows() == ["⡏⠉⠉⠉", "⡇"]
}

test "a line that misses the screen draws nothing" {
  var picture = blank()
  picture.line(vec(-3.0, 2.0), vec(2.0, 7.0), :wing)
  picture.line(vec(-1.0, 0.0), vec(-1.0, 4.0), :wing)
  expect picture.rows().all(row => row.is_empty())
}

test "a later ink replaces an earlier one, and text replaces both" {
  var picture = blank()
  picture.line(vec(0.0, 3.9), vec(1.9, 3.9), :edge)
  picture.line(vec(0.0, 2.1), vec(4.0, 2.1), :grid_line)
  expect picture.rows()[0] == "⠉⠉⣀⣀"
  picture.write(vec(3.5, 3.0), "E12", Style {})
  expect picture.rows()[0] == "⠉E12"
  picture.write(vec(4.5, 1.0), "out", Style {})
  expect picture.rows() == ["⠉E12"]
}

test "a shade fills a large cell, and still shows for a tiny one" {
  var picture = blank()
  picture.shade([vec(0.0, 2.0), vec(3.0, 2.0), vec(3.0, 9.0), vec(0.0, 9.0)], :strong)
  picture.shade([vec(0.0, 2.0), vec(1.0, 2.0), vec(1.0, 4.0), vec(0.0, 4.0)], :mild)
  picture.shade([vec(3.1, 0.1), vec(3.2, 0.1), vec(3.2, 0.2), vec(3.1, 0.2)], :alarm)
  expect picture.characters.map(character => character.tint)
    == [:strong, :strong, :strong, :clear, :clear, :clear, :clear, :alarm]
}

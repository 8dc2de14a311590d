// Line drawings made of braille characters, each of which is two dots across and four down.
import extra/tui { Color, Frame, Style }
import ./camera { Viewport }
import ./four
import ./plane { Bounds, Vec, vec }

// A character has only one color, so a later ink replaces the dots of an earlier one.
pub table Ink | style: Style {
  grid_line   | Style { color: :numbered(244) }
  wing        | Style {}
  edge        | Style { color: :cyan }
  surface     | Style { bold: true }
  tied        | Style { color: :green }
  fault       | Style { color: :numbered(9) }
  selected    | Style { color: :numbered(10), bold: true }
  draft       | Style { color: :numbered(11), bold: true }
}

// The color behind a character. A later one replaces an earlier one here too.
pub table Tint | background: Color {
  clear        | :usual
  cool         | :numbered(25)
  mild         | :numbered(136)
  strong       | :numbered(160)
  alarm        | :numbered(129)
}

const blank_braille: u32 = 0x2800
const dot_bits: [[u8; 2]; 4] = [[0x01, 0x08], [0x02, 0x10], [0x04, 0x20], [0x40, 0x80]]

// A mark is shown in place of the dots.
type Character {
  dots: u8 = 0,
  ink: Ink = :grid_line,
  tint: Tint = :clear,
  mark: (Char, Style)? = none,
}

pub type Picture { pub readonly viewport: Viewport, characters: List<Character> }

pub fn Picture.new(viewport: Viewport) -> Picture {
  Picture { viewport, characters: List.filled(viewport.columns * viewport.rows, Character {}) }
}

pub fn Picture.line(edit self, from: Vec, to: Vec, ink: Ink) {
  dots_per_character = vec(2.0, 4.0)
  size = vec(F64(@viewport.columns), F64(@viewport.rows))
  (start, end) = clipped(@viewport.locate(from), @viewport.locate(to), size) else return
  steps = ((end - start) * dots_per_character).max_abs_component().to_int_clamped(0, 1 << 20) + 1
  for step in 0..=steps {
    dot = start.mix(end, F64(step) / F64(steps)) * dots_per_character
    @set_dot(dot.x.to_int_clamped(0, 1 << 20), dot.y.to_int_clamped(0, 1 << 20), ink)
  }
}

pub fn Picture.path(edit self, points: [Vec], ink: Ink) {
  for at in 1..points.size { @line(points[at - 1], points[at], ink) }
}

fn Picture.set_dot(edit self, x: Size, y: Size, ink: Ink) {
  if x / 2 >= @viewport.columns or y / 4 >= @viewport.rows { return }
  edit character = @character(x / 2, y / 4)
  if Int(ink) > Int(character.ink) { (character.dots, character.ink) = (0, ink) }
  if ink == character.ink { character.dots |= dot_bits[y % 4][x % 2] }
}

fn Picture.character(self, column: Size, row: Size) -> edit Character {
  @characters[row * @viewport.columns + column]
}

// Tints the characters whose middles are in a polygon, and the one at its own middle however small
// it is.
pub fn Picture.shade(edit self, corners: [Vec; 4], tint: Tint) {
  [a, b, c, d] = four.map(corners, corner => @viewport.locate(corner))
  if @viewport.character_at((a + b + c + d) / 4.0) is some((column, row)) {
    @tint(column, row, tint)
  }

  bounds = Bounds.around([a, b, c, d])
  (low, high) = (bounds.low + 0.5, bounds.high + 0.5)
  (columns, rows) = (@viewport.columns, @viewport.rows)
  for row in low.y.to_int_clamped(0, rows)..high.y.to_int_clamped(0, rows) {
    for column in low.x.to_int_clamped(0, columns)..high.x.to_int_clamped(0, columns) {
      middle = vec(F64(column), F64(row)) + 0.5
      if plane.crossings([a, b, c, d, a], middle) % 2 == 1 { @tint(column, row, tint) }
    }
  }
}

fn Picture.tint(edit self, column: Size, row: Size, tint: Tint) {
  edit character = @character(column, row)
  if Int(tint) > Int(character.tint) { character.tint = tint }
}

// Writes text that begins `indent` columns after a point, or ends that far before it if there's no
// room. Each character has to be one column wide.
pub fn Picture.write(edit self, at: Vec, text: Str, style: Style, indent: Size = 0) {
  (column, row) = @viewport.character_at(@viewport.locate(at)) else return
  fits_after = column + indent + text.char_count() <= @viewport.columns
  start = if fits_after { column + indent } else { column - indent + 1 - text.char_count() }
  if start < 0 { return }
  for offset, letter in text.char_list() { @character(start + offset, row).mark = (letter, style) }
}

// Returns the part of a line that's in the rectangle from (0, 0) to `size`.
fn clipped(from: Vec, to: Vec, size: Vec) -> (Vec, Vec)? {
  var enters = 0.0, leaves = 1.0
  for axis in 0..2 {
    start = from.component(axis)
    change = to.component(axis) - start
    if change == 0.0 {
      if not 0.0 <= start <= size.component(axis) { return none }
    } else {
      (low, high) = (-start / change, (size.component(axis) - start) / change)
      (enters, leaves) = (max(enters, min(low, high)), min(leaves, max(low, high)))
    }
  }

  if enters <= leaves { (from.mix(to, enters), from.mix(to, leaves)) } else { none }
}

pub fn Picture.paint(self, edit frame: Frame) {
  for at, character in @characters {
    (glyph, ink) = character.mark else (braille(character.dots), character.ink.style)

    // Gray lines would be lost on a tint.
    color: Color = if character.tint is :clear or ink != Ink.grid_line.style {
      ink.color
    } else {
      :black
    }

    style = Style { ..ink, color, background: character.tint.background }
    frame.put(at % @viewport.columns, at / @viewport.columns, "{glyph}", style)
  }
}

fn braille(dots: u8) -> Char {
  if dots == 0 { return ' ' }
  Char.of(blank_braille + u32(dots)) else panic("braille has all 256 patterns")
}

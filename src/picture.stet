// Line drawings made of braille characters, each of which is two dots across and four down.
import extra/tui { Frame, Style }
import ./camera { Viewport }
import ./plane { Vec, vec }

// A character has only one color, so a later ink replaces the dots of an earlier one.
pub table Ink | style: Style {
  wing        | Style { bold: true }
}

const blank_braille: u32 = 0x2800
const dot_bits: [[u8; 2]; 4] = [[0x01, 0x08], [0x02, 0x10], [0x04, 0x20], [0x40, 0x80]]

type Character { dots: u8 = 0, ink: Ink = :wing }

pub type Picture { pub readonly viewport: Viewport, characters: List<Character> }

pub fn Picture.new(viewport: Viewport) -> Picture {
  Picture { viewport, characters: List.filled(viewport.columns * viewport.rows, Character {}) }
}

pub fn Picture.line(edit self, from: Vec, to: Vec, ink: Ink) {
  dots_per_character = vec(2.0, 4.0)
  size = vec(F64(@viewport.columns), F64(@viewport.rows))
  (start, end) = clipped(@viewport.locate(from), @viewport.locate(to), size) else return
  steps = ((end - start) * dots_per_character).max_abs_component().to_int_clamped(0, 1 << 20) + 1
  for step in 0..=steps {
    dot = start.mix(end, F64(step) / F64(steps)) * dots_per_character
    @set_dot(dot.x.to_int_clamped(0, 1 << 20), dot.y.to_int_clamped(0, 1 << 20), ink)
  }
}

pub fn Picture.path(edit self, points: [Vec], ink: Ink) {
  for at in 1..points.size { @line(points[at - 1], points[at], ink) }
}

fn Picture.set_dot(edit self, x: Size, y: Size, ink: Ink) {
  if x / 2 >= @viewport.columns or y / 4 >= @viewport.rows { return }
  edit character = @characters[y / 4 * @viewport.columns + x / 2]
  if Int(ink) > Int(character.ink) { (character.dots, character.ink) = (0, ink) }
  if ink == character.ink { character.dots |= dot_bits[y % 4][x % 2] }
}

// Returns the part of a line that's in the rectangle from (0, 0) to `size`.
fn clipped(from: Vec, to: Vec, size: Vec) -> (Vec, Vec)? {
  var enters = 0.0, leaves = 1.0
  for axis in 0..2 {
    start = from.component(axis)
    change = to.component(axis) - start
    if change == 0.0 {
      if not 0.0 <= start <= size.component(axis) { return none }
    } else {
      (low, high) = (-start / change, (size.component(axis) - start) / change)
      (enters, leaves) = (max(enters, min(low, high)), min(leaves, max(low, high)))
    }
  }

  if enters <= leaves { (from.mix(to, enters), from.mix(to, leaves)) } else { none }
}

pub fn Picture.paint(self, edit frame: Frame) {
  for at, character in @characters {
    if character.dots == 0 { continue }
    glyph = Char.of(blank_braille + u32(character.dots)) else panic("braille has all 256 patterns")
    frame.put(at % @viewport.columns, at / @viewport.columns, "{glyph}", character.ink.style)
  }
}

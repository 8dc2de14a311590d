// The values that are typed in, and what counts as an answer.
import ./bunching { Ratio }
import ./layout { Cells, FreePoint, Name }
import ./meters { Chord }
import ./plane
import ./sizes { CellSize, Positive, Reynolds, Sizes }
import ./wing { Angle }

pub table Question | is_about_edge: Bool | prompt: Str                  | expected: Str {
  cells            | true                | "Cells"                      | "a whole number up to 10,000,000, or nothing to clear it"
  ratio            | true                | "Largest cell over smallest" | "a number from 1 to 1e9"
  sizes            | true                | "First and last cell"        | "two sizes such as 0.001 2e-2 or - y1, or nothing for even"
  boundary         | true                | "Boundary name"              | "letters, digits, _ and -, or nothing to clear it"
  angle            | false               | "Angle of attack"            | "degrees from -180 to 180"
  reynolds         | false               | "Reynolds number"            | "a number from 1e3 to 1e9"
  chord            | false               | "Chord in meters"            | "a number from 0.001 to 100, or nothing to export in chords"
  place            | false               | "Go to"                      | "an x and a y within a million chords, such as -2 1.5"
}

pub type Answer =
  | cells(Cells?)
  | ratio(Ratio)
  | sizes(Sizes?)
  | boundary(Name?)
  | angle(Angle)
  | reynolds(Reynolds)
  | chord(Chord?)
  | place(FreePoint)

// Returns none if the text isn't what's expected.
pub fn Question.read(self, typed: Str) -> Answer? {
  text = typed.trim()
  match self {
    :cells if text.is_empty() => :cells(none)
    :cells => :cells(try Cells.of(try text.to_int()))
    :ratio => :ratio(try Ratio.of(try text.to_float()))
    :sizes => match text.words().list() {
      [] | ["-", "-"] => :sizes(none)
      ["-", last] => :sizes(Sizes { last: try read_size(last) })
      [first, "-"] => :sizes(Sizes { first: try read_size(first) })
      [first, last] => :sizes(Sizes { first: try read_size(first), last: try read_size(last) })
      else => none
    }
    :boundary if text.is_empty() => :boundary(none)
    :boundary => :boundary(try Name.of(text))
    :angle => :angle(try Angle.of(try text.to_float()))
    :reynolds => :reynolds(try Reynolds.of(try text.to_float()))
    :chord if text.is_empty() => :chord(none)
    :chord => :chord(try Chord.of(try text.to_float()))
    :place => :place(try FreePoint.of(try plane.parse_pair(text)))
  }
}

fn read_size(word: Str) -> CellSize? {
  amount = try Positive.of(try word.trim_prefix("y").to_float())
  if word.starts_with("y") { :y_plus(amount) } else { :chords(amount) }
}

expect Question.cells.read(" 12 ") == :cells(12) and Question.cells.read("") == :cells(none)
expect Question.cells.read(each("0", "-3", "2.5", "10000001", "99999999999999999999")) is none
expect Question.ratio.read(each("", "0.5", "nan", "inf")) is none

expect Question.sizes.read(" 2e-2  y1 ")
  == :sizes(Sizes { first: :chords(0.02), last: :y_plus(1.0) })

expect Question.sizes.read(each("", " ", "- -")) == :sizes(none)

expect Question.sizes.read(each("-", "y -", "y0 -", "yy1 -", "y-1 -", "- 1e999", "1,2", "- - -"))
  is none

expect Question.angle.read(each("", "181", "nan")) is none
expect Question.reynolds.read(each("", "999", "1.1e9", "nan")) is none
expect Question.reynolds.read(each("1e3", "1000000000")) is not none
expect Question.chord.read(" 1e-3 ") == :chord(0.001) and Question.chord.read(" ") == :chord(none)
expect Question.chord.read(each("0.00099999", "100.00001", "inf", "0,15", "-")) is none
expect Question.place.read(each("", "1", "2e6 0")) is none

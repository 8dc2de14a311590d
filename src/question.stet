// The values that are typed in, and what counts as an answer.
import ./bunching { Ratio }
import ./layout { Cells, FreePoint, Name }
import ./plane
import ./sizes { Reynolds }
import ./wing { Angle }

pub table Question | is_about_edge: Bool | prompt: Str                  | expected: Str {
  cells            | true                | "Cells"                      | "a whole number up to 10,000,000, or nothing to clear it"
  ratio            | true                | "Largest cell over smallest" | "a number from 1 to 1e9"
  boundary         | true                | "Boundary name"              | "letters, digits, _ and -, or nothing to clear it"
  angle            | false               | "Angle of attack"            | "degrees from -180 to 180"
  reynolds         | false               | "Reynolds number"            | "a number from 1e3 to 1e9"
  place            | false               | "Go to"                      | "an x and a y within a million chords, such as -2 1.5"
}

pub type Answer =
  | cells(Cells?)
  | ratio(Ratio)
  | boundary(Name?)
  | angle(Angle)
  | reynolds(Reynolds)
  | place(FreePoint)

// Returns none if the text isn't what's expected.
pub fn Question.read(self, typed: Str) -> Answer? {
  text = typed.trim()
  match self {
    :cells if text.is_empty() => :cells(none)
    :cells => :cells(try Cells.of(try text.to_int()))
    :ratio => :ratio(try Ratio.of(try text.to_float()))
    :boundary if text.is_empty() => :boundary(none)
    :boundary => :boundary(try Name.of(text))
    :angle => :angle(try Angle.of(try text.to_float()))
    :reynolds => :reynolds(try Reynolds.of(try text.to_float()))
    :place => :place(try FreePoint.of(try plane.parse_pair(text)))
  }
}

expect Question.cells.read(" 12 ") == :cells(12) and Question.cells.read("") == :cells(none)
expect Question.cells.read(each("0", "-3", "2.5", "10000001", "99999999999999999999")) is none
expect Question.ratio.read(each("", "0.5", "nan", "inf")) is none
expect Question.angle.read(each("", "181", "nan")) is none
expect Question.reynolds.read(each("", "999", "1.1e9", "nan")) is none
expect Question.reynolds.read(each("1e3", "1000000000")) is not none
expect Question.place.read(each("", "1", "2e6 0")) is none

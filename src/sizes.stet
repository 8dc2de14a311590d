// The sizes that are asked of an edge's first and last cells.
import ./exact
import ./progression { Ends }

// In chords. Rounding the points could change a smaller cell by over a hundredth.
pub const min_size = 1e-7

// Less of an edge than this is lost in rounding, so 0.7 and 0.1 reach a length of 0.8.
const min_room = 0.5 / F64(exact.units_per_chord)

pub type Reynolds = F64 where 1e3 <= it <= 1e9

pub type Positive = F64 where 0.0 < it <= F64.max_value()

// A y+ is kept as it was asked for, so that it follows the Reynolds number.
pub type CellSize = chords(Positive) | y_plus(Positive)

// A free end has no size. An edge whose ends are both free has no Sizes at all.
pub data Sizes { first: CellSize? = none, last: CellSize? = none }
  where first is not none or last is not none, "must have a first or a last"

// The same sizes, as they're seen from the edge's other end.
pub fn Sizes.flipped(self) -> Sizes { Sizes { first: @last, last: @first } }

// Returns none for a y+ if there's no Reynolds number.
pub fn CellSize.in_chords(self, reynolds: Reynolds?) -> F64? {
  match self {
    :chords(chords) => chords
    :y_plus(y_plus) => {
      // Half the skin friction of a turbulent flat plate.
      number = try reynolds
      y_plus / (number * (0.013 / number.pow(1.0 / 7.0)).sqrt())
    }
  }
}

pub fn Sizes.in_chords(self, reynolds: Reynolds?) -> Ends? {
  Ends {
    first: if @first is some(size) { try size.in_chords(reynolds) } else { none },
    last: if @last is some(size) { try size.in_chords(reynolds) } else { none },
  }
}

// Why an edge can't have its sizes.
pub type SizeFault = no_reynolds | too_small | reach_length(F64) | too_few_cells(Size)

// An edge in a conflict has no number of cells, but its sizes can still be at fault.
pub fn Sizes.fault(self, reynolds: Reynolds?, length: F64, cells: Size?) -> SizeFault? {
  ends = @in_chords(reynolds) else return :no_reynolds
  if [ends.first, ends.last].any(end => end is some(size) and size < min_size) { return :too_small }
  if ends.room_in(length) < min_room { return :reach_length(length) }
  if cells is some(count) and count <= ends.count() { return :too_few_cells(count) }
  none
}

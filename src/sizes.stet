// The sizes that are asked of an edge's first and last cells.

pub type Reynolds = F64 where 1e3 <= it <= 1e9

pub type Positive = F64 where 0.0 < it <= F64.max_value()

// A y+ is kept as it was asked for, so that it follows the Reynolds number.
pub type CellSize = chords(Positive) | y_plus(Positive)

// A free end has no size. An edge whose ends are both free has no Sizes at all.
pub data Sizes { first: CellSize? = none, last: CellSize? = none }
  where first is not none or last is not none, "must have a first or a last"

// The same sizes, as they're seen from the edge's other end.
pub fn Sizes.flipped(self) -> Sizes { Sizes { first: @last, last: @first } }

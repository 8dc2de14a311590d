// Fills an edge with cells that lead smoothly away from a given first cell, last cell, or both.
//
// The logarithm of a cell's length is a straight line in the cell's number if one end is given, and
// a parabola if both are. Either way there's one unknown, the `swell`, which has to be such that
// the cells add up to the edge.

// How far the free cells may be from filling their room, as a share of it, before they're scaled.
const tolerance = 1e-12

// The lengths of an edge's first and last cells. A free end has none.
pub data Ends { first: F64?, last: F64? }

pub fn Ends.count(self) -> Int {
  (if @first is none { 0 } else { 1 }) + (if @last is none { 0 } else { 1 })
}

// What they leave of an edge's length for the other cells.
pub fn Ends.room_in(self, length: F64) -> F64 { length - (@first else 0.0) - (@last else 0.0) }

pub type Progression {
  pub readonly ends: Ends,
  pub readonly length: F64,
  pub readonly cells: Size,
  // The straight line through the logarithms of the given ends. It's level if there's only one.
  start: F64,
  slope: F64,
  swell: F64 = 0.0,
}
  claim @ends.count() < @cells

pub fn Progression.new(ends: Ends, length: F64, cells: Size) -> Progression {
  require 1 <= ends.count() < cells, ends.room_in(length) > 0.0

  first = ends.first else ends.last else panic("an end is given")
  slope = ((ends.last else first) / first).ln() / F64(cells - 1)
  var progression = Progression { ends, length, cells, start: first.ln(), slope }
  progression.fit()
  progression
}

// The cells that have no given length are those from the first number up to the second.
fn Progression.free_cells(self) -> (Int, Int) {
  (if @ends.first is none { 0 } else { 1 }, if @ends.last is none { @cells } else { @cells - 1 })
}

// How much of the swell a cell gets, which is none at a given end.
fn Progression.weight(self, cell: Int) -> F64 {
  from_first = if @ends.first is none { 1 } else { cell }
  from_last = if @ends.last is none { 1 } else { @cells - 1 - cell }
  F64(from_first) * F64(from_last)
}

fn Progression.log_length(self, cell: Int) -> F64 {
  @start + @slope * F64(cell) + @swell * @weight(cell)
}

// Newton's method, on the logarithm of the free cells' total. That's convex in the swell, so from
// above it comes down to the answer without passing it, and nothing can overflow on the way.
fn Progression.fit(edit self) {
  (from, to) = @free_cells()
  log_room = @ends.room_in(@length).ln()

  // It starts where one cell would fill the room by itself.
  var highest = F64.infinity()
  for cell in from..to {
    highest = min(highest, (log_room - @log_length(cell)) / @weight(cell))
  }

  @swell = highest

  loop {
    var total = 0.0, weighted = 0.0
    for cell in from..to {
      share = (@log_length(cell) - log_room).exp()
      total += share
      weighted += share * @weight(cell)
    }

    next = @swell - total.ln() * total / weighted
    if not (total > 1.0 + tolerance and next < @swell) { return }
    @swell = next
  }
}

// Returns how far along the edge each of its points is, from exactly 0 to exactly 1. The free cells
// are scaled to their room, so no error in the fit reaches a given end.
pub fn Progression.fractions(self) -> List<F64> {
  claim result.size == @cells + 1
  claim if @ends.first is some(first) { identical(result[1], first / @length) }
  claim if @ends.last is some(last) { identical(result[@cells - 1], 1.0 - last / @length) }

  (from, to) = @free_cells()
  var totals: List<F64> = [0.0]
  for cell in from..to { totals.push(totals[cell - from] + @log_length(cell).exp()) }

  (low, high) = ((@ends.first else 0.0) / @length, 1.0 - (@ends.last else 0.0) / @length)
  List.filled_by(@cells + 1, at => {
    if at < from { return 0.0 }
    if at > to { return 1.0 }
    if at == from { return low }
    if at == to { return high }
    low + (high - low) * (totals[at - from] / totals[to - from])
  })
}

// The largest ratio of two neighboring cells' lengths. It changes steadily, so that's at an end.
pub fn Progression.growth(self) -> F64 {
  at_start = @log_length(1) - @log_length(0)
  at_end = @log_length(@cells - 1) - @log_length(@cells - 2)
  max(at_start.abs(), at_end.abs()).exp()
}

// Where an edge's cells crowd together, and how strongly.

// The size of an edge's largest cell over its smallest.
pub type Ratio = F64 where 1.0 <= it <= 1e9

pub type Toward = nowhere | start | end | both_ends | middle

pub data Bunching { toward: Toward = :nowhere, ratio: Ratio = 5.0 }

// The same bunching, as it's seen from the edge's other end.
pub fn Bunching.flipped(self) -> Bunching {
  toward: Toward = match @toward {
    :start => :end
    :end => :start
    :nowhere | :both_ends | :middle => @toward
  }

  Bunching { ..self, toward }
}

// Returns how far along the edge each of its points is, from exactly 0 to exactly 1. Each cell is
// larger than its smaller neighbor by the same factor.
pub fn Bunching.fractions(self, cells: Size) -> List<F64> {
  require cells >= 1

  steps = List.filled_by(cells, cell => @steps_from_smallest(cell, cells))
  most_steps = steps.max() else panic("an edge has a cell")
  growth = @ratio.ln() / F64(max(most_steps, 1))
  var lengths: List<F64> = [0.0]
  for cell, step in steps { lengths.push(lengths[cell] + (growth * F64(step)).exp()) }

  lengths.map(length => length / lengths[cells])
}

// The largest ratio of two neighboring cells' lengths.
pub fn Bunching.growth(self, cells: Size) -> F64 {
  require cells >= 1

  // The largest cell is at an end or in the middle.
  steps = [0, cells / 2, cells - 1].map(cell => @steps_from_smallest(cell, cells))
  most_steps = max(steps[0], max(steps[1], steps[2]))
  if most_steps == 0 { 1.0 } else { @ratio.pow(1.0 / F64(most_steps)) }
}

// How many cells there are between this one and the nearest of the smallest.
fn Bunching.steps_from_smallest(self, cell: Int, cells: Int) -> Int {
  from_end = cells - 1 - cell
  match @toward {
    :nowhere => 0
    :start => cell
    :end => from_end
    :both_ends => min(cell, from_end)
    :middle => (cells - 1) / 2 - min(cell, from_end)
  }
}

import ./samples

type CellCount = Int where 1 <= it <= 200

fn sizes(bunching: Bunching, cells: Size) -> List<F64> {
  fractions = bunching.fractions(cells)
  List.filled_by(cells, cell => fractions[cell + 1] - fractions[cell])
}

// Compares the cells' sizes with whole numbers that are in the same proportions.
fn has_shares(toward: Toward, ratio: Ratio, shares: [Int]) -> Bool {
  found = sizes(Bunching { toward, ratio }, shares.size)
  every cell in 0..shares.size {
    found[cell].is_near(F64(shares[cell]) / F64(shares.sum()), 1e-12)
  }
}

test "cells grow by a steady factor from where they're bunched" {
  expect has_shares(:nowhere, 8.0, [1, 1, 1, 1])
  expect has_shares(:start, 8.0, [1, 2, 4, 8])
  expect has_shares(:end, 8.0, [8, 4, 2, 1])
  expect has_shares(:both_ends, 4.0, [1, 2, 4, 2, 1]) and has_shares(:both_ends, 3.0, [1, 3, 3, 1])
  expect has_shares(:middle, 4.0, [4, 2, 1, 2, 4]) and has_shares(:middle, 3.0, [3, 1, 1, 3])
}

test "an edge with too few cells to bunch is divided evenly" {
  expect has_shares(each(Toward.all), 9.0, [1])
  expect has_shares(each(:both_ends, :middle), 9.0, [1, 1])
}

test "the points run in order from one end to the other" (bunching: Bunching, cells: CellCount) {
  fractions = bunching.fractions(cells)
  expect fractions.size == cells + 1 and fractions[0] == 0.0 and fractions[cells] == 1.0
  expect sizes(bunching, cells).all(size => size > 0.0)
}

test "a flipped bunching puts the points in the same places" (
  bunching: Bunching,
  cells: CellCount,
) {
  (forward, backward) = (bunching.fractions(cells), bunching.flipped().fractions(cells))
  for at in 0..=cells {
    expect forward[at].is_near(1.0 - backward[cells - at], 1e-12)
  }
}

test "growth is the largest ratio of two neighbors" (bunching: Bunching, cells: CellCount) {
  expect bunching.growth(cells)
    .is_near(samples.growth_of(bunching.fractions(cells)), bunching.growth(cells) * 1e-4)
}

test "a y+ follows the Reynolds number" {
  (reynolds, chords): (Reynolds, F64) = each((6e6, 4.457e-6), (1e6, 2.353e-5), (1e9, 3.854e-8))
  expect CellSize.y_plus(2.0).in_chords(reynolds) is some(found)
    and (found / (2.0 * chords)).is_near(1.0, 2e-4)
  expect CellSize.chords(0.5).in_chords(each(reynolds, none)) == 0.5
}

fn both(first: Positive, last: Positive) -> Sizes {
  Sizes { first: :chords(first), last: :chords(last) }
}

test "sizes can't be had if together they reach the edge's length" {
  (first, last, length): (Positive, Positive, F64) =
    each((7.0, 8.0, 15.0), (9.0, 8.0, 15.0), (0.7, 0.1, 0.8), (1e308, 1e308, 1.0), (1.0, 1.0, 0.0))
  expect both(first, last).fault(none, length, each(4, none)) == :reach_length(length)
  expect Sizes { last: :chords(15.0) }.fault(none, 15.0, 4) == :reach_length(15.0)
  expect both(7.0, 8.0).fault(none, 15.000000001, 4) is none
}

test "an edge needs more cells than sizes" {
  one = each(Sizes { first: :chords(1.0) }, Sizes { last: :chords(1.0) })
  expect one.fault(none, 15.0, 1) == :too_few_cells(1) and one.fault(none, 15.0, 2) is none
  expect both(1.0, 1.0).fault(none, 15.0, 2) == :too_few_cells(2)
  expect both(1.0, 1.0).fault(none, 15.0, each(3, none)) is none
}

test "a size can't be under 1e-7 chords, at either end" {
  expect each(both(9.9e-8, 1.0), both(1.0, 9.9e-8)).fault(none, 15.0, 4) == :too_small
  expect both(1e-7, 1e-7).fault(none, 15.0, 4) is none

  wall = each(Sizes { first: :y_plus(1.0) }, Sizes { last: :y_plus(1.0) })
  expect wall.fault(1e9, 15.0, 4) == :too_small and wall.fault(1e8, 15.0, 4) is none
  expect wall.fault(none, 15.0, 4) == :no_reynolds
}

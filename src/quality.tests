import ./exact { Coordinate }

fn quality_of(corners: [(Coordinate, Coordinate); 4]) -> Quality {
  assess(Mesh { points: corners.map(((x, y)) => Point { x, y }), cells: [[0, 1, 2, 3]] })
}

// A parallelogram whose sides lean this far to the right for each 1,000 that they rise.
fn leaning(run: Int) -> Quality {
  quality_of([(0, 0), (500, 0), (500 + run, 1000), (run, 1000)])
}

test "skew is graded at 45 and 72 degrees from square" {
  expect leaning(each(0, 999, -999)).grades == [:good]
  expect leaning(each(1001, 3077)).grades == [:skewed]
  expect leaning(each(3078, -90_000)).grades == [:badly_skewed]
  expect leaning(1000).worst_skew.is_near(0.5, 1e-9)
}

test "one bad corner is enough, and a long thin rectangle isn't skewed" {
  expect quality_of([(0, 0), (1_000_000, 0), (1_000_000, 1), (0, 1)]).worst_skew == 0.0
  expect quality_of([(0, 0), (100, 0), (55, 55), (0, 100)]).grades == [:badly_skewed]
}

test "the worst skew is that of the worst cell, wherever it comes" {
  places = [(0, 0), (9, 0), (9, 9), (0, 9), (18, 9)]
  (square, slanted): (Cell, Cell) = ([0, 1, 2, 3], [0, 1, 4, 2])
  cells: List<Cell> = each([square, slanted], [slanted, square])
  expect assess(Mesh { points: places.map(((x, y)) => Point { x, y }), cells }).worst_skew
    .is_near(0.5, 1e-9)
}

test "a cell is inside out if it's clockwise, twisted, dented, flat at a corner or collapsed" {
  corners: [(Coordinate, Coordinate); 4] = each(
    [(0, 0), (0, 9), (9, 9), (9, 0)],
    [(0, 0), (9, 0), (0, 9), (9, 9)],
    [(0, 0), (9, 0), (2, 2), (0, 9)],
    [(0, 0), (8, 0), (4, 4), (0, 8)],
    [(0, 0), (9, 0), (9, 0), (0, 9)],
  )

  expect quality_of(corners).grades == [:inside_out]
}

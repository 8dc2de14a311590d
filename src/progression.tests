import ./samples

fn points(ends: Ends, length: F64, cells: Size) -> List<F64> {
  Progression(ends, length, cells).fractions().map(fraction => fraction * length)
}

fn rounded(ends: Ends, length: F64, cells: Size) -> List<F64> {
  points(ends, length, cells).map(point => point.round_to(6))
}

test "with one size, each cell is the same factor times the one before" {
  expect rounded(Ends { first: 1.0, last: none }, 15.0, 4) == [0.0, 1.0, 3.0, 7.0, 15.0]
  expect rounded(Ends { first: none, last: 1.0 }, 15.0, 4) == [0.0, 8.0, 12.0, 14.0, 15.0]
  expect rounded(Ends { first: 8.0, last: none }, 15.0, 4) == [0.0, 8.0, 12.0, 14.0, 15.0]
  expect rounded(Ends { first: 5.0, last: none }, 15.0, 3) == [0.0, 5.0, 10.0, 15.0]
}

test "with two sizes, the cells between them swell or shrink to fit" {
  expect rounded(Ends { first: 1.0, last: 2.0 }, 15.0, 5)
    == [0.0, 1.0, 3.978282, 8.788073, 13.0, 15.0]
  expect rounded(Ends { first: 7.0, last: 8.0 }, 16.0, 4) == [0.0, 7.0, 7.488874, 8.0, 16.0]
  expect rounded(Ends { first: 1.0, last: 2.0 }, 15.0, 3) == [0.0, 1.0, 13.0, 15.0]
}

type Given = first | last | both

// From 1e-7 up to 0.4, evenly in the logarithm.
fn share(pick: u8) -> F64 { 1e-7 * 4e6.pow(F64(pick) / 255.0) }

fn Given.ends(self, first: F64, last: F64) -> Ends {
  match self {
    :first => Ends { first, last: none }
    :last => Ends { first: none, last }
    :both => Ends { first, last }
  }
}

test "the ends have their lengths, and the factor between cells changes steadily or not at all" (
  given: Given,
  first: u8,
  last: u8,
  extra_cells: u8,
) {
  ends = given.ends(3.0 * share(first), 3.0 * share(last))
  cells = ends.count() + 1 + Int(extra_cells)
  found = points(ends, 3.0, cells)
  expect found.size == cells + 1 and found[0] == 0.0 and found[cells] == 3.0

  lengths = List.filled_by(cells, cell => found[cell + 1] - found[cell])
  if ends.first is some(asked) { expect lengths[0].is_near(asked, 1e-14) }
  if ends.last is some(asked) { expect lengths[cells - 1].is_near(asked, 1e-14) }

  // Subtracting two points can't measure a cell that's far too thin to export.
  var changes = List<F64>()
  for cell in 2..cells {
    [a, b, c] = lengths[cell - 2..cell + 1] else panic("that's three")
    if min(a, min(b, c)) > 1e-9 { changes.push((c / b) / (b / a)) }
  }

  for change in changes {
    expect (change / if given is :both { changes[0] } else { 1.0 }).is_near(1.0, 1e-5)
  }
}

test "growth is the largest ratio of two neighbors" (
  given: Given,
  first: u8,
  last: u8,
  extra_cells: u8,
) {
  ends = given.ends(share(first), share(last))
  progression = Progression(ends, 1.0, ends.count() + 1 + Int(extra_cells))
  fractions = progression.fractions()

  // As above, the thinnest cells can't be measured.
  is_measurable = every at in 1..fractions.size { fractions[at] - fractions[at - 1] > 1e-9 }
  if is_measurable {
    expect (progression.growth() / samples.growth_of(fractions)).is_near(1.0, 1e-5)
  }

  expect 1.0 <= progression.growth() < F64.infinity()
}

test "the points are in order, however little or much room the ends leave" {
  (size, length) = each((1e-7, 4e6), (1e-7, 2.01e-7), (1.0, 2.0 + 1e-9), (1e6, 2e6 + 1e-9))
  ends = each(Given.all).ends(size, size)
  cells = each(ends.count() + 1, 4, 20_000)
  fractions = Progression(ends, length, cells).fractions()
  expect fractions[0] == 0.0 and fractions[cells] == 1.0
  expect every at in 0..cells { fractions[at] <= fractions[at + 1] }
}

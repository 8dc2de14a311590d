import ./chain { Demand }

test "a conflict names every demand, and the blocks between the first and the last" {
  demands = [(0, 1), (4, 7), (9, 3)].map(((edge, cells)) => Demand { edge, cells })
  problem = Problem.conflict(Conflict { demands, blocks: [2, 0] })
  expect describe(problem)
    == "E1 asks for 1 cell and E10 for 3, but they're tied through B3, B1. E5 asks for 7."
  expect edges_at_fault(problem) == [0, 4, 9]
}

test "a problem is told by the labels of the edges that are at fault" {
  (problem, text, edges): (Problem, Text, List<Size>) = each(
    (:coverage(:edges_touch(1, 5)), "E2 crosses or touches E6.", [1, 5]),
    (:coverage(:edges_touch(1, 1)), "E2 runs over itself.", [1]),
    (:coverage(:edge_covered(2)), "E3 is inside another block.", [2]),
    (:coverage(:edge_cuts_wing(3)), "E4 cuts through the wing.", [3]),
    (
      :coverage(:edge_rounds_tail(4)),
      "E5 goes round the trailing edge, which needs a corner.",
      [4],
    ),
    (
      :unmet_sizes(0, :reach_length(15.0)),
      "E1 can't have its sizes: they reach its length, 15.",
      [0],
    ),
    (:unmet_sizes(1, :too_few_cells(2)), "E2 can't have its sizes: it has only 2 cells.", [1]),
    (:unmet_sizes(2, :too_small), "E3 can't have its sizes: one is under 1e-7 chords.", [2]),
    (:unmet_sizes(3, :no_reynolds), "E4 can't have its sizes: a y+ needs a Reynolds number.", [3]),
    (:unnamed(5), "E6 needs a boundary name.", [5]),
    (:inside_out(1, 70, 3), "B2 has 3 inside-out cells.", []),
    (
      :overlap_in_meters(:edge_covered(2)),
      "Once it's rounded to a billionth of a meter, E3 is inside another block.",
      [2],
    ),
    (:too_many_cells, "That's over 10,000,000 cells, too many to fill in.", []),
  )

  expect describe(problem) == text and edges_at_fault(problem) == edges
}

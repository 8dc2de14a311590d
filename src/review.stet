// The grid that a design gives, and all that keeps it from being ready.
import ./boundaries { Boundary }
import ./chain { Conflict }
import ./counts { Counts }
import ./coverage { Fault }
import ./design { Design }
import ./exact { Point }
import ./jumps { Jumps }
import ./lattice
import ./layout { Layout }
import ./mesh { Mesh, Patch }
import ./meters { Chord }
import ./quality { Quality }
import ./sizes { SizeFault }

pub type Problem =
  | no_blocks
  | conflict(Conflict)
  | unmet_sizes(edge: Size, SizeFault)
  | too_many_cells
  | inside_out(block: Size, first_cell: Size, cells: Size)
  | coverage(Fault)
  // The grid is sound in chords, but not once its points are rounded to a billionth of a meter.
  | inside_out_in_meters(block: Size, first_cell: Size)
  | overlap_in_meters(Fault)
  | unnamed(edge: Size)

pub type Review {
  // The blocks that were reviewed.
  pub readonly drawn: ProofOnly<Layout>,
  pub readonly counts: Counts,
  pub readonly mesh: Mesh,
  // The mesh's points in billionths of a meter, if there's a chord and they passed the checks.
  in_meters: List<Point>?,
  pub readonly quality: Quality,
  pub readonly jumps: Jumps,
  pub readonly boundaries: List<Boundary>,
  pub readonly problems: List<Problem>,
}
  // A grid with an inside-out cell is never marked ready.
  claim if @problems.is_empty() {
    every cell in @mesh.cells { quality.is_right_side_out(@mesh.points, cell) }
  }
  claim if @problems.is_empty() and @in_meters is some(points) {
    every cell in @mesh.cells { quality.is_right_side_out(points, cell) }
  }
  // Nor is one that has no cells, an empty block, or an edge without the cells that it asks for.
  claim if @problems.is_empty() { not @mesh.cells.is_empty() and lattice.fills(@mesh, @drawn) }
  // Nor is one with an outer edge that isn't in a named boundary.
  claim if @problems.is_empty() {
    every index, edge in @drawn.edges {
      edge.is_shared or any boundary in @boundaries {
        @drawn.boundary_name(edge) == boundary.name
          and boundaries.has_links(boundary.links, @mesh.edge_points[index])
      }
    }
  }

pub fn Review.is_ready(self) -> Bool {
  // So all that Review claims of a grid with no problems holds of one that is ready.
  claim if result { @problems.is_empty() }

  claim if result {
    every cell in @mesh.cells { quality.is_right_side_out(@mesh.points, cell) }
  }

  @problems.is_empty()
}

// The points as they're exported: in meters if the design has a chord, and otherwise in chords.
pub fn Review.exported_points(self) -> [Point] {
  // A solver never meets an inside-out cell, in either unit.
  claim if @problems.is_empty() {
    every cell in @mesh.cells { quality.is_right_side_out(result, cell) }
  }

  if @in_meters is some(points) { points } else { @mesh.points }
}

pub fn Review.of(design: Design) -> Review {
  claim identical(result.drawn, design.layout)
  claim identical(result.counts, counts.carry(design.layout))
  claim meets_or_traces_counts(design, result)
  claim has_only_traced_conflicts(design, result)
  claim fills_all_it_can(design, result)
  claim names_unmet_sizes(design, result.counts, result.problems)
  claim if result.problems.is_empty() { has_all_sizes(design, result.mesh) }

  // The check for overlaps and cuts is never skipped. What it finds is only tested.
  claim if result.problems.is_empty() { coverage.faults(design, result.mesh).is_empty() }

  claim if result.problems.is_empty() and design.chord is some(chord) {
    is_in_meters(design, result.mesh, result.exported_points(), chord)
  }

  claim if design.chord is none { result.exported_points() == result.mesh.points }

  filled = Filled.of(design)
  checked = check(design, filled)
  unnamed = boundaries.unnamed_edges(design.layout).map(edge => Problem.unnamed(edge))
  problems = checked.problems + unnamed
  Review {
    drawn: proof_only(design.layout),
    boundaries: if problems.is_empty() { boundaries.of(design.layout, filled.mesh) } else { [] },
    jumps: jumps.find(design.layout, filled.mesh, filled.quality.grades),
    counts: take filled.counts,
    mesh: take filled.mesh,
    quality: take filled.quality,
    in_meters: take checked.in_meters,
    problems,
  }
}

// Whether each edge gets the number that it asks for, or else is named in a conflict that's traced.
spec fn meets_or_traces_counts(design: Design, grid: Review) -> Bool {
  every at, edge in design.layout.edges {
    if edge.settings.cells is some(asked) and grid.counts.cells[at] != asked {
      any problem in grid.problems {
        problem is :conflict(conflict)
          and chain.lists(conflict, at)
          and chain.is_traced(design.layout, conflict)
      }
    }
  }
}

spec fn has_only_traced_conflicts(design: Design, grid: Review) -> Bool {
  every problem in grid.problems {
    if problem is :conflict(conflict) { chain.is_traced(design.layout, conflict) }
  }
}

// Whether a block is empty only if the grid is too large, or one of its edges is tied to a conflict
// or can't have its sizes.
spec fn fills_all_it_can(design: Design, grid: Review) -> Bool {
  mesh.cell_count(design.layout, grid.counts) > layout.max_cells
    or every at, block in design.layout.blocks {
      (any patch in grid.mesh.patches { patch.block == at }) or any side in block.sides {
        grid.counts.cells[side.edge] is none
          or design.size_fault(design.layout.edges[side.edge], grid.counts.cells[side.edge])
            is not none
      }
    }
}

// Whether each edge that can't have its sizes is named as a problem, so the grid isn't ready.
spec fn names_unmet_sizes(design: Design, carried: Counts, problems: [Problem]) -> Bool {
  every at, edge in design.layout.edges {
    if design.size_fault(edge, carried.cells[at]) is not none {
      any problem in problems { problem is :unmet_sizes(named, _) and named == at }
    }
  }
}

// Whether the point beside each corner that has a size is that far along its edge.
spec fn has_all_sizes(design: Design, grid: Mesh) -> Bool {
  every at, edge in design.layout.edges {
    mesh.has_sizes(grid.points, grid.edge_points[at], design, edge)
  }
}

// Whether each point is its place in chords times the chord, and they've been checked for overlaps.
spec fn is_in_meters(design: Design, grid: Mesh, points: [Point], chord: Chord) -> Bool {
  points.size == grid.points.size
    and (every at, point in grid.points { meters.is_scaled(points[at], point, chord) })
    and coverage.overlaps(design, grid, points).is_empty()
}

// The blocks, filled as far as they can be, with each cell graded.
data Filled { counts: Counts, is_too_large: Bool, mesh: Mesh, quality: Quality }

fn Filled.of(design: Design) -> Filled {
  carried = counts.carry(design.layout)
  is_too_large = mesh.cell_count(design.layout, carried) > layout.max_cells
  grid = if is_too_large { Mesh {} } else { mesh.fill(design, carried) }
  Filled { counts: carried, is_too_large, quality: quality.assess(grid), mesh: grid }
}

data Checked { problems: List<Problem> = [], in_meters: List<Point>? = none }

// Each stage relies on the grid having passed those before it, so the first that fails is the last.
fn check(design: Design, filled: Filled) -> Checked {
  proved require counts.is_explained(design.layout, filled.counts)

  {
    stop_at(problems_in_blocks(design, filled))
    stop_at(problems_in_coverage(design, filled.mesh))

    // Rounding the points again can undo those checks, so the ones for the export are checked too.
    in_meters = meters.from_chords(filled.mesh.points, design.chord else return Checked {})
    stop_at(problems_in_meters(design, filled.mesh, in_meters))
    Checked { in_meters }
  } catch stopped {
    Checked { problems: stopped.problems }
  }
}

data Stopped { problems: List<Problem> }

fn stop_at(take problems: List<Problem>) {
  if not problems.is_empty() { fail Stopped { problems } }
}

// Finds none if there are blocks, and they're all full of cells that are right side out.
fn problems_in_blocks(design: Design, filled: Filled) -> List<Problem> {
  proved require counts.is_explained(design.layout, filled.counts)

  conflicts = chain.conflicts(design.layout, filled.counts)
  var problems = conflicts.map(conflict => Problem.conflict(conflict))
  problems.append(unmet_sizes(design, filled.counts))
  if design.layout.blocks.is_empty() { problems.push(:no_blocks) }
  if filled.is_too_large { problems.push(:too_many_cells) }
  problems + inside_out_blocks(filled.mesh, filled.quality)
}

fn unmet_sizes(design: Design, carried: Counts) -> List<Problem> {
  claim names_unmet_sizes(design, carried, result)
  claim every problem in result { problem is :unmet_sizes(_, _) }

  var problems = List<Problem>()
  for index, edge in design.layout.edges {
    if design.size_fault(edge, carried.cells[index]) is some(fault) {
      problems.push(:unmet_sizes(index, fault))
    }
  }

  problems
}

fn inside_out_blocks(grid: Mesh, assessed: Quality) -> List<Problem> {
  claim result.is_empty() == every grade in assessed.grades { grade is not :inside_out }
  claim every problem in result { problem is :inside_out(_, _, _) }

  var problems = List<Problem>(), from = 0
  while assessed.grades[from..].find(:inside_out) is some(offset) {
    first_cell = from + offset
    patch = patch_of(grid, first_cell)
    from = patch.end()
    cells = assessed.grades[first_cell..from].count(grade => grade is :inside_out)
    problems.push(:inside_out(patch.block, first_cell, cells))
  }

  problems
}

fn patch_of(grid: Mesh, cell: Size) -> Patch {
  grid.patches.last_where(patch => patch.first_cell <= cell) else panic("every cell is in a block")
}

fn problems_in_coverage(design: Design, grid: Mesh) -> List<Problem> {
  coverage.faults(design, grid).map(fault => Problem.coverage(fault))
}

fn problems_in_meters(design: Design, grid: Mesh, points: [Point]) -> List<Problem> {
  claim if result.is_empty() {
    (every cell in grid.cells { quality.is_right_side_out(points, cell) })
      and coverage.overlaps(design, grid, points).is_empty()
  }

  if grid.cells.find_where(cell => quality.is_inside_out(points, cell)) is some(first_cell) {
    return [:inside_out_in_meters(patch_of(grid, first_cell).block, first_cell)]
  }

  coverage.overlaps(design, grid, points).map(fault => Problem.overlap_in_meters(fault))
}

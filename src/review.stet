// The grid that a design gives, and all that keeps it from being ready.
import ./boundaries { Boundary }
import ./chain { Conflict }
import ./counts { Counts }
import ./coverage { Fault }
import ./design { Design }
import ./exact { Point }
import ./jumps { Jumps }
import ./lattice
import ./layout { Layout }
import ./mesh { Mesh, Patch }
import ./meters
import ./quality { Quality }
import ./sizes { SizeFault }

pub type Problem =
  | no_blocks
  | conflict(Conflict)
  | unmet_sizes(edge: Size, SizeFault)
  | too_many_cells
  | inside_out(block: Size, first_cell: Size, cells: Size)
  | coverage(Fault)
  // The grid is sound in chords, but not once its points are rounded to a billionth of a meter.
  | inside_out_in_meters(block: Size, first_cell: Size)
  | overlap_in_meters(Fault)
  | unnamed(edge: Size)

pub type Review {
  // The blocks that were reviewed.
  pub readonly drawn: ProofOnly<Layout>,
  pub readonly counts: Counts,
  pub readonly mesh: Mesh,
  // The mesh's points in billionths of a meter, if there's a chord and they're sound in chords.
  in_meters: List<Point>?,
  pub readonly quality: Quality,
  pub readonly jumps: Jumps,
  pub readonly boundaries: List<Boundary>,
  pub readonly problems: List<Problem>,
}
  // A grid with an inside-out cell is never marked ready.
  claim if @problems.is_empty() {
    every cell in @mesh.cells { quality.is_right_side_out(@mesh.points, cell) }
  }
  claim if @problems.is_empty() and @in_meters is some(points) {
    every cell in @mesh.cells { quality.is_right_side_out(points, cell) }
  }
  // Nor is one that has no cells, an empty block, or an edge without the cells that it asks for.
  claim if @problems.is_empty() { not @mesh.cells.is_empty() and lattice.fills(@mesh, @drawn) }
  // Nor is one with an outer edge that isn't in a named boundary.
  claim if @problems.is_empty() {
    every index, edge in @drawn.edges {
      edge.is_shared or any boundary in @boundaries {
        @drawn.boundary_name(edge) == boundary.name
          and boundaries.has_links(boundary.links, @mesh.edge_points[index])
      }
    }
  }

pub fn Review.is_ready(self) -> Bool {
  // So all that Review claims of a grid with no problems holds of one that is ready.
  claim if result { @problems.is_empty() }

  claim if result {
    every cell in @mesh.cells { quality.is_right_side_out(@mesh.points, cell) }
  }

  @problems.is_empty()
}

// The points as they're exported: in meters if the design has a chord, and otherwise in chords.
pub fn Review.exported_points(self) -> [Point] {
  // A solver never meets an inside-out cell, in either unit.
  claim if @problems.is_empty() {
    every cell in @mesh.cells { quality.is_right_side_out(result, cell) }
  }

  if @in_meters is some(points) { points } else { @mesh.points }
}

pub fn Review.of(design: Design) -> Review {
  claim identical(result.drawn, design.layout)

  // An edge gets the number that it asks for, or else it's named in a conflict that's traced.
  claim every at, edge in design.layout.edges {
    if edge.settings.cells is some(asked) and result.counts.cells[at] != asked {
      any problem in result.problems {
        problem is :conflict(conflict)
          and chain.lists(conflict, at)
          and chain.is_traced(design.layout, conflict)
      }
    }
  }

  // An edge that can't have its sizes is named, so the grid isn't ready.
  claim every at, edge in design.layout.edges {
    if design.size_fault(edge, result.counts.cells[at]) is not none {
      names_sizes(result.problems, at)
    }
  }

  // In a ready grid, the point beside each corner that has a size is that far along its edge.
  claim if result.problems.is_empty() {
    every at, edge in design.layout.edges {
      mesh.has_sizes(result.mesh.points, result.mesh.edge_points[at], design, edge)
    }
  }

  // The check for overlaps and cuts is never skipped. What it finds is only tested.
  claim if result.problems.is_empty() { coverage.faults(design, result.mesh).is_empty() }

  // In meters, each exported point is its place in chords times the chord, and they've been checked
  // for overlaps too. Without a chord, they're the mesh's own points.
  claim if result.problems.is_empty() and design.chord is some(chord) {
    result.exported_points().size == result.mesh.points.size
      and (every at, point in result.mesh.points {
        meters.is_scaled(result.exported_points()[at], point, chord)
      })
      and coverage.overlaps(design, result.mesh, result.exported_points()).is_empty()
  }

  claim if design.chord is none { result.exported_points() == result.mesh.points }

  carried = counts.carry(design.layout)
  var problems = chain.conflicts(design.layout, carried).map(conflict => Problem.conflict(conflict))
  problems.append(unmet_sizes(design, carried))
  if design.layout.blocks.is_empty() { problems.push(:no_blocks) }

  is_too_large = mesh.cell_count(design.layout, carried) > layout.max_cells
  if is_too_large { problems.push(:too_many_cells) }
  grid = if is_too_large { Mesh {} } else { mesh.fill(design, carried) }
  assessed = quality.assess(grid)
  problems.append(inside_out_blocks(grid, assessed))

  // This check relies on all of those above.
  if problems.is_empty() {
    for fault in coverage.faults(design, grid) { problems.push(:coverage(fault)) }
  }

  // Rounding the points again can undo those checks, so the ones for the export are checked too.
  var in_meters: List<Point>? = none
  if problems.is_empty() and design.chord is some(chord) {
    points = meters.from_chords(grid.points, chord)
    problems = problems_in_meters(design, grid, points)
    in_meters = points
  }

  for edge in boundaries.unnamed_edges(design.layout) { problems.push(:unnamed(edge)) }
  Review {
    drawn: proof_only(design.layout),
    counts: carried,
    boundaries: if problems.is_empty() { boundaries.of(design.layout, grid) } else { [] },
    jumps: jumps.find(design.layout, grid, assessed.grades),
    mesh: grid,
    in_meters,
    quality: assessed,
    problems,
  }
}

spec fn names_sizes(problems: [Problem], edge: Int) -> Bool {
  any problem in problems { problem is :unmet_sizes(named, _) and named == edge }
}

fn unmet_sizes(design: Design, carried: Counts) -> List<Problem> {
  claim every at, edge in design.layout.edges {
    if design.size_fault(edge, carried.cells[at]) is not none { names_sizes(result, at) }
  }

  var problems = List<Problem>()
  for index, edge in design.layout.edges {
    if design.size_fault(edge, carried.cells[index]) is some(fault) {
      problems.push(:unmet_sizes(index, fault))
    }
  }

  problems
}

fn inside_out_blocks(grid: Mesh, assessed: Quality) -> List<Problem> {
  claim result.is_empty() == every grade in assessed.grades { grade is not :inside_out }

  var problems = List<Problem>(), from = 0
  while assessed.grades[from..].find(:inside_out) is some(offset) {
    first_cell = from + offset
    patch = patch_of(grid, first_cell)
    from = patch.first_cell + patch.across * patch.up
    cells = assessed.grades[first_cell..from].count(grade => grade is :inside_out)
    problems.push(:inside_out(patch.block, first_cell, cells))
  }

  problems
}

fn patch_of(grid: Mesh, cell: Size) -> Patch {
  grid.patches.last_where(patch => patch.first_cell <= cell) else panic("every cell is in a block")
}

fn problems_in_meters(design: Design, grid: Mesh, points: [Point]) -> List<Problem> {
  claim if result.is_empty() {
    (every cell in grid.cells { quality.is_right_side_out(points, cell) })
      and coverage.overlaps(design, grid, points).is_empty()
  }

  if grid.cells.find_where(cell => quality.is_inside_out(points, cell)) is some(first_cell) {
    return [:inside_out_in_meters(patch_of(grid, first_cell).block, first_cell)]
  }

  coverage.overlaps(design, grid, points).map(fault => Problem.overlap_in_meters(fault))
}

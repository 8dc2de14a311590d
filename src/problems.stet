// Says what each problem is, and where.
import ./chain { Conflict }
import ./coverage { Fault }
import ./layout { block_label, edge_label }
import ./review { Problem }
import ./sizes { SizeFault }

const once_rounded = "Once it's rounded to a billionth of a meter"

pub fn describe(problem: Problem) -> Text {
  match problem {
    :no_blocks => "There are no blocks yet."
    :conflict(conflict) => describe_conflict(conflict)
    :unmet_sizes(edge, fault) => "{edge_label(edge)} can't have its sizes: {reason_for(fault)}."
    :too_many_cells => "That's over {layout.max_cells.with_commas()} cells, too many to fill in."
    :inside_out(block, _, cells) => {
      "{block_label(block)} has {cells.with_noun("inside-out cell", "inside-out cells")}."
    }
    :coverage(fault) => describe_fault(fault)
    :inside_out_in_meters(block, _) => {
      "{once_rounded}, a cell of {block_label(block)} is inside out. It's too thin for this chord."
    }
    :overlap_in_meters(fault) => "{once_rounded}, {describe_fault(fault)}"
    :unnamed(edge) => "{edge_label(edge)} needs a boundary name."
  }
}

fn describe_conflict(conflict: Conflict) -> Text {
  (first, last) = (conflict.demands[0], conflict.demands[conflict.demands.size - 1])
  others = conflict.demands[1..conflict.demands.size - 1].map(demand => {
    " {edge_label(demand.edge)} asks for {demand.cells}."
  })

  "{edge_label(first.edge)} asks for {first.cells.with_noun("cell", "cells")} "
    + "and {edge_label(last.edge)} for {last.cells}, "
    + "but they're tied through {conflict.blocks.map(block_label).join(", ")}.{others.join("")}"
}

fn reason_for(fault: SizeFault) -> Text {
  match fault {
    :no_reynolds => "a y+ needs a Reynolds number"
    :too_small => "one is under {sizes.min_size} chords"
    :reach_length(length) => "they reach its length, {length.round_to(7)}"
    :too_few_cells(cells) => "it has only {cells.with_noun("cell", "cells")}"
  }
}

fn describe_fault(fault: Fault) -> Text {
  match fault {
    :edges_touch(a, b) if a == b => "{edge_label(a)} runs over itself."
    :edges_touch(a, b) => "{edge_label(a)} crosses or touches {edge_label(b)}."
    :edge_covered(edge) => "{edge_label(edge)} is inside another block."
    :edge_cuts_wing(edge) => "{edge_label(edge)} cuts through the wing."
    :edge_rounds_tail(edge) =>
      "{edge_label(edge)} goes round the trailing edge, which needs a corner."
    :wing_covered => "A block covers the wing, or an edge on it has too few cells."
  }
}

// The edges that would have to change.
pub fn edges_at_fault(problem: Problem) -> List<Size> {
  match problem {
    :conflict(conflict) => conflict.demands.map(demand => demand.edge)
    :coverage(fault) | :overlap_in_meters(fault) => edges_of(fault)
    :unmet_sizes(edge, _) | :unnamed(edge) => [edge]
    :no_blocks | :too_many_cells | :inside_out(_, _, _) | :inside_out_in_meters(_, _) => []
  }
}

fn edges_of(fault: Fault) -> List<Size> {
  match fault {
    :edges_touch(a, b) => if a == b { [a] } else { [a, b] }
    :edge_covered(edge) | :edge_cuts_wing(edge) | :edge_rounds_tail(edge) => [edge]
    :wing_covered => []
  }
}

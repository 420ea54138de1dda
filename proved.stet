// Laws about several calls, stated as a user of the package would see them. Each is a function that
// makes those calls. This file has no "pub module" line, so users can't import it.

import ./symbols { Step, StepId, SymbolTable }

// A move within the safe range reports nothing, and a move one place further reports something.
pub fn safe_range_predicts_the_report(take table: SymbolTable, id: StepId, to: Int) -> Bool {
  claim succeeds and result

  range = table.safe_range(id) catch _ { return table.position_of(id) is none }
  if not range.first - 1 <= to <= range.last + 1 { return true }

  is_inside = range.first <= to <= range.last
  changes = table.move(id, to) catch _ { return not is_inside }
  changes.is_empty() == is_inside
}

pub type Edit =
  | append(Step)
  | insert(Int, Step)
  | remove(StepId)
  | move(StepId, Int)
  | replace(StepId, Step)

// A removed step's id finds nothing, whatever is done later.
pub fn removed_id_stays_unknown(take table: SymbolTable, id: StepId, edits: [Edit]) -> Bool {
  claim succeeds and result

  _ = table.remove(id) catch _ { return table.position_of(id) is none }
  for action in edits {
    // A new step only gets an id that has never been issued.
    invariant table.has_retired(id)

    match action {
      :append(step) => _ = table.append(step)
      :insert(position, step) => _ = table.insert(position, step) catch _ { continue }
      :remove(other) => _ = table.remove(other) catch _ { continue }
      :move(other, to) => _ = table.move(other, to) catch _ { continue }
      :replace(other, step) => _ = table.replace(other, step) catch _ { continue }
    }
  }

  table.position_of(id) is none
}

// How the laws make any edit or run, and read the answers back.

part of proved

// One of the calls that change the page.
pub type Edit =
  | append(Step)
  | insert(Int, Step)
  | remove(StepId)
  | move(StepId, Int)
  | replace(StepId, Step)

// A run's Bool is its `same_results`.
pub type Action = change(Edit) | run(StepId, Bool)

fn apply(edit table: SymbolTable, action: Edit) -> List<Change> {
  match action {
    :append(step) => {
      _ = table.append(step)
      []
    }
    :insert(position, step) => table.insert(position, step).changes
    :remove(id) => table.remove(id)
    :move(id, to) => table.move(id, to)
    :replace(id, step) => table.replace(id, step)
  }
}

fn reads(table: SymbolTable, id: StepId, name: Str) -> Bool {
  table.step(id) is some(step) and step.reads.has(name)
}

fn is_listed(table: SymbolTable, id: StepId) -> Bool {
  claim result == (table.ids().has(id) and not table.is_up_to_date(id))

  table.out_of_date().any(entry => entry.step == id)
}

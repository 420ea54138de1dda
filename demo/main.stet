// A recipe for cleaning a table of orders, which someone rearranges.

import symbols { Change, Step, StepId, SymbolTable }

// The table only knows ids, so the program keeps whatever else a step has.
type Recipe { table: SymbolTable = SymbolTable(), titles: Map<StepId, Text> = Map() }

fn Recipe.add(edit self, title: Str, step: Step) -> StepId {
  id = @table.append(step)
  @titles[id] = title
  id
}

fn Recipe.source(self, definition: StepId?) -> Text {
  if definition is some(id) { "'{@titles[id]}'" } else { "nowhere" }
}

fn Recipe.print_changes(self, changes: [Change]) {
  if changes.is_empty() { Console.print("  nothing changes") }
  for change in changes {
    sources = "from {@source(change.after)}, not {@source(change.before)}"
    Console.print("  '{@titles[change.step]}' now gets {change.name} {sources}")
  }
}

fn Recipe.print_problems(self) {
  for unused in @table.unused_definitions() {
    Console.print("  nothing uses {unused.name} from '{@titles[unused.step]}'")
  }

  for use in @table.undefined_uses() {
    Console.print("  '{@titles[use.step]}' reads {use.name}, which is undefined")
  }
}

fn main() {
  var recipe = Recipe {}
  _ = recipe.add("load", Step(defines: ["price", "count", "city"]))
  rounding = recipe.add("round prices", Step(reads: ["price"], defines: ["price"]))
  _ = recipe.add("tidy cities", Step(reads: ["city"], defines: ["city"]))
  total = recipe.add("add totals", Step(reads: ["price", "count"], defines: ["total"]))
  _ = recipe.add("drop prices", Step(erases: ["price"]))
  _ = recipe.add("export", Step(reads: ["city", "total"]))

  range = recipe.table.safe_range(rounding)
  Console.print("'round prices' can be at positions {range.first} to {range.last}.")
  for to in [range.last, range.last + 1] {
    Console.print("Move it to {to}:")
    recipe.print_changes(recipe.table.move(rounding, to))
  }

  Console.print("Remove 'add totals':")
  recipe.print_changes(recipe.table.remove(total))

  Console.print("Problems:")
  recipe.print_problems()
}

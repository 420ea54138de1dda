// Runs every call on a page of 100,000 steps and on a step with 100,000 names, checks the answers,
// and prints how long each took.

import random
import symbols { SafeRange, Step, StepId, SymbolTable }

const size = 100_000
const edit_count = 1000

fn timed(label: Str, work: fn() -> Bool fails symbols.Refusal) {
  start = Clock.monotonic()
  if not work() { panic("wrong answer: {label}") }
  Console.print("{label}: {Clock.monotonic() - start}")
}

// Each step reads the settings and one of a thousand columns, and redefines that column.
fn column_step(n: Int) -> Step {
  column = "column {n % 1000}"
  Step(reads: ["settings", column], defines: [column])
}

fn long_page() {
  var table = SymbolTable(), rng = random.new(1), added = List<StepId>()
  settings = table.append(Step(defines: ["settings"]))
  timed("append {size} steps", () => {
    for n in 0..size { _ = table.append(column_step(n)) }
    table.size() == size + 1
  })

  timed("list the visible, unused and undefined", () => {
    table.visible_at_end().size == 1001
      and table.unused_definitions().size == 1000
      and table.undefined_uses().size == 1000
  })

  ids = table.ids()
  timed("find every safe range", () => {
    ids[1001..size - 1000].all(id => {
      range = table.safe_range(id)
      range.last - range.first == 1998
    })
  })

  timed("insert {edit_count} steps", () => {
    for n in 0..edit_count {
      inserted = table.insert(1 + rng.below(size - 1000), column_step(n))
      if inserted.changes.size != 1 { return false }
      added.push(inserted.id)
    }

    true
  })

  timed("move them", () => added.all(id => table.move(id, 1 + rng.below(size)).size <= 3))
  timed("replace them", () => added.all(id => table.replace(id, column_step(0)).size <= 2))
  timed("remove them", () => added.all(id => table.remove(id).size <= 1) and table.ids() == ids)
  timed("remove a definition that every step uses", () => table.remove(settings).size == size)
  timed("find a safe range that passes every step", () => {
    erasure = table.append(Step(erases: ["settings"]))
    table.safe_range(erasure) == SafeRange { first: 0, last: size }
  })
}

// No use depends on the order of these steps, so each can pass all the others.
fn free_steps(label: Str, step: Step) {
  var table = SymbolTable()
  for _ in 0..size { _ = table.append(step) }
  timed("find every safe range when each step {label}", () => {
    table.ids().all(id => table.safe_range(id) == SafeRange { first: 0, last: size - 1 })
  })
}

fn wide_step() {
  names = List.filled_by(size, n => "column {n}")
  var table = SymbolTable()
  load = table.append(Step(defines: names))
  reader = table.append(Step(reads: names))
  timed("run and plan a step that reads {size} names", () => {
    table.record_run(load)
    table.record_run(reader)
    table.record_run(load, same_results: true)
    table.plan([reader]).is_empty()
  })

  timed("move a step that defines {size} names", () => {
    table.safe_range(load).last == 0 and table.move(load, 1).size == size
  })
}

// Runs a page from the top, and replaces its first step, on which the last depends through the
// rest.
fn rerun(label: Str, step_at: fn(Int) -> Step) {
  Console.print("On a page where {label}:")
  var table = SymbolTable()
  ids = List.filled_by(size, n => table.append(step_at(n)))
  timed("  record every step's run", () => {
    for id in ids { table.record_run(id) }
    true
  })

  timed("  list nothing as out of date", () => table.out_of_date().is_empty())
  _ = table.replace(ids[0], step_at(0))
  timed("  list every step", () => table.out_of_date().map(each => each.step) == ids)
  timed("  plan for the last step", () => table.plan([ids[size - 1]]) == ids)
  timed("  plan for every step", () => table.plan(ids.reversed()) == ids)
  timed("  record the first step's same results, and list nothing", () => {
    table.record_run(ids[0], same_results: true)
    table.out_of_date().is_empty()
  })

  timed("  record every step's same results", () => {
    for id in ids { table.record_run(id, same_results: true) }
    true
  })

  timed("  list nothing again", () => table.out_of_date().is_empty())
}

// Each step but the first is a formula that only reads the first one's rate.
fn formulas() {
  var table = SymbolTable()
  rate = table.append(Step(defines: ["rate"]))
  ids = List.filled_by(size - 1, n => table.append(Step(["rate"], ["formula {n}"])))
  for id in table.ids() { table.record_run(id) }
  timed("plan nothing for each formula in turn", () => ids.all(id => table.plan([id]).is_empty()))

  _ = table.replace(rate, Step(defines: ["rate"]))
  timed("plan and run each formula in turn", () => {
    var planned = List<StepId>()
    for id in ids {
      plan = table.plan([id])
      for step in plan { table.record_run(step) }
      planned += plan
    }

    planned == table.ids() and table.out_of_date().is_empty()
  })
}

// The step defines a name of its own, and reads those of the `count` steps above it.
fn chain_step(n: Int, count: Int) -> Step {
  Step(reads: List.filled_by(min(n, count), up => "value {n - 1 - up}"), defines: ["value {n}"])
}

fn main() {
  long_page()
  free_steps("defines an unused name", Step(defines: ["figure"]))
  free_steps("reads and erases an undefined name", Step(reads: ["scratch"], erases: ["scratch"]))
  wide_step()
  formulas()
  rerun("each step reads the two above it", n => chain_step(n, 2))
  rerun("each step reads the ten above it", n => chain_step(n, 10))
  rerun("each step redefines one name", _ => Step(reads: ["x"], defines: ["x"]))
}

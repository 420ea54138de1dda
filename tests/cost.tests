// How much work the calls do. A test counts CPU time in steps, so these limits don't depend on the
// machine. A call that goes over its limit fails the test.

import symbols { SafeRange, Step, StepId, SymbolTable }
import tasks
import ./shapes { one_name_shapes }

// This is enough for a few binary searches, and too little for a few hundred.
const a_few_searches = 20us

fn within_limit(limit: Duration, work: fn() -> Bool fails symbols.Refusal) -> Bool {
  tasks.isolated(limits: tasks.Limits { cpu: :total(limit) }, () => work())
}

test "a cell's safe range is quick to find when every cell defines a name that none reads" {
  var table = SymbolTable()
  _ = table.append(Step(defines: ["data"]))
  cells = List.filled_by(1000, _ => table.append(Step(reads: ["data"], defines: ["figure"])))
  expect within_limit(a_few_searches, () => {
    table.safe_range(cells[0]) == SafeRange { first: 1, last: 1000 }
  })
}

// A long page is made of a few stretches, each of which repeats a short pattern of steps about one
// name, a. Each number picks one of the shapes that such a step can have.
type ShapeNumber = Int where 0 <= it < 8
type Pattern = List<ShapeNumber> where it.size <= 3
type Stretches = List<Pattern> where it.size <= 3

const repeats = 2000

fn table_of(stretches: [Pattern]) -> SymbolTable {
  steps = one_name_shapes().map(shape => shape.step())
  var table = SymbolTable()
  for pattern in stretches {
    for _ in 0..repeats {
      for number in pattern { _ = table.append(steps[number]) }
    }
  }

  table
}

// Holds each question about one name to the cost that README.md gives it.
fn expect_quick_answers(table: SymbolTable) {
  expect_quick_list(() => table.definitions_of("a"))

  // Only an erasure may search again, and only for an unused definition and an undefined use.
  mistakes = min(table.unused_definitions().size, table.undefined_uses().size)

  // The stride shares no factor with a pattern's size, so it meets each of the pattern's shapes.
  for position in 0..table.size() by 199 {
    id = table.id_at(position) else panic("the position is on the page")
    step = table.step(id) else panic("{id} is on the page")
    is_erasure = step.erases.has("a") and not step.defines.has("a")
    limit = a_few_searches * if is_erasure { 1 + mistakes } else { 1 }
    expect within_limit(limit, () => table.safe_range(id).first <= position)
    expect within_limit(a_few_searches, () => table.resolve(id, "a") != id)
    expect_quick_list(() => table.uses_of(id, "a"))
  }
}

// A list may cost a little more for each step that it has, but not for those that it leaves out.
fn expect_quick_list(list: fn() -> List<StepId> fails symbols.Refusal) {
  expected = list()
  expect within_limit(a_few_searches + 1us * expected.size, () => list() == expected)
}

test "a question about one name is quick on a page of any long stretches" (stretches: Stretches) {
  set_time_limit(120s)
  expect_quick_answers(table_of(stretches))
}

test "a question about one name is quick on every page that repeats three steps" {
  set_time_limit(120s)
  for first in 0..8 {
    for second in 0..8 {
      for third in 0..8 { expect_quick_answers(table_of([[first, second, third]])) }
    }
  }
}

test "building a page, editing it at the bottom and listing its mistakes take linear time" {
  set_time_limit(120s)
  step = Step(reads: ["x", "y"], defines: ["x", "z"])
  size = 50_000
  expect within_limit(a_few_searches * 2 * size, () => {
    var table = SymbolTable()
    for position in 0..size {
      id = table.append(step)
      _ = table.remove(table.insert(position, step).id)
      _ = table.move(id, max(position - 1, 0))
      _ = table.replace(id, step)
    }

    table.unused_definitions().size == size + 1 and table.undefined_uses().size == size + 1
  })
}

// Each step defines a name of its own, and reads those of the two steps above it.
fn chain(size: Size) -> SymbolTable {
  var table = SymbolTable()
  for n in 0..size {
    _ = table.append(Step(List.filled_by(min(n, 2), up => "{n - 1 - up}"), ["{n}"]))
  }

  table
}

test "recording runs, listing and planning take linear time where uses fork and rejoin" {
  set_time_limit(120s)
  size = 100_000
  expect within_limit(a_few_searches * size, () => {
    var table = chain(size)
    ids = table.ids()
    for id in ids { table.record_run(id) }
    if not table.out_of_date().is_empty() { return false }

    _ = table.replace(ids[0], Step(defines: ["0"]))
    table.out_of_date().map(each => each.step) == ids and table.plan([ids[size - 1]]) == ids
  })
}

test "recording runs with the same results takes linear time" {
  set_time_limit(120s)
  size = 100_000
  expect within_limit(a_few_searches * size, () => {
    var table = chain(size)
    ids = table.ids()
    for id in ids { table.record_run(id) }
    _ = table.replace(ids[0], Step(defines: ["0"]))
    table.record_run(ids[0], same_results: true)
    if not table.out_of_date().is_empty() { return false }

    for id in ids { table.record_run(id, same_results: true) }
    table.out_of_date().is_empty()
  })
}

test "a million runs fit in less than a byte each" {
  set_time_limit(120s)
  same_results = each(false, true)
  expect tasks.isolated(limits: tasks.Limits { memory: 500_000 }, () => {
    var table = chain(10)
    for _ in 0..100_000 {
      for id in table.ids() { table.record_run(id, same_results) }
    }

    table.out_of_date().is_empty()
  })
}

fn formula(n: Int) -> Step { Step(reads: ["rate"], defines: ["formula {n}"]) }

test "asking for each formula's plan in turn takes linear time" {
  set_time_limit(120s)
  size = 100_000
  expect within_limit(a_few_searches * 2 * size, () => {
    var table = SymbolTable()
    rate = table.append(Step(defines: ["rate"]))
    formulas = List.filled_by(size - 1, n => table.append(formula(n)))
    for id in table.ids() { table.record_run(id) }
    if not table.ids().all(id => table.plan([id]).is_empty()) { return false }

    _ = table.replace(rate, Step(defines: ["rate"]))
    for at, id in formulas {
      plan = table.plan([id])
      if plan != if at == 0 { [rate, id] } else { [id] } { return false }
      for step in plan { table.record_run(step) }
    }

    table.out_of_date().is_empty()
  })
}

test "a plan near the top of a long chain doesn't pay for the rest of it" {
  set_time_limit(120s)
  var table = chain(100_000)
  ids = table.ids()
  for id in ids { table.record_run(id) }
  _ = table.replace(ids[0], Step(defines: ["0"]))
  expect within_limit(a_few_searches * 3, () => table.plan([ids[2]]) == ids[..3])
  expect within_limit(1s, () => table.plan([ids[ids.size - 1]]) == ids)
}

// A plan may cost a little for each step that's wanted or depended on, but not for any other.
fn expect_quick_plan(table: SymbolTable, wanted: [StepId]) {
  var needed = 0
  for id in wanted {
    var next: StepId? = id
    while next is some(user) {
      needed += 1
      step = table.step(user) else panic("{user} is on the page")
      next = if step.reads.has("a") { table.resolve(user, "a") } else { none }
    }
  }

  expect within_limit(a_few_searches * (1 + needed), () => table.plan(wanted).size <= needed)
}

// Each number picks one of the page's steps.
type Picks = List<u16> where it.size <= 3

test "a plan only pays for the steps that it depends on, on any page" (
  stretches: Stretches,
  picks: Picks,
) {
  set_time_limit(120s)
  var table = table_of(stretches)
  ids = table.ids()
  if ids.is_empty() { return }

  wanted = picks.map(pick => ids[Int(pick) % ids.size])
  expect_quick_plan(table, wanted)
  for id in ids { table.record_run(id) }
  expect_quick_plan(table, wanted)
  _ = table.replace(ids[0], Step(defines: ["a"]))
  expect_quick_plan(table, wanted)
}

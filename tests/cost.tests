// How much work the calls do. A test counts CPU time in steps, so these limits don't depend on the
// machine. A call that goes over its limit fails the test.

import symbols { SafeRange, Step, SymbolTable }
import tasks

// This is enough for a few binary searches, and too little to visit a hundred steps.
const a_few_searches = 20us

fn within_limit(limit: Duration, work: fn() -> Bool fails symbols.Refusal) -> Bool {
  tasks.isolated(limits: tasks.Limits { cpu: :total(limit) }, () => work())
}

test "a cell's safe range is quick to find when every cell defines a name that none reads" {
  var table = SymbolTable()
  _ = table.append(Step(defines: ["data"]))
  cells = List.filled_by(1000, _ => table.append(Step(reads: ["data"], defines: ["figure"])))
  expect within_limit(a_few_searches, () => {
    table.safe_range(cells[0]) == SafeRange { first: 1, last: 1000 }
  })
}

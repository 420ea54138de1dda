# Names Defined Down a Page
`symbols` is a Stet package: a symbol table over an editable sequence of steps, such as a notebook's cells, a recipe for cleaning data or a list of formulas. Each step declares the names that it reads, defines and erases. A use means the nearest definition above it, and every edit tells you which uses now mean something else. Tell it when steps run, and it also tells you which must run again.

Add it to your project, giving the path of this folder:

    stet add PATH local/symbols

```stet
import local/symbols { Step, SymbolTable }

fn main() {
  var table = SymbolTable()
  load = table.append(Step(defines: ["price"]))
  total = table.append(Step(reads: ["price"], defines: ["total"]))

  // A discount goes in between, so the total now reads the discounted price.
  discount = table.insert(1, Step(reads: ["price"], defines: ["price"]))
  for change in discount.changes {
    Console.print("{change.step} has a new {change.name}")  // step #1 has a new price
  }

  Console.print("{table.resolve(total, "price") == discount.id}")  // true
  Console.print("{table.resolve(discount.id, "price") == load}")  // true

  range = table.safe_range(discount.id)
  Console.print("it can be at {range.first} to {range.last}")  // it can be at 1 to 1
}
```

demo/main.stet is a longer example. Build and run it with `stet build demo/main.stet -o tmp/demo && tmp/demo`.

## The rules
- A step first reads, then erases and then defines. Erasing a name leaves it undefined until it's defined again, and doesn't bring back an older definition.
- A name that a step both erases and defines ends up defined. So a step that makes a temporary and deletes it should declare only the erasure.
- A name is any text, compared byte for byte. One that's repeated in a step's list counts once, where it first appears.
- Two steps are equal when they read, define and erase the same names, in whatever order. So equal steps may still give a different reason for being out of date, or list their names differently.
- A *use* is a step and a name that it reads. A *definition* is a step and a name that it defines.
- Positions count from 0 at the top. A `StepId` follows its step through every edit, and isn't reused.

## Edits
| Call | What it does |
|-|-|
| `append(step)` | Adds a step at the bottom, which changes no use, and returns its id. |
| `insert(position, step)` | Adds a step at a position from 0 to `size()`. Returns its `id` and the `changes`. |
| `move(id, to)` | Moves a step so that it ends up at position `to`. Returns the changes. |
| `replace(id, step)` | Gives a step new declarations, and keeps its id. Returns the changes. |
| `remove(id)` | Removes a step. Returns the changes. |

A `Change` has the use's `step` and `name`, and the defining step `before` and `after` the edit, which is none where the use is undefined. Changes come in page order, and then by name. A use that the edit itself adds or removes isn't a change.

## Questions
| Call | What it returns |
|-|-|
| `resolve(id, name)` | The step whose definition this step sees, or none. |
| `visible_at(id)`, `visible_at_end()` | The definitions that a step sees, or that are left at the bottom, sorted by name. |
| `definitions_of(name)` | The steps that define a name, from the top. |
| `uses_of(id, name)` | The steps that use this definition, from the top. |
| `unused_definitions()` | The definitions that no step uses, from the top, and within a step in the order that it gave them. |
| `undefined_uses()` | The uses that have no definition, in that same order. |
| `safe_range(id)` | The `first` and `last` of the widest run of positions around the step to which it can move without changing any use. |
| `size()`, `ids()`, `id_at(position)`, `position_of(id)`, `step(id)` | The page itself. The last three return none if there's no such step. |

The other calls fail with a `Refusal` if they're given an id that isn't in the table (`:unknown_step`) or a position that's off the page (`:position_out_of_range`). If both are wrong, it names the id.

Only reads count as uses, so a move within a safe range can change what's left at the bottom. If that's your program's output, append a step that reads those names. They then aren't listed as unused, and safe ranges protect them. Have it read the names that must stay erased too, or a safe move may bring one back. Those are then listed as undefined uses.

Nothing ties an id to one table. A copy of a table knows the ids that it had when it was copied, so you can try an edit on one. But an id from a different table, or one that a copy gave out afterward, may name the wrong step. So if you undo edits by going back to a copy, forget the ids that were given out since, because new steps will get them.

## What must run again
The table runs nothing itself. You keep each step's results, and tell the table when a step has run.

| Call | What it does |
|-|-|
| `record_run(id)` | Notes that a step has just run. Steps may run in any order and any number of times, even when what they read is stale. This is an *ordinary* run. |
| `record_run(id, same_results: true)` | Notes a run that gave [the same results](#when-the-results-come-out-the-same) as you already held. |
| `out_of_date()` | Returns the steps that aren't up to date, from the top. Each is an `OutOfDate`, with the `step` and one `reason`. |
| `plan(wanted)` | Returns the steps to run, from the top, to bring a list of steps up to date. They're the out-of-date ones among those and the steps whose definitions they use, directly or through other steps. The list's order and repeats don't matter. It assumes that its runs will be ordinary. |

`record_run` and `plan` fail with `:unknown_step` for the first id that isn't in the table, and change nothing.

```stet
import local/symbols { Step, StepId, SymbolTable }

// Each step's code just adds a number to the values that it reads.
type Sheet {
  table: SymbolTable = SymbolTable(),
  numbers: Map<StepId, Int> = Map(),
  results: Map<StepId, Int> = Map(),
}

fn Sheet.add(edit self, take step: Step, number: Int) -> StepId {
  id = @table.append(step)
  @numbers[id] = number
  id
}

fn Sheet.result(edit self, wanted: StepId) -> Int {
  for id in @table.plan([wanted]) {
    step = @table.step(id) else panic("a plan's steps are in the table")
    definers = step.reads.filter_map(name => @table.resolve(id, name))
    @results[id] = @numbers[id] + definers.sum(definer => @results[definer])
    @table.record_run(id)
  }

  @results[wanted]
}

fn main() {
  var sheet = Sheet {}
  price = sheet.add(Step(defines: ["price"]), 100)
  _ = sheet.add(Step(defines: ["postage"]), 5)
  total = sheet.add(Step(reads: ["price", "postage"], defines: ["total"]), 0)
  Console.print("{sheet.result(total)}")  // 105, after running all three steps

  // The price's code changes, so it's replaced, although its declarations are the same.
  sheet.numbers[price] = 80
  _ = sheet.table.replace(price, Step(defines: ["price"]))

  // This prints "step #0 was edited", and then "step #2 is waiting for price".
  for stale in sheet.table.out_of_date() {
    Console.print(match stale.reason {
      :never_run => "{stale.step} hasn't run"
      :replaced => "{stale.step} was edited"
      :waiting(name) => "{stale.step} is waiting for {name}"
      :changed(name) | :newer(name) => "{stale.step} has a new {name}"
    })
  }

  Console.print("{sheet.result(total)}")  // 85, without running the postage again
}
```

A step is up to date just when none of these reasons applies. `:never_run` comes first, and then `:replaced`. After those it's the first name at fault, in the order that the step gave its reads, with the first of the other three that applies to that name.

| `Reason` | When it applies |
|-|-|
| `:never_run` | The step has never run. |
| `:replaced` | It has been replaced since its last run, even with the same declarations. |
| `:changed(name)` | The use means a different definition than at the step's last run, or has become defined or undefined. Only then and now are compared, whatever happened between. |
| `:waiting(name)` | The step that defines the name is out of date. |
| `:newer(name)` | The step that defines the name has had an ordinary run since this step's last run of either kind. |

A use that was undefined at the run and is undefined now, such as a built-in, isn't at fault. Defining or erasing a name doesn't make a step depend on that name's earlier definitions.

A step that's up to date has the result that running the whole page from the top would give it, as long as you keep to these:
- Give a step the latest results of the steps that `resolve` names. One shared set of variables won't do, since a step further down may have overwritten a name.
- Record each run whose results you keep, before any other edit or run.
- Say that a run gave the same results only if it did.
- Replace a step whenever its code changes, or anything else that it depends on and doesn't declare, such as a file that it loads.
- A copy of a table starts with the same record of runs, and keeps its own from then on. So if you undo by going back to a copy, go back to the results that you had then too.

### When the results come out the same
If every value that a step defines is just what you held for that step before the run, record the run with `same_results: true`. For the step itself, that counts as any run does. But the steps that use its definitions don't have to run again on account of it, and nor do those that use theirs.

```stet
import local/symbols { Step, SymbolTable }

fn main() {
  var table = SymbolTable()
  load = table.append(Step(defines: ["df"]))
  fit = table.append(Step(reads: ["df"], defines: ["model"]))
  for id in table.plan([fit]) { table.record_run(id) }
  held = [1, 2, 3]

  // A comment in load is fixed.
  _ = table.replace(load, Step(defines: ["df"]))
  Console.print("{table.plan([fit]).size}")  // 2, for load and fit

  loaded = [1, 2, 3]
  table.record_run(load, same_results: loaded == held)
  Console.print("{table.plan([fit]).size}")  // 0
}
```

- Ask for the plan again afterward, since it may be shorter. Carrying on with the old one is safe, but may run steps for nothing.
- It doesn't undo an ordinary run before it. A step that hasn't run since that one still has to.
- A step's first run counts as an ordinary one whatever you say, since a step that ran before it had nothing of its to read.
- So does a run of a step that defines a name which it didn't at its last run. That goes for the readers of all its names. Only the last run, of either kind, and now are compared, whatever happened between.
- Defining fewer names, reordering them, or changing what the step reads or erases doesn't stop a run from having the same results.
- Otherwise the table takes your word, and a wrong word leaves stale steps off the list. Compare with the latest values that you held, and not with older ones.

## Cost
`resolve` is a hash lookup and a binary search. `safe_range` takes a few of those for each of the step's names, however wide the range is. The exception is a step that erases a name, which searches again wherever an unused definition of that name lies between two undefined uses. `visible_at` and `visible_at_end` look at every name that the page defines or erases, however few are visible, which took 10 ms for 100,000 names. Asking either slow question of every step on such a page can take minutes.

An edit renumbers the steps that it shifts, and looks again at the uses that the edited step reaches. On a page of 100,000 steps, an edit took about 30 to 40 microseconds, and one that changed 100,000 uses took 12 ms (test/large_page.stet). A removed step's id keeps 8 bytes for the life of the table.

`record_run` resolves each of the step's reads, and keeps only its last run. A replaced step keeps its old declarations until it runs again, and if that run gives the same results, each name that it defines is looked up in them. `out_of_date` looks at the whole page, however short its answer is. On 100,000 steps that each read the two above, recording every run took 20 ms, with or without the same results, and a listing 10 to 20 ms.

`plan` only looks at the wanted steps and those that they depend on, directly or through others. It sorts them and resolves their reads, even if they're all up to date and the plan is empty. With 100,000 formulas that each read one rate, asking for every formula's plan in turn took 20 ms in all. One plan that depends on all of 100,000 steps took 35 ms. Nothing is kept from one plan to the next, so on a chain that long, asking for each step's plan, or asking again after each of thousands of runs with the same results, can take many minutes. There, ask for one plan of all the steps that you want, and ask again before those that are slow to run.

## What's proved
These hold for every page and every sequence of edits and runs.

Names and edits:
- A use resolves to the nearest earlier definition whose name hasn't been erased since, and never to its own step's.
- `visible_at`, `visible_at_end`, `definitions_of`, `uses_of`, `unused_definitions` and `undefined_uses` list all that they should and nothing else, once each, in the order given above.
- Each edit reports exactly the uses whose definition changed, once each, in page order and then by name. A change's `before` and `after` are what `resolve` gives before and after the edit.
- Moving a step within its safe range changes no use. Moving it one place past either end changes at least one, unless that place is off the page.
- A new table is empty. An edit puts the step where it was asked to, and leaves the others as they were and in their order. That's what `ids`, `id_at`, `position_of`, `size` and `step` then read back.
- A step has just the names that it was given, in the order in which they first appear.
- A removed step's id never finds a step again.

Runs and plans:
- `out_of_date` lists just the steps that aren't up to date, each with the reason given above, and `plan` returns just the out-of-date steps that are wanted or that a wanted one depends on. Both are from the top, once each.
- A definition counts as newer just when its step has had an ordinary run since the step that reads it last ran. A step's first run is always an ordinary one, and so is one that defines a name which the step's last run didn't. For any other, the table takes your word.
- After a run that defines such a name, every step that uses any of that step's definitions is out of date, whatever you said of the results.
- Recording a run of either kind leaves the page alone. An edit leaves the other steps' records of runs alone.
- A run that you say has the same results never makes an up-to-date step out of date.
- A step that isn't listed as out of date has the result that running the whole page from the top would give it. That's if results depend only on a step's code and what it reads, and you keep to the five points under [What must run again](#what-must-run-again). The table can't check either. You may say that a run gave the same results whenever it changed none of the values that you held, even if the step defines more names or fewer.
- Running a plan in order brings every wanted step up to date, and makes no other step out of date, whichever of its runs give the same results.
- With ordinary runs, no step of a plan can be left out. Until it runs, some wanted step stays out of date.
- Moving a step within its safe range changes no step's being up to date, nor its reason.

Every call:
- A call that can be refused is refused just when its id is unknown or its position is off the page. The `Refusal` names that id or position, and the table is left as it was.
- Every call ends, and none panics. Your own program can say `must not panic` and `must terminate`, and still be released. That release is only tested, by test/strict_programs.sh, on a program that makes every call.

laws/ states the main rules as a caller would see them. Their terms are defined in terms/, runs.stet, proofs/results.stet and proofs/history.stet.

The proofs assume that memory doesn't run out, and that Stet's own library does what it claims. They don't protect you from an id that came from another table, or from an edit that you undid by going back to a copy. Such an id may name the wrong step.

None of the costs above is proved. tests/cost.tests limits the work of the questions about one name, of listing unused definitions and undefined uses, of edits at the bottom of the page, of recording and listing on a long chain of uses, and of a plan by the steps that it depends on. It also limits the memory that a million runs take. The other costs were only measured.

The wording of a printed `Refusal` or `StepId`, which steps are equal, and the demo, are only tested. The tests also compare the table with a plain model that reruns the page from the top. They do that on every small page about one name, and on random edits, which give names in any order and with repeats, and have refused calls between them. They do the same for what's out of date and for plans, with runs of both kinds among the edits.

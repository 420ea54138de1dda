# Names Defined Down a Page
`symbols` is a Stet package for programs that keep an editable list of steps, such as a notebook's cells, a recipe for cleaning data or a list of formulas. You tell it which names each step reads, defines and erases. It tells you which definition each step sees, and which uses an edit has changed. If you also tell it when steps run, it tells you which of them must run again.

## A first program
In an empty folder, create a program and add the package to it. Put the path of this package's folder in place of `PATH`.

```sh
stet new . tool empty
stet add PATH local/symbols
```

Replace what's in src/main.stet with this:

```stet
import local/symbols { Step, SymbolTable }

fn main() {
  var table = SymbolTable()
  load = table.append(Step(defines: ["price"]))
  total = table.append(Step(reads: ["price"], defines: ["total"]))
  Console.print("the total reads the loaded price: {table.resolve(total, "price") == load}")

  // A discount goes in between, so the total now reads the discounted price.
  discount = table.insert(1, Step(reads: ["price"], defines: ["price"]))
  for change in discount.changes { Console.print("{change.step} has a new {change.name}") }
  Console.print("the total reads the discount: {table.resolve(total, "price") == discount.id}")

  range = table.safe_range(discount.id)
  Console.print("the discount can be at positions {range.first} to {range.last}")
}
```

Then `stet run` prints:

```text
the total reads the loaded price: true
step #1 has a new price
the total reads the discount: true
the discount can be at positions 1 to 1
```

Ids are numbered from 0 as steps are added, so step #1 is the total. You can run the other examples below in the same way. There's a longer one in demo/main.stet, which `stet run demo/main.stet` runs from this package's folder.

## Steps and names
A `SymbolTable` holds a *page* of steps, whose positions count from 0 at the top. A *use* is a step and a name that it reads, and a *definition* is a step and a name that it defines. A use means the nearest definition above it, unless the name has been erased since.

- A step first reads, then erases and then defines. Erasing a name leaves it undefined until it's defined again, and doesn't bring back an older definition.
- A name that a step both erases and defines ends up defined. So a step that makes a temporary and deletes it should declare only the erasure.
- A name is any text, and names are compared and sorted byte for byte. One that's repeated in a step's list counts once, where it first appears.
- Two steps are equal when they read, define and erase the same names, in whatever order. So equal steps may still give a different reason for being out of date, or list their names differently.

Each step gets a `StepId`, which follows it through every edit and isn't reused. A call fails with a `Refusal`, and changes nothing, if you give it an id that isn't in the table (`:unknown_step`) or a position that's off the page (`:position_out_of_range`). If both are wrong, it names the id. Only `id_at`, `position_of` and `step` return none instead.

**Nothing ties an id to one table.** A copy of a table knows the ids that it had when it was copied, so you can try an edit on one. But an id from a different table, or one that a copy gave out afterward, may name the wrong step. So if you undo edits by going back to a copy, forget the ids that were given out since, because new steps will get them.

## Editing the page
| Call | What it does |
|-|-|
| `append(step)` | It adds a step at the bottom, which changes no use, and returns its id. |
| `insert(position, step)` | It adds a step at a position from 0 to `size()`, and returns its `id` and the `changes`. |
| `move(id, to)` | It moves a step so that it ends up at position `to`, and returns the changes. |
| `replace(id, step)` | It gives a step new declarations, keeps its id, and returns the changes. |
| `remove(id)` | It removes a step, and returns the changes. |

A `Change` has the use's `step` and `name`, and the defining step `before` and `after` the edit, which is none where the use is undefined. Changes come in page order, and then by name. A use that the edit itself adds or removes isn't a change.

## Asking about names
| Call | What it returns |
|-|-|
| `resolve(id, name)` | The step whose definition this step sees, or none. |
| `visible_at(id)`, `visible_at_end()` | The definitions that a step sees, or that are left at the bottom, sorted by name. |
| `definitions_of(name)` | The steps that define a name, from the top. |
| `uses_of(id, name)` | The steps that use this definition, from the top. |
| `unused_definitions()` | The definitions that no step uses, from the top, and within a step in the order that it gave them. |
| `undefined_uses()` | The uses that have no definition, in that same order. |
| `safe_range(id)` | The `first` and `last` of the widest range of positions around the step in which it can move without changing any use. |
| `size()`, `ids()`, `id_at(position)`, `position_of(id)`, `step(id)` | The page itself. The last three return none if there's no such step. |

**A safe move can bring back an erased name.** Only reads count as uses, so a move within a safe range can change what's left at the bottom. If that's your program's output, append a step that reads those names. They then aren't listed as unused, and safe ranges protect them. Have it read the names that must stay erased too, which are then listed as undefined uses.

## What must run again
The table runs nothing itself. You keep each step's results, and tell the table when a step has run.

| Call | What it does |
|-|-|
| `record_run(id)` | It notes that a step has just run. Steps may run in any order and any number of times, even when what they read is out of date. You can add `same_results: true`, as [Ordinary runs](#ordinary-runs) explains. |
| `out_of_date()` | It returns the steps that aren't up to date, from the top. Each is an `OutOfDate`, with the `step` and one `reason`. |
| `plan(wanted)` | It returns the steps to run, from the top, to bring a list of steps up to date. They're the out-of-date ones among those and the steps whose definitions they use, directly or through other steps. The list's order and repeats don't matter. If it has unknown ids, the refusal names the first. |

This program keeps a sheet of numbers, and only runs the steps that it has to.

```stet
import local/symbols { Step, StepId, SymbolTable }

// Each step's code just adds a number to the values that it reads.
type Sheet {
  table: SymbolTable = SymbolTable(),
  numbers: Map<StepId, Int> = Map(),
  results: Map<StepId, Int> = Map(),
}

fn Sheet.add(edit self, take step: Step, number: Int) -> StepId {
  id = @table.append(step)
  @numbers[id] = number
  id
}

fn Sheet.result(edit self, wanted: StepId) -> Int {
  for id in @table.plan([wanted]) {
    step = @table.step(id) else panic("a plan's steps are in the table")
    definers = step.reads.filter_map(name => @table.resolve(id, name))
    @results[id] = @numbers[id] + definers.sum(definer => @results[definer])
    @table.record_run(id)
  }

  @results[wanted]
}

fn main() {
  var sheet = Sheet {}
  price = sheet.add(Step(defines: ["price"]), 100)
  _ = sheet.add(Step(defines: ["postage"]), 5)
  total = sheet.add(Step(reads: ["price", "postage"], defines: ["total"]), 0)
  Console.print("the total is {sheet.result(total)}")  // This runs all three steps.

  // The price's code changes, so it's replaced, although its declarations are the same.
  sheet.numbers[price] = 80
  _ = sheet.table.replace(price, Step(defines: ["price"]))

  for listed in sheet.table.out_of_date() {
    Console.print(match listed.reason {
      :never_run => "{listed.step} hasn't run"
      :replaced => "{listed.step} was edited"
      :waiting(name) => "{listed.step} is waiting for {name}"
      :changed(name) | :newer(name) => "{listed.step} has a new {name}"
    })
  }

  Console.print("the total is {sheet.result(total)}")  // This doesn't run the postage again.
}
```

It prints:

```text
the total is 105
step #0 was edited
step #2 is waiting for price
the total is 85
```

### Why a step is out of date
A step is up to date just when none of these reasons applies. `:never_run` comes first, and then `:replaced`. After those it's the first name at fault, in the order that the step gave its reads, with the first of the other three that applies to that name.

| `Reason` | When it applies |
|-|-|
| `:never_run` | The step has never run. |
| `:replaced` | It has been replaced since its last run, even with the same declarations. |
| `:changed(name)` | The use means a different definition than at the step's last run, or has become defined or undefined. Only then and now are compared, whatever happened between. |
| `:waiting(name)` | The step that defines the name is out of date. |
| `:newer(name)` | The step that defines the name has had an [ordinary run](#ordinary-runs) since this step's last run of either kind. |

A use that was undefined at the run and is undefined now, such as a built-in, isn't at fault. Defining or erasing a name doesn't make a step depend on that name's earlier definitions.

### What you must keep to
A step that's up to date has the result that running the whole page from the top would give it, as long as you keep to these five points. The table can't check them.

1. Give a step the latest results of the steps that `resolve` names. One shared set of variables won't do, since a step further down may have overwritten a name.
2. Record each run whose results you keep, before any other edit or run.
3. Say that a run gave the same results only if it did.
4. Replace a step whenever its code changes, or anything else that it depends on and doesn't declare, such as a file that it loads.
5. A copy of a table starts with the same record of runs, and keeps its own from then on. So if you undo by going back to a copy, go back to the results that you had then too.

### Ordinary runs
After an *ordinary* run of a step, the steps that use any of its definitions have to run again. But if every value that the step defines is just what you held for it before the run, you can record the run with `same_results: true`. That counts as any run does for the step itself, and its readers don't have to run again on account of it, nor do theirs.

A run is ordinary just when one of these holds:

- You didn't say that it gave the same results.
- It's the step's first run, since a step that ran before it had nothing of its to read.
- The step defines a name that it didn't at its last run, of either kind. Only then and now are compared, whatever happened between.

So a step can define fewer names, reorder them, or read or erase others, and still give the same results. Beyond that the table takes your word, and a wrong word leaves steps off the list that have to run. Compare with the latest values that you held, and not with older ones.

```stet
import local/symbols { Step, SymbolTable }

fn main() {
  var table = SymbolTable()
  load = table.append(Step(defines: ["df"]))
  fit = table.append(Step(reads: ["df"], defines: ["model"]))
  for id in table.plan([fit]) { table.record_run(id) }
  held = [1, 2, 3]

  // A comment in load is fixed.
  _ = table.replace(load, Step(defines: ["df"]))
  Console.print("{table.plan([fit]).size} steps to run")

  loaded = [1, 2, 3]
  table.record_run(load, same_results: loaded == held)
  Console.print("{table.plan([fit]).size} steps to run")
}
```

It prints:

```text
2 steps to run
0 steps to run
```

A run with the same results doesn't undo an ordinary run before it, so a reader that hasn't run since that one still has to. A plan assumes that its runs will be ordinary, so it may be shorter if you ask again after one that wasn't. Carrying on with the old plan is safe, but may run steps for nothing.

## Large pages
On a page of 100,000 steps, each of these takes milliseconds, so repeating one for every step can take minutes:

- **`plan`** looks at all the steps that the wanted ones depend on, even if they're up to date, and keeps nothing for the next plan. On a very long chain of steps, don't ask for each step's plan, or ask again after every run with the same results. Ask for one plan of all the steps that you want, and ask again only before those that are slow to run.
- **`out_of_date`** looks at the whole page, however short its answer is.
- **`visible_at` and `visible_at_end`** look at every name that the page defines or erases, however few are visible. To ask about one name, use `resolve`.
- **`safe_range` of a step that erases a name** searches again wherever an unused definition of that name lies between two undefined uses.

These times were measured with 100,000 steps or names, most of them by test/large_page.stet.

| Call | What its time depends on | What was measured |
|-|-|-|
| `resolve` | It's a hash lookup and a binary search. | It wasn't timed alone. |
| `safe_range` | It takes a few such searches for each of the step's names, however wide the range is, apart from the erasures above. | Finding every step's range took 20 to 60 ms. |
| `visible_at`, `visible_at_end` | They sort all the page's names. | One call took 10 ms. |
| An edit | It renumbers the steps that it shifts, and looks again at the uses that the edited step reaches. | One took up to about 50 microseconds, or 12 ms if it changed 100,000 uses. |
| `record_run` | It resolves each of the step's reads. If a replaced step gives the same results, it also looks up each name that the step defines. | Recording every run took about 20 ms where each step reads two names, with or without the same results. |
| `out_of_date` | It resolves the reads of the whole page. | One call took 10 to 25 ms on that page. |
| `plan` | It sorts the wanted steps and those that they depend on, and resolves their reads. | One plan that needs the whole page took 35 ms. Where each step reads only the first, all of their plans took 20 ms together. |

Memory doesn't grow with the number of runs, since only each step's last is kept. A replaced step keeps its old declarations until it runs again, and a removed step's id keeps 8 bytes for the life of the table.

## What's proved
These hold for every page and every sequence of edits and runs. The proofs assume that memory doesn't run out, and that Stet's own library does what it claims. They don't protect you from an id that came from another table, or from an edit that you undid by going back to a copy.

### Names and edits
- A use resolves to the nearest earlier definition whose name hasn't been erased since, and never to its own step's.
- `visible_at`, `visible_at_end`, `definitions_of`, `uses_of`, `unused_definitions` and `undefined_uses` list all that they should and nothing else, once each, in the order given above.
- Each edit reports exactly the uses whose definition changed, once each, in page order and then by name. A change's `before` and `after` are what `resolve` gives before and after the edit.
- Moving a step within its safe range changes no use. Moving it one place past either end changes at least one, unless that place is off the page.
- A new table is empty. An edit puts the step where it was asked to, and leaves the others as they were and in their order. That's what `ids`, `id_at`, `position_of`, `size` and `step` then read back.
- A step has just the names that it was given, in the order in which they first appear.
- A removed step's id never finds a step again.

### Runs and plans
- `out_of_date` lists just the steps that aren't up to date, each with the reason given above, and `plan` returns just the out-of-date steps that are wanted or that a wanted one depends on. Both are from the top, once each.
- A definition counts as newer just when its step has had an [ordinary run](#ordinary-runs) since the step that reads it last ran.
- After a run that defines a name which the step's last run didn't, every step that uses any of that step's definitions is out of date, whatever you said of the results.
- Recording a run of either kind leaves the page alone. An edit leaves the other steps' records of runs alone.
- A run that you say has the same results never makes an up-to-date step out of date.
- A step that isn't listed as out of date has the result that running the whole page from the top would give it. That's if results depend only on a step's code and what it reads, and you keep to [the five points](#what-you-must-keep-to). You may say that a run gave the same results whenever it changed none of the values that you held, even if the step defines more names or fewer.
- Running a plan in order brings every wanted step up to date, and makes no other step out of date, whichever of its runs give the same results.
- With ordinary runs, no step of a plan can be left out. Until it runs, some wanted step stays out of date.
- Moving a step within its safe range changes no step's being up to date, nor its reason.

### Every call
- A call that can be refused is refused just when its id is unknown or its position is off the page. The `Refusal` names that id or position, and the table is left as it was.
- Every call ends, and none panics.

## What's only tested
- A program of yours can say `must not panic` and `must terminate`, and still be released. test/strict_programs.sh releases one that makes every call.
- None of the costs above is proved. tests/cost.tests limits the work of the questions about one name, of listing unused definitions and undefined uses, of edits at the bottom of the page, of recording and listing on a long chain of uses, and of a plan by the steps that it depends on. It also limits the memory that a million runs take. The other costs were only measured.
- The wording of a printed `Refusal` or `StepId`, which steps are equal, the demo and this page's examples are only tested.

The tests also compare the table with a plain model that reruns the page from the top. They do that on every small page about one name, and on random edits, which give names in any order and with repeats, and have refused calls between them. They do the same for what's out of date and for plans, with runs of both kinds among the edits.

## Working on the package
To check a change, run `stet prove --thorough` and then `stet test --thorough --scripts`. NOTES.md has the rules that must always hold.

- The calls are in symbols.stet, edits.stet, safe_range.stet and out_of_date.stet. They're built on step.stet, page.stet, index.stet, indexes.stet and runs.stet.
- The laws in laws/ state the main rules as a caller would see them, and proved.stet gathers them.
- The claims' terms are defined in terms/, runs.stet, proofs/results.stet and proofs/history.stet. The rest of proofs/ holds lemmas.
- The spec functions, proofs/history.stet and the model in tests/model.tests repeat some of the code's rules on purpose. Keep them apart from the code, so that one slip can't change both.

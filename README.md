# Names Defined Down a Page
`symbols` is a Stet package: a symbol table over an editable sequence of steps, such as a notebook's cells, a recipe for cleaning data or a list of formulas. Each step declares the names that it reads, defines and erases. A use means the nearest definition above it, and every edit tells you which uses now mean something else.

Add it to your project, giving the path of this folder:

    stet add PATH local/symbols

```stet
import local/symbols { Step, SymbolTable }

fn main() {
  var table = SymbolTable()
  load = table.append(Step(defines: ["price"]))
  total = table.append(Step(reads: ["price"], defines: ["total"]))

  // A discount goes in between, so the total now reads the discounted price.
  discount = table.insert(1, Step(reads: ["price"], defines: ["price"]))
  for change in discount.changes {
    Console.print("{change.step} has a new {change.name}")  // step #1 has a new price
  }

  Console.print("{table.resolve(total, "price") == discount.id}")  // true
  Console.print("{table.resolve(discount.id, "price") == load}")  // true

  range = table.safe_range(discount.id)
  Console.print("it can be at {range.first} to {range.last}")  // it can be at 1 to 1
}
```

demo/main.stet is a longer example. Build and run it with `stet build demo/main.stet -o tmp/demo && tmp/demo`.

## The rules
- A step first reads, then erases and then defines. Erasing a name leaves it undefined until it's defined again, and doesn't bring back an older definition.
- A name that a step both erases and defines ends up defined. So a step that makes a temporary and deletes it should declare only the erasure.
- A name is any text, compared byte for byte. One that's repeated in a step's list counts once, where it first appears.
- A *use* is a step and a name that it reads. A *definition* is a step and a name that it defines.
- Positions count from 0 at the top. A `StepId` follows its step through every edit, and isn't reused.

## Edits
| Call | What it does |
|-|-|
| `append(step)` | Adds a step at the bottom, which changes no use, and returns its id. |
| `insert(position, step)` | Adds a step at a position from 0 to `size()`. Returns its `id` and the `changes`. |
| `move(id, to)` | Moves a step so that it ends up at position `to`. Returns the changes. |
| `replace(id, step)` | Gives a step new declarations, and keeps its id. Returns the changes. |
| `remove(id)` | Removes a step. Returns the changes. |

A `Change` has the use's `step` and `name`, and the defining step `before` and `after` the edit, which is none where the use is undefined. Changes come in page order, and then by name. A use that the edit itself adds or removes isn't a change.

## Questions
| Call | What it returns |
|-|-|
| `resolve(id, name)` | The step whose definition this step sees, or none. |
| `visible_at(id)`, `visible_at_end()` | The definitions that a step sees, or that are left at the bottom, sorted by name. |
| `definitions_of(name)` | The steps that define a name, from the top. |
| `uses_of(id, name)` | The steps that use this definition, from the top. |
| `unused_definitions()` | The definitions that no step uses, from the top, and within a step in the order that it gave them. |
| `undefined_uses()` | The uses that have no definition, in that same order. |
| `safe_range(id)` | The `first` and `last` of the widest run of positions around the step to which it can move without changing any use. |
| `size()`, `ids()`, `id_at(position)`, `position_of(id)`, `step(id)` | The page itself. The last three return none if there's no such step. |

The other calls fail with a `Refusal` if they're given an id that isn't in the table (`:unknown_step`) or a position that's off the page (`:position_out_of_range`). If both are wrong, it names the id.

Only reads count as uses, so a move within a safe range can change what's left at the bottom. If that's your program's output, append a step that reads those names. They then aren't listed as unused, and safe ranges protect them. Have it read the names that must stay erased too, or a safe move may bring one back. Those are then listed as undefined uses.

Nothing ties an id to one table. A copy of a table knows the ids that it had when it was copied, so you can try an edit on one. But an id from a different table, or one that a copy gave out afterward, may name the wrong step. So if you undo edits by going back to a copy, forget the ids that were given out since, because new steps will get them.

## Cost
`resolve` is a hash lookup and a binary search. `safe_range` takes a few of those for each of the step's names, however wide the range is. The exception is a step that erases a name, which searches again wherever an unused definition of that name lies between two undefined uses. `visible_at` and `visible_at_end` look at every name that the page defines or erases, however few are visible, which took 10 ms for 100,000 names. Asking either slow question of every step on such a page can take minutes.

An edit renumbers the steps that it shifts, and looks again at the uses that the edited step reaches. On a page of 100,000 steps, an edit took about 30 to 40 microseconds, and one that changed 100,000 uses took 12 ms (test/large_page.stet). A removed step's id keeps 8 bytes for the life of the table.

## What's proved
These hold for every page and every sequence of edits. meaning.stet defines their terms, and proved.stet states the main ones again using only the public calls.
- A use resolves to the nearest earlier definition whose name hasn't been erased since, and never to its own step's.
- `visible_at`, `visible_at_end`, `definitions_of`, `uses_of`, `unused_definitions` and `undefined_uses` list all that they should and nothing else, once each, in the order given above.
- Each edit reports exactly the uses whose definition changed, once each, in page order and then by name, with the `before` and `after` that `resolve` gives on each side of the edit.
- Moving a step within its safe range changes no use. Moving it one place further changes at least one, or is off the page.
- A new table is empty. An edit puts the step where it was asked to, and leaves the others as they were and in their order. That's what `ids`, `id_at`, `position_of`, `size` and `step` then read back.
- A step has just the names that it was given, in the order in which they first appear.
- A call that can be refused is refused just when its id is unknown or its position is off the page. The `Refusal` names that id or position, and the table is left as it was.
- A removed step's id never finds a step again.
- Every call ends, and none panics.

The proofs assume that memory doesn't run out, and that Stet's own library does what it claims. They say nothing of which step an id from another table names, or of the costs above. tests/cost.tests limits the work of the questions about one name, of listing unused definitions and undefined uses, and of edits at the bottom of the page. The other costs were only measured.

The wording of a printed `Refusal` or `StepId`, and the demo, are only tested. The tests also compare the table with a plain model that reruns the page from the top. They do that on every small page about one name, and on random edits, which give names in any order and with repeats, and have refused calls between them.

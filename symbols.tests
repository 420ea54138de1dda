fn table_of(page: [Step]) -> (SymbolTable, List<StepId>) {
  var table = SymbolTable(), ids = List<StepId>()
  for step in page { ids.push(table.append(step)) }
  (table, ids)
}

fn defines(name: Str) -> Step { Step(defines: [name]) }
fn reads(name: Str) -> Step { Step(reads: [name]) }
fn erases(name: Str) -> Step { Step(erases: [name]) }

test "a use sees the nearest definition above it, and none below" {
  (table, ids) = table_of([reads("x"), defines("x"), defines("x"), reads("x"), defines("x")])
  expect table.resolve(ids[0], "x") is none
  expect table.resolve(ids[3], "x") == ids[2]
  expect table.definitions_of("x") == [ids[1], ids[2], ids[4]]
}

test "a step's reads come before its own definitions and erasures" {
  last = each(Step(reads: ["x"], defines: ["x"]), Step(reads: ["x"], erases: ["x"]))
  (table, ids) = table_of([defines("x"), last])
  expect table.resolve(ids[1], "x") == ids[0]
}

test "erasing a name doesn't bring back an older definition" {
  (table, ids) = table_of([defines("x"), defines("x"), erases("x"), reads("x")])
  expect table.resolve(ids[3], "x") is none
  expect table.definitions_of("x") == [ids[0], ids[1]]
}

test "a name that a step both erases and defines ends up defined" {
  (table, ids) = table_of([defines("x"), Step(defines: ["x"], erases: ["x"]), reads("x")])
  expect table.resolve(ids[2], "x") == ids[1]
}

test "what's visible is sorted by name, and leaves out the step's own definitions" {
  (table, ids) = table_of([Step(defines: ["b", "a"]), Step(defines: ["c"], erases: ["a"])])
  expect table.visible_at(ids[0]) == []
  expect table.visible_at(ids[1]).map(each => each.name) == ["a", "b"]
  expect table.visible_at_end()
    == [Definition { step: ids[0], name: "b" }, Definition { step: ids[1], name: "c" }]
}

test "any text is a name, and spelling counts" {
  (table, _) = table_of([Step(defines: ["", "é", "E", "e", "unit price"]), erases("e")])
  expect table.visible_at_end().map(each => each.name) == ["", "E", "unit price", "é"]
}

test "steps are equal when they have the same names in each role, in whatever order" {
  step = Step(["a", "b"], ["c", "d"], ["e", "f"])
  expect step == Step(["b", "a", "b"], ["d", "c"], ["f", "e"])
  expect step != Step(["a"], ["c", "d"], ["e", "f"])
  expect step != Step(["a", "b"], ["c"], ["e", "f"])
  expect step != Step(["a", "b"], ["c", "d"], ["e"])
  expect step != Step(["c", "d"], ["a", "b"], ["e", "f"])
}

test "steps can be found by id and by position" {
  (table, ids) = table_of([defines("x"), reads("x")])
  expect table.size() == 2 and table.ids() == ids
  expect table.id_at(1) == ids[1] and table.id_at(2) is none and table.id_at(-1) is none
  expect table.position_of(ids[1]) == 1 and table.step(ids[1]) == reads("x")
}

test "a new definition takes over the uses down to the next one, including that step's own" {
  increment = Step(reads: ["x"], defines: ["x"])
  var (table, ids) = table_of([defines("x"), reads("x"), reads("x"), increment, reads("x")])
  inserted = table.insert(2, increment)
  expect inserted.changes == [
    Change { step: ids[2], name: "x", before: ids[0], after: inserted.id },
    Change { step: ids[3], name: "x", before: ids[0], after: inserted.id },
  ]
}

test "erasing a name that's already undefined changes nothing" {
  var (table, _) = table_of([defines("x"), erases("x"), reads("x")])
  expect table.insert(2, erases("x")).changes == []
}

test "removing an erasure brings the definition back, and removing that leaves none" {
  var (table, ids) = table_of([defines("x"), erases("x"), reads("x")])
  expect table.remove(ids[1]) == [Change { step: ids[2], name: "x", before: none, after: ids[0] }]
  expect table.remove(ids[0]) == [Change { step: ids[2], name: "x", before: ids[0], after: none }]
}

test "changes are in page order, and then by name" {
  var (table, ids) = table_of([reads("c"), Step(reads: ["b", "a"])])
  changes = table.insert(0, Step(defines: ["b", "c", "a"])).changes
  expect changes.map(each => (each.step, each.name))
    == [(ids[0], "c"), (ids[1], "a"), (ids[1], "b")]
}

test "an insertion off the page is refused" {
  var (table, ids) = table_of([reads("x")])
  position = each(-1, 2, Int.min_value(), Int.max_value())
  expect table.insert(position, defines("x")) fails :position_out_of_range(position)
  expect table.ids() == ids
}

test "a removed step is unknown to every call" {
  var (table, ids) = table_of([defines("x"), reads("x")])
  gone = ids[0]
  _ = table.remove(gone)
  expect table.position_of(gone) is none and table.step(gone) is none
  expect table.resolve(gone, "x") fails :unknown_step(gone)
  expect table.visible_at(gone) fails :unknown_step(gone)
  expect table.uses_of(gone, "x") fails :unknown_step(gone)
  expect table.safe_range(gone) fails :unknown_step(gone)
  expect table.remove(gone) fails :unknown_step(gone)
  expect table.move(gone, 0) fails :unknown_step(gone)
  expect table.replace(gone, Step()) fails :unknown_step(gone)
}

test "an id that the table never gave out is unknown" {
  (_, others) = table_of([Step(), Step()])
  stranger = others[1]
  var (table, _) = table_of([Step()])
  expect table.position_of(stranger) is none and table.step(stranger) is none
  expect table.remove(stranger) fails :unknown_step(stranger)
}

test "a refusal says what was wrong" {
  (_, ids) = table_of([Step()])
  expect "{Refusal.unknown_step(ids[0])}" == "step #0 isn't in the table"
  expect "{Refusal.position_out_of_range(-1)}" == "position -1 is out of range"
}

test "a move reports the uses that it leaves, those that it takes over, and its own" {
  increment = Step(reads: ["x"], defines: ["x"])
  var (table, ids) = table_of([defines("x"), increment, reads("x"), defines("x"), reads("x")])
  expect table.move(ids[1], 3) == [
    Change { step: ids[2], name: "x", before: ids[1], after: ids[0] },
    Change { step: ids[1], name: "x", before: ids[0], after: ids[3] },
    Change { step: ids[4], name: "x", before: ids[3], after: ids[1] },
  ]
}

test "a use that sees the moved step in both places isn't reported" {
  var (table, ids) = table_of([Step(), defines("x"), Step(), reads("x")])
  expect table.move(ids[1], each(0..3)) == []
}

test "a move off the page is refused" {
  var (table, ids) = table_of([defines("x"), reads("x")])
  to = each(-1, 2, Int.min_value(), Int.max_value())
  expect table.move(ids[0], to) fails :position_out_of_range(to)
  expect table.ids() == ids
}

test "replacing a step reports only the names that it stops or starts defining" {
  var (table, ids) = table_of([Step(defines: ["a", "b"]), Step(reads: ["a", "b", "c"])])
  expect table.replace(ids[0], Step(defines: ["b", "c"])) == [
    Change { step: ids[1], name: "a", before: ids[0], after: none },
    Change { step: ids[1], name: "c", before: none, after: ids[0] },
  ]
}

test "a definition is unused if it's redefined or erased before anything reads it" {
  increment = Step(reads: ["x"], defines: ["x"])
  (table, ids) = table_of([defines("x"), defines("x"), increment, erases("x"), reads("x")])
  expect table.unused_definitions()
    == [Definition { step: ids[0], name: "x" }, Definition { step: ids[2], name: "x" }]

  expect table.uses_of(ids[1], "x") == [ids[2]] and table.uses_of(ids[3], "x") == []
}

test "a use is undefined above the first definition and below an erasure" {
  (table, ids) = table_of([Step(["x"], ["x"]), reads("x"), erases("x"), reads("x"), erases("y")])
  expect table.undefined_uses()
    == [Use { step: ids[0], name: "x" }, Use { step: ids[3], name: "x" }]
}

fn range_of(page: [Step], position: Size) -> (Size, Size) {
  (table, ids) = table_of(page)
  range = table.safe_range(ids[position])
  (range.first, range.last)
}

test "a step stays between the definition that it reads and the first use of its own" {
  middle = Step(reads: ["a"], defines: ["b"])
  expect range_of([Step(), defines("a"), Step(), middle, Step(), reads("b")], 3) == (2, 4)
}

test "a step that's alone, or shares no names, can go anywhere" {
  expect range_of([Step(["x"], ["x"])], 0) == (0, 0)
  expect range_of([defines("x"), Step(["y"], ["z"]), reads("x")], 1) == (0, 2)
}

test "two definitions can pass each other only if neither is used" {
  expect range_of([defines("x"), defines("x")], 0) == (0, 1)
  expect range_of([defines("x"), defines("x"), reads("x")], 0) == (0, 0)
  expect range_of([defines("x"), defines("x"), reads("x")], 1) == (1, 1)
}

test "erasures and undefined uses can pass each other" {
  page = [defines("x"), erases("x"), reads("x"), erases("x"), reads("x")]
  expect range_of(page, 2) == (2, 4)
  expect range_of(page, 3) == (0, 4)
}

test "the range stops at the first unsafe position, even if there's a safe one beyond" {
  var (table, ids) = table_of([defines("x"), defines("x"), reads("x")])
  expect table.safe_range(ids[0]).last == 0
  expect table.move(ids[0], 2) == []
}

test "unused and undefined names keep the order that their step gave them" {
  (table, _) = table_of([Step(reads: ["z", "y", "z"], defines: ["b", "a", "b"])])
  expect table.undefined_uses().map(each => each.name) == ["z", "y"]
  expect table.unused_definitions().map(each => each.name) == ["b", "a"]
}

test "an edit can be tried on a copy, which knows the same ids" {
  (table, ids) = table_of([defines("x"), reads("x")])
  var trial = copy table
  expect trial.remove(ids[0]).size == 1
  expect table.resolve(ids[1], "x") == ids[0]
}

test "a removed step's run is forgotten" {
  var (table, ids) = table_of([reads("x")])
  table.record_run(ids[0])
  _ = table.remove(ids[0])
  expect table.runs.last.is_empty()
}

test "a safe move of an erasure can bring its name back at the bottom" {
  var (table, ids) = table_of([Step(defines: ["city", "ssn"]), erases("ssn")])
  expect table.safe_range(ids[1]) == SafeRange { first: 0, last: 1 }
  expect table.move(ids[1], 0) == []
  expect table.visible_at_end()
    == [Definition { step: ids[0], name: "city" }, Definition { step: ids[0], name: "ssn" }]
}

test "a step that reads an erased name keeps a safe move from bringing it back" {
  names: List<Text> = ["city", "ssn"]
  var (table, ids) = table_of([Step(defines: names), erases("ssn"), Step(reads: names)])
  expect table.safe_range(ids[1]) == SafeRange { first: 1, last: 1 }
  expect table.undefined_uses() == [Use { step: ids[2], name: "ssn" }]
  expect table.unused_definitions() == [Definition { step: ids[0], name: "ssn" }]
  expect table.move(ids[1], 0)
    == [Change { step: ids[2], name: "ssn", before: none, after: ids[0] }]
}

test "names are compared and sorted by their UTF-8 bytes" {
  (table, ids) = table_of([Step(defines: ["\u{1F600}", "\u{FFEE}", "\u{E9}"]), reads("e\u{301}")])
  expect table.undefined_uses() == [Use { step: ids[1], name: "e\u{301}" }]
  expect table.visible_at_end().map(each => each.name) == ["\u{E9}", "\u{FFEE}", "\u{1F600}"]
}

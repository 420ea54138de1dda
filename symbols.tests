fn table_of(page: [Step]) -> (SymbolTable, List<StepId>) {
  var table = SymbolTable(), ids = List<StepId>()
  for step in page { ids.push(table.append(step)) }
  (table, ids)
}

fn defines(name: Str) -> Step { Step(defines: [name]) }
fn reads(name: Str) -> Step { Step(reads: [name]) }
fn erases(name: Str) -> Step { Step(erases: [name]) }

test "a use sees the nearest definition above it, and none below" {
  (table, ids) = table_of([reads("x"), defines("x"), defines("x"), reads("x"), defines("x")])
  expect table.resolve(ids[0], "x") is none
  expect table.resolve(ids[3], "x") == ids[2]
  expect table.definitions_of("x") == [ids[1], ids[2], ids[4]]
}

test "a step's reads come before its own definitions and erasures" {
  last = each(Step(reads: ["x"], defines: ["x"]), Step(reads: ["x"], erases: ["x"]))
  (table, ids) = table_of([defines("x"), last])
  expect table.resolve(ids[1], "x") == ids[0]
}

test "erasing a name doesn't bring back an older definition" {
  (table, ids) = table_of([defines("x"), defines("x"), erases("x"), reads("x")])
  expect table.resolve(ids[3], "x") is none
  expect table.definitions_of("x") == [ids[0], ids[1]]
}

test "a name that a step both erases and defines ends up defined" {
  (table, ids) = table_of([defines("x"), Step(defines: ["x"], erases: ["x"]), reads("x")])
  expect table.resolve(ids[2], "x") == ids[1]
}

test "what's visible is sorted by name, and leaves out the step's own definitions" {
  (table, ids) = table_of([Step(defines: ["b", "a"]), Step(defines: ["c"], erases: ["a"])])
  expect table.visible_at(ids[0]) == []
  expect table.visible_at(ids[1]).map(each => each.name) == ["a", "b"]
  expect table.visible_at_end()
    == [Definition { step: ids[0], name: "b" }, Definition { step: ids[1], name: "c" }]
}

test "any text is a name, and spelling counts" {
  (table, _) = table_of([Step(defines: ["", "é", "E", "e", "unit price"]), erases("e")])
  expect table.visible_at_end().map(each => each.name) == ["", "E", "unit price", "é"]
}

test "steps can be found by id and by position" {
  (table, ids) = table_of([defines("x"), reads("x")])
  expect table.size() == 2 and table.ids() == ids
  expect table.id_at(1) == ids[1] and table.id_at(2) is none and table.id_at(-1) is none
  expect table.position_of(ids[1]) == 1 and table.step(ids[1]) == reads("x")
}

fn page_of(count: Size) -> (Page, List<StepId>) {
  var page = Page.new(), ids = List<StepId>()
  for position in 0..count { ids.push(page.insert(position, Step())) }
  (page, ids)
}

test "an insertion pushes the later steps down" {
  var (page, ids) = page_of(3)
  added = page.insert(1, Step())
  expect page.find(added) == 1
  expect ids.map(id => page.find(id)) == [0, 2, 3]
}

test "a moved step ends up at the position asked for, and the others keep their order" {
  var (page, ids) = page_of(4)
  from = each(0..4)
  to = each(0..4)
  page.move(from, to)

  moved = ids.remove(from)
  ids.insert(to, moved)
  expect page.rows.map(row => row.id) == ids
  expect ids.map(id => page.find(id)) == [0, 1, 2, 3]
}

test "a removed step's id doesn't name the step that takes its place" {
  var (page, ids) = page_of(3)
  position = each(0..3)
  page.remove(position)
  expect page.find(ids[position]) is none

  added = page.insert(position, Step())
  expect not ids.has(added) and page.find(ids[position]) is none
}

test "a replaced step keeps its id" {
  var (page, ids) = page_of(2)
  page.replace(1, Step(reads: ["x", "x"]))
  expect page.find(ids[1]) == 1 and page.rows[1].step.reads.keys() == ["x"]
}

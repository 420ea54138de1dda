import ./step { Step }

// Inserts each step at the top, so that page order is the opposite of id order.
fn indexed(role: Role, steps: [Step]) -> (Page, Index) {
  var page = Page.new(), index = Index.new(role)
  for step in reverse steps {
    _ = page.insert(0, step)
    index.add(page, 0)
  }

  (page, index)
}

fn sample() -> List<Step> {
  [Step(defines: ["x"]), Step(reads: ["x"]), Step(erases: ["x"]), Step([], ["x"], ["x", "y"])]
}

test "the writers of a name are the steps that define or erase it, once each" {
  (page, writers) = indexed(:writer, sample())
  expect writers.between(page, "x", 0, 4) == [0, 2, 3]
  expect writers.between(page, "x", 1, 3) == [2]
  expect writers.between(page, "y", 0, 4) == [3]
  expect writers.between(page, "z", 0, 4) == []
}

test "a search upward leaves out its position, and one downward includes it" {
  (page, readers) = indexed(:reader, sample())
  expect readers.last_above(page, "x", 1) is none and readers.last_above(page, "x", 2) == 1
  expect readers.first_from(page, "x", 1) == 1 and readers.first_from(page, "x", 2) is none
}

test "a name is forgotten along with its last step" {
  var (page, writers) = indexed(:writer, sample())
  writers.remove(page, 3)
  page.remove(3)
  expect writers.names() == ["x"] and writers.between(page, "x", 0, 3) == [0, 2]
}

import ./step { Step }

fn three_ids() -> (StepId, StepId, StepId) {
  var page = Page.new()
  (page.insert(0, Step()), page.insert(1, Step()), page.insert(2, Step()))
}

test "only a step's last run is kept" {
  (a, b, _) = three_ids()
  var runs = Runs.new()
  runs.record(a, [none])
  runs.record(b, [])
  expect runs.has_run_since(b, a) and not runs.has_run_since(a, b)

  runs.mark_replaced(a)
  runs.record(a, [b])
  expect runs.has_run_since(a, b) and not runs.has_run_since(b, a)
  expect runs.last.size == 2 and runs.last[a].sources == [b] and not runs.last[a].is_replaced
}

test "a step that hasn't run, or is forgotten, has no record" {
  (a, b, _) = three_ids()
  var runs = Runs.new()
  runs.mark_replaced(a)
  runs.record(b, [])
  runs.forget(b)
  expect runs.last.is_empty()
}

test "runs keep their order when the times run out" {
  (a, b, c) = three_ids()
  var runs = Runs { last: Map(), next_time: Int.max_value() - each(0..=5) }
  for id in [a, b, c, a, b] { runs.record(id, []) }
  expect runs.has_run_since(a, c) and runs.has_run_since(b, a)
}

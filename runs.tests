import ./step { Step }

fn three_ids() -> (StepId, StepId, StepId) {
  var page = Page.new()
  (page.insert(0, Step()), page.insert(1, Step()), page.insert(2, Step()))
}

fn blank() -> Frozen<Step> { Frozen.of(Step()) }

test "only a step's last run is kept" {
  (a, b, _) = three_ids()
  var runs = Runs.new()
  runs.record(a, blank(), [none], same_results: false)
  runs.record(b, blank(), [], same_results: false)
  expect runs.has_newer_results(b, a) and not runs.has_newer_results(a, b)

  runs.mark_replaced(a)
  runs.record(a, blank(), [b], same_results: false)
  expect runs.has_newer_results(a, b) and not runs.has_newer_results(b, a)
  expect runs.last.size == 2 and runs.last[a].sources == [b] and not runs.last[a].is_replaced
}

test "a step that hasn't run, or is forgotten, has no record" {
  (a, b, _) = three_ids()
  var runs = Runs.new()
  runs.mark_replaced(a)
  runs.record(b, blank(), [], same_results: false)
  runs.forget(b)
  expect runs.last.is_empty()
}

test "runs keep their order when the times run out" {
  (a, b, c) = three_ids()
  var runs = Runs { last: Map(), next_time: Int.max_value() - each(0..=5) }
  for id in [a, b, c, a, b] { runs.record(id, blank(), [], same_results: false) }
  expect runs.has_newer_results(a, c) and runs.has_newer_results(b, a)
}

test "results keep their age when the times run out" {
  (a, b, c) = three_ids()
  var runs = Runs { last: Map(), next_time: Int.max_value() - each(0..=7) }
  for id in [a, b, a, c] { runs.record(id, blank(), [], same_results: false) }
  for _ in 0..3 { runs.record(a, blank(), [], same_results: true) }
  expect runs.has_newer_results(a, b) and not runs.has_newer_results(a, c)
  expect not runs.has_newer_results(c, a)
}

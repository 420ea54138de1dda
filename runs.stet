// What's remembered of each step's last run.

import ./page { StepId }

pub data Run {
  // A later run has a greater time. It means nothing else.
  time: Int,
  // What each of the step's reads meant, in the order that the step gave them.
  sources: List<StepId?>,
  is_replaced: Bool,
}

pub type Runs { pub readonly last: Map<StepId, Run>, next_time: Int }
  claim every _, run in @last { run.time < @next_time }

pub fn Runs.new() -> Runs { Runs { last: Map(), next_time: 0 } }

pub fn Runs.record(edit self, id: StepId, take sources: List<StepId?>) {
  if @next_time == Int.max_value() { @renumber() }
  @last[id] = Run { time: @next_time, sources, is_replaced: false }
  @next_time += 1
}

pub fn Runs.mark_replaced(edit self, id: StepId) {
  if edit @last.get(id) is some(run) { run.is_replaced = true }
}

pub fn Runs.forget(edit self, id: StepId) { @last.swap_remove(id) }

// Whether both steps have run, and `id` did so last.
pub fn Runs.has_run_since(self, id: StepId, other: StepId) -> Bool {
  @last.get(id) is some(run) and @last.get(other) is some(others) and run.time > others.time
}

// Starts the times again from 0, in the same order, so that no number of runs can overflow them.
fn Runs.renumber(edit self) {
  times = @last.map((_, run) => run.time).sorted()
  for _, edit run in @last { run.time = times.partition_point(time => time < run.time) }
  @next_time = times.size
}

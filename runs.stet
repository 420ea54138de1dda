// What's remembered of each step's last run.

import ./page { Page, StepId }
import ./step { Step }

pub data Run {
  // A later run has a greater time. It means nothing else.
  time: Int,
  // The time of the run that gave the step's results. Any runs since then gave the same ones.
  results_time: Int,
  // The declarations that the step ran with. The page shares them until the step is replaced.
  step: Frozen<Step>,
  // What each of the step's reads meant, in the order that the step gave them.
  sources: List<StepId?>,
  is_replaced: Bool,
}

pub type Runs { pub readonly last: Map<StepId, Run>, next_time: Int }
  claim every _, run in @last { run.results_time <= run.time < @next_time }

pub fn Runs.new() -> Runs {
  claim result.last.is_empty()

  Runs { last: Map(), next_time: 0 }
}

// `same_results` is what the caller said. `is_ordinary` decides whether that counts.
pub fn Runs.record(
  edit self,
  id: StepId,
  take step: Frozen<Step>,
  take sources: List<StepId?>,
  same_results: Bool,
) {
  proved require @ran_as_or_is_replaced(id, step.value)
  claim adds_run(old self, self, id, same_results)
  claim identical(@last[id].step, old step) and @last[id].sources == old sources

  if @next_time == Int.max_value() { @renumber() }

  results_time = if @is_ordinary(id, step.value, same_results) {
    @next_time
  } else {
    @last[id].results_time
  }

  @last[id] = Run { time: @next_time, results_time, step, sources, is_replaced: false }
  @next_time += 1
}

// Whether a run of `step` would give its readers new results. A first run has no results to be the
// same as, and nor has a name that the last run didn't define: a step that read it got no value.
fn Runs.is_ordinary(self, id: StepId, step: Step, same_results: Bool) -> Bool {
  proved require @ran_as_or_is_replaced(id, step)
  claim result == counts_as_ordinary(self, id, step, same_results)

  if not same_results { return true }
  last = @last.get(id) else return true

  // Only a replaced step can have a new name, so no other pays for comparing them.
  last.is_replaced and not last.step.defines.has_all(step.defines)
}

pub fn Runs.mark_replaced(edit self, id: StepId) {
  if edit @last.get(id) is some(run) { run.is_replaced = true }
}

pub fn Runs.forget(edit self, id: StepId) { @last.swap_remove(id) }

// Whether both steps have run, and `id` got its results after `other` last ran.
pub fn Runs.has_newer_results(self, id: StepId, other: StepId) -> Bool {
  @last.get(id) is some(run) and @last.get(other) is some(others) and run.results_time > others.time
}

// Starts the times again from 0, in the same order, so that no number of runs can overflow them.
fn Runs.renumber(edit self) {
  claim @next_time == @last.size
  claim every id: StepId { agree_on(old self, self, id) }
  claim every a: StepId {
    every b: StepId {
      @has_newer_results(a, b) == (old self).has_newer_results(a, b)
    }
  }

  times = @last.map((_, run) => run.time).sorted()
  prove every id: StepId {
    if @last.get(id) is some(run) { times.has(run.time) }
  }

  for _, edit run in @last {
    invariant every id, now in @last {
      (old @last).has(id)
        and (_rest.has(id)
          or (is_rank(times, (old @last)[id].time, now.time)
            and is_rank(times, (old @last)[id].results_time, now.results_time)))
    }

    run.time = count_before(times, run.time)
    run.results_time = count_before(times, run.results_time)
  }

  @next_time = times.size
  prove every a, was in old @last {
    every b, other in old @last {
      (@last[a].results_time > @last[b].time) == (was.results_time > other.time)
    }
  } by {
    ranks_keep_order(times, was.results_time, @last[a].results_time, other.time, @last[b].time)
  }
}

fn count_before(times: [Int], time: Int) -> Size {
  proved require is_ascending(times)
  claim is_rank(times, time, result)

  times.partition_point(other => other < time)
}

// This stands in for `is_sorted()`. That's ordinary code, and a `proved require` that calls any
// breaks a strict importer's release. See the top of symbols.stet.
spec fn is_ascending(times: [Int]) -> Bool {
  every j in 0..times.size {
    every i in 0..j { times[i] <= times[j] }
  }
}

spec fn is_rank(times: [Int], time: Int, rank: Int) -> Bool {
  0 <= rank <= times.size and every i, other in times { (i < rank) == (other < time) }
}

// Only the second time has to be in the list. The run that gave a step's results may be long gone.
proof fn ranks_keep_order(times: [Int], a: Int, a_rank: Int, b: Int, b_rank: Int) {
  require is_ascending(times)
    and is_rank(times, a, a_rank)
    and is_rank(times, b, b_rank)
    and times.has(b)
  claim (a_rank > b_rank) == (a > b)
}

// The claims are written in terms of these definitions, which are never compiled.

// The step has run, and hasn't been replaced since.
pub spec fn Runs.has_run_this_version(self, id: StepId) -> Bool {
  @last.get(id) is some(run) and not run.is_replaced
}

// The step's last run, if any, was with these declarations, or else is marked as replaced.
spec fn Runs.ran_as_or_is_replaced(self, id: StepId, step: Step) -> Bool {
  if @last.get(id) is some(run) { run.is_replaced or identical(run.step.value, step) }
}

// A run is ordinary unless the caller says that it gave the same results, the step has run before,
// and its last run defined every name that this one does.
spec fn counts_as_ordinary(earlier: Runs, id: StepId, step: Step, same_results: Bool) -> Bool {
  not (same_results
    and earlier.last.get(id) is some(last)
    and every name in step.defines { last.step.defines.has(name) })
}

// The step has just run, so no results are newer than its run. If that was an ordinary one, its own
// are newer than every other step's run. The others' records and order are the same.
pub spec fn adds_run(earlier: Runs, later: Runs, ran: StepId, same_results: Bool) -> Bool {
  run = later.last.get(ran) else return false
  is_ordinary = counts_as_ordinary(earlier, ran, run.step.value, same_results)
  not run.is_replaced
    and (every id: StepId { id == ran or agree_on(earlier, later, id) })
    and (every id: StepId { not later.has_newer_results(id, ran) })
    and (every id: StepId {
      id == ran
        or later.has_newer_results(ran, id)
          == if is_ordinary { earlier.last.has(id) } else { earlier.has_newer_results(ran, id) }
    })
    and every a: StepId {
      every b: StepId {
        a == ran or b == ran or later.has_newer_results(a, b) == earlier.has_newer_results(a, b)
      }
    }
}

// Every step but the edited one has the record that it had.
pub spec fn keeps_other_runs(earlier: Runs, later: Runs, edited: StepId) -> Bool {
  every id: StepId {
    id == edited or identical(later.last.get(id), earlier.last.get(id))
  }
}

// They have the same record of a step, apart from its times.
pub spec fn agree_on(earlier: Runs, later: Runs, id: StepId) -> Bool {
  was = earlier.last.get(id) else return not later.last.has(id)
  later.last.get(id) is some(now)
    and identical(now.step, was.step)
    and now.sources == was.sources
    and now.is_replaced == was.is_replaced
}

// Only the page's steps have a record, and each has a source for each read. One that isn't marked
// as replaced has the step's declarations.
pub spec fn Runs.fits(self, page: Page) -> Bool {
  every id, run in @last {
    page.has(id)
      and (run.is_replaced or identical(run.step, page.rows[page.position(id)].step))
      and run.sources.size == run.step.reads.size
  }
}

// What the order of runs means, in terms of when each was recorded.

part of symbols

// When each step last ran, and when it last had an ordinary run, by a clock that never goes back.
internal spec data History { last_run: SpecMap<StepId, Int>, last_ordinary: SpecMap<StepId, Int> }

// A step's first run is an ordinary one, whatever is said of it.
internal spec fn History.after_run(self, step: StepId, same_results: Bool, now: Size) -> History {
  is_ordinary = not same_results or not @last_run.has(step)
  History {
    last_run: @last_run.with_entry(step, now),
    last_ordinary: if is_ordinary { @last_ordinary.with_entry(step, now) } else { @last_ordinary },
  }
}

internal spec fn History.without(self, step: StepId) -> History {
  History { last_run: @last_run.without(step), last_ordinary: @last_ordinary.without(step) }
}

internal spec fn History.has_ordinary_run_since(self, step: StepId, other: StepId) -> Bool {
  @last_ordinary.get(step) is some(time) and @last_run.get(other) is some(others) and time > others
}

internal spec fn History.has_run_since(self, step: StepId, other: StepId) -> Bool {
  @last_run.get(step) is some(time) and @last_run.get(other) is some(others) and time > others
}

// The table's record of runs is in the order of this history, all of which is before `now`.
internal spec fn SymbolTable.follows(self, history: History, now: Int) -> Bool {
  (every step: StepId {
    history.last_run.has(step) == @runs.last.has(step)
      and history.last_ordinary.has(step) == @runs.last.has(step)
      and (if history.last_run.get(step) is some(time) { time < now })
      and (if history.last_ordinary.get(step) is some(time) { time < now })
  })
    and every a: StepId {
      every b: StepId { @is_newer(a, b) == history.has_ordinary_run_since(a, b) }
    }
}

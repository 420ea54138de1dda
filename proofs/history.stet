// What the order of runs means, in terms of when each was recorded.

part of symbols

// When each step last ran, and when it last had an ordinary run, by a clock that never goes back.
internal spec data History {
  last_run: SpecMap<StepId, Int>,
  last_ordinary: SpecMap<StepId, Int>,
  // The declarations that each step had at its last run.
  declared: SpecMap<StepId, Step>,
}

// A step's first run is an ordinary one, whatever is said of it. So is one that defines a name that
// the step's last run didn't.
internal spec fn History.after_run(
  self,
  step: StepId,
  declared: Step,
  same_results: Bool,
  now: Size,
) -> History {
  is_same = same_results
    and @declared.get(step) is some(was)
    and every name in declared.defines { was.defines.has(name) }
  History {
    last_run: @last_run.with_entry(step, now),
    last_ordinary: if is_same { @last_ordinary } else { @last_ordinary.with_entry(step, now) },
    declared: @declared.with_entry(step, declared),
  }
}

internal spec fn History.without(self, step: StepId) -> History {
  History {
    last_run: @last_run.without(step),
    last_ordinary: @last_ordinary.without(step),
    declared: @declared.without(step),
  }
}

internal spec fn History.has_ordinary_run_since(self, step: StepId, other: StepId) -> Bool {
  @last_ordinary.get(step) is some(time) and @last_run.get(other) is some(others) and time > others
}

internal spec fn History.has_run_since(self, step: StepId, other: StepId) -> Bool {
  @last_run.get(step) is some(time) and @last_run.get(other) is some(others) and time > others
}

// The table's record of runs is in the order of this history, all of which is before `now`.
internal spec fn SymbolTable.matches_history(self, history: History, now: Int) -> Bool {
  (every step: StepId {
    history.last_run.has(step) == @runs.last.has(step)
      and history.last_ordinary.has(step) == @runs.last.has(step)
      and history.declared.has(step) == @runs.last.has(step)
      and (if history.declared.get(step) is some(declared) { @last_ran_as(step, declared) })
      and (if history.last_run.get(step) is some(time) { time < now })
      and (if history.last_ordinary.get(step) is some(time) { time < now })
  })
    and every a: StepId {
      every b: StepId { @is_newer(a, b) == history.has_ordinary_run_since(a, b) }
    }
}

// Why a step that's up to date has the result that running the whole page would give it.

part of symbols

// All that a step's values may depend on: which step it is, which version of its code, and what it
// read.
internal spec data Computation { step: StepId, version: Int?, inputs: List<Input> }
internal spec type Input = undefined | missing | value(Int)

// What a run gave. It has a value for each name that the step was declared to define at the time.
internal spec data Result { computation: Computation, declared: Step }

// One of the values that a computation gives.
internal spec data Output { computation: Computation, name: Text }

// What a caller keeps beside the table. `behavior` stands for any function from code and inputs to
// values, and `versions` changes when a step is replaced.
internal spec data Notebook {
  behavior: SpecMap<Output, Int>,
  versions: SpecMap<StepId, Int>,
  results: SpecMap<StepId, Result>,
}

// The caller runs a step on the latest results of the definitions that it sees, and keeps its
// result.
internal spec fn SymbolTable.execute(self, notebook: Notebook, step: StepId) -> Notebook {
  if not @page.has(step) { return notebook }

  declared = @page.rows[@page.position(step)].step.value
  inputs = declared.reads.keys().map(name => input_from(notebook, seen_by(@page, step, name), name))
  computation = Computation { step, version: notebook.versions.get(step), inputs }
  Notebook {
    ..notebook,
    results: notebook.results.with_entry(step, Result { computation, declared }),
  }
}

// Running the step would change a value that the caller holds for it. A name that it has only just
// started or stopped defining has nothing to be compared with.
internal spec fn SymbolTable.would_differ(self, notebook: Notebook, step: StepId) -> Bool {
  any name: Text {
    value_of(notebook, step, name) is some(held)
      and value_of(@execute(notebook, step), step, name) is some(value)
      and value != held
  }
}

// The caller forgets every result, and runs the steps above `end` from the top.
internal spec fn SymbolTable.execute_all(self, notebook: Notebook, end: Int) -> Notebook {
  claim identical(result.behavior, notebook.behavior)
    and identical(result.versions, notebook.versions)
  decreases end

  last = @page.rows.get(end - 1) else return Notebook { ..notebook, results: SpecMap() }
  @execute(@execute_all(notebook, end - 1), last.id)
}

spec fn value_of(notebook: Notebook, step: StepId, name: Text) -> Int? {
  held = try notebook.results.get(step)
  if not held.declared.defines.has(name) { return none }
  notebook.behavior.get(Output { computation: held.computation, name }) else 0
}

spec fn input_from(notebook: Notebook, source: StepId?, name: Text) -> Input {
  definer = source else return :undefined
  if value_of(notebook, definer, name) is some(value) { :value(value) } else { :missing }
}

// Each step that has run has a result. Until it's replaced, that came from its present code, and
// from the values that its sources still hold.
internal spec fn SymbolTable.explains(self, notebook: Notebook) -> Bool {
  every step, run in @runs.last {
    notebook.results.get(step) is some(held)
      and identical(held.declared, run.step.value)
      and (run.is_replaced or is_explained(@runs, notebook, step))
  }
}

spec fn is_explained(runs: Runs, notebook: Notebook, step: StepId) -> Bool {
  run = runs.last.get(step) else return false
  held = notebook.results.get(step) else return false
  held.computation.step == step
    and held.computation.version == notebook.versions.get(step)
    and held.computation.inputs.size == run.sources.size
    and held.declared.reads.size == run.sources.size
    and every at, name in held.declared.reads.keys() {
      if is_undisturbed(runs, notebook, step, run.sources[at], name) {
        held.computation.inputs[at] == input_from(notebook, run.sources[at], name)
      }
    }
}

// The name was undefined, or its source still has a value for it, and no newer results.
spec fn is_undisturbed(
  runs: Runs,
  notebook: Notebook,
  step: StepId,
  source: StepId?,
  name: Text,
) -> Bool {
  definer = source else return true
  runs.last.has(definer)
    and not runs.has_newer_results(definer, step)
    and value_of(notebook, definer, name) is not none
}

internal proof fn SymbolTable.run_is_explained(
  self,
  later: SymbolTable,
  notebook: Notebook,
  ran: StepId,
  same_results: Bool,
) {
  require @explains(notebook) and later.has_page_of(self)
  require adds_run(@runs, later.runs, ran, same_results)
  require not (same_results and @would_differ(notebook, ran))
  require later.has_seen_its_sources(ran)
  claim later.explains(@execute(notebook, ran))

  after = @execute(notebook, ran)
  prove is_explained(later.runs, after, ran)
  prove every step: StepId {
    if step != ran and later.runs.has_run_this_version(step) {
      is_explained(later.runs, after, step)
    }
  }
}

// An edit only takes records away, or marks them as replaced.
internal proof fn SymbolTable.edit_is_explained(
  self,
  later: SymbolTable,
  notebook: Notebook,
  after: Notebook,
) {
  require @explains(notebook)
  require identical(after.behavior, notebook.behavior)
    and identical(after.results, notebook.results)
  require every step: StepId {
    if later.runs.last.get(step) is some(run) {
      @runs.last.get(step) is some(was)
        and was.time == run.time
        and was.results_time == run.results_time
        and identical(was.step, run.step)
        and (run.is_replaced
          or (identical(run, was) and after.versions.get(step) == notebook.versions.get(step)))
    }
  }

  claim later.explains(after)
}

// A step that's up to date gives the result that's held, if it's run on the same results above it.
proof fn SymbolTable.runs_the_same_again(self, notebook: Notebook, other: Notebook, step: StepId) {
  require @explains(notebook) and @is_up_to_date(step)
  require identical(other.behavior, notebook.behavior)
    and identical(other.versions, notebook.versions)
  require every above: StepId {
    if @is_up_to_date(above) and @page.position(above) < @page.position(step) {
      identical(notebook.results.get(above), other.results.get(above))
    }
  }

  claim identical(@execute(other, step).results.get(step), notebook.results.get(step))

  held = notebook.results.get(step) else never
  prove every at, name in held.declared.reads.keys() {
    held.computation.inputs[at] == input_from(other, seen_by(@page, step, name), name)
  } by {
    prove seen_by(@page, step, name) == @runs.last[step].sources[at]
    if seen_by(@page, step, name) is some(definer) {
      is_nearest_unerased(@page, @page.position(step), name, definer)
      prove @is_up_to_date(definer)
    }

    prove is_undisturbed(@runs, notebook, step, seen_by(@page, step, name), name)
  }
}

internal proof fn SymbolTable.matches_a_full_run(self, notebook: Notebook, end: Int) {
  require @explains(notebook) and 0 <= end <= @size()
  claim every step: StepId {
    if @is_up_to_date(step) and @page.position(step) < end {
      identical(notebook.results.get(step), @execute_all(notebook, end).results.get(step))
    }
  }

  decreases end

  if end > 0 {
    @matches_a_full_run(notebook, end - 1)
    last = @page.rows[end - 1].id
    if @is_up_to_date(last) {
      @runs_the_same_again(notebook, @execute_all(notebook, end - 1), last)
    }
  }
}

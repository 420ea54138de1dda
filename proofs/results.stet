// Why a step that's up to date has the result that running the whole page would give it.

part of symbols

// All that a result may depend on: which step it is, which version of its code, and what it read.
internal spec data Computation { step: StepId, version: Int?, inputs: List<Input> }
internal spec type Input = undefined | missing | value(Int)

// What a caller keeps beside the table. `behavior` stands for any function from code and inputs to
// a result, and `versions` changes when a step is replaced.
internal spec data Notebook {
  behavior: SpecMap<Computation, Int>,
  versions: SpecMap<StepId, Int>,
  results: SpecMap<StepId, Int>,
}

// The caller runs a step on the latest results of the definitions that it sees, and keeps its
// result.
internal spec fn SymbolTable.execute(self, notebook: Notebook, step: StepId) -> Notebook {
  Notebook {
    ..notebook,
    results: notebook.results.with_entry(step, result_of(notebook, step, sources_of(@page, step))),
  }
}

// Running the step would give a result other than the one that the caller holds for it.
internal spec fn SymbolTable.would_differ(self, notebook: Notebook, step: StepId) -> Bool {
  notebook.results.get(step) is some(held) and @execute(notebook, step).results.get(step) != held
}

// The caller forgets every result, and runs the steps above `end` from the top.
internal spec fn SymbolTable.execute_all(self, notebook: Notebook, end: Int) -> Notebook {
  claim identical(result.behavior, notebook.behavior)
    and identical(result.versions, notebook.versions)
  decreases end

  last = @page.rows.get(end - 1) else return Notebook { ..notebook, results: SpecMap() }
  @execute(@execute_all(notebook, end - 1), last.id)
}

spec fn sources_of(page: Page, step: StepId) -> [StepId?] {
  if not page.has(step) { return [] }
  page.rows[page.position(step)].step.reads.keys().map(name => seen_by(page, step, name))
}

spec fn result_of(notebook: Notebook, step: StepId, sources: [StepId?]) -> Int {
  inputs = sources.map(source => input_from(notebook, source))
  notebook.behavior.get(Computation { step, version: notebook.versions.get(step), inputs }) else 0
}

spec fn input_from(notebook: Notebook, source: StepId?) -> Input {
  definer = source else return :undefined
  if notebook.results.get(definer) is some(result) { :value(result) } else { :missing }
}

// Each step that has run has a result. Until it's replaced or one of its sources has newer results,
// that follows from theirs.
internal spec fn SymbolTable.explains(self, notebook: Notebook) -> Bool {
  (every step, _ in @runs.last { notebook.results.has(step) }) and every step: StepId {
    if is_undisturbed(@runs, step) {
      notebook.results.get(step) == result_of(notebook, step, @runs.last[step].sources)
    }
  }
}

spec fn is_undisturbed(runs: Runs, step: StepId) -> Bool {
  runs.is_current(step) and every source in runs.last[step].sources {
    if source is some(definer) {
      runs.last.has(definer) and not runs.has_newer_results(definer, step)
    }
  }
}

proof fn same_inputs(a: Notebook, b: Notebook, step: StepId, sources: [StepId?]) {
  require identical(a.behavior, b.behavior) and a.versions.get(step) == b.versions.get(step)
  require every source in sources {
    if source is some(definer) { a.results.get(definer) == b.results.get(definer) }
  }

  claim result_of(a, step, sources) == result_of(b, step, sources)
}

proof fn sources_are_recorded(page: Page, runs: Runs, step: StepId) {
  require runs.fits(page) and runs.is_current(step)
  require every name: Text {
    if is_use(page, step, name) {
      seen_at_last_run(page, runs, step, name) == seen_by(page, step, name)
    }
  }

  claim runs.last[step].sources == sources_of(page, step)
}

internal proof fn SymbolTable.run_is_explained(
  self,
  later: SymbolTable,
  notebook: Notebook,
  ran: StepId,
  same_results: Bool,
) {
  require @explains(notebook) and later.has_page_of(self)
  require adds_run(@runs, later.runs, ran, same_results)
  require not (same_results and @would_differ(notebook, ran))
  require later.has_seen_its_sources(ran)
  claim later.explains(@execute(notebook, ran))

  after = @execute(notebook, ran)
  sources_are_recorded(@page, later.runs, ran)
  prove every step: StepId {
    if is_undisturbed(later.runs, step) {
      after.results.get(step) == result_of(after, step, later.runs.last[step].sources)
    }
  } by {
    same_inputs(notebook, after, step, later.runs.last[step].sources)
  }
}

// An edit only takes records away, or marks them as replaced.
internal proof fn SymbolTable.edit_is_explained(
  self,
  later: SymbolTable,
  notebook: Notebook,
  after: Notebook,
) {
  require @explains(notebook)
  require identical(after.behavior, notebook.behavior)
    and identical(after.results, notebook.results)
  require every step: StepId {
    if later.runs.last.get(step) is some(run) {
      @runs.last.get(step) is some(was)
        and was.time == run.time
        and was.results_time == run.results_time
        and (run.is_replaced
          or (run == was and after.versions.get(step) == notebook.versions.get(step)))
    }
  }

  claim later.explains(after)
}

internal proof fn SymbolTable.fresh_results_are_right(self, notebook: Notebook, end: Int) {
  require @explains(notebook) and 0 <= end <= @size()
  claim every step: StepId {
    if @is_fresh(step) and @page.position(step) < end {
      notebook.results.get(step) == @execute_all(notebook, end).results.get(step)
    }
  }

  decreases end

  if end > 0 {
    @fresh_results_are_right(notebook, end - 1)
    last = @page.rows[end - 1].id
    if @is_fresh(last) {
      sources_are_recorded(@page, @runs, last)
      prove is_undisturbed(@runs, last)
      same_inputs(notebook, @execute_all(notebook, end - 1), last, sources_of(@page, last))
    }
  }
}

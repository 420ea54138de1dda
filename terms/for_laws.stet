// proved.stet's laws can't see a table's fields, so these let them speak of its page and its runs.

part of symbols

// The id was a step's once, and that step has been removed.
internal spec fn SymbolTable.has_retired(self, id: StepId) -> Bool {
  @page.has_issued(id) and not @page.has(id)
}

internal spec fn SymbolTable.has_page_of(self, other: SymbolTable) -> Bool {
  identical(@page, other.page)
}

internal spec fn SymbolTable.is_up_to_date(self, step: StepId) -> Bool {
  is_up_to_date(@page, @runs, step)
}

internal spec fn SymbolTable.is_newer(self, definer: StepId, user: StepId) -> Bool {
  @runs.has_newer_results(definer, user)
}

internal spec fn SymbolTable.last_ran_as(self, step: StepId, declared: Step) -> Bool {
  @runs.last.get(step) is some(run) and identical(run.step.value, declared)
}

internal spec fn SymbolTable.needs(self, wanted: [StepId], step: StepId) -> Bool {
  is_needed(@page, wanted, step)
}

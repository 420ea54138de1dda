// What a name means on a page, said as plainly as possible. The table's claims are written in these
// terms, and none of this is compiled.

part of symbols

// The step whose definition a use at `position` means. It only looks at the steps above.
spec fn meaning(page: Page, position: Int, name: Str) -> StepId? {
  claim if result is some(definer) { page.has(definer) and page.position(definer) < position }
  decreases position

  above = page.rows.get(position - 1) else return none
  if above.step.defines.has(name) { return above.id }
  if above.step.erases.has(name) { return none }
  meaning(page, position - 1, name)
}

spec fn reads_at(page: Page, position: Int, name: Str) -> Bool {
  0 <= position < page.rows.size and page.rows[position].step.reads.has(name)
}

spec fn defines_at(page: Page, position: Int, name: Str) -> Bool {
  0 <= position < page.rows.size and page.rows[position].step.defines.has(name)
}

spec fn writes_at(page: Page, position: Int, name: Str) -> Bool {
  0 <= position < page.rows.size and page.rows[position].step.mentions(:writer, name)
}

// No step in `start..end` defines or erases the name.
spec fn is_unwritten(page: Page, start: Int, end: Int, name: Str) -> Bool {
  every position in start..end { not writes_at(page, position, name) }
}

// The step at `reader` reads the name, and would see a definition put just above `start`.
spec fn is_reached(page: Page, start: Int, reader: Int, name: Str) -> Bool {
  start <= reader and reads_at(page, reader, name) and is_unwritten(page, start, reader, name)
}

// The step is on the page, and reads the name.
spec fn is_use(page: Page, step: StepId, name: Str) -> Bool {
  page.has(step) and reads_at(page, page.position(step), name)
}

// The step whose definition of the name this step sees.
spec fn seen_by(page: Page, step: StepId, name: Str) -> StepId? {
  if page.has(step) { meaning(page, page.position(step), name) } else { none }
}

spec fn is_undefined(page: Page, step: StepId, name: Str) -> Bool {
  is_use(page, step, name) and seen_by(page, step, name) is none
}

spec fn is_unused(page: Page, step: StepId, name: Str) -> Bool {
  page.has(step)
    and defines_at(page, page.position(step), name)
    and every reader in 0..page.rows.size {
      not reads_at(page, reader, name) or meaning(page, reader, name) != step
    }
}

// Each step is above the next, so none is listed twice.
spec fn is_from_the_top(ids: [StepId], page: Page) -> Bool {
  every j in 0..ids.size {
    every i in 0..j { page.position(ids[i]) < page.position(ids[j]) }
  }
}

// Each name is less than the next, so none is listed twice.
spec fn is_by_name(visible: [Definition]) -> Bool {
  every j in 0..visible.size {
    every i in 0..j { visible[i].name < visible[j].name }
  }
}

// From the top, and then in the order that each step gave them, so none is listed twice.
spec fn are_definitions_in_order(definitions: [Definition], page: Page) -> Bool {
  every j in 0..definitions.size {
    every i in 0..j {
      place_of_definition(page, definitions[i]) < place_of_definition(page, definitions[j])
    }
  }
}

spec fn are_uses_in_order(uses: [Use], page: Page) -> Bool {
  every j in 0..uses.size {
    every i in 0..j { place_of_use(page, uses[i]) < place_of_use(page, uses[j]) }
  }
}

// The step's position on the page, and the name's position among those that the step defines.
spec fn place_of_definition(page: Page, definition: Definition) -> (Int, Int) {
  position = page.position(definition.step)
  (position, page.rows[position].step.defines.position(definition.name) else -1)
}

// The step's position on the page, and the name's position among those that the step reads.
spec fn place_of_use(page: Page, use: Use) -> (Int, Int) {
  position = page.position(use.step)
  (position, page.rows[position].step.reads.position(use.name) else -1)
}

// The list has every name that means something at `position`, with what it means, and no other.
spec fn is_all_visible(visible: [Definition], page: Page, position: Int) -> Bool {
  (every found in visible { meaning(page, position, found.name) == found.step })
    and every name: Text {
      meaning(page, position, name) is none or visible.any(found => found.name == name)
    }
}

// The use is on both pages, and means something different on each.
spec fn is_changed(earlier: Page, later: Page, step: StepId, name: Str) -> Bool {
  is_use(earlier, step, name)
    and is_use(later, step, name)
    and seen_by(earlier, step, name) != seen_by(later, step, name)
}

// The list has each use whose definition changed, once and in order, and nothing else.
spec fn is_report(changes: [Change], earlier: Page, later: Page) -> Bool {
  (every change in changes { is_accurate(change, earlier, later) })
    and has_no_repeats(changes)
    and are_changes_in_order(changes, later)
    and every use: Use {
      if is_changed(earlier, later, use.step, use.name) {
        changes.any(change => change.step == use.step and change.name == use.name)
      }
    }
}

spec fn is_accurate(change: Change, earlier: Page, later: Page) -> Bool {
  is_changed(earlier, later, change.step, change.name)
    and change.before == seen_by(earlier, change.step, change.name)
    and change.after == seen_by(later, change.step, change.name)
}

spec fn has_no_repeats(changes: [Change]) -> Bool {
  every j in 0..changes.size {
    every i in 0..j {
      changes[i].step != changes[j].step or changes[i].name != changes[j].name
    }
  }
}

// From the top, and then by name.
spec fn are_changes_in_order(changes: [Change], page: Page) -> Bool {
  every j in 0..changes.size {
    every i in 0..j {
      page.position(changes[i].step) < page.position(changes[j].step)
        or (changes[i].step == changes[j].step and changes[i].name < changes[j].name)
    }
  }
}

spec fn is_insertion(earlier: Page, later: Page, position: Int, id: StepId, step: Step) -> Bool {
  not earlier.has_issued(id)
    and later.has(id)
    and later.position(id) == position
    and identical(later.rows[position].step.value, step)
    and identical(later.rows.without(position), earlier.rows)
    and differ_only_in(earlier, later, id)
}

spec fn is_move(earlier: Page, later: Page, id: StepId, to: Int) -> Bool {
  earlier.has(id)
    and later.has(id)
    and later.position(id) == to
    and identical(later.rows[to], earlier.rows[earlier.position(id)])
    and identical(later.rows.without(to), earlier.rows.without(earlier.position(id)))
    and differ_only_in(earlier, later, id)
}

// Moving the step to `to` changes no use.
spec fn is_safe_move(page: Page, id: StepId, to: Int) -> Bool {
  every later: Page {
    not is_move(page, later, id, to) or not changes_a_use(page, later)
  }
}

// Moving the step to `to` changes some use, or else there's no such position.
spec fn is_unsafe_move(page: Page, id: StepId, to: Int) -> Bool {
  every later: Page {
    not is_move(page, later, id, to) or changes_a_use(page, later)
  }
}

spec fn changes_a_use(earlier: Page, later: Page) -> Bool {
  any use: Use { is_changed(earlier, later, use.step, use.name) }
}

// The id was a step's once, and that step has been removed.
internal spec fn SymbolTable.has_retired(self, id: StepId) -> Bool {
  @page.has_issued(id) and not @page.has(id)
}

// The step has run, it hasn't been replaced since, and no name that it reads is at fault.
spec fn is_up_to_date(page: Page, runs: Runs, step: StepId) -> Bool {
  decreases if page.has(step) { page.position(step) } else { 0 }

  page.has(step)
    and runs.is_current(step)
    and every name in page.rows[page.position(step)].step.reads {
      seen_by(page, step, name) == seen_at_last_run(page, runs, step, name)
        and if seen_by(page, step, name) is some(definer) {
          is_up_to_date(page, runs, definer) and not runs.has_newer_results(definer, step)
        }
    }
}

// What a use meant at its step's last run, if the step hasn't been replaced since.
spec fn seen_at_last_run(page: Page, runs: Runs, step: StepId, name: Str) -> StepId? {
  if not page.has(step) { return none }
  at = try page.rows[page.position(step)].step.reads.position(name)
  try (try runs.last.get(step)).sources.get(at)
}

spec fn fault(page: Page, runs: Runs, step: StepId, name: Text) -> Reason? {
  now = seen_by(page, step, name)
  if now != seen_at_last_run(page, runs, step, name) { return :changed(name) }
  definer = try now
  if not is_up_to_date(page, runs, definer) { return :waiting(name) }
  if runs.has_newer_results(definer, step) { :newer(name) } else { none }
}

// It's the first reason that applies to the step.
spec fn is_reason(page: Page, runs: Runs, step: StepId, reason: Reason) -> Bool {
  if not page.has(step) { return false }
  if not runs.last.has(step) { return reason == :never_run }
  if not runs.is_current(step) { return reason == :replaced }

  reads = page.rows[page.position(step)].step.reads
  any first in 0..reads.size {
    fault(page, runs, step, reads.key_at(first)) == reason
      and every at in 0..first { fault(page, runs, step, reads.key_at(at)) is none }
  }
}

// The list has each step above `end` that's out of date, from the top, with its reason.
spec fn is_listing(listed: [OutOfDate], page: Page, runs: Runs, end: Int) -> Bool {
  (every found in listed {
    is_reason(page, runs, found.step, found.reason)
      and not is_up_to_date(page, runs, found.step)
      and page.position(found.step) < end
  })
    and (every step: StepId {
      if page.has(step) and page.position(step) < end and not is_up_to_date(page, runs, step) {
        listed.any(found => found.step == step)
      }
    })
    and every j in 0..listed.size {
      every i in 0..j {
        page.position(listed[i].step) < page.position(listed[j].step)
      }
    }
}

// The step is on the page, and one of its uses means a definition of the other's.
spec fn uses_directly(page: Page, user: StepId, definer: StepId) -> Bool {
  page.has(user) and any name in page.rows[page.position(user)].step.reads {
    seen_by(page, user, name) == definer
  }
}

// The step is wanted, or a wanted one uses its definitions, directly or through other steps.
spec fn is_needed(page: Page, wanted: [StepId], step: StepId) -> Bool {
  decreases if page.has(step) { page.rows.size - page.position(step) } else { 0 }

  page.has(step)
    and (wanted.has(step) or any below in page.position(step) + 1..page.rows.size {
      uses_directly(page, page.rows[below].id, step)
        and is_needed(page, wanted, page.rows[below].id)
    })
}

// These let proved.stet speak of a table's runs.

internal spec fn SymbolTable.is_fresh(self, step: StepId) -> Bool {
  is_up_to_date(@page, @runs, step)
}

internal spec fn SymbolTable.is_newer(self, definer: StepId, user: StepId) -> Bool {
  @runs.has_newer_results(definer, user)
}

internal spec fn SymbolTable.last_ran_as(self, step: StepId, declared: Step) -> Bool {
  @runs.last.get(step) is some(run) and identical(run.step.value, declared)
}

internal spec fn SymbolTable.has_page_of(self, other: SymbolTable) -> Bool {
  identical(@page, other.page)
}

internal spec fn SymbolTable.needs(self, wanted: [StepId], step: StepId) -> Bool {
  is_needed(@page, wanted, step)
}

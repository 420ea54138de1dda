// Facts about what's out of date.

part of symbols

// The list says, for each step above `end`, whether it's out of date.
spec fn marks_the_stale(is_stale: [Bool], page: Page, runs: Runs, end: Int) -> Bool {
  is_stale.size == end
    and end <= page.rows.size
    and every at, flag in is_stale { flag == not is_up_to_date(page, runs, page.rows[at].id) }
}

// The step is wanted, or is used by a needed one that's at or below `start`.
spec fn is_needed_from(page: Page, wanted: [StepId], step: StepId, start: Int) -> Bool {
  wanted.has(step) or any below in max(start, 0)..page.rows.size {
    uses_directly(page, page.rows[below].id, step) and is_needed(page, wanted, page.rows[below].id)
  }
}

// The pages have the same steps, in any order, and each use means the same on both.
spec fn has_same_uses(earlier: Page, later: Page) -> Bool {
  not changes_a_use(earlier, later) and every step: StepId {
    earlier.has(step) == later.has(step)
      and if earlier.has(step) {
        identical(earlier.rows[earlier.position(step)], later.rows[later.position(step)])
      }
  }
}

proof fn order_is_ignored(earlier: Page, later: Page, runs: Runs, step: StepId) {
  require has_same_uses(earlier, later) and earlier.has(step)
  claim is_up_to_date(earlier, runs, step) == is_up_to_date(later, runs, step)
  claim every name in earlier.rows[earlier.position(step)].step.reads {
    fault(earlier, runs, step, name) == fault(later, runs, step, name)
  }

  decreases earlier.position(step)

  prove every name in earlier.rows[earlier.position(step)].step.reads {
    fault(earlier, runs, step, name) == fault(later, runs, step, name)
  } by {
    if seen_by(earlier, step, name) is some(definer) {
      order_is_ignored(earlier, later, runs, definer)
    }
  }
}

proof fn lists_every_reason(listed: [OutOfDate], page: Page, runs: Runs, entry: OutOfDate) {
  require is_listing(listed, page, runs, page.rows.size)
  claim listed.has(entry)
    == (is_reason(page, runs, entry.step, entry.reason)
      and not is_up_to_date(page, runs, entry.step))
}

internal proof fn SymbolTable.lists_the_same(self, later: SymbolTable, entry: OutOfDate) {
  require has_same_uses(@page, later.page) and identical(@runs, later.runs)
  claim @out_of_date().has(entry) == later.out_of_date().has(entry)

  lists_every_reason(@out_of_date(), @page, @runs, entry)
  lists_every_reason(later.out_of_date(), later.page, @runs, entry)
  if @page.has(entry.step) { order_is_ignored(@page, later.page, @runs, entry.step) }
}

// An ordinary run brings no other step up to date. If its step was out of date, it makes none out
// of date.
proof fn run_leaves_others(page: Page, earlier: Runs, later: Runs, ran: StepId, step: StepId) {
  require adds_run(earlier, later, ran, false) and page.has(step) and step != ran
  claim if is_up_to_date(page, later, step) { is_up_to_date(page, earlier, step) }
  claim if is_up_to_date(page, earlier, step) and not is_up_to_date(page, earlier, ran) {
    is_up_to_date(page, later, step)
  }

  decreases page.position(step)

  prove every name in page.rows[page.position(step)].step.reads {
    (fault(page, later, step, name) is not none
        or not earlier.is_current(step)
        or fault(page, earlier, step, name) is none)
      and (fault(page, earlier, step, name) is not none
        or is_up_to_date(page, earlier, ran)
        or fault(page, later, step, name) is none)
  } by {
    if seen_by(page, step, name) is some(definer) and definer != ran {
      run_leaves_others(page, earlier, later, ran, definer)
    }
  }
}

internal proof fn SymbolTable.run_refreshes_no_other(
  self,
  later: SymbolTable,
  ran: StepId,
  step: StepId,
) {
  require later.has_page_of(self) and adds_run(@runs, later.runs, ran, false) and step != ran
  claim if later.is_fresh(step) { @is_fresh(step) }

  if @page.has(step) { run_leaves_others(@page, @runs, later.runs, ran, step) }
}

// Running a step that's out of date, on definitions that aren't, changes just that step's state.
internal proof fn SymbolTable.run_refreshes(self, later: SymbolTable, ran: StepId) {
  require later.has_page_of(self) and adds_run(@runs, later.runs, ran, false)
  require @page.has(ran) and not @is_fresh(ran)
  require every name: Text {
    if is_use(@page, ran, name) {
      seen_at_last_run(@page, later.runs, ran, name) == seen_by(@page, ran, name)
    }
  }

  require every definer: StepId {
    if uses_directly(@page, ran, definer) { @is_fresh(definer) }
  }

  claim every step: StepId { later.is_fresh(step) == (@is_fresh(step) or step == ran) }

  prove every step: StepId {
    if step != ran and @page.has(step) { later.is_fresh(step) == @is_fresh(step) }
  } by {
    run_leaves_others(@page, @runs, later.runs, ran, step)
  }

  prove later.is_fresh(ran)
}

// While a needed step is out of date, so is a wanted one.
internal proof fn SymbolTable.holds_up(self, wanted: [StepId], step: StepId) {
  require @needs(wanted, step) and not @is_fresh(step)
  claim any id in wanted { @page.has(id) and not @is_fresh(id) }
  decreases @size() - @page.position(step)

  prove every below in @page.position(step) + 1..@size() {
    if uses_directly(@page, @page.rows[below].id, step) and @needs(wanted, @page.rows[below].id) {
      any id in wanted { @page.has(id) and not @is_fresh(id) }
    }
  } by {
    @holds_up(wanted, @page.rows[below].id)
  }
}

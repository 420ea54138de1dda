// Facts about what's out of date.

part of symbols

// The list says, for each step above `end`, whether it's out of date.
spec fn marks_the_stale(is_stale: [Bool], page: Page, runs: Runs, end: Int) -> Bool {
  is_stale.size == end
    and end <= page.rows.size
    and every at, flag in is_stale { flag == not is_up_to_date(page, runs, page.rows[at].id) }
}

// The step is wanted, or is used by a needed one that's at or below `start`.
spec fn is_needed_from(page: Page, wanted: [StepId], step: StepId, start: Int) -> Bool {
  wanted.has(step) or any below in max(start, 0)..page.rows.size {
    uses_directly(page, page.rows[below].id, step) and is_needed(page, wanted, page.rows[below].id)
  }
}

// The pages have the same steps, in any order, and each use means the same on both.
spec fn has_same_uses(earlier: Page, later: Page) -> Bool {
  not changes_a_use(earlier, later) and every step: StepId {
    earlier.has(step) == later.has(step)
      and if earlier.has(step) {
        identical(earlier.rows[earlier.position(step)], later.rows[later.position(step)])
      }
  }
}

proof fn use_is_the_same(earlier: Page, later: Page, step: StepId, name: Text) {
  require has_same_uses(earlier, later) and is_use(earlier, step, name)
  claim seen_by(earlier, step, name) == seen_by(later, step, name)

  use = Use { step, name }
  prove not is_changed(earlier, later, use.step, use.name)
}

proof fn order_is_ignored(earlier: Page, later: Page, runs: Runs, step: StepId) {
  require has_same_uses(earlier, later) and earlier.has(step)
  claim is_up_to_date(earlier, runs, step) == is_up_to_date(later, runs, step)
  claim every name in earlier.rows[earlier.position(step)].step.reads {
    fault(earlier, runs, step, name) == fault(later, runs, step, name)
  }

  decreases earlier.position(step)

  prove every name in earlier.rows[earlier.position(step)].step.reads {
    fault(earlier, runs, step, name) == fault(later, runs, step, name)
  } by {
    use_is_the_same(earlier, later, step, name)
    if seen_by(earlier, step, name) is some(definer) {
      order_is_ignored(earlier, later, runs, definer)
    }
  }
}

proof fn lists_every_reason(listed: [OutOfDate], page: Page, runs: Runs, entry: OutOfDate) {
  require is_listing(listed, page, runs, page.rows.size)
  claim listed.has(entry)
    == (is_reason(page, runs, entry.step, entry.reason)
      and not is_up_to_date(page, runs, entry.step))
}

internal proof fn SymbolTable.lists_the_same(self, later: SymbolTable, entry: OutOfDate) {
  require has_same_uses(@page, later.page) and identical(@runs, later.runs)
  claim @out_of_date().has(entry) == later.out_of_date().has(entry)

  lists_every_reason(@out_of_date(), @page, @runs, entry)
  lists_every_reason(later.out_of_date(), later.page, @runs, entry)
  if @page.has(entry.step) { order_is_ignored(@page, later.page, @runs, entry.step) }
}

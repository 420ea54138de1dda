// Facts about what's out of date.

part of symbols

// The list says, for each step above `end`, whether it's out of date.
spec fn marks_the_stale(is_stale: [Bool], page: Page, runs: Runs, end: Int) -> Bool {
  is_stale.size == end
    and end <= page.rows.size
    and every at, flag in is_stale { flag == not is_up_to_date(page, runs, page.rows[at].id) }
}

// The step is wanted, or is used by a needed one that's at or below `start`.
spec fn is_needed_from(page: Page, wanted: [StepId], step: StepId, start: Int) -> Bool {
  wanted.has(step) or any below in max(start, 0)..page.rows.size {
    uses_directly(page, page.rows[below].id, step) and is_needed(page, wanted, page.rows[below].id)
  }
}

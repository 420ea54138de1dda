// Facts about what's out of date.

part of symbols

// The list says, for each step above `end`, whether it's out of date.
spec fn flags_the_out_of_date(is_out_of_date: [Bool], page: Page, runs: Runs, end: Int) -> Bool {
  is_out_of_date.size == end
    and end <= page.rows.size
    and every at, flag in is_out_of_date { flag == not is_up_to_date(page, runs, page.rows[at].id) }
}

// Each position is that of a step that's wanted, or that a wanted one depends on.
spec fn are_needed(positions: Set<Size>, page: Page, wanted: [StepId]) -> Bool {
  every position in positions {
    position < page.rows.size and is_needed(page, wanted, page.rows[position].id)
  }
}

// The set has the position of each step whose definitions the one at `user` uses.
spec fn has_its_sources(positions: Set<Size>, page: Page, user: Size) -> Bool {
  user < page.rows.size and every name in page.rows[user].step.reads {
    if meaning(page, user, name) is some(definer) { positions.has(page.position(definer)) }
  }
}

// A set that has the wanted steps, and the sources of each of its steps, has every needed step.
proof fn has_all_needed(positions: Set<Size>, page: Page, wanted: [StepId], step: StepId) {
  require every id in wanted { page.has(id) and positions.has(page.position(id)) }
  require every user in positions { has_its_sources(positions, page, user) }
  require is_needed(page, wanted, step)
  claim positions.has(page.position(step))
  decreases page.rows.size - page.position(step)

  prove every below in page.position(step) + 1..page.rows.size {
    if is_needed(page, wanted, page.rows[below].id) { positions.has(below) }
  } by {
    has_all_needed(positions, page, wanted, page.rows[below].id)
  }
}

// The pages have the same steps, in any order, and each use means the same on both.
spec fn has_same_uses(earlier: Page, later: Page) -> Bool {
  not changes_a_use(earlier, later) and every step: StepId {
    earlier.has(step) == later.has(step)
      and if earlier.has(step) {
        identical(earlier.rows[earlier.position(step)], later.rows[later.position(step)])
      }
  }
}

proof fn order_is_ignored(earlier: Page, later: Page, runs: Runs, step: StepId) {
  require has_same_uses(earlier, later) and earlier.has(step)
  claim is_up_to_date(earlier, runs, step) == is_up_to_date(later, runs, step)
  claim every name in earlier.rows[earlier.position(step)].step.reads {
    fault(earlier, runs, step, name) == fault(later, runs, step, name)
  }

  decreases earlier.position(step)

  prove every name in earlier.rows[earlier.position(step)].step.reads {
    fault(earlier, runs, step, name) == fault(later, runs, step, name)
  } by {
    if seen_by(earlier, step, name) is some(definer) {
      order_is_ignored(earlier, later, runs, definer)
    }
  }
}

proof fn lists_every_reason(listed: [OutOfDate], page: Page, runs: Runs, entry: OutOfDate) {
  require is_listing(listed, page, runs, page.rows.size)
  claim listed.has(entry)
    == (is_reason(page, runs, entry.step, entry.reason)
      and not is_up_to_date(page, runs, entry.step))
}

internal proof fn SymbolTable.lists_the_same(self, later: SymbolTable, entry: OutOfDate) {
  require has_same_uses(@page, later.page) and identical(@runs, later.runs)
  claim @out_of_date().has(entry) == later.out_of_date().has(entry)

  lists_every_reason(@out_of_date(), @page, @runs, entry)
  lists_every_reason(later.out_of_date(), later.page, @runs, entry)
  if @page.has(entry.step) { order_is_ignored(@page, later.page, @runs, entry.step) }
}

// An ordinary run brings no other step up to date.
proof fn run_leaves_others(page: Page, earlier: Runs, later: Runs, ran: StepId, step: StepId) {
  require adds_run(earlier, later, ran, false) and page.has(step) and step != ran
  claim if is_up_to_date(page, later, step) { is_up_to_date(page, earlier, step) }
  decreases page.position(step)

  prove every name in page.rows[page.position(step)].step.reads {
    fault(page, later, step, name) is not none
      or not earlier.has_run_this_version(step)
      or fault(page, earlier, step, name) is none
  } by {
    if seen_by(page, step, name) is some(definer) and definer != ran {
      run_leaves_others(page, earlier, later, ran, definer)
    }
  }
}

internal proof fn SymbolTable.run_updates_no_other(
  self,
  later: SymbolTable,
  ran: StepId,
  step: StepId,
) {
  require later.has_page_of(self) and adds_run(@runs, later.runs, ran, false) and step != ran
  claim if later.is_up_to_date(step) { @is_up_to_date(step) }

  if @page.has(step) { run_leaves_others(@page, @runs, later.runs, ran, step) }
}

// A step that's up to date stays so after any run that's said to have the same results. If that
// defines a new name, its step was out of date, and so was every step that depends on it.
internal proof fn SymbolTable.same_results_spare(
  self,
  later: SymbolTable,
  ran: StepId,
  step: StepId,
) {
  require later.has_page_of(self) and adds_run(@runs, later.runs, ran, true)
  require later.has_seen_its_sources(ran) and @is_up_to_date(step)
  claim later.is_up_to_date(step)
  decreases @page.position(step)

  prove every name in @page.rows[@page.position(step)].step.reads {
    fault(@page, later.runs, step, name) is none
  } by {
    if seen_by(@page, step, name) is some(definer) { @same_results_spare(later, ran, definer) }
  }
}

// Each of the step's uses means what it did at its last run.
spec fn SymbolTable.has_seen_its_sources(self, step: StepId) -> Bool {
  every name: Text {
    if is_use(@page, step, name) {
      seen_at_last_run(@page, @runs, step, name) == seen_by(@page, step, name)
    }
  }
}

// The step was up to date before the plan began, or is in the part of the plan that's done.
internal spec fn SymbolTable.is_settled(self, done: [StepId], step: StepId) -> Bool {
  @is_up_to_date(step) or done.has(step)
}

// A plan's next run, of either kind, adds its step to those that are settled, and takes none away.
internal proof fn SymbolTable.run_settles(
  self,
  done: [StepId],
  before: SymbolTable,
  after: SymbolTable,
  ran: StepId,
  same_results: Bool,
  step: StepId,
) {
  require before.has_page_of(self) and after.has_page_of(self)
  require adds_run(before.runs, after.runs, ran, same_results) and after.has_seen_its_sources(ran)
  require @page.has(ran) and not @is_settled(done, ran)
  require every other: StepId {
    if @is_settled(done, other) { before.is_up_to_date(other) }
  }

  require every user: StepId {
    every definer: StepId {
      if (user == ran or done.has(user)) and uses_directly(@page, user, definer) {
        @is_settled(done, definer)
      }
    }
  }

  require step == ran or @is_settled(done, step)
  claim after.is_up_to_date(step)
  decreases @page.position(step)

  prove every name in @page.rows[@page.position(step)].step.reads {
    fault(@page, after.runs, step, name) is none
  } by {
    if seen_by(@page, step, name) is some(definer) {
      prove uses_directly(@page, step, definer)
      @run_settles(done, before, after, ran, same_results, definer)
    }
  }
}

// While a needed step is out of date, so is a wanted one.
internal proof fn SymbolTable.holds_up(self, wanted: [StepId], step: StepId) {
  require @needs(wanted, step) and not @is_up_to_date(step)
  claim any id in wanted { @page.has(id) and not @is_up_to_date(id) }
  decreases @size() - @page.position(step)

  prove every below in @page.position(step) + 1..@size() {
    if uses_directly(@page, @page.rows[below].id, step) and @needs(wanted, @page.rows[below].id) {
      any id in wanted { @page.has(id) and not @is_up_to_date(id) }
    }
  } by {
    @holds_up(wanted, @page.rows[below].id)
  }
}

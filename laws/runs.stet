// Laws about runs, what's out of date, and plans.

part of proved

// After any edits and runs, a step that isn't listed has the result that running the whole page
// from the top would give it, however results follow from a step's code and what it reads. The
// caller only has to compare the values that it holds, before it says that a run gave the same
// ones.
pub fn up_to_date_results_are_right(
  behavior: ProofOnly<SpecMap<Output, Int>>,
  actions: [Action],
  id: StepId,
) -> ProofOnly<Bool> {
  claim result

  var table = SymbolTable()
  spec var notebook = Notebook { behavior, versions: SpecMap(), results: SpecMap() }
  spec var is_truthful = true
  for at, action in actions {
    invariant if is_truthful { table.explains(notebook) }

    spec before = table
    spec kept = notebook
    match action {
      :change(change) => {
        _ = apply(edit table, change) catch _ { continue }
        if change is :replace(step, _) {
          spec notebook = Notebook { ..notebook, versions: notebook.versions.with_entry(step, at) }
        }

        proof if is_truthful { before.edit_is_explained(table, kept, notebook) }
      }
      :run(step, same_results) => {
        table.record_run(step, same_results) catch _ { continue }
        spec is_truthful = is_truthful and not (same_results and before.would_differ(kept, step))
        spec notebook = before.execute(notebook, step)
        proof if is_truthful { before.run_is_explained(table, kept, step, same_results) }
      }
    }
  }

  proof if is_truthful { table.matches_a_full_run(notebook, table.size()) }
  proof_only(
    not is_truthful
      or not table.ids().has(id)
      or is_listed(table, id)
      or identical(
        notebook.results.get(id),
        table.execute_all(notebook, table.size()).results.get(id),
      )
  )
}

// After any edits and runs, a step's definitions are newer to another step just when it has had an
// ordinary run since the other last ran. If all the runs were ordinary, that's any run.
pub fn newer_means_an_ordinary_run_since(
  actions: [Action],
  definer: StepId,
  user: StepId,
) -> ProofOnly<Bool> {
  claim result

  var table = SymbolTable()
  spec var history = History { last_run: SpecMap(), last_ordinary: SpecMap(), declared: SpecMap() }
  for at, action in actions {
    invariant table.matches_history(history, at)
    invariant actions[..at].any(each => each is :run(_, true))
      or history.last_ordinary.get(definer) == history.last_run.get(definer)

    match action {
      :change(change) => {
        _ = apply(edit table, change) catch _ { continue }
        if change is :remove(step) {
          spec history = history.without(step)
        }
      }
      :run(step, same_results) => {
        table.record_run(step, same_results) catch _ { continue }
        declared = table.step(step) else return proof_only(false)
        spec history = history.after_run(step, declared, same_results, at)
      }
    }
  }

  proof_only(
    table.is_newer(definer, user) == history.has_ordinary_run_since(definer, user)
      and (actions.any(each => each is :run(_, true))
        or table.is_newer(definer, user) == history.has_run_since(definer, user))
  )
}

// A run with the same results never makes an up-to-date step out of date.
pub fn same_results_do_no_harm(earlier: SymbolTable, ran: StepId, id: StepId) -> Bool {
  claim succeeds and result

  var table = copy earlier
  table.record_run(ran, same_results: true) catch _ { return earlier.position_of(ran) is none }
  proof if earlier.is_up_to_date(id) { earlier.same_results_spare(table, ran, id) }
  is_listed(earlier, id) or not is_listed(table, id)
}

// If a step defines a name that it didn't at its last run, every step that uses its definitions is
// out of date just after its run, whatever happened between and whatever is said of either run.
pub fn new_name_outdates_the_readers(
  take table: SymbolTable,
  id: StepId,
  said: (Bool, Bool),
  between: [Action],
  new_name: Str,
  user: StepId,
  used: Str,
) -> Bool {
  claim succeeds and result

  table.record_run(id, same_results: said.0) catch _ { return table.position_of(id) is none }
  then = copy (table.step(id) else return false)
  for action in between {
    invariant table.last_ran_as(id, then) or table.has_retired(id)

    match action {
      :change(change) => _ = apply(edit table, change) catch _ { continue }
      :run(step, same_results) => if step != id {
        table.record_run(step, same_results) catch _ { continue }
      }
    }
  }

  is_new =
    table.step(id) is some(now) and now.defines.has(new_name) and not then.defines.has(new_name)
  if not (is_new and reads(table, user, used) and table.resolve(user, used) == id) { return true }

  table.record_run(id, same_results: said.1)
  is_listed(table, user)
}

// A move within the safe range changes no step's being up to date, nor its reason.
pub fn safe_move_keeps_the_reasons(
  earlier: SymbolTable,
  id: StepId,
  to: Int,
  entry: OutOfDate,
) -> Bool {
  claim succeeds and result

  range = earlier.safe_range(id) catch _ { return earlier.position_of(id) is none }
  if not range.first <= to <= range.last { return true }

  var table = copy earlier
  _ = table.move(id, to)
  proof earlier.lists_the_same(table, entry)
  table.out_of_date().has(entry) == earlier.out_of_date().has(entry)
}

// Running a plan in order brings every wanted step up to date, and makes no other out of date,
// whichever of its steps give the `same` results.
pub fn plan_is_enough(earlier: SymbolTable, wanted: [StepId], same: [StepId], id: StepId) -> Bool {
  claim succeeds and result

  plan = earlier.plan(wanted) catch _ {
    return wanted.any(each => earlier.position_of(each) is none)
  }

  var table = copy earlier
  for at, step in plan {
    invariant table.has_page_of(earlier)
    invariant every other: StepId {
      if earlier.is_settled(plan[..at], other) { table.is_up_to_date(other) }
    }

    spec before = table
    table.record_run(step, same_results: same.has(step))
    prove every other: StepId {
      if other == step or earlier.is_settled(plan[..at], other) { table.is_up_to_date(other) }
    } by {
      earlier.run_settles(plan[..at], before, table, step, same.has(step), other)
    }
  }

  not is_listed(table, id) or (is_listed(earlier, id) and not wanted.has(id))
}

// None of a plan's steps could be left out, whatever other ordinary runs there are, in any order.
pub fn plan_needs_each_step(
  earlier: SymbolTable,
  wanted: [StepId],
  left_out: StepId,
  runs: [StepId],
) -> ProofOnly<Bool> {
  claim result

  plan = earlier.plan(wanted) catch _ { [] }
  if not plan.has(left_out) or runs.has(left_out) { return proof_only(true) }

  var table = copy earlier
  for step in runs {
    // Of ordinary runs, only its own can bring a step up to date.
    invariant table.has_page_of(earlier) and not table.is_up_to_date(left_out)

    spec before = table
    table.record_run(step) catch _ { continue }
    proof before.run_updates_no_other(table, step, left_out)
  }

  proof table.holds_up(wanted, left_out)
  proof_only(any id in wanted { is_listed(table, id) })
}

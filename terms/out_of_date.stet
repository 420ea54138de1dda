// When a step is up to date, why it isn't, and which steps a plan has to consider.

part of symbols

// The step has run, it hasn't been replaced since, and no name that it reads is at fault.
spec fn is_up_to_date(page: Page, runs: Runs, step: StepId) -> Bool {
  decreases if page.has(step) { page.position(step) } else { 0 }

  page.has(step)
    and runs.has_run_this_version(step)
    and every name in page.rows[page.position(step)].step.reads {
      seen_by(page, step, name) == seen_at_last_run(page, runs, step, name)
        and if seen_by(page, step, name) is some(definer) {
          is_up_to_date(page, runs, definer) and not runs.has_newer_results(definer, step)
        }
    }
}

// What a use meant at its step's last run, if the step hasn't been replaced since.
spec fn seen_at_last_run(page: Page, runs: Runs, step: StepId, name: Str) -> StepId? {
  if not page.has(step) { return none }
  at = try page.rows[page.position(step)].step.reads.position(name)
  try (try runs.last.get(step)).sources.get(at)
}

spec fn fault(page: Page, runs: Runs, step: StepId, name: Text) -> Reason? {
  now = seen_by(page, step, name)
  if now != seen_at_last_run(page, runs, step, name) { return :changed(name) }
  definer = try now
  if not is_up_to_date(page, runs, definer) { return :waiting(name) }
  if runs.has_newer_results(definer, step) { :newer(name) } else { none }
}

// It's the first reason that applies to the step.
spec fn is_reason(page: Page, runs: Runs, step: StepId, reason: Reason) -> Bool {
  if not page.has(step) { return false }
  if not runs.last.has(step) { return reason == :never_run }
  if not runs.has_run_this_version(step) { return reason == :replaced }

  reads = page.rows[page.position(step)].step.reads
  any first in 0..reads.size {
    fault(page, runs, step, reads.key_at(first)) == reason
      and every at in 0..first { fault(page, runs, step, reads.key_at(at)) is none }
  }
}

// The list has each step above `end` that's out of date, from the top, with its reason.
spec fn is_listing(listed: [OutOfDate], page: Page, runs: Runs, end: Int) -> Bool {
  (every found in listed {
    is_reason(page, runs, found.step, found.reason)
      and not is_up_to_date(page, runs, found.step)
      and page.position(found.step) < end
  })
    and (every step: StepId {
      if page.has(step) and page.position(step) < end and not is_up_to_date(page, runs, step) {
        listed.any(found => found.step == step)
      }
    })
    and every j in 0..listed.size {
      every i in 0..j {
        page.position(listed[i].step) < page.position(listed[j].step)
      }
    }
}

// The step is on the page, and one of its uses means a definition of the other's.
spec fn uses_directly(page: Page, user: StepId, definer: StepId) -> Bool {
  page.has(user) and any name in page.rows[page.position(user)].step.reads {
    seen_by(page, user, name) == definer
  }
}

// The step is wanted, or a wanted one uses its definitions, directly or through other steps.
spec fn is_needed(page: Page, wanted: [StepId], step: StepId) -> Bool {
  decreases if page.has(step) { page.rows.size - page.position(step) } else { 0 }

  page.has(step)
    and (wanted.has(step) or any below in page.position(step) + 1..page.rows.size {
      uses_directly(page, page.rows[below].id, step)
        and is_needed(page, wanted, page.rows[below].id)
    })
}

// Why the uses that an edit watches include all those that it changes.

part of symbols

spec fn is_watch_of(watched: Watched, page: Page) -> Bool {
  every use, before in watched {
    is_use(page, use.step, use.name) and before == seen_by(page, use.step, use.name)
  }
}

// The step's writes would reach the use from just above `start`.
spec fn is_at_risk(page: Page, start: Int, step: Step, use: Use) -> Bool {
  step.mentions(:writer, use.name)
    and page.has(use.step)
    and is_reached(page, start, page.position(use.step), use.name)
}

spec fn has_every_change(watched: Watched, earlier: Page, later: Page) -> Bool {
  every use: Use {
    if is_changed(earlier, later, use.step, use.name) { watched.has(use) }
  }
}

// It's enough to watch the edited step's own changes, and the uses that see its writes on
// either page.
proof fn covers_edit(earlier: Page, later: Page, edited: StepId, watched: Watched) {
  require differ_only_in(earlier, later, edited)
  require every use: Use {
    if use.step == edited and is_changed(earlier, later, use.step, use.name) { watched.has(use) }
  }

  require every use: Use {
    if is_use(earlier, use.step, use.name) and sees_write_of(earlier, use.step, edited, use.name) {
      watched.has(use)
    }
  }

  require every use: Use {
    if is_use(earlier, use.step, use.name) and sees_write_of(later, use.step, edited, use.name) {
      watched.has(use)
    }
  }

  claim has_every_change(watched, earlier, later)

  prove every use: Use {
    if use.step != edited and is_changed(earlier, later, use.step, use.name) { watched.has(use) }
  } by {
    changes_only_if_it_sees_the_edit(earlier, later, edited, use.step, use.name)
  }
}

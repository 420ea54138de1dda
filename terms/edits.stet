// What an edit does to the page, what it has to report, and which moves are safe.

part of symbols

spec fn is_insertion(earlier: Page, later: Page, position: Int, id: StepId, step: Step) -> Bool {
  not earlier.has_issued(id)
    and later.has(id)
    and later.position(id) == position
    and identical(later.rows[position].step.value, step)
    and identical(later.rows.without(position), earlier.rows)
    and differ_only_in(earlier, later, id)
}

spec fn is_move(earlier: Page, later: Page, id: StepId, to: Int) -> Bool {
  earlier.has(id)
    and later.has(id)
    and later.position(id) == to
    and identical(later.rows[to], earlier.rows[earlier.position(id)])
    and identical(later.rows.without(to), earlier.rows.without(earlier.position(id)))
    and differ_only_in(earlier, later, id)
}

// The use is on both pages, and means something different on each.
spec fn is_changed(earlier: Page, later: Page, step: StepId, name: Str) -> Bool {
  is_use(earlier, step, name)
    and is_use(later, step, name)
    and seen_by(earlier, step, name) != seen_by(later, step, name)
}

spec fn changes_a_use(earlier: Page, later: Page) -> Bool {
  any use: Use { is_changed(earlier, later, use.step, use.name) }
}

// The list has each use whose definition changed, once and in order, and nothing else.
spec fn is_report(changes: [Change], earlier: Page, later: Page) -> Bool {
  (every change in changes { is_accurate(change, earlier, later) })
    and has_no_repeats(changes)
    and are_changes_in_order(changes, later)
    and every use: Use {
      if is_changed(earlier, later, use.step, use.name) {
        changes.any(change => change.step == use.step and change.name == use.name)
      }
    }
}

spec fn is_accurate(change: Change, earlier: Page, later: Page) -> Bool {
  is_changed(earlier, later, change.step, change.name)
    and change.before == seen_by(earlier, change.step, change.name)
    and change.after == seen_by(later, change.step, change.name)
}

spec fn has_no_repeats(changes: [Change]) -> Bool {
  every j in 0..changes.size {
    every i in 0..j {
      changes[i].step != changes[j].step or changes[i].name != changes[j].name
    }
  }
}

// Moving the step to `to` changes no use.
spec fn is_safe_move(page: Page, id: StepId, to: Int) -> Bool {
  every later: Page {
    not is_move(page, later, id, to) or not changes_a_use(page, later)
  }
}

// Moving the step to `to` changes some use, or else there's no such position.
spec fn is_unsafe_move(page: Page, id: StepId, to: Int) -> Bool {
  every later: Page {
    not is_move(page, later, id, to) or changes_a_use(page, later)
  }
}

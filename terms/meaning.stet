// What a name means on a page, said as plainly as possible. The table's claims are written in the
// terms that this folder defines, and none of it is compiled.
//
// Requirements use these terms too, so keep calls of the table's own methods out of them. Those
// would break a strict importer's release. See the top of symbols.stet.

part of symbols

// The step whose definition a use at `position` means. It only looks at the steps above.
spec fn meaning(page: Page, position: Int, name: Str) -> StepId? {
  claim if result is some(definer) { page.has(definer) and page.position(definer) < position }
  decreases position

  above = page.rows.get(position - 1) else return none
  if above.step.defines.has(name) { return above.id }
  if above.step.erases.has(name) { return none }
  meaning(page, position - 1, name)
}

spec fn reads_at(page: Page, position: Int, name: Str) -> Bool {
  0 <= position < page.rows.size and page.rows[position].step.reads.has(name)
}

spec fn defines_at(page: Page, position: Int, name: Str) -> Bool {
  0 <= position < page.rows.size and page.rows[position].step.defines.has(name)
}

spec fn writes_at(page: Page, position: Int, name: Str) -> Bool {
  0 <= position < page.rows.size and page.rows[position].step.mentions(:writer, name)
}

// No step in `start..end` defines or erases the name.
spec fn is_unwritten(page: Page, start: Int, end: Int, name: Str) -> Bool {
  every position in start..end { not writes_at(page, position, name) }
}

// The step at `reader` reads the name, and would see a definition put just above `start`.
spec fn is_reached(page: Page, start: Int, reader: Int, name: Str) -> Bool {
  start <= reader and reads_at(page, reader, name) and is_unwritten(page, start, reader, name)
}

// The step is on the page, and reads the name.
spec fn is_use(page: Page, step: StepId, name: Str) -> Bool {
  page.has(step) and reads_at(page, page.position(step), name)
}

// The step whose definition of the name this step sees.
spec fn seen_by(page: Page, step: StepId, name: Str) -> StepId? {
  if page.has(step) { meaning(page, page.position(step), name) } else { none }
}

spec fn is_undefined(page: Page, step: StepId, name: Str) -> Bool {
  is_use(page, step, name) and seen_by(page, step, name) is none
}

spec fn is_unused(page: Page, step: StepId, name: Str) -> Bool {
  page.has(step)
    and defines_at(page, page.position(step), name)
    and every reader in 0..page.rows.size {
      not reads_at(page, reader, name) or meaning(page, reader, name) != step
    }
}

// The list has every name that means something at `position`, with what it means, and no other.
spec fn is_all_visible(visible: [Definition], page: Page, position: Int) -> Bool {
  (every found in visible { meaning(page, position, found.name) == found.step })
    and every name: Text {
      meaning(page, position, name) is none or visible.any(found => found.name == name)
    }
}

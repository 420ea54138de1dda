// Facts about what names mean, which the table's proofs use.

part of symbols

proof fn carries_down(page: Page, start: Int, end: Int, name: Str) {
  require 0 <= start <= end <= page.rows.size and is_unwritten(page, start, end, name)
  claim meaning(page, end, name) == meaning(page, start, name)
  decreases end

  if start < end { carries_down(page, start, end - 1, name) }
}

// SPEC.md's own wording: a use means a definition just when that's above it, and no step in between
// has redefined or erased the name.
proof fn is_nearest_unerased(page: Page, position: Int, name: Str, step: StepId) {
  require 0 <= position <= page.rows.size
  claim (meaning(page, position, name) == step)
    == (page.has(step)
      and page.position(step) < position
      and defines_at(page, page.position(step), name)
      and is_unwritten(page, page.position(step) + 1, position, name))
  decreases position

  if position > 0 { is_nearest_unerased(page, position - 1, name, step) }
}

// A definition's uses are the readers that it reaches.
proof fn reach_is_uses(page: Page, writer: Int, name: Str) {
  require 0 <= writer < page.rows.size
  claim every reader in 0..page.rows.size {
    (reads_at(page, reader, name) and meaning(page, reader, name) == page.rows[writer].id)
      == (defines_at(page, writer, name) and is_reached(page, writer + 1, reader, name))
  } by {
    is_nearest_unerased(page, reader, name, page.rows[writer].id)
  }
}

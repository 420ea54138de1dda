// Facts about what names mean, which the table's proofs use.

part of symbols

proof fn carries_down(page: Page, start: Int, end: Int, name: Str) {
  require 0 <= start <= end <= page.rows.size and is_unwritten(page, start, end, name)
  claim meaning(page, end, name) == meaning(page, start, name)
  decreases end

  if start < end { carries_down(page, start, end - 1, name) }
}

// SPEC.md's own wording: a use means a definition just when that's above it, and no step in between
// has redefined or erased the name.
proof fn is_nearest_unerased(page: Page, position: Int, name: Str, step: StepId) {
  require 0 <= position <= page.rows.size
  claim (meaning(page, position, name) == step)
    == (page.has(step)
      and page.position(step) < position
      and defines_at(page, page.position(step), name)
      and is_unwritten(page, page.position(step) + 1, position, name))
  decreases position

  if position > 0 { is_nearest_unerased(page, position - 1, name, step) }
}

// A definition's uses are the readers that it reaches.
proof fn reach_is_uses(page: Page, writer: Int, name: Str) {
  require 0 <= writer < page.rows.size
  claim every reader in 0..page.rows.size {
    (reads_at(page, reader, name) and meaning(page, reader, name) == page.rows[writer].id)
      == (defines_at(page, writer, name) and is_reached(page, writer + 1, reader, name))
  } by {
    is_nearest_unerased(page, reader, name, page.rows[writer].id)
  }
}

// A reader sees what the name means at any position that reaches it.
proof fn reached_readers_agree(page: Page, name: Str) {
  claim every start in 0..=page.rows.size {
    every reader in 0..page.rows.size {
      if is_reached(page, start, reader, name) {
        meaning(page, reader, name) == meaning(page, start, name)
      }
    }
  }
}

// `writer` is the last step above `step` that defines or erases the name.
spec fn sees_write_of(page: Page, step: StepId, writer: StepId, name: Str) -> Bool {
  page.has(step)
    and page.has(writer)
    and page.position(writer) == last_writer(page, page.position(step), name)
}

// The position of the last step above `end` that defines or erases the name, or -1 if none does.
spec fn last_writer(page: Page, end: Int, name: Str) -> Int {
  claim result == -1 or (result < end and writes_at(page, result, name))
  claim is_unwritten(page, result + 1, end, name)
  decreases end

  if end <= 0 { return -1 }
  if writes_at(page, end - 1, name) { end - 1 } else { last_writer(page, end - 1, name) }
}

// Another step's use keeps its meaning unless it sees a write of the edited step, on either page.
proof fn changes_only_if_it_sees_the_edit(
  earlier: Page,
  later: Page,
  edited: StepId,
  step: StepId,
  name: Str,
) {
  require differ_only_in(earlier, later, edited)
  require step != edited and earlier.has(step)
  claim seen_by(earlier, step, name) == seen_by(later, step, name)
    or sees_write_of(earlier, step, edited, name)
    or sees_write_of(later, step, edited, name)

  was = last_writer(earlier, earlier.position(step), name)
  now = last_writer(later, later.position(step), name)
  carries_down(earlier, was + 1, earlier.position(step), name)
  carries_down(later, now + 1, later.position(step), name)

  // Each page's last writer is on the other page too, and no lower than that page's last writer.
  if was >= 0 and earlier.rows[was].id != edited {
    prove writes_at(later, later.position(earlier.rows[was].id), name)
    prove later.position(earlier.rows[was].id) <= now
  }

  if now >= 0 and later.rows[now].id != edited {
    prove writes_at(earlier, earlier.position(later.rows[now].id), name)
    prove earlier.position(later.rows[now].id) <= was
  }
}

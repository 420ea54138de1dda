// Why a safe range is exact: a move changes a use just when it passes a step that stops it.

part of symbols

// Whether the step at `from`, as a reader or a writer of the name, can't pass the step at `other`.
spec fn stops(page: Page, from: Int, role: Role, name: Str, other: Int) -> Bool {
  seen = meaning(page, from, name)
  left = meaning(page, from + 1, name)
  match role {
    :reader => reads_at(page, from, name)
      and writes_at(page, other, name)
      and meaning(page, if other < from { other } else { other + 1 }, name) != seen
    :definer => false  // A definer is a writer, and is stopped as one.
    :writer if other < from => writes_at(page, from, name)
      and ((reads_at(page, other, name) and meaning(page, other, name) != left)
        or (other == last_writer(page, from, name)
          and seen != left
          and is_read(page, from + 1, name)))
    :writer => writes_at(page, from, name)
      and ((is_reached(page, from + 1, other, name) and seen != left)
        or (writes_at(page, other, name)
          and meaning(page, other + 1, name) != left
          and is_read(page, other + 1, name)))
  }
}

// The step at `reader` reads the name, which doesn't mean `expected` to it.
spec fn is_unlike(page: Page, reader: Int, name: Str, expected: StepId?) -> Bool {
  reads_at(page, reader, name) and meaning(page, reader, name) != expected
}

// Some use would see a definition put just above `start`.
spec fn is_read(page: Page, start: Int, name: Str) -> Bool {
  any reader in 0..page.rows.size { is_reached(page, start, reader, name) }
}

spec fn is_stopped(page: Page, from: Int, other: Int) -> Bool {
  any name: Text {
    stops(page, from, :reader, name, other) or stops(page, from, :writer, name, other)
  }
}

spec fn is_clear(page: Page, from: Int, role: Role, name: Str, first: Int, last: Int) -> Bool {
  every other in first..last + 1 { other == from or not stops(page, from, role, name, other) }
}

// The range is around the step, and ends on each side at a stop or at the edge of the page.
spec fn is_within_stops(page: Page, from: Int, first: Int, last: Int) -> Bool {
  0 <= first <= from <= last < page.rows.size
    and (first == 0 or is_stopped(page, from, first - 1))
    and (last == page.rows.size - 1 or is_stopped(page, from, last + 1))
}

// What a name means at each position after a move, in terms of the page before it.
spec fn moved_meaning(page: Page, from: Int, to: Int, position: Int, name: Str) -> StepId? {
  seen = meaning(page, from, name)
  left = meaning(page, from + 1, name)
  writes = writes_at(page, from, name)
  if position <= min(from, to) { return meaning(page, position, name) }
  if position <= to {
    return if last_writer(page, position + 1, name) <= from {
      seen
    } else {
      meaning(page, position + 1, name)
    }
  }

  if position <= from {
    return if writes and last_writer(page, position - 1, name) < to {
      left
    } else {
      meaning(page, position - 1, name)
    }
  }

  writer = last_writer(page, position, name)
  if writes and from < writer <= to { return left }
  if writer == from and last_writer(page, from, name) >= to { return seen }
  meaning(page, position, name)
}

// Where the step at `position` is after a move.
spec fn moved_position(from: Int, to: Int, position: Int) -> Int {
  if position == from { return to }
  if from < position <= to { return position - 1 }
  if to <= position < from { position + 1 } else { position }
}

// The use at `reader` would mean something else after the move.
spec fn would_change(page: Page, from: Int, to: Int, reader: Int, name: Str) -> Bool {
  reads_at(page, reader, name)
    and moved_meaning(page, from, to, moved_position(from, to, reader), name)
      != meaning(page, reader, name)
}

spec fn is_rotation(page: Page, later: Page, from: Int, to: Int) -> Bool {
  0 <= from < page.rows.size
    and 0 <= to < page.rows.size
    and later.rows.size == page.rows.size
    and every at in 0..page.rows.size {
      identical(later.rows[at], page.rows[moved_position(to, from, at)])
    }
}

proof fn comes_from_last_writer(page: Page, position: Int, name: Str) {
  require 0 <= position <= page.rows.size
  claim meaning(page, position, name) == meaning(page, last_writer(page, position, name) + 1, name)
}

proof fn meaning_after_move(page: Page, later: Page, from: Int, to: Int, position: Int, name: Str) {
  require is_rotation(page, later, from, to) and 0 <= position <= page.rows.size
  claim meaning(later, position, name) == moved_meaning(page, from, to, position, name)
  decreases position

  if position > 0 {
    meaning_after_move(page, later, from, to, position - 1, name)
    prove identical(later.rows[position - 1], page.rows[moved_position(to, from, position - 1)])
    comes_from_last_writer(page, position, name)
    comes_from_last_writer(page, from, name)
  }
}

proof fn change_after_move(page: Page, later: Page, from: Int, to: Int, reader: Int, name: Str) {
  require is_rotation(page, later, from, to) and 0 <= reader < page.rows.size
  claim is_changed(page, later, page.rows[reader].id, name)
    == would_change(page, from, to, reader, name)

  prove identical(later.rows[moved_position(from, to, reader)], page.rows[reader])

  meaning_after_move(page, later, from, to, moved_position(from, to, reader), name)
}

proof fn sees_the_same_above(page: Page, from: Int, to: Int, name: Str) {
  require 0 <= to <= from
    and reads_at(page, from, name)
    and is_clear(page, from, :reader, name, to, from)
  claim meaning(page, to, name) == meaning(page, from, name)
  decreases from - to

  if to < from { sees_the_same_above(page, from, to + 1, name) }
}

proof fn clear_way_is_safe(page: Page, from: Int, to: Int, reader: Int, name: Str) {
  require 0 <= from < page.rows.size and 0 <= to < page.rows.size and reads_at(page, reader, name)
  require is_clear(page, from, :reader, name, min(from, to), max(from, to))
  require is_clear(page, from, :writer, name, min(from, to), max(from, to))
  claim not would_change(page, from, to, reader, name)

  writer = last_writer(page, reader, name)
  comes_from_last_writer(page, reader, name)

  // The use gets its meaning from that writer.
  prove is_reached(page, writer + 1, reader, name)
  if reader == from and to <= from { sees_the_same_above(page, from, to, name) }

  if reader != from and min(from, to) <= reader <= max(from, to) {
    // The moved step passes this use, so it can't be one that stops it.
    prove not stops(page, from, :writer, name, reader)
  }
}

proof fn stop_is_unsafe(page: Page, from: Int, to: Int, name: Str) {
  require 0 <= from < page.rows.size and 0 <= to < page.rows.size and to != from
  require stops(page, from, :reader, name, to) or stops(page, from, :writer, name, to)
  claim any reader in 0..page.rows.size { would_change(page, from, to, reader, name) }

  start = max(from, to) + 1

  // The use that changes is the moved step's own, the passed step's, or one below them both.
  if stops(page, from, :reader, name, to) {
    prove would_change(page, from, to, from, name)
  } else if to < from
      and reads_at(page, to, name)
      and meaning(page, to, name) != meaning(page, from + 1, name) {
    prove would_change(page, from, to, to, name)
  } else if is_reached(page, from + 1, to, name)
      and meaning(page, from, name) != meaning(page, from + 1, name) {
    carries_down(page, from + 1, to, name)
    prove would_change(page, from, to, to, name)
  } else {
    prove every reader in 0..page.rows.size {
      if is_reached(page, start, reader, name) { would_change(page, from, to, reader, name) }
    } by {
      carries_down(page, start, reader, name)
      prove last_writer(page, reader, name) == start - 1
    }
  }
}

proof fn move_is_safe(page: Page, from: Int, to: Int) {
  require 0 <= from < page.rows.size and 0 <= to < page.rows.size
  require every name: Text {
    is_clear(page, from, :reader, name, min(from, to), max(from, to))
      and is_clear(page, from, :writer, name, min(from, to), max(from, to))
  }

  claim is_safe_move(page, page.rows[from].id, to)

  prove every later: Page {
    if is_move(page, later, page.rows[from].id, to) { not changes_a_use(page, later) }
  } by {
    prove every use: Use {
      if is_use(page, use.step, use.name) { not is_changed(page, later, use.step, use.name) }
    } by {
      clear_way_is_safe(page, from, to, page.position(use.step), use.name)
      change_after_move(page, later, from, to, page.position(use.step), use.name)
    }
  }
}

proof fn move_is_unsafe(page: Page, from: Int, to: Int) {
  require 0 <= from < page.rows.size and to != from
  require not 0 <= to < page.rows.size or is_stopped(page, from, to)
  claim is_unsafe_move(page, page.rows[from].id, to)

  prove every later: Page {
    if is_move(page, later, page.rows[from].id, to) { changes_a_use(page, later) }
  } by {
    prove every name: Text {
      if stops(page, from, :reader, name, to) or stops(page, from, :writer, name, to) {
        changes_a_use(page, later)
      }
    } by {
      stop_is_unsafe(page, from, to, name)
      prove every reader in 0..page.rows.size {
        if would_change(page, from, to, reader, name) { changes_a_use(page, later) }
      } by {
        change_after_move(page, later, from, to, reader, name)
      }
    }
  }
}

proof fn range_is_exact(page: Page, from: Int, first: Int, last: Int) {
  require is_within_stops(page, from, first, last)
  require every name: Text {
    is_clear(page, from, :reader, name, first, last)
      and is_clear(page, from, :writer, name, first, last)
  }

  claim every to in first..=last { is_safe_move(page, page.rows[from].id, to) } by {
    move_is_safe(page, from, to)
  }

  claim is_unsafe_move(page, page.rows[from].id, first - 1)
  claim is_unsafe_move(page, page.rows[from].id, last + 1)

  // Each end of the range is at a stop, or at the edge of the page.
  move_is_unsafe(page, from, first - 1)
  move_is_unsafe(page, from, last + 1)
}

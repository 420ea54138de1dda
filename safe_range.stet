// How far a step can move without changing any use.
//
// Each name that the step reads or writes sets a limit in each direction, and the nearest ones win.
// Two writers of a name can pass each other if no use can tell.
//
// The requirements here say `@page.rows.size` and not `@size()`, since one that calls ordinary code
// breaks a strict importer's release. See the top of symbols.stet.

part of symbols

// The positions from `first` to `last`, including both. They always include the step's own.
pub data SafeRange { first: Size, last: Size }

// The widest range around a step in which it can be moved without changing any use. A position
// beyond it may happen to be safe too, but the step can't get there without passing one that isn't.
pub fn SymbolTable.safe_range(self, id: StepId) -> SafeRange fails Refusal {
  claim if @page.has(id) { succeeds } else { fails :unknown_step(id) }
  claim if succeeds { result.first <= @page.position(id) <= result.last < @size() }
  claim if succeeds {
    every to in result.first..=result.last { is_safe_move(@page, id, to) }
  }

  claim if succeeds {
    is_unsafe_move(@page, id, result.first - 1) and is_unsafe_move(@page, id, result.last + 1)
  }

  position = @locate(id)
  step = @page.rows[position].step

  var first: Size = 0, last: Size = @size() - 1
  for name in step.reads {
    // The range only narrows as far as a step that stops this one.
    invariant is_within_stops(@page, position, first, last)
    invariant every done in step.reads {
      _rest.has(done) or is_clear(@page, position, :reader, done, first, last)
    }

    first = max(first, @top_for_reader(position, name))
    last = min(last, @bottom_for_reader(position, name))
  }

  written = step.names(:writer)
  for name in written {
    // The range only narrows as far as a step that stops this one.
    invariant is_within_stops(@page, position, first, last)
    invariant every done in step.reads { is_clear(@page, position, :reader, done, first, last) }
    invariant every done in written {
      _rest.has(done) or is_clear(@page, position, :writer, done, first, last)
    }

    first = max(first, @top_for_writer(position, name))
    last = min(last, @bottom_for_writer(position, name))
  }

  proof range_is_exact(@page, position, first, last)
  SafeRange { first, last }
}

// A reader stays below the definition that it sees, or the erasure that hides one from it.
fn SymbolTable.top_for_reader(self, position: Size, name: Str) -> Size {
  proved require reads_at(@page, position, name)
  claim result <= position and (result == 0 or stops(@page, position, :reader, name, result - 1))
  claim every other in result..position { not stops(@page, position, :reader, name, other) }

  @unchanged_since(position, name)
}

// A reader stays above the first writer that would show it something else.
fn SymbolTable.bottom_for_reader(self, position: Size, name: Str) -> Size {
  proved require reads_at(@page, position, name)
  claim position <= result < @size()
    and (result == @size() - 1 or stops(@page, position, :reader, name, result + 1))
  claim every other in position + 1..=result { not stops(@page, position, :reader, name, other) }

  (@next_change(position + 1, name, @lookup(position, name)) else @size()) - 1
}

// A writer stays below any reader that would then see something else. If a reader depends on it, it
// stays below the previous writer too.
fn SymbolTable.top_for_writer(self, position: Size, name: Str) -> Size {
  proved require writes_at(@page, position, name)
  claim result <= position and (result == 0 or stops(@page, position, :writer, name, result - 1))
  claim every other in result..position { not stops(@page, position, :writer, name, other) }

  reader = @last_reader_unlike(position, name, @left_by(position, name))
  top = (reader else -1) + 1
  if @first_dependent(position, name) is none { return top }
  previous = @indexes.writers.last_above(@page, name, position) else return top
  max(top, previous + 1)
}

// A writer stays above any reader that depends on it, and above any writer whose own readers would
// then see something else.
fn SymbolTable.bottom_for_writer(self, position: Size, name: Str) -> Size {
  proved require writes_at(@page, position, name)
  claim position <= result < @size()
    and (result == @size() - 1 or stops(@page, position, :writer, name, result + 1))
  claim every other in position + 1..=result { not stops(@page, position, :writer, name, other) }

  if @first_dependent(position, name) is some(reader) { return reader - 1 }

  // Otherwise the stop is the writer above the first use that doesn't see what this step leaves.
  proof reached_readers_agree(@page, name)
  left = @left_by(position, name)
  reader = @first_reader_unlike(position + 1, name, left) else return @size() - 1
  stop = @indexes.writers.last_above(@page, name, reader) else never
  prove is_reached(@page, stop + 1, reader, name)
  stop - 1
}

// The first position from which a name keeps the meaning that it has at `position`.
fn SymbolTable.unchanged_since(self, position: Size, name: Str) -> Size {
  proved require position <= @page.rows.size
  claim result <= position
  claim every at in result..position { meaning(@page, at, name) == meaning(@page, position, name) }
  claim result == 0 or meaning(@page, result - 1, name) != meaning(@page, position, name)

  definer = @indexes.definers.last_above(@page, name, position) else return 0
  if @lookup(position, name) is none { @reach_end(definer + 1, name) } else { definer + 1 }
}

// The first writer at or below `start` that gives a name another meaning than `seen`, which is none
// or a definition above. Erasing a name that's already undefined doesn't.
fn SymbolTable.next_change(self, start: Size, name: Str, seen: StepId?) -> Size? {
  if seen is none {
    @indexes.definers.first_from(@page, name, start)
  } else {
    @indexes.writers.first_from(@page, name, start)
  }
}

// The last reader above `below` to which a name doesn't mean `expected`.
fn SymbolTable.last_reader_unlike(self, below: Size, name: Str, expected: StepId?) -> Size? {
  proved require below <= @page.rows.size
  claim if result is some(reader) { reader < below and is_unlike(@page, reader, name, expected) }
  claim every other in (result else -1) + 1..below { not is_unlike(@page, other, name, expected) }

  var end = below
  while @indexes.readers.last_above(@page, name, end) is some(reader) {
    invariant end <= below
    invariant every other in end..below { not is_unlike(@page, other, name, expected) }
    decreases end

    if @lookup(reader, name) != expected { return reader }
    end = @unchanged_since(reader, name)
  }

  none
}

// The first reader at or below `from` to which a name doesn't mean `expected`.
fn SymbolTable.first_reader_unlike(self, from: Size, name: Str, expected: StepId?) -> Size? {
  proved require from <= @page.rows.size
  claim if result is some(reader) { from <= reader and is_unlike(@page, reader, name, expected) }
  claim every other in from..(result else @size()) { not is_unlike(@page, other, name, expected) }

  var start = from
  while @indexes.readers.first_from(@page, name, start) is some(reader) {
    invariant from <= start <= @size()
    invariant every other in from..start { not is_unlike(@page, other, name, expected) }
    decreases @size() - start

    if @lookup(reader, name) != expected { return reader }
    start = (try @next_change(reader, name, expected)) + 1
  }

  none
}

// The first reader that would see something else without this writer. Erasing a name that's already
// undefined makes no difference to any.
fn SymbolTable.first_dependent(self, writer: Size, name: Str) -> Size? {
  proved require writer < @page.rows.size

  if @lookup(writer, name) == @left_by(writer, name) { return none }
  @first_reached(writer + 1, name)
}

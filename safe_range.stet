// How far a step can move without changing any use.
//
// Each name that the step reads or writes sets a limit in each direction, and the nearest ones win.
// Two writers of a name can pass each other if no use can tell.

part of symbols

// The positions from `first` to `last`, including both. They always include the step's own.
pub data SafeRange { first: Size, last: Size }

// The widest run of positions that a step can be moved to without changing any use. A position
// beyond it may happen to be safe too, but the step can't get there without passing one that isn't.
pub fn SymbolTable.safe_range(self, id: StepId) -> SafeRange fails Refusal {
  claim if @page.has(id) { succeeds } else { fails :unknown_step(id) }
  claim if succeeds { result.first <= @page.position(id) <= result.last < @size() }
  claim if succeeds {
    every to in result.first..=result.last { is_safe_move(@page, id, to) }
  }

  claim if succeeds {
    is_unsafe_move(@page, id, result.first - 1) and is_unsafe_move(@page, id, result.last + 1)
  }

  position = @locate(id)
  step = @page.rows[position].step

  var first: Size = 0, last: Size = @size() - 1
  for name in step.reads {
    // The range only narrows as far as a step that stops this one.
    invariant is_within_stops(@page, position, first, last)
    invariant every done in step.reads {
      _rest.has(done) or is_clear(@page, position, :reader, done, first, last)
    }

    first = max(first, @top_for_reader(position, name))
    last = min(last, @bottom_for_reader(position, name))
  }

  written = step.names(:writer)
  for name in written {
    // The range only narrows as far as a step that stops this one.
    invariant is_within_stops(@page, position, first, last)
    invariant every done in step.reads { is_clear(@page, position, :reader, done, first, last) }
    invariant every done in written {
      _rest.has(done) or is_clear(@page, position, :writer, done, first, last)
    }

    first = max(first, @top_for_writer(position, name))
    last = min(last, @bottom_for_writer(position, name))
  }

  proof range_is_exact(@page, position, first, last)
  SafeRange { first, last }
}

// A reader stays below the first writer that hides something else from it.
fn SymbolTable.top_for_reader(self, position: Size, name: Str) -> Size {
  proved require reads_at(@page, position, name)
  claim result <= position and (result == 0 or stops(@page, position, :reader, name, result - 1))
  claim every other in result..position { not stops(@page, position, :reader, name, other) }

  @top_while_it_means(@writers, position, name, @lookup(position, name))
}

// A reader stays above the first writer that would show it something else.
fn SymbolTable.bottom_for_reader(self, position: Size, name: Str) -> Size {
  proved require reads_at(@page, position, name)
  claim position <= result < @size()
    and (result == @size() - 1 or stops(@page, position, :reader, name, result + 1))
  claim every other in position + 1..=result { not stops(@page, position, :reader, name, other) }

  seen = @lookup(position, name)
  var start = position + 1
  while @writers.first_from(@page, name, start) is some(writer) {
    invariant position < start <= @size()
    invariant every other in position + 1..start {
      not stops(@page, position, :reader, name, other)
    }

    decreases @size() - start

    if @left_by(writer, name) != seen { return writer - 1 }
    start = writer + 1
  }

  @size() - 1
}

// A writer stays below any reader that would then see something else. If a reader depends on it, it
// stays below the previous writer too.
fn SymbolTable.top_for_writer(self, position: Size, name: Str) -> Size {
  proved require writes_at(@page, position, name)
  claim result <= position and (result == 0 or stops(@page, position, :writer, name, result - 1))
  claim every other in result..position { not stops(@page, position, :writer, name, other) }

  top = @top_while_it_means(@readers, position, name, @left_by(position, name))
  if @first_dependent(position, name) is none { return top }
  previous = @writers.last_above(@page, name, position) else return top
  max(top, previous + 1)
}

// A writer stays above any reader that depends on it, and above any writer whose own readers would
// then see something else.
fn SymbolTable.bottom_for_writer(self, position: Size, name: Str) -> Size {
  proved require writes_at(@page, position, name)
  claim position <= result < @size()
    and (result == @size() - 1 or stops(@page, position, :writer, name, result + 1))
  claim every other in position + 1..=result { not stops(@page, position, :writer, name, other) }

  if @first_dependent(position, name) is some(reader) { return reader - 1 }

  left = @left_by(position, name)
  var start = position + 1
  while @writers.first_from(@page, name, start) is some(writer) {
    invariant position < start <= @size()
    invariant every other in position + 1..start {
      not stops(@page, position, :writer, name, other)
    }

    decreases @size() - start

    if @left_by(writer, name) != left and @first_reached(writer + 1, name) is not none {
      return writer - 1
    }

    start = writer + 1
  }

  @size() - 1
}

// Goes up through a name's steps in `index`, and stops below one to which it means something else.
fn SymbolTable.top_while_it_means(
  self,
  index: Index,
  position: Size,
  name: Str,
  expected: StepId?,
) -> Size {
  proved require index.covers(@page) and position <= @size()
  claim result <= position
  claim result == 0
    or (@page.rows[result - 1].step.mentions(index.role, name)
      and meaning(@page, result - 1, name) != expected)
  claim every other in result..position {
    if @page.rows[other].step.mentions(index.role, name) { meaning(@page, other, name) == expected }
  }

  var end = position
  while index.last_above(@page, name, end) is some(other) {
    invariant end <= position
    invariant every done in end..position {
      if @page.rows[done].step.mentions(index.role, name) { meaning(@page, done, name) == expected }
    }

    decreases end

    if @lookup(other, name) != expected { return other + 1 }
    end = other
  }

  0
}

// The first reader that would see something else without this writer. Erasing a name that's already
// undefined makes no difference to any.
fn SymbolTable.first_dependent(self, writer: Size, name: Str) -> Size? {
  proved require writer < @size()

  if @lookup(writer, name) == @left_by(writer, name) { return none }
  @first_reached(writer + 1, name)
}

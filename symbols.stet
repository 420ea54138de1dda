// A symbol table over an editable sequence of steps, such as a notebook's cells.
//
// Each step declares the names that it reads, defines and erases. A use of a name means the nearest
// definition above it, unless the name has been erased since. Positions count from 0 at the top.

pub module

// A strict importer is a program that says either of these lines too. It's only released if no
// `proved require` or type's claim here calls ordinary code, even `size()`, directly or through a
// spec function. `stet prove` doesn't check that, so test/strict_programs.sh releases some.
must not panic
must terminate

part edits, safe_range, out_of_date
part terms/meaning, terms/order, terms/edits, terms/out_of_date, terms/for_laws
part proofs/lemmas, proofs/edits, proofs/moves, proofs/out_of_date, proofs/results, proofs/history

import ./indexes { Indexes }
import ./page as pages { Page, differ_only_in }
import ./runs { Runs, adds_run, keeps_other_runs }
import ./step as steps { Role }

pub type Step = steps.Step
pub type StepId = pages.StepId

pub data Definition { step: StepId, name: Text }
pub data Use { step: StepId, name: Text }

pub type Refusal = unknown_step(StepId) | position_out_of_range(Int)

Refusal is Shown {
  fn text(self) -> Text {
    match self {
      :unknown_step(id) => "{id} isn't in the table"
      :position_out_of_range(position) => "position {position} is out of range"
    }
  }
}

pub type SymbolTable { page: Page, indexes: Indexes, runs: Runs }
  claim @indexes.cover(@page)
  claim @runs.fits(@page)

pub fn SymbolTable.new() -> SymbolTable {
  claim result.ids().is_empty()

  SymbolTable { page: Page.new(), indexes: Indexes.new(), runs: Runs.new() }
}

// A `proved require` says `@page.rows.size` instead, since a call of this would break a strict
// importer's release. A function's claims may say either.
pub fn SymbolTable.size(self) -> Size { @page.rows.size }

// Every step's id, from the top.
pub fn SymbolTable.ids(self) -> List<StepId> {
  claim result.size == @size() and every position, id in result { id == @page.rows[position].id }

  @page.rows.map(row => row.id)
}

pub fn SymbolTable.id_at(self, position: Int) -> StepId? {
  claim result == @ids().get(position)

  @page.rows.get(position)?.id
}

pub fn SymbolTable.position_of(self, id: StepId) -> Size? {
  claim result == @ids().find(id)
  claim every position, other in @ids() { (result == position) == (other == id) }

  @page.find(id)
}

pub fn SymbolTable.step(self, id: StepId) -> read Step? {
  claim (result is not none) == @ids().has(id)
  claim if result is some(step) { identical(step, @page.rows[@page.position(id)].step.value) }

  @page.rows[try @page.find(id)].step.value
}

// The step whose definition of `name` this step sees, whether or not it reads that name.
pub fn SymbolTable.resolve(self, id: StepId, name: Str) -> StepId? fails Refusal {
  claim if @page.has(id) { succeeds } else { fails :unknown_step(id) }
  claim if succeeds { result == seen_by(@page, id, name) }

  @lookup(@locate(id), name)
}

// The definitions that a step sees, sorted by name. They don't include its own.
pub fn SymbolTable.visible_at(self, id: StepId) -> List<Definition> fails Refusal {
  claim if @page.has(id) { succeeds } else { fails :unknown_step(id) }
  claim if succeeds {
    is_all_visible(result, @page, @page.position(id)) and is_by_name(result)
  }

  @visible_from(@locate(id))
}

// The definitions that a step would see if it were appended, sorted by name.
pub fn SymbolTable.visible_at_end(self) -> List<Definition> {
  claim is_all_visible(result, @page, @size()) and is_by_name(result)

  @visible_from(@size())
}

// The steps that define a name, from the top, whether or not it's later erased or redefined.
pub fn SymbolTable.definitions_of(self, name: Str) -> List<StepId> {
  claim every id: StepId {
    result.has(id) == (@page.has(id) and defines_at(@page, @page.position(id), name))
  }

  claim is_from_the_top(result, @page)

  @indexes.definers.between(@page, name, 0, @size()).map(definer => @page.rows[definer].id)
}

// The steps whose use of `name` means this step's definition, from the top.
pub fn SymbolTable.uses_of(self, id: StepId, name: Str) -> List<StepId> fails Refusal {
  claim if @page.has(id) { succeeds } else { fails :unknown_step(id) }
  claim if succeeds {
    every user: StepId {
      result.has(user) == (is_use(@page, user, name) and seen_by(@page, user, name) == id)
    }
  }

  claim if succeeds { is_from_the_top(result, @page) }

  position = @locate(id)
  proof reach_is_uses(@page, position, name)
  if not @page.rows[position].step.defines.has(name) { return [] }
  @reach(position + 1, name).map(reader => @page.rows[reader].id)
}

// The definitions that no use means, from the top, and in the order that each step gave them.
pub fn SymbolTable.unused_definitions(self) -> List<Definition> {
  claim every found in result { is_unused(@page, found.step, found.name) }
  claim every step: StepId {
    every name: Text {
      if is_unused(@page, step, name) { result.has(Definition { step, name }) }
    }
  }

  claim are_definitions_in_order(result, @page)

  var unused = List<Definition>()
  for position, row in @page.rows {
    invariant every found in unused { is_unused(@page, found.step, found.name) }
    invariant every step: StepId {
      every name: Text {
        if is_unused(@page, step, name) and @page.position(step) < position {
          unused.has(Definition { step, name })
        }
      }
    }

    invariant are_definitions_in_order(unused, @page)
    invariant every found in unused { @page.position(found.step) < position }

    for name in row.step.defines {
      invariant every found in unused { is_unused(@page, found.step, found.name) }
      invariant every step: StepId {
        every other: Text {
          if is_unused(@page, step, other)
              and (@page.position(step) < position or (step == row.id and not _rest.has(other))) {
            unused.has(Definition { step, name: other })
          }
        }
      }

      invariant are_definitions_in_order(unused, @page)
      invariant every found in unused {
        place_of_definition(@page, found) < (position, row.step.defines.size - _rest.size())
      }

      proof reach_is_uses(@page, position, name)
      if @first_reached(position + 1, name) is none {
        unused.push(Definition { step: row.id, name })
      }
    }
  }

  unused
}

// The uses that mean nothing, from the top, and in the order that each step gave them.
pub fn SymbolTable.undefined_uses(self) -> List<Use> {
  claim every found in result { is_undefined(@page, found.step, found.name) }
  claim every step: StepId {
    every name: Text {
      if is_undefined(@page, step, name) { result.has(Use { step, name }) }
    }
  }

  claim are_uses_in_order(result, @page)

  var undefined = List<Use>()
  for position, row in @page.rows {
    for name in row.step.reads {
      invariant every step: StepId {
        every other: Text {
          if is_undefined(@page, step, other)
              and (@page.position(step) < position or (step == row.id and not _rest.has(other))) {
            undefined.has(Use { step, name: other })
          }
        }
      }

      invariant every found in undefined {
        is_undefined(@page, found.step, found.name)
          and place_of_use(@page, found) < (position, row.step.reads.size - _rest.size())
      }

      if @lookup(position, name) is none { undefined.push(Use { step: row.id, name }) }
    }
  }

  undefined
}

fn SymbolTable.locate(self, id: StepId) -> Size fails Refusal {
  @page.find(id) else fail Refusal.unknown_step(id)
}

// What a name means to a step at `position`.
fn SymbolTable.lookup(self, position: Size, name: Str) -> StepId? {
  claim if position <= @size() { result == meaning(@page, position, name) }

  writer = @indexes.writers.last_above(@page, name, position)
  proof carries_down(@page, (writer else -1) + 1, min(position, @size()), name)
  @left_by(try writer, name)
}

// What a name means just below one of its writers.
fn SymbolTable.left_by(self, writer: Size, name: Str) -> StepId? {
  proved require writer < @page.rows.size

  row = @page.rows[writer]
  if row.step.defines.has(name) { row.id } else { none }
}

// The positions of the steps whose use of a name would mean a definition put just above `start`.
fn SymbolTable.reach(self, start: Size, name: Str) -> List<Size> {
  proved require start <= @page.rows.size
  claim every reader in result { is_reached(@page, start, reader, name) }
  claim every reader in start..@size() {
    if is_reached(@page, start, reader, name) { result.has(reader) }
  }

  @indexes.readers.between(@page, name, start, @reach_end(start, name))
}

// The first of those, without listing the rest.
fn SymbolTable.first_reached(self, start: Size, name: Str) -> Size? {
  claim if result is some(reader) { is_reached(@page, start, reader, name) }
  claim every reader in start..(result else @size()) { not is_reached(@page, start, reader, name) }

  reader = try @indexes.readers.first_from(@page, name, start)
  if reader < @reach_end(start, name) { reader } else { none }
}

// The reach includes the name's next writer, since a step reads before it writes.
fn SymbolTable.reach_end(self, start: Size, name: Str) -> Size {
  if @indexes.writers.first_from(@page, name, start) is some(writer) { writer + 1 } else { @size() }
}

fn SymbolTable.visible_from(self, position: Size) -> List<Definition> {
  proved require position <= @page.rows.size
  claim is_all_visible(result, @page, position) and is_by_name(result)

  var visible = List<Definition>()
  names = @indexes.writers.names().sorted()
  prove every name: Text {
    if meaning(@page, position, name) is not none { names.has(name) }
  }

  prove every j in 0..names.size {
    every i in 0..j { names[i] < names[j] }
  }

  for at, name in names {
    invariant every done in names[..at] {
      meaning(@page, position, done) is none or visible.any(found => found.name == done)
    }

    invariant every found in visible { names[..at].has(found.name) }

    if @lookup(position, name) is some(step) { visible.push(Definition { step, name }) }
  }

  visible
}

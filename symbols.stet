// A symbol table over an editable sequence of steps, such as a notebook's cells.
//
// Each step declares the names that it reads, defines and erases. A use of a name means the nearest
// definition above it, unless the name has been erased since. Positions count from 0 at the top.

pub module

part edits, safe_range

import ./index { Index }
import ./page as pages { Page }
import ./step as steps

pub type Step = steps.Step
pub type StepId = pages.StepId

pub data Definition { step: StepId, name: Text }
pub data Use { step: StepId, name: Text }

pub type Refusal = unknown_step(StepId) | position_out_of_range(Int)

Refusal is Shown {
  fn text(self) -> Text {
    match self {
      :unknown_step(id) => "{id} isn't in the table"
      :position_out_of_range(position) => "position {position} is out of range"
    }
  }
}

pub type SymbolTable { page: Page, readers: Index, writers: Index }
  claim @readers.role == :reader and @readers.covers(@page)
  claim @writers.role == :writer and @writers.covers(@page)

pub fn SymbolTable.new() -> SymbolTable {
  SymbolTable { page: Page.new(), readers: Index.new(:reader), writers: Index.new(:writer) }
}

pub fn SymbolTable.size(self) -> Size { @page.rows.size }

// Every step's id, from the top.
pub fn SymbolTable.ids(self) -> List<StepId> { @page.rows.map(row => row.id) }

pub fn SymbolTable.id_at(self, position: Int) -> StepId? { @page.rows.get(position)?.id }

pub fn SymbolTable.position_of(self, id: StepId) -> Size? { @page.find(id) }

pub fn SymbolTable.step(self, id: StepId) -> read Step? {
  @page.rows[try @page.find(id)].step.value
}

// The step whose definition of `name` this step sees, whether or not it reads that name.
pub fn SymbolTable.resolve(self, id: StepId, name: Str) -> StepId? fails Refusal {
  @lookup(@locate(id), name)
}

// The definitions that a step sees, sorted by name. They don't include its own.
pub fn SymbolTable.visible_at(self, id: StepId) -> List<Definition> fails Refusal {
  @visible_from(@locate(id))
}

// The definitions that a step would see if it were appended, sorted by name.
pub fn SymbolTable.visible_at_end(self) -> List<Definition> { @visible_from(@size()) }

// The steps that define a name, from the top, whether or not it's later erased or redefined.
pub fn SymbolTable.definitions_of(self, name: Str) -> List<StepId> {
  @writers.between(@page, name, 0, @size()).filter_map(writer => @left_by(writer, name))
}

// The steps whose use of `name` means this step's definition, from the top.
pub fn SymbolTable.uses_of(self, id: StepId, name: Str) -> List<StepId> fails Refusal {
  position = @locate(id)
  if not @page.rows[position].step.defines.has(name) { return [] }
  @reach(position + 1, name).map(reader => @page.rows[reader].id)
}

// The definitions that no use means, from the top, and in the order that each step gave them.
pub fn SymbolTable.unused_definitions(self) -> List<Definition> {
  var unused = List<Definition>()
  for position, row in @page.rows {
    for name in row.step.defines {
      if @first_reached(position + 1, name) is none {
        unused.push(Definition { step: row.id, name })
      }
    }
  }

  unused
}

// The uses that mean nothing, from the top, and in the order that each step gave them.
pub fn SymbolTable.undefined_uses(self) -> List<Use> {
  var undefined = List<Use>()
  for position, row in @page.rows {
    for name in row.step.reads {
      if @lookup(position, name) is none { undefined.push(Use { step: row.id, name }) }
    }
  }

  undefined
}

fn SymbolTable.locate(self, id: StepId) -> Size fails Refusal {
  @page.find(id) else fail Refusal.unknown_step(id)
}

// What a name means to a step at `position`.
fn SymbolTable.lookup(self, position: Size, name: Str) -> StepId? {
  @left_by(try @writers.last_above(@page, name, position), name)
}

// What a name means just below one of its writers.
fn SymbolTable.left_by(self, writer: Size, name: Str) -> StepId? {
  row = @page.rows[writer]
  if row.step.defines.has(name) { row.id } else { none }
}

// The positions of the steps whose use of a name would mean a definition put just above `start`.
fn SymbolTable.reach(self, start: Size, name: Str) -> List<Size> {
  @readers.between(@page, name, start, @reach_end(start, name))
}

// The first of those, without listing the rest.
fn SymbolTable.first_reached(self, start: Size, name: Str) -> Size? {
  reader = try @readers.first_from(@page, name, start)
  if reader < @reach_end(start, name) { reader } else { none }
}

// The reach includes the name's next writer, since a step reads before it writes.
fn SymbolTable.reach_end(self, start: Size, name: Str) -> Size {
  if @writers.first_from(@page, name, start) is some(writer) { writer + 1 } else { @size() }
}

fn SymbolTable.visible_from(self, position: Size) -> List<Definition> {
  var visible = List<Definition>()
  for name in @writers.names().sorted() {
    if @lookup(position, name) is some(step) { visible.push(Definition { step, name }) }
  }

  visible
}

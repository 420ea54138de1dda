// The steps in their order, each with an id that follows it wherever it goes.

import ./step { Step }

// Names a step for as long as it's in its table, and names nothing after that. Nothing ties an id
// to one table, so use it only with the table that it came from, or a later copy of that table.
pub type StepId { pub readonly number: Size }

pub StepId is Equal

pub StepId is Shown {
  fn text(self) -> Text { "step #{@number}" }
}

// The step is behind a pointer so that rows are cheap to shift.
pub data Row { id: StepId, step: Frozen<Step> }

pub type Page {
  pub readonly rows: List<Row>,
  // Where each id's row is. A removed step's entry means nothing, but keeps its number taken.
  positions: List<Size>,
}
  claim every position, row in @rows {
    row.id.number < @positions.size and @positions[row.id.number] == position
  }

pub fn Page.new() -> Page {
  claim result.rows.is_empty()

  Page { rows: [], positions: [] }
}

// Where the step is, or none if it isn't on the page. Use this for an id that a caller gave.
pub fn Page.find(self, id: StepId) -> Size? {
  claim (result is not none) == @has(id)
  claim if result is some(position) { position == @position(id) }

  position = try @positions.get(id.number)
  if @rows.get(position) is some(row) and row.id == id { position } else { none }
}

// The same for a step that's known to be on the page, such as one from an index. It skips `find`'s
// look at the row, since the binary searches call it at every turn.
pub fn Page.known_position(self, id: StepId) -> Size {
  proved require @has_issued(id)
  claim result == @position(id)
  claim never panics

  @positions[id.number]
}

pub fn Page.insert(edit self, position: Size, take step: Step) -> StepId {
  require position <= @rows.size
  claim not (old self).has_issued(result) and @has(result)
  claim position < @rows.size and @rows[position].id == result
  claim identical(@rows[position].step.value, old step)
  claim identical(@rows.without(position), old @rows)
  claim differ_only_in(old self, self, result)

  id = StepId { number: @positions.size }
  @positions.push(position)
  @rows.insert(position, Row { id, step: Frozen.of(step) })
  renumber(edit @positions, @rows, position + 1, @rows.size)
  id
}

pub fn Page.remove(edit self, position: Size) {
  require position < @rows.size
  claim identical(@rows, (old @rows).without(position))
  claim not @has((old @rows)[position].id)
  claim differ_only_in(old self, self, (old @rows)[position].id)

  @rows.remove(position)
  renumber(edit @positions, @rows, position, @rows.size)
}

// The step that was at `from` ends up at `to`.
pub fn Page.move(edit self, from: Size, to: Size) {
  require from < @rows.size, to < @rows.size
  claim @rows.size == old @rows.size and identical(@rows[to], (old @rows)[from])
  claim identical(@rows.without(to), (old @rows).without(from))
  claim differ_only_in(old self, self, @rows[to].id)

  row = @rows.remove(from)
  @rows.insert(to, row)
  renumber(edit @positions, @rows, min(from, to), max(from, to) + 1)
}

pub fn Page.replace(edit self, position: Size, take step: Step) {
  require position < @rows.size
  claim @rows.size == old @rows.size and @rows[position].id == (old @rows)[position].id
  claim identical(@rows[position].step.value, old step)
  claim identical(@rows.without(position), (old @rows).without(position))
  claim differ_only_in(old self, self, @rows[position].id)

  @rows[position].step = Frozen.of(step)
}

fn renumber(edit positions: [Size], rows: [Row], start: Size, end: Size) {
  proved require start <= end <= rows.size
  proved require every j in 0..rows.size {
    every i in 0..j { rows[i].id.number != rows[j].id.number }
  }

  proved require every position, row in rows {
    row.id.number < positions.size
      and (start <= position < end or positions[row.id.number] == position)
  }

  claim every position, row in rows { positions[row.id.number] == position }

  for position in start..end { positions[rows[position].id.number] = position }
}

// The claims are written in terms of these definitions, which are never compiled.

pub spec fn Page.has(self, id: StepId) -> Bool {
  @has_issued(id) and @position(id) < @rows.size and @rows[@position(id)].id == id
}

// `known_position` for claims and requirements. A requirement that reached that ordinary code would
// break a strict importer's release (see the top of symbols.stet). A spec function needs a value
// for every id, so one that was never issued gets 0. It only means anything if `has(id)`.
pub spec fn Page.position(self, id: StepId) -> Size { @positions.get(id.number) else 0 }

// Whether the id has ever been given to a step.
pub spec fn Page.has_issued(self, id: StepId) -> Bool { id.number < @positions.size }

// Every step but the edited one is on both pages, with the same declarations and in the same order.
pub spec fn differ_only_in(earlier: Page, later: Page, edited: StepId) -> Bool {
  earlier.positions.size <= later.positions.size
    and (every id: StepId { id == edited or earlier.has(id) == later.has(id) })
    and (every id: StepId {
      if id != edited and earlier.has(id) {
        identical(earlier.rows[earlier.position(id)], later.rows[later.position(id)])
      }
    })
    and every a: StepId {
      every b: StepId {
        if a != edited and b != edited and earlier.has(a) and earlier.has(b) {
          (earlier.position(a) < earlier.position(b)) == (later.position(a) < later.position(b))
        }
      }
    }
}

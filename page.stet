// The steps in their order, each with an id that follows it wherever it goes.

import ./step { Step }

// Names a step for as long as it's in its table, and names nothing after that. Nothing ties an id
// to one table, so use it only with the table that it came from, or a later copy of that table.
pub type StepId { pub readonly number: Size }

pub StepId is Equal

pub StepId is Shown {
  fn text(self) -> Text { "step #{@number}" }
}

// The step is behind a pointer so that rows are cheap to shift.
pub data Row { id: StepId, step: Frozen<Step> }

pub type Page {
  pub readonly rows: List<Row>,
  // Where each id's row is. A removed step's entry goes stale, and stays to keep its number taken.
  positions: List<Size>,
}

pub fn Page.new() -> Page { Page { rows: [], positions: [] } }

pub fn Page.find(self, id: StepId) -> Size? {
  position = try @positions.get(id.number)
  if @rows.get(position) is some(row) and row.id == id { position } else { none }
}

// For a step that's known to be on the page.
pub fn Page.position(self, id: StepId) -> Size { @positions[id.number] }

pub fn Page.insert(edit self, position: Size, take step: Step) -> StepId {
  require position <= @rows.size

  id = StepId { number: @positions.size }
  @positions.push(position)
  @rows.insert(position, Row { id, step: Frozen.of(step) })
  renumber(edit @positions, @rows, position + 1, @rows.size)
  id
}

pub fn Page.remove(edit self, position: Size) {
  require position < @rows.size

  @rows.remove(position)
  renumber(edit @positions, @rows, position, @rows.size)
}

// The step that was at `from` ends up at `to`.
pub fn Page.move(edit self, from: Size, to: Size) {
  require from < @rows.size, to < @rows.size

  row = @rows.remove(from)
  @rows.insert(to, row)
  renumber(edit @positions, @rows, min(from, to), max(from, to) + 1)
}

pub fn Page.replace(edit self, position: Size, take step: Step) {
  require position < @rows.size

  @rows[position].step = Frozen.of(step)
}

fn renumber(edit positions: [Size], rows: [Row], start: Size, end: Size) {
  for position in start..end { positions[rows[position].id.number] = position }
}

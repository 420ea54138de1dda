// The edits, and how they find the uses that they change.
//
// Editing a step can only change its own uses, and those that its writes reach from where it was or
// from where it will be. So an edit notes what those uses mean, changes the page, and looks again.

part of symbols

// A use whose definition changed. `before` and `after` are the defining steps, or none where the
// use is undefined. An edit lists its changes in the new page order, and then by name.
pub data Change { step: StepId, name: Text, before: StepId?, after: StepId? }

pub data Inserted { id: StepId, changes: List<Change> }

// What each use that's at risk meant before the edit.
type Watched = Map<Use, StepId?>

// Adds a step at the bottom, where it can't change any use.
pub fn SymbolTable.append(edit self, take step: Step) -> StepId { @put(@size(), step) }

// Adds a step at a position from 0 to size(). Its own uses are new, and so aren't changes.
pub fn SymbolTable.insert(edit self, position: Int, take step: Step) -> Inserted fails Refusal {
  if not 0 <= position <= @size() { fail Refusal.position_out_of_range(position) }

  var watched = Watched()
  @watch_reach(edit watched, position, step)
  id = @put(position, step)
  Inserted { id, changes: @changes(watched) }
}

// Removes a step. Its own uses are gone, and so aren't changes.
pub fn SymbolTable.remove(edit self, id: StepId) -> List<Change> fails Refusal {
  position = @locate(id)

  var watched = Watched()
  @watch_reach(edit watched, position + 1, @page.rows[position].step.value)

  @readers.remove(@page, position)
  @writers.remove(@page, position)
  @page.remove(position)
  proof @readers.survives_edit(old @page, @page, id)
  proof @writers.survives_edit(old @page, @page, id)
  @changes(watched)
}

// Moves a step so that it ends up at position `to`, from 0 to size() - 1.
pub fn SymbolTable.move(edit self, id: StepId, to: Int) -> List<Change> fails Refusal {
  from = @locate(id)
  if not 0 <= to < @size() { fail Refusal.position_out_of_range(to) }

  step = @page.rows[from].step
  var watched = Watched()
  @watch_reach(edit watched, from + 1, step.value)
  @watch_reach(edit watched, if to < from { to } else { to + 1 }, step.value)
  for name in step.reads { watched[Use { step: id, name }] = @lookup(from, name) }

  @readers.remove(@page, from)
  @writers.remove(@page, from)
  @page.move(from, to)
  proof @readers.survives_edit(old @page, @page, id)
  proof @writers.survives_edit(old @page, @page, id)
  @readers.add(@page, to)
  @writers.add(@page, to)
  @changes(watched)
}

// Gives a step new declarations. It keeps its id, so a use of a name that it still defines doesn't
// change. Nor do its own uses, since they only depend on the steps above.
pub fn SymbolTable.replace(edit self, id: StepId, take step: Step) -> List<Change> fails Refusal {
  position = @locate(id)

  var watched = Watched()
  @watch_reach(edit watched, position + 1, @page.rows[position].step.value)
  @watch_reach(edit watched, position + 1, step)

  @readers.remove(@page, position)
  @writers.remove(@page, position)
  @page.replace(position, step)
  proof @readers.survives_edit(old @page, @page, id)
  proof @writers.survives_edit(old @page, @page, id)
  @readers.add(@page, position)
  @writers.add(@page, position)
  @changes(watched)
}

fn SymbolTable.put(edit self, position: Size, take step: Step) -> StepId {
  id = @page.insert(position, step)
  proof @readers.survives_edit(old @page, @page, id)
  proof @writers.survives_edit(old @page, @page, id)
  @readers.add(@page, position)
  @writers.add(@page, position)
  id
}

// Watches the uses that a step's writes would reach from just above `start`.
fn SymbolTable.watch_reach(self, edit watched: Watched, start: Size, step: Step) {
  for name in step.names(:writer) {
    before = @lookup(start, name)
    for reader in @reach(start, name) {
      watched[Use { step: @page.rows[reader].id, name }] = before
    }
  }
}

fn SymbolTable.changes(self, watched: Watched) -> List<Change> {
  var changes = List<Change>()
  for use, before in watched {
    after = @lookup(@page.position(use.step), use.name)
    if after != before {
      changes.push(Change { step: use.step, name: use.name, before, after })
    }
  }

  changes.sort_by(change => (@page.position(change.step), change.name[..]))
  changes
}

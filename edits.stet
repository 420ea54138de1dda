// The edits, and how they find the uses that they change.
//
// Editing a step can only change its own uses, and those that its writes reach from where it was or
// from where it will be. So an edit notes what those uses mean, changes the page, and looks again.
//
// The requirements here say `@page.rows.size` and not `@size()`, since one that calls ordinary code
// breaks a strict importer's release. See the top of symbols.stet.

part of symbols

// A use whose definition changed. `before` and `after` are the defining steps, or none where the
// use is undefined. An edit lists its changes in the new page order, and then by name.
pub data Change { step: StepId, name: Text, before: StepId?, after: StepId? }

pub data Inserted { id: StepId, changes: List<Change> }

// What each use that's at risk meant before the edit.
type Watched = Map<Use, StepId?>

// Adds a step at the bottom, where it can't change any use.
pub fn SymbolTable.append(edit self, take step: Step) -> StepId {
  claim is_insertion(old @page, @page, old @size(), result, old step)
  claim is_report([], old @page, @page)
  claim identical(@runs, old @runs)

  @put(@size(), step)
}

// Adds a step at a position from 0 to size(). Its own uses are new, and so aren't changes.
pub fn SymbolTable.insert(edit self, position: Int, take step: Step) -> Inserted fails Refusal {
  claim if 0 <= position <= old @size() { succeeds } else { fails :position_out_of_range(position) }
  claim if fails { identical(self, old self) }
  claim if succeeds {
    is_insertion(old @page, @page, position, result.id, old step)
  }

  claim if succeeds { is_report(result.changes, old @page, @page) }
  claim identical(@runs, old @runs)

  if not 0 <= position <= @size() { fail Refusal.position_out_of_range(position) }

  var watched = Watched()
  @watch_reach(edit watched, position, step)
  id = @put(position, step)
  proof covers_edit(old @page, @page, id, watched)
  Inserted { id, changes: @changes(watched, proof_only(old @page)) }
}

// Removes a step. Its own uses are gone, and so aren't changes.
pub fn SymbolTable.remove(edit self, id: StepId) -> List<Change> fails Refusal {
  claim if (old @page).has(id) { succeeds } else { fails :unknown_step(id) }
  claim if fails { identical(self, old self) }
  claim if succeeds { differ_only_in(old @page, @page, id) and not @page.has(id) }
  claim if succeeds { is_report(result, old @page, @page) }
  claim keeps_other_runs(old @runs, @runs, id)

  position = @locate(id)

  var watched = Watched()
  @watch_reach(edit watched, position + 1, @page.rows[position].step.value)

  @indexes.remove(@page, position)
  @page.remove(position)
  @runs.forget(id)
  proof @indexes.survive_edit(old @page, @page, id)
  proof covers_edit(old @page, @page, id, watched)
  @changes(watched, proof_only(old @page))
}

// Moves a step so that it ends up at position `to`, from 0 to size() - 1.
pub fn SymbolTable.move(edit self, id: StepId, to: Int) -> List<Change> fails Refusal {
  claim if not (old @page).has(id) { fails :unknown_step(id) }
  claim if (old @page).has(id) {
    if 0 <= to < old @size() { succeeds } else { fails :position_out_of_range(to) }
  }

  claim if fails { identical(self, old self) }
  claim if succeeds { is_move(old @page, @page, id, to) }
  claim if succeeds { is_report(result, old @page, @page) }
  claim identical(@runs, old @runs)

  from = @locate(id)
  if not 0 <= to < @size() { fail Refusal.position_out_of_range(to) }

  step = @page.rows[from].step
  var watched = Watched()
  @watch_reach(edit watched, from + 1, step.value)
  @watch_reach(edit watched, if to < from { to } else { to + 1 }, step.value)
  spec so_far = watched
  for name in step.reads {
    invariant every use, _ in so_far { watched.has(use) }
    invariant every done in step.reads {
      _rest.has(done) or watched.has(Use { step: id, name: done })
    }

    watched[Use { step: id, name }] = @lookup(from, name)
  }

  @indexes.remove(@page, from)
  @page.move(from, to)
  proof @indexes.survive_edit(old @page, @page, id)
  @indexes.add(@page, to)
  proof covers_edit(old @page, @page, id, watched)
  @changes(watched, proof_only(old @page))
}

// Gives a step new declarations. It keeps its id, so a use of a name that it still defines doesn't
// change. Nor do its own uses, since they only depend on the steps above. The step is out of date
// until it runs again, even if its declarations are the same, since its code may differ.
pub fn SymbolTable.replace(edit self, id: StepId, take step: Step) -> List<Change> fails Refusal {
  claim if (old @page).has(id) { succeeds } else { fails :unknown_step(id) }
  claim if fails { identical(self, old self) }
  claim if succeeds {
    differ_only_in(old @page, @page, id)
      and @page.has(id)
      and @page.position(id) == (old @page).position(id)
      and identical(@page.rows[@page.position(id)].step.value, old step)
  }

  claim if succeeds { is_report(result, old @page, @page) }
  claim keeps_other_runs(old @runs, @runs, id)
  claim @runs.last.has(id) == (old @runs).last.has(id) and not @runs.has_run_this_version(id)

  position = @locate(id)

  var watched = Watched()
  @watch_reach(edit watched, position + 1, @page.rows[position].step.value)
  @watch_reach(edit watched, position + 1, step)

  @indexes.remove(@page, position)
  @page.replace(position, step)
  @runs.mark_replaced(id)
  proof @indexes.survive_edit(old @page, @page, id)
  @indexes.add(@page, position)
  proof covers_edit(old @page, @page, id, watched)
  @changes(watched, proof_only(old @page))
}

fn SymbolTable.put(edit self, position: Size, take step: Step) -> StepId {
  proved require position <= @page.rows.size
  claim is_insertion(old @page, @page, position, result, old step)
  claim identical(@runs, old @runs)

  id = @page.insert(position, step)
  @indexes.add(@page, position)
  id
}

// Watches the uses that a step's writes would reach from just above `start`.
fn SymbolTable.watch_reach(self, edit watched: Watched, start: Size, step: Step) {
  proved require start <= @page.rows.size and is_watch_of(watched, @page)
  claim is_watch_of(watched, @page)
  claim every use: Use {
    watched.has(use) == ((old watched).has(use) or is_at_risk(@page, start, step, use))
  }

  written = step.names(:writer)
  for name in written {
    invariant is_watch_of(watched, @page)
    invariant every use: Use {
      watched.has(use)
        == ((old watched).has(use)
          or (is_at_risk(@page, start, step, use) and not _rest.has(use.name)))
    }

    before = @lookup(start, name)
    readers = @reach(start, name)
    spec so_far = watched
    for at, reader in readers {
      invariant is_watch_of(watched, @page)
      invariant every use: Use {
        watched.has(use)
          == (so_far.has(use)
            or (use.name == name
              and @page.has(use.step)
              and readers[..at].has(@page.position(use.step))))
      }

      proof carries_down(@page, start, reader, name)
      watched[Use { step: @page.rows[reader].id, name }] = before
    }
  }
}

fn SymbolTable.changes(self, watched: Watched, earlier: ProofOnly<Page>) -> List<Change> {
  proved require is_watch_of(watched, earlier)
  proved require every use, _ in watched { is_use(@page, use.step, use.name) }
  proved require has_every_change(watched, earlier, @page)
  claim is_report(result, earlier, @page)

  var changes = List<Change>()
  for use, before in watched {
    invariant every change in changes {
      is_accurate(change, earlier, @page)
        and not _rest.has(Use { step: change.step, name: change.name })
    }

    invariant every done, _ in watched {
      if not _rest.has(done) and is_changed(earlier, @page, done.step, done.name) {
        changes.any(change => change.step == done.step and change.name == done.name)
      }
    }

    invariant has_no_repeats(changes)

    after = @lookup(@page.known_position(use.step), use.name)
    if after != before {
      changes.push(Change { step: use.step, name: use.name, before, after })
    }
  }

  changes.sort_by(change => (@page.known_position(change.step), change.name[..]))
  changes
}

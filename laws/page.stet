// Laws about what names mean, and what edits do to the page.

part of proved

// SPEC.md's first rule: a step sees a definition just when that's above it, and no step in between
// has redefined or erased the name.
pub fn resolves_to_the_nearest(
  table: SymbolTable,
  id: StepId,
  name: Str,
  definer: StepId,
) -> ProofOnly<Bool> {
  claim succeeds and result

  position = table.position_of(id) else return proof_only(not table.ids().has(id))
  seen = table.resolve(id, name)
  above = table.position_of(definer) else return proof_only(seen != definer)
  proof_only(
    (seen == definer)
      == (above < position
        and (table.step(definer) is some(step) and step.defines.has(name))
        and every between in table.ids()[above + 1..position] { not writes(table, between, name) })
  )
}

spec fn writes(table: SymbolTable, id: StepId, name: Str) -> Bool {
  table.step(id) is some(step) and (step.defines.has(name) or step.erases.has(name))
}

// A caller who remembers what `resolve` said of a use, and applies each edit's changes, is never
// out of date. Nor is it told of a change that didn't happen.
pub fn report_matches_resolve(earlier: SymbolTable, action: Edit, id: StepId, name: Str) -> Bool {
  claim succeeds and result

  var table = copy earlier
  changes = apply(edit table, action) catch _ { [] }
  reported = changes.first_where(change => change.step == id and change.name == name)
  if not (reads(earlier, id, name) and reads(table, id, name)) { return reported is none }

  before = earlier.resolve(id, name)
  after = table.resolve(id, name)
  change = reported else return before == after
  before != after and change.before == before and change.after == after
}

// A move within the safe range reports nothing, and a move one place further reports something.
pub fn safe_range_predicts_the_report(take table: SymbolTable, id: StepId, to: Int) -> Bool {
  claim succeeds and result

  range = table.safe_range(id) catch _ { return table.position_of(id) is none }
  if not range.first - 1 <= to <= range.last + 1 { return true }

  is_inside = range.first <= to <= range.last
  changes = table.move(id, to) catch _ { return not is_inside }
  changes.is_empty() == is_inside
}

// A removed step's id finds nothing, whatever is done later.
pub fn removed_id_stays_unknown(take table: SymbolTable, id: StepId, edits: [Edit]) -> Bool {
  claim succeeds and result

  _ = table.remove(id) catch _ { return table.position_of(id) is none }
  for action in edits {
    // A new step only gets an id that has never been issued.
    invariant table.has_retired(id)

    _ = apply(edit table, action) catch _ { continue }
  }

  table.position_of(id) is none
}

// The next five say what `ids` and `step` read back after each edit, and when it's refused. The
// claims on `size`, `id_at` and `position_of` tie those to `ids`.

pub fn append_reads_back(earlier: SymbolTable, step: Step) -> ProofOnly<Bool> {
  claim result

  var table = copy earlier
  id = table.append(step)
  proof_only(
    table.ids() == earlier.ids() + [id]
      and not earlier.ids().has(id)
      and holds(table, id, step)
      and keeps_other_steps(earlier, table, id)
  )
}

pub fn insert_reads_back(earlier: SymbolTable, position: Int, step: Step) -> ProofOnly<Bool> {
  claim result

  var table = copy earlier
  inserted = table.insert(position, step) catch _ {
    return proof_only(not 0 <= position <= earlier.size() and identical(table, earlier))
  }

  proof_only(
    table.id_at(position) == inserted.id
      and table.ids().without(position) == earlier.ids()
      and not earlier.ids().has(inserted.id)
      and holds(table, inserted.id, step)
      and keeps_other_steps(earlier, table, inserted.id)
  )
}

pub fn remove_reads_back(earlier: SymbolTable, id: StepId) -> ProofOnly<Bool> {
  claim result

  var table = copy earlier
  _ = table.remove(id) catch _ {
    return proof_only(not earlier.ids().has(id) and identical(table, earlier))
  }

  proof_only(
    earlier.position_of(id) is some(from)
      and table.ids() == earlier.ids().without(from)
      and table.step(id) is none
      and keeps_other_steps(earlier, table, id)
  )
}

pub fn move_reads_back(earlier: SymbolTable, id: StepId, to: Int) -> ProofOnly<Bool> {
  claim result

  var table = copy earlier
  _ = table.move(id, to) catch _ {
    return proof_only(
      not (earlier.ids().has(id) and 0 <= to < earlier.size()) and identical(table, earlier)
    )
  }

  proof_only(
    earlier.position_of(id) is some(from)
      and table.id_at(to) == id
      and table.ids().without(to) == earlier.ids().without(from)
      and identical(table.step(id), earlier.step(id))
      and keeps_other_steps(earlier, table, id)
  )
}

pub fn replace_reads_back(earlier: SymbolTable, id: StepId, step: Step) -> ProofOnly<Bool> {
  claim result

  var table = copy earlier
  _ = table.replace(id, step) catch _ {
    return proof_only(not earlier.ids().has(id) and identical(table, earlier))
  }

  proof_only(
    table.ids() == earlier.ids()
      and holds(table, id, step)
      and keeps_other_steps(earlier, table, id)
  )
}

spec fn holds(table: SymbolTable, id: StepId, step: Step) -> Bool {
  table.step(id) is some(found) and identical(found, step)
}

spec fn keeps_other_steps(earlier: SymbolTable, later: SymbolTable, edited: StepId) -> Bool {
  every id: StepId { id == edited or identical(later.step(id), earlier.step(id)) }
}

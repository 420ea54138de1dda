// Which steps have to run again.
//
// Nothing is marked when a step goes out of date, since a later edit may undo that. Each question
// compares the page with the record of runs, in one pass from the top over the steps that it needs.
//
// The requirements here say `@page.rows.size` and not `@size()`, since one that calls ordinary code
// breaks a strict importer's release. See the top of symbols.stet.

part of symbols

// Why a step is out of date. The last three hold the first name that it reads that's at fault.
pub type Reason =
  | never_run
  | replaced       // It has been replaced since its last run.
  | changed(Text)  // The name doesn't mean what it did at this step's last run.
  | waiting(Text)  // The step that defines the name is out of date.
  | newer(Text)    // The step that defines the name has had an ordinary run since this one ran.

pub data OutOfDate { step: StepId, reason: Reason }

// Notes that a step has just run, on the latest results of the steps whose definitions it sees.
//
// `same_results` says that every value that the step defines is just what the caller already held
// for it, so the steps that use them needn't run again on account of this run. Any other run is an
// ordinary one. So is a step's first, and one that defines a name that the step's last run didn't.
pub fn SymbolTable.record_run(edit self, id: StepId, same_results: Bool = false) fails Refusal {
  claim if (old @page).has(id) { succeeds } else { fails :unknown_step(id) }
  claim if fails { identical(self, old self) }
  claim identical(@page, old @page)
  claim if succeeds { adds_run(old @runs, @runs, id, same_results) }
  claim if succeeds {
    every name: Text {
      if is_use(@page, id, name) {
        seen_at_last_run(@page, @runs, id, name) == seen_by(@page, id, name)
      }
    }
  }

  position = @locate(id)
  step = @page.rows[position].step
  @runs.record(id, step, step.reads.map(name => @lookup(position, name)), same_results)
}

// The steps that aren't up to date, from the top.
pub fn SymbolTable.out_of_date(self) -> List<OutOfDate> {
  claim is_listing(result, @page, @runs, @size())

  // This visits every position in turn, so a list of flags is quicker than a set like `plan`'s.
  var listed = List<OutOfDate>(), is_out_of_date = List<Bool>()
  for position, row in @page.rows {
    // Whether a step is up to date depends only on the steps above it.
    invariant is_listing(listed, @page, @runs, position)
    invariant flags_the_out_of_date(is_out_of_date, @page, @runs, position)

    found = @reason(position, above => is_out_of_date.get(above) == true)
    is_out_of_date.push(found is not none)
    if found is some(reason) { listed.push(OutOfDate { step: row.id, reason }) }
  }

  listed
}

// The steps to run, from the top, to bring the wanted ones up to date, if the runs are ordinary.
pub fn SymbolTable.plan(self, wanted: [StepId]) -> List<StepId> fails Refusal {
  claim if wanted.first_where(id => not @page.has(id)) is some(unknown) {
    fails :unknown_step(unknown)
  } else {
    succeeds
  }

  claim if succeeds {
    every step: StepId {
      result.has(step) == (is_needed(@page, wanted, step) and not is_up_to_date(@page, @runs, step))
    }
  }

  claim if succeeds { is_from_the_top(result, @page) }

  needed = @needed_for(wanted).keys().sorted()

  // This keeps a set, since flags like `out_of_date`'s would make each plan pay for the whole page.
  var planned = List<StepId>(), planned_positions = Set<Size>()
  for at, position in needed {
    // The steps whose definitions this one uses are needed too, and are above it.
    invariant every step: StepId {
      planned.has(step)
        == (@page.has(step)
          and needed[..at].has(@page.position(step))
          and not is_up_to_date(@page, @runs, step))
    }

    invariant every above, row in @page.rows { planned_positions.has(above) == planned.has(row.id) }
    invariant is_from_the_top(planned, @page)

    if @reason(position, above => planned_positions.has(above)) is none { continue }
    planned_positions.add(position)
    planned.push(@page.rows[position].id)
  }

  planned
}

// The positions of the wanted steps, and of those that they depend on.
fn SymbolTable.needed_for(self, wanted: [StepId]) -> Set<Size> fails Refusal {
  claim if wanted.first_where(id => not @page.has(id)) is some(unknown) {
    fails :unknown_step(unknown)
  } else {
    succeeds
  }

  claim if succeeds { are_needed(result, @page, wanted) }
  claim if succeeds {
    every step: StepId {
      if is_needed(@page, wanted, step) { result.has(@page.position(step)) }
    }
  }

  var needed = Set<Size>()
  for count, id in wanted {
    invariant are_needed(needed, @page, wanted)
    invariant every done in wanted[..count] { @page.has(done) and needed.has(@page.position(done)) }

    needed.add(@locate(id))
  }

  // A Set keeps the order in which it was filled, so it's also the queue of steps to look at.
  var next = 0
  while next < needed.size {
    invariant 0 <= next <= needed.size and are_needed(needed, @page, wanted)
    invariant every id in wanted { needed.has(@page.position(id)) }
    invariant every position in needed {
      needed.position(position) is some(at)
        and (at >= next or has_its_sources(needed, @page, position))
    }

    decreases @page.rows.size - next

    proof pigeonhole_in_range(needed.keys(), position => position, 0, @page.rows.size)
    @add_sources(edit needed, needed.key_at(next))
    next += 1
  }

  prove every step: StepId {
    if is_needed(@page, wanted, step) { needed.has(@page.position(step)) }
  } by {
    has_all_needed(needed, @page, wanted, step)
  }

  needed
}

// Adds the positions of the steps whose definitions this one uses.
fn SymbolTable.add_sources(self, edit positions: Set<Size>, user: Size) {
  proved require user < @page.rows.size
  claim has_its_sources(positions, @page, user)
  claim positions.size >= old positions.size
  claim every position in old positions {
    positions.position(position) == (old positions).position(position)
  }

  claim every position in positions {
    (old positions).has(position)
      or (position < user and uses_directly(@page, @page.rows[user].id, @page.rows[position].id))
  }

  for name in @page.rows[user].step.reads {
    if @lookup(user, name) is some(definer) { positions.add(@page.known_position(definer)) }
  }
}

// Why the step is out of date, or none if it isn't. `out_of_date` and `plan` remember the steps
// above in different ways, so each passes a closure. It's only asked about the positions of the
// steps whose definitions this one uses.
fn SymbolTable.reason(self, position: Size, is_out_of_date: pure fn(Size) -> Bool) -> Reason? {
  proved require position < @page.rows.size
  spec step = @page.rows[position].id

  // The closure's answers are right. That's a condition of the claims, because as a requirement it
  // would call ordinary code, and break a strict importer's release.
  spec is_told_right = every definer: StepId {
    if uses_directly(@page, step, definer) {
      is_out_of_date(@page.position(definer)) == not is_up_to_date(@page, @runs, definer)
    }
  }

  claim if is_told_right { (result is none) == is_up_to_date(@page, @runs, step) }
  claim if is_told_right and result is some(reason) { is_reason(@page, @runs, step, reason) }

  row = @page.rows[position]
  run = @runs.last.get(row.id) else return :never_run
  if run.is_replaced { return :replaced }

  for at, source in run.sources {
    invariant every done in 0..at {
      if is_told_right {
        fault(@page, @runs, step, row.step.reads.key_at(done)) is none
      }
    }

    name = row.step.reads.key_at(at)
    if @lookup(position, name) != source { return :changed(name) }
    definer = source else continue
    if is_out_of_date(@page.known_position(definer)) { return :waiting(name) }
    if @runs.has_newer_results(definer, row.id) { return :newer(name) }
  }

  none
}

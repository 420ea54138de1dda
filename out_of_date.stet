// Which steps have to run again.
//
// Nothing is marked when a step goes out of date, since a later edit may undo that. Each question
// compares the page with the record of runs, in one pass from the top.

part of symbols

// Why a step is out of date. The last three hold the first name that it reads that's at fault.
pub type Reason =
  | never_run
  | replaced       // It has been replaced since its last run.
  | changed(Text)  // The name doesn't mean what it did at this step's last run.
  | waiting(Text)  // The step that defines the name is out of date.
  | newer(Text)    // The step that defines the name has had an ordinary run since this one ran.

pub data OutOfDate { step: StepId, reason: Reason }

// Notes that a step has just run, on the latest results of the steps whose definitions it sees.
//
// `same_results` says that every value that the step defines is just what the caller already held
// for it, so the steps that use them needn't run again on account of this run. Any other run is an
// ordinary one. So is a step's first, and one that defines a name that the step's last run didn't.
pub fn SymbolTable.record_run(edit self, id: StepId, same_results: Bool = false) fails Refusal {
  claim if (old @page).has(id) { succeeds } else { fails :unknown_step(id) }
  claim if fails { identical(self, old self) }
  claim identical(@page, old @page)
  claim if succeeds {
    adds_run(old @runs, @runs, id, same_results and not (old self).defines_a_new_name(id))
  }

  claim if succeeds {
    every name: Text {
      if is_use(@page, id, name) {
        seen_at_last_run(@page, @runs, id, name) == seen_by(@page, id, name)
      }
    }
  }

  position = @locate(id)
  step = @page.rows[position].step

  // A new name has no value to be the same as, and a step that has read it got none.
  is_same = same_results and not @runs.has_gained_a_name(id, step.value)
  @runs.record(id, step, step.reads.map(name => @lookup(position, name)), is_same)
}

// The steps that aren't up to date, from the top.
pub fn SymbolTable.out_of_date(self) -> List<OutOfDate> {
  claim is_listing(result, @page, @runs, @size())

  var listed = List<OutOfDate>(), is_stale = List<Bool>()
  for position, row in @page.rows {
    // Whether a step is up to date depends only on the steps above it.
    invariant is_listing(listed, @page, @runs, position)
    invariant marks_the_stale(is_stale, @page, @runs, position)

    found = @reason(position, is_stale)
    is_stale.push(found is not none)
    if found is some(reason) { listed.push(OutOfDate { step: row.id, reason }) }
  }

  listed
}

// The steps to run, from the top, to bring the wanted ones up to date, if the runs are ordinary.
pub fn SymbolTable.plan(self, wanted: [StepId]) -> List<StepId> fails Refusal {
  claim if wanted.first_where(id => not @page.has(id)) is some(unknown) {
    fails :unknown_step(unknown)
  } else {
    succeeds
  }

  claim if succeeds {
    every step: StepId {
      result.has(step) == (is_needed(@page, wanted, step) and not is_up_to_date(@page, @runs, step))
    }
  }

  claim if succeeds { is_from_the_top(result, @page) }

  needed = @needed_for(wanted)
  stale = @out_of_date().map(each => each.step)
  planned = stale.filter(id => needed[@page.position(id)])
  prove every step in stale {
    if is_needed(@page, wanted, step) { needed[@page.position(step)] and planned.has(step) }
  }

  planned
}

// For each position, whether its step is wanted, or a wanted one depends on it.
fn SymbolTable.needed_for(self, wanted: [StepId]) -> List<Bool> fails Refusal {
  claim if wanted.first_where(id => not @page.has(id)) is some(unknown) {
    fails :unknown_step(unknown)
  } else {
    succeeds
  }

  claim if succeeds {
    result.size == @size()
      and every at, row in @page.rows { result[at] == is_needed(@page, wanted, row.id) }
  }

  var needed = List.filled(@size(), false)
  for count, id in wanted {
    invariant needed.size == @size()
    invariant every done in wanted[..count] { @page.has(done) }
    invariant every at, row in @page.rows { needed[at] == wanted[..count].has(row.id) }

    needed[@locate(id)] = true
  }

  // A definition is above its uses, so one pass from the bottom finds them all.
  for position in reverse 0..@size() {
    invariant needed.size == @size()
    invariant every at, row in @page.rows {
      needed[at] == is_needed_from(@page, wanted, row.id, position)
    }

    prove needed[position] == is_needed(@page, wanted, @page.rows[position].id)
    if not needed[position] { continue }
    spec so_far = needed
    reads = @page.rows[position].step.reads
    for name in reads {
      invariant needed.size == @size()
      invariant every at, row in @page.rows {
        needed[at]
          == (so_far[at] or any done in reads {
            not _rest.has(done) and meaning(@page, position, done) == row.id
          })
      }

      if @lookup(position, name) is some(definer) { needed[@page.position(definer)] = true }
    }
  }

  needed
}

// `is_stale` says which of the steps above this one are out of date.
fn SymbolTable.reason(self, position: Size, is_stale: [Bool]) -> Reason? {
  proved require position < @size() and marks_the_stale(is_stale, @page, @runs, position)
  claim (result is none) == is_up_to_date(@page, @runs, @page.rows[position].id)
  claim if result is some(reason) { is_reason(@page, @runs, @page.rows[position].id, reason) }

  row = @page.rows[position]
  run = @runs.last.get(row.id) else return :never_run
  if run.is_replaced { return :replaced }

  for at, source in run.sources {
    invariant every done in 0..at {
      fault(@page, @runs, row.id, row.step.reads.key_at(done)) is none
    }

    name = row.step.reads.key_at(at)
    if @lookup(position, name) != source { return :changed(name) }
    definer = source else continue
    if is_stale[@page.position(definer)] { return :waiting(name) }
    if @runs.has_newer_results(definer, row.id) { return :newer(name) }
  }

  none
}

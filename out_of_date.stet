// Which steps have to run again.
//
// Nothing is marked when a step goes out of date, since a later edit may undo that. Each question
// compares the page with the record of runs, in one pass from the top.

part of symbols

// Why a step is out of date. The last three hold the first name that it reads that's at fault.
pub type Reason =
  | never_run
  | replaced       // It has been replaced since its last run.
  | changed(Text)  // The name doesn't mean what it did at this step's last run.
  | waiting(Text)  // The step that defines the name is out of date.
  | newer(Text)    // The step that defines the name has run since this one did.

pub data OutOfDate { step: StepId, reason: Reason }

// Notes that a step has just run, on the latest results of the steps whose definitions it sees.
pub fn SymbolTable.record_run(edit self, id: StepId) fails Refusal {
  position = @locate(id)
  @runs.record(id, @page.rows[position].step.reads.map(name => @lookup(position, name)))
}

// The steps that aren't up to date, from the top.
pub fn SymbolTable.out_of_date(self) -> List<OutOfDate> {
  var listed = List<OutOfDate>(), is_stale = List<Bool>()
  for position, row in @page.rows {
    found = @reason(position, is_stale)
    is_stale.push(found is not none)
    if found is some(reason) { listed.push(OutOfDate { step: row.id, reason }) }
  }

  listed
}

// The steps to run, from the top, to bring the wanted ones up to date.
pub fn SymbolTable.plan(self, wanted: [StepId]) -> List<StepId> fails Refusal {
  var is_wanted = List.filled(@size(), false)
  for id in wanted { is_wanted[@locate(id)] = true }

  needed = @with_sources(is_wanted)
  @out_of_date().map(each => each.step).filter(id => needed[@page.position(id)])
}

// Also marks each step whose definitions the marked ones use, directly or through other steps. A
// definition is above its uses, so one pass from the bottom finds them all.
fn SymbolTable.with_sources(self, take marked: List<Bool>) -> List<Bool> {
  for position in reverse 0..@size() {
    if not marked[position] { continue }
    for name in @page.rows[position].step.reads {
      if @lookup(position, name) is some(definer) { marked[@page.position(definer)] = true }
    }
  }

  marked
}

// `is_stale` says which of the steps above this one are out of date.
fn SymbolTable.reason(self, position: Size, is_stale: [Bool]) -> Reason? {
  row = @page.rows[position]
  run = @runs.last.get(row.id) else return :never_run
  if run.is_replaced { return :replaced }

  for at, source in run.sources {
    name = row.step.reads.key_at(at)
    if @lookup(position, name) != source { return :changed(name) }
    definer = source else continue
    if is_stale[@page.position(definer)] { return :waiting(name) }
    if @runs.has_run_since(definer, row.id) { return :newer(name) }
  }

  none
}

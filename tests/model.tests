// A plain version of the table, written from SPEC.md. It runs the whole page from the top for each
// question, as a notebook would, and calls nothing of the package's.

import symbols { Change, Definition, OutOfDate, Reason, SafeRange, StepId, Use }

pub data Line { id: StepId, reads: List<Text>, defines: List<Text>, erases: List<Text> }

// A name that's repeated counts once, where it first appears.
pub fn line_of(id: StepId, reads: [Text], defines: [Text], erases: [Text]) -> Line {
  Line { id, reads: once_each(reads), defines: once_each(defines), erases: once_each(erases) }
}

fn once_each(names: [Text]) -> List<Text> {
  var kept = List<Text>()
  for name in names { kept.push_unique(name) }
  kept
}

// One use, and the definition that it found.
pub data Binding { step: StepId, name: Text, definition: StepId? }

// The names that are defined once these lines have run.
pub fn run(lines: [Line]) -> Map<Text, StepId> {
  var scope = Map<Text, StepId>()
  for line in lines { run_line(edit scope, line) }
  scope
}

fn run_line(edit scope: Map<Text, StepId>, line: Line) {
  for name in line.erases { scope.swap_remove(name) }
  for name in line.defines { scope[name] = line.id }
}

pub fn visible(lines: [Line]) -> List<Definition> {
  run(lines).map((name, step) => Definition { step, name }).sorted_by(each => each.name[..])
}

// Every use, from the top, and in the order that each step gave them.
pub fn bindings(lines: [Line]) -> List<Binding> {
  var found = List<Binding>(), scope = Map<Text, StepId>()
  for line in lines {
    for name in line.reads {
      found.push(Binding { step: line.id, name, definition: scope.get(name) })
    }

    run_line(edit scope, line)
  }

  found
}

pub fn uses_of(lines: [Line], id: StepId, name: Str) -> List<StepId> {
  bindings(lines).filter(each => each.name == name and each.definition == id).map(each => each.step)
}

pub fn unused(lines: [Line]) -> List<Definition> {
  lines
    .flat_map(line => line.defines.map(name => Definition { step: line.id, name }))
    .filter(each => uses_of(lines, each.step, each.name).is_empty())
}

pub fn undefined(lines: [Line]) -> List<Use> {
  bindings(lines)
    .filter(each => each.definition is none)
    .map(each => Use { step: each.step, name: each.name })
}

// In the new page order, and then by name.
pub fn changes(earlier: [Line], later: [Line]) -> List<Change> {
  old_bindings = bindings(earlier)
  by_name = later.map(line => Line { ..line, reads: line.reads.sorted() })
  bindings(by_name).filter_map(now => {
    was = try old_bindings.first_where(each => each.step == now.step and each.name == now.name)
    if was.definition == now.definition { return none }
    Change { step: now.step, name: now.name, before: was.definition, after: now.definition }
  })
}

pub fn moved(lines: [Line], from: Int, to: Int) -> List<Line> {
  var reordered = copy lines
  line = reordered.remove(from)
  reordered.insert(to, line)
  reordered
}

// Tries each move in turn, outward from the step's position.
pub fn safe_range(lines: [Line], from: Size) -> SafeRange {
  var first = from, last = from
  while first > 0 and is_safe(lines, from, first - 1) { first -= 1 }
  while last + 1 < lines.size and is_safe(lines, from, last + 1) { last += 1 }
  SafeRange { first, last }
}

fn is_safe(lines: [Line], from: Int, to: Int) -> Bool {
  changes(lines, moved(lines, from, to)).is_empty()
}

// The model keeps every run and every replacement, in the order that they happened.
pub type Event = ran(Line, List<Binding>, Kind) | replaced(StepId)

// What the caller said of a run.
pub type Kind = ordinary | same

pub fn run_of(lines: [Line], id: StepId, kind: Kind) -> Event {
  line = lines.first_where(each => each.id == id) else panic("{id} is on the page")
  :ran(line, uses_by(lines, id), kind)
}

pub fn uses_by(lines: [Line], id: StepId) -> List<Binding> {
  bindings(lines).filter(each => each.step == id)
}

pub fn out_of_date(lines: [Line], history: [Event]) -> List<OutOfDate> {
  var listed = List<OutOfDate>()
  for line in lines {
    if reason_for(lines, history, listed, line.id) is some(reason) {
      listed.push(OutOfDate { step: line.id, reason })
    }
  }

  listed
}

fn reason_for(lines: [Line], history: [Event], above: [OutOfDate], id: StepId) -> Reason? {
  last = history.find_last_where(event => is_run_of(event, id)) else return :never_run
  since = history[last + 1..]
  if since.has(:replaced(id)) { return :replaced }

  :ran(_, then, _) = history[last] else panic("it's a run")
  for use in uses_by(lines, id) {
    if not then.has(use) { return :changed(use.name) }
    definer = use.definition else continue
    if above.any(each => each.step == definer) { return :waiting(use.name) }
    for at, event in since {
      if is_run_of(event, definer) and is_ordinary(event, history[..last + 1 + at]) {
        return :newer(use.name)
      }
    }
  }

  none
}

fn is_run_of(event: Event, id: StepId) -> Bool { event is :ran(line, _, _) and line.id == id }

// Whatever the caller said, a step's first run is ordinary, and so is one that defines a name that
// the run before it didn't.
fn is_ordinary(run: Event, earlier: [Event]) -> Bool {
  :ran(now, _, :same) = run else return true
  previous = earlier.last_where(event => is_run_of(event, now.id)) else return true
  previous is :ran(then, _, _) and now.defines.any(name => not then.defines.has(name))
}

pub fn plan(lines: [Line], history: [Event], wanted: [StepId]) -> List<StepId> {
  var needed = copy wanted, done = 0
  while done < needed.size {
    for use in uses_by(lines, needed[done]) {
      if use.definition is some(definer) { needed.push_unique(definer) }
    }

    done += 1
  }

  out_of_date(lines, history).map(each => each.step).filter(id => needed.has(id))
}

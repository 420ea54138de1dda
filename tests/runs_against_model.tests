// Plays a notebook that edits and runs its steps, and keeps their results. It compares the table
// with the model, and checks the rules that must hold for runs without the model's help.

import random
import symbols { StepId, SymbolTable }
import ./against_model { Edit, Pair, Shape, few, one_name_shapes, small_pages }
import ./model { Event }

// Each number picks a position.
type Picks = List<u8> where it.size <= 3
type Action = change(Edit) | run(u8) | run_plan(Picks) | run_all

// What a step's result depends on. Two results are the same just when these are.
type Computation { step: StepId, rewrites: Int, inputs: List<Int?> }

type Session {
  pair: Pair = Pair {},
  history: List<Event> = [],
  // A result is the position of its computation in `computed`.
  results: Map<StepId, Int> = Map(),
  computed: Set<Computation> = Set(),
}

fn Session.apply(edit self, action: Action) {
  match action {
    :change(change) => {
      if change is :replace(pick, _) { @history += @picked([pick]).map(id => Event.replaced(id)) }
      @pair.apply(change)
    }
    :run(pick) => @run(@picked([pick]))
    :run_plan(picks) => @run(@pair.table.plan(@picked(picks)))
    :run_all => @run(@pair.table.ids())
  }
}

fn Session.picked(self, picks: [u8]) -> List<StepId> {
  ids = @pair.table.ids()
  if ids.is_empty() { [] } else { picks.map(pick => ids[Int(pick) % ids.size]) }
}

fn Session.run(edit self, ids: [StepId]) {
  for id in ids {
    @results[id] = @compute(id, @results)
    @history.push(model.run_of(@pair.lines, id))
    @pair.table.record_run(id)
  }
}

// A definition that has no result yet reads as -1, and an undefined name as none.
fn Session.compute(edit self, id: StepId, results: Map<StepId, Int>) -> Int {
  uses = model.uses_by(@pair.lines, id)
  computation = Computation {
    step: id,
    rewrites: @history.count(event => event == :replaced(id)),
    inputs: uses.map(use => use.definition.map(definer => results.get(definer) else -1)),
  }

  @computed.add(computation)
  @computed.position(computation) else panic("it was just added")
}

fn stale_steps(table: SymbolTable) -> List<StepId> { table.out_of_date().map(each => each.step) }

fn stale_after(table: SymbolTable, runs: [StepId]) -> List<StepId> {
  var later = copy table
  for id in runs { later.record_run(id) }
  stale_steps(later)
}

fn Session.check(edit self, picks: [u8]) {
  expect @pair.table.out_of_date() == model.out_of_date(@pair.lines, @history)
  @check_results()
  @check_plan(@picked(picks))
}

// A step that's up to date has the result that running the whole page would give it.
fn Session.check_results(edit self) {
  stale = stale_steps(@pair.table)
  var from_the_top = Map<StepId, Int>()
  for id in @pair.table.ids() {
    from_the_top[id] = @compute(id, from_the_top)
    expect stale.has(id) or @results.get(id) == from_the_top[id]
  }
}

// A plan is enough, does no harm, and needs each of its steps.
fn Session.check_plan(self, wanted: [StepId]) {
  table = @pair.table
  plan = table.plan(wanted)
  expect plan == model.plan(@pair.lines, @history, wanted)

  stale = stale_steps(table)
  expect stale_after(table, plan).all(id => stale.has(id) and not wanted.has(id))
  for left_out in plan {
    expect stale_after(table, plan.filter(id => id != left_out)).any(id => wanted.has(id))
  }
}

fn Session.check_safe_moves(self) {
  for id in @pair.table.ids() {
    range = @pair.table.safe_range(id)
    for to in range.first..=range.last {
      var moved = copy @pair.table
      _ = moved.move(id, to)
      expect Set.of(moved.out_of_date()) == Set.of(@pair.table.out_of_date())
    }
  }
}

// The model is left alone, so check() sees any damage.
fn Session.try_mistakes(edit self) {
  @pair.try_mistakes()
  for at, gone in @pair.removed {
    expect @pair.table.record_run(gone) fails :unknown_step(gone)
    expect @pair.table.plan(@pair.table.ids() + @pair.removed[at..]) fails :unknown_step(gone)
  }
}

// The model is too slow to answer after each of hundreds of actions.
type Actions = List<Action> where it.size <= 40

test "what's out of date agrees with the model after each action" (actions: Actions, picks: Picks) {
  set_time_limit(120s)
  var session = Session {}
  for action in actions {
    session.apply(action)
    session.try_mistakes()
    session.check(picks)
  }

  session.check_safe_moves()
  session.pair.compare()
}

// Generated sessions are short, and leave most steps out of date. These keep most up to date.
test "what's out of date agrees with the model over a long session" {
  set_time_limit(120s)
  var rng = random.new(each(1, 2, 3)), session = Session {}
  for count in 1..=400 {
    shape = Shape { reads: few(edit rng), defines: few(edit rng), erases: few(edit rng) }
    (pick, target) = (u8(rng.below(256)), u8(rng.below(256)))
    session.apply(match rng.below(10) {
      0 | 1 => :change(:insert(pick, shape))
      2 => :change(:remove(pick))
      3 => :change(:replace(pick, shape))
      4 | 5 => :change(:move(pick, target))
      6 | 7 => :run(pick)
      8 => :run_plan([pick, target])
      else => :run_all
    })

    session.check([pick, target])
    if count % 20 == 0 { session.check_safe_moves() }
  }
}

// Every action on a page of three steps that's about one name.
fn small_actions() -> List<Action> {
  var actions = List<Action>()
  for n in 0..3 {
    position = u8(n)
    actions += [:run(position), :change(:remove(position))]
    for to in 0..3 { actions.push(:change(:move(position, u8(to)))) }
    for shape in one_name_shapes() {
      actions += [:change(:insert(position, shape)), :change(:replace(position, shape))]
    }
  }

  actions
}

test "every action on every page of three steps that has run agrees with the model" {
  set_time_limit(120s)
  for pair in small_pages(3) {
    var finished = Session { pair }
    finished.apply(:run_all)
    for action in small_actions() {
      var session = copy finished
      session.apply(action)
      session.check([2])
    }
  }
}

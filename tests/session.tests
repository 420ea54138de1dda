// Plays a notebook that edits and runs its steps, and keeps their results. It compares the table
// with the model, and checks the rules that must hold for runs without the model's help.

import random
import symbols { StepId, SymbolTable }
import ./model { Event }
import ./pair { Edit, Pair }

// Each number picks a position.
pub type Picks = List<u8> where it.size <= 3

// The last two say so when a run gives the same results. The others' runs are all ordinary.
pub type Action =
  | change(Edit)
  | run(u8)
  | run_plan(Picks)
  | run_all
  | compare(u8)
  | compare_plan(Picks)

// What a step's result depends on.
pub data Computation { step: StepId, rewrites: Int, inputs: List<Int?> }

// `computation` is a position in the session's `computed`, so no other computation has it.
pub data Result { computation: Int, values: Map<Text, Int> }

pub data Session {
  pair: Pair = Pair {},
  history: List<Event> = [],
  results: Map<StepId, Result> = Map(),
  computed: Set<Computation> = Set(),
  // Whether each value is just one bit, so that different computations often give the same one.
  is_coarse: Bool = false,
}

pub fn Session.apply(edit self, action: Action) {
  match action {
    :change(change) => {
      if change is :replace(pick, _) { @history += @picked([pick]).map(id => Event.replaced(id)) }
      @pair.apply(change)
    }
    :run(pick) => @run(@picked([pick]))
    :run_plan(picks) => @run(@pair.table.plan(@picked(picks)))
    :run_all => @run(@pair.table.ids())
    :compare(pick) => @run_and_compare(@picked([pick]))
    :compare_plan(picks) => {
      (wanted, listed) = (@picked(picks), listed_steps(@pair.table))
      @run_and_compare(@pair.table.plan(wanted))
      expect listed_steps(@pair.table).all(id => listed.has(id) and not wanted.has(id))
    }
  }
}

fn Session.picked(self, picks: [u8]) -> List<StepId> {
  ids = @pair.table.ids()
  if ids.is_empty() { [] } else { picks.map(pick => ids[Int(pick) % ids.size]) }
}

pub fn Session.run(edit self, ids: [StepId]) {
  for id in ids {
    @results[id] = @compute(id, @results)
    @history.push(model.run_of(@pair.lines, id, :ordinary))
    @pair.table.record_run(id)
  }
}

// This caller only compares the values that it holds. So it may call a first run the same, or one
// that defines a new name.
fn Session.run_and_compare(edit self, ids: [StepId]) {
  for id in ids {
    result = @compute(id, @results)
    if @results.get(id) is some(held)
        and result.values.any(
          (name, value) => held.values.get(name) is some(was) and was != value
        ) {
      @run([id])
    } else {
      @results[id] = result
      @record_same(id)
    }
  }
}

// A run with the same results makes nothing out of date.
pub fn Session.record_same(edit self, id: StepId) {
  listed = listed_steps(@pair.table)
  @history.push(model.run_of(@pair.lines, id, :same))
  @pair.table.record_run(id, same_results: true)
  expect listed_steps(@pair.table).all(each => listed.has(each))
}

// A definition that has no value yet reads as -1, and an undefined name as none.
fn Session.compute(edit self, id: StepId, results: Map<StepId, Result>) -> Result {
  uses = model.uses_by(@pair.lines, id)
  computation = Computation {
    step: id,
    rewrites: @history.count(event => event == :replaced(id)),
    inputs: uses.map(
      use => use.definition.map(definer => results.get(definer)?.values.get(use.name) else -1)
    ),
  }

  @computed.add(computation)
  number = @computed.position(computation) else panic("it was just added")
  line = @pair.lines.first_where(line => line.id == id) else panic("{id} is on the page")
  var rng = random.new(number), values = Map<Text, Int>()
  for name in line.defines {
    values[name] = if @is_coarse { rng.below(2) } else { number }
  }

  Result { computation: number, values }
}

fn listed_steps(table: SymbolTable) -> List<StepId> { table.out_of_date().map(each => each.step) }

fn listed_after(table: SymbolTable, runs: [StepId]) -> List<StepId> {
  var later = copy table
  for id in runs { later.record_run(id) }
  listed_steps(later)
}

pub fn Session.check(edit self, picks: [u8]) {
  expect @pair.table.out_of_date() == model.out_of_date(@pair.lines, @history)
  @check_results()
  @check_plan(@picked(picks))
}

// A step that's up to date has the result that running the whole page would give it.
fn Session.check_results(edit self) {
  listed = listed_steps(@pair.table)
  var from_the_top = Map<StepId, Result>()
  for id in @pair.table.ids() {
    from_the_top[id] = @compute(id, from_the_top)
    expect listed.has(id) or @results.get(id) == from_the_top[id]
  }
}

// A plan is enough, does no harm, and needs each of its steps.
fn Session.check_plan(self, wanted: [StepId]) {
  table = @pair.table
  plan = table.plan(wanted)
  expect plan == model.plan(@pair.lines, @history, wanted)

  listed = listed_steps(table)
  expect listed_after(table, plan).all(id => listed.has(id) and not wanted.has(id))
  for left_out in plan {
    expect listed_after(table, plan.filter(id => id != left_out)).any(id => wanted.has(id))
  }
}

pub fn Session.check_safe_moves(self) {
  for id in @pair.table.ids() {
    range = @pair.table.safe_range(id)
    for to in range.first..=range.last {
      var moved = copy @pair.table
      _ = moved.move(id, to)
      expect Set.of(moved.out_of_date()) == Set.of(@pair.table.out_of_date())
    }
  }
}

// The model is left alone, so check() sees any damage.
pub fn Session.try_mistakes(edit self) {
  @pair.try_mistakes()
  for at, gone in @pair.removed {
    expect @pair.table.record_run(gone) fails :unknown_step(gone)
    expect @pair.table.record_run(gone, same_results: true) fails :unknown_step(gone)
    expect @pair.table.plan(@pair.table.ids() + @pair.removed[at..]) fails :unknown_step(gone)
  }
}

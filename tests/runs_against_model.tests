// Compares what's out of date, and plans, with the model, over short sessions.

import ./model
import ./pair { small_pages }
import ./session { Action, Picks, Session }
import ./shapes { Shape, one_name_shapes }

// The model is too slow to answer after each of hundreds of actions.
type Actions = List<Action> where it.size <= 40

// A `where` could rule these actions out instead, but its generated sessions miss more bugs.
fn without_comparing(action: Action) -> Action {
  match action {
    :compare(pick) => :run(pick)
    :compare_plan(picks) => :run_plan(picks)
    else => action
  }
}

test "what's out of date agrees with the model after each action" (actions: Actions, picks: Picks) {
  set_time_limit(120s)
  compares = each(false, true)
  var session = Session { is_coarse: compares }
  for action in actions {
    session.apply(if compares { action } else { without_comparing(action) })
    session.try_mistakes()
    session.check(picks)
  }

  session.check_safe_moves()
  session.pair.compare()
}

// Tries every way to go on for `count` more runs and replacements. Any run may be called the same.
fn Session.check_every_order(self, link: Shape, count: Int) {
  expect @pair.table.out_of_date() == model.out_of_date(@pair.lines, @history)
  if count == 0 { return }

  for position, id in @pair.table.ids() {
    var ordinary = copy self, same = copy self, replaced = copy self
    ordinary.run([id])
    same.record_same(id)
    replaced.apply(:change(:replace(u8(position), link)))
    for later in [ordinary, same, replaced] { later.check_every_order(link, count - 1) }
  }
}

test "every order of five runs and replacements on a chain of three agrees with the model" {
  set_time_limit(120s)
  link = Shape { reads: [:a], defines: [:a], erases: [] }
  var session = Session {}
  for _ in 0..3 { session.apply(:change(:append(link))) }
  if each(false, true) { session.apply(:run_all) }
  session.check_every_order(link, 5)
}

// Every action on a page of three steps that's about one name.
fn small_actions() -> List<Action> {
  var actions = List<Action>()
  for n in 0..3 {
    position = u8(n)
    actions += [:run(position), :change(:remove(position))]
    for to in 0..3 { actions.push(:change(:move(position, u8(to)))) }
    for shape in one_name_shapes() {
      actions += [:change(:insert(position, shape)), :change(:replace(position, shape))]
    }
  }

  actions
}

test "every action on every page of three steps that has run agrees with the model" {
  set_time_limit(120s)
  for pair in small_pages(3) {
    var finished = Session { pair }
    finished.apply(:run_all)
    for action in small_actions() {
      var session = copy finished
      session.apply(action)
      session.check([2])
    }
  }
}

// Compares what's out of date, and plans, with the model, over short sessions.

import ./model
import ./pair { small_pages }
import ./session { Action, Picks, Session }
import ./shapes { Shape, one_name_shapes }

// The model is too slow to answer after each of hundreds of actions.
type Actions = List<Action> where it.size <= 40

type OrdinaryAction = Action where it is not :compare(_) | :compare_plan(_)
type OrdinaryActions = List<OrdinaryAction> where it.size <= 40

fn Session.check_each(take self, actions: [Action], picks: Picks) {
  for action in actions {
    @apply(action)
    @try_mistakes()
    @check(picks)
  }

  @check_safe_moves()
  @pair.compare()
}

test "ordinary runs agree with the model after each action" (
  actions: OrdinaryActions,
  picks: Picks,
) {
  set_time_limit(120s)
  Session {}.check_each(actions, picks)
}

test "runs that compare their results agree with the model" (actions: Actions, picks: Picks) {
  set_time_limit(120s)
  Session { is_coarse: true }.check_each(actions, picks)
}

// Tries every way to go on for `count` more runs and replacements. Any run may be called the same.
fn Session.check_every_order(self, link: Shape, count: Int) {
  expect @pair.table.out_of_date() == model.out_of_date(@pair.lines, @history)
  if count == 0 { return }

  for position, id in @pair.table.ids() {
    var ordinary = copy self, same = copy self, replaced = copy self
    ordinary.run([id])
    same.record_same(id)
    replaced.apply(:change(:replace(u8(position), link)))
    for later in [ordinary, same, replaced] { later.check_every_order(link, count - 1) }
  }
}

test "every order of five runs and replacements on a chain of three agrees with the model" {
  set_time_limit(120s)
  link = Shape { reads: [:a], defines: [:a], erases: [] }
  var session = Session {}
  for _ in 0..3 { session.apply(:change(:append(link))) }
  if each(false, true) { session.apply(:run_all) }
  session.check_every_order(link, 5)
}

// Every action on a page of three steps that's about one name.
fn small_actions() -> List<Action> {
  var actions = List<Action>()
  for n in 0..3 {
    position = u8(n)
    actions += [:run(position), :change(:remove(position))]
    for to in 0..3 { actions.push(:change(:move(position, u8(to)))) }
    for shape in one_name_shapes() {
      actions += [:change(:insert(position, shape)), :change(:replace(position, shape))]
    }
  }

  actions
}

test "every action on every page of three steps that has run agrees with the model" {
  set_time_limit(120s)
  for pair in small_pages(3) {
    var finished = Session { pair }
    finished.apply(:run_all)
    for action in small_actions() {
      var session = copy finished
      session.apply(action)
      session.check([2])
    }
  }
}

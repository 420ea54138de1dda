// Generated sessions are short, their steps mention most names, and they leave most steps out of
// date. These are long, and mention few names, so that a definition reaches far. Those with runs
// keep most steps up to date.

import random
import ./session { Action, Session }
import ./shapes { Name, Names, Shape }

type Mix = only_edits | ordinary_runs | compared_runs

// An action is drawn as often as it's listed. Each number picks a position.
fn Mix.choices(self, shape: Shape, pick: u8, target: u8, page_size: Size) -> List<Action> {
  insert = Action.change(:insert(pick, shape))
  remove = Action.change(:remove(pick))
  replace = Action.change(:replace(pick, shape))
  move = Action.change(:move(pick, target))
  (run, run_plan) = (Action.run(pick), Action.run_plan([pick, target]))
  (compare, compare_plan) = (Action.compare(pick), Action.compare_plan([pick, target]))
  match self {
    :only_edits => [insert, insert, remove, replace, move, move, move]
    :ordinary_runs => [insert, insert, remove, replace, move, move, run, run, run_plan, :run_all]
    :compared_runs => {
      // The page stays short, so that each step runs often, and under many declarations.
      resize = if page_size < 8 { insert } else { remove }
      [resize, replace, move, run, run, compare, compare, compare, compare_plan, compare_plan]
    }
  }
}

fn Mix.shape(self, edit rng: random.Rng) -> Shape {
  Shape {
    reads: few(edit rng),
    defines: few(edit rng),
    erases: if self == :compared_runs { [] } else { few(edit rng) },
  }
}

// Usually no name, and now and then several.
fn few(edit rng: random.Rng) -> Names {
  var names = List<Name>()
  while names.size < 4 and rng.below(10) < 3 { names.push(Name.all[rng.below(3)]) }
  names
}

fn Mix.check_long_session(self, seed: Int) {
  var rng = random.new(seed), session = Session { is_coarse: self == :compared_runs }
  for count in 1..=400 {
    shape = @shape(edit rng)
    (pick, target) = (u8(rng.below(256)), u8(rng.below(256)))
    choices = @choices(shape, pick, target, session.pair.lines.size)
    session.apply(choices[rng.below(choices.size)])
    session.check([pick, target])
    if count % 20 == 0 {
      session.try_mistakes()
      session.pair.compare()
      session.check_safe_moves()
    }
  }
}

test "a long session of edits agrees with the model" {
  set_time_limit(120s)
  Mix.only_edits.check_long_session(each(1..=3))
}

test "a long session of edits and ordinary runs agrees with the model" {
  set_time_limit(120s)
  Mix.ordinary_runs.check_long_session(each(1..=3))
}

test "a long session of runs that compare their results agrees with the model" {
  set_time_limit(120s)
  Mix.compared_runs.check_long_session(each(1..=10))
}

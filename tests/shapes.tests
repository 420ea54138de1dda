// The small steps that tests generate or go through in full.

import symbols { Step }

// With only three names, steps often share one.
pub type Name = a | b | c

// A step's names come in any order, and may repeat, as a caller's may.
pub type Names = List<Name> where it.size <= 4
pub data Shape { reads: Names, defines: Names, erases: Names }

pub fn spelled(names: [Name]) -> List<Text> { names.map(each => "{each.name}") }

pub fn Shape.step(self) -> Step { Step(spelled(@reads), spelled(@defines), spelled(@erases)) }

// The eight things that a step can declare about one name.
pub fn one_name_shapes() -> List<Shape> {
  List.filled_by(8, n => Shape { reads: a_if(n & 1), defines: a_if(n & 2), erases: a_if(n & 4) })
}

fn a_if(bit: Int) -> Names {
  if bit == 0 { [] } else { [:a] }
}

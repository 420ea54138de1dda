// Edits the table and the model together, and compares their answers about names.

import symbols { Step, StepId, SymbolTable }
import ./model { Line }
import ./shapes { Name, Shape, one_name_shapes, spelled }

// Each number picks a position.
pub type Edit = append(Shape) | insert(u8, Shape) | remove(u8) | move(u8, u8) | replace(u8, Shape)

// The table and the model, edited together.
pub data Pair {
  table: SymbolTable = SymbolTable(),
  lines: List<Line> = [],
  removed: List<StepId> = [],
}

fn line_of(id: StepId, shape: Shape) -> Line {
  model.line_of(id, spelled(shape.reads), spelled(shape.defines), spelled(shape.erases))
}

pub fn Pair.apply(edit self, action: Edit) {
  earlier = @lines
  size = earlier.size
  if size == 0 and action is :remove(_) | :move(_, _) | :replace(_, _) { return }

  var reported = List<symbols.Change>()
  match action {
    :append(shape) => @lines.push(line_of(@table.append(shape.step()), shape))
    :insert(pick, shape) => {
      position = Int(pick) % (size + 1)
      inserted = @table.insert(position, shape.step())
      @lines.insert(position, line_of(inserted.id, shape))
      reported = inserted.changes
    }
    :remove(pick) => {
      id = @lines.remove(Int(pick) % size).id
      reported = @table.remove(id)
      @removed.push(id)
    }
    :move(pick, target) => {
      (from, to) = (Int(pick) % size, Int(target) % size)
      reported = @table.move(earlier[from].id, to)
      @lines = model.moved(earlier, from, to)
    }
    :replace(pick, shape) => {
      edit line = @lines[Int(pick) % size]
      reported = @table.replace(line.id, shape.step())
      line = line_of(line.id, shape)
    }
  }

  expect reported == model.changes(earlier, @lines)
}

pub fn Pair.after(self, action: Edit) -> Pair {
  var pair = self
  pair.apply(action)
  pair
}

// Makes each call that has to be refused. The model is left alone, so compare() sees any damage.
pub fn Pair.try_mistakes(edit self) {
  step = Step(defines: spelled(Name.all))
  for position in [-1, @lines.size + 1] {
    expect @table.insert(position, step) fails :position_out_of_range(position)
  }

  for line in @lines {
    for to in [-1, @lines.size] {
      expect @table.move(line.id, to) fails :position_out_of_range(to)
    }
  }

  for gone in @removed {
    expect @table.position_of(gone) is none and @table.step(gone) is none
    expect @table.resolve(gone, "a") fails :unknown_step(gone)
    expect @table.visible_at(gone) fails :unknown_step(gone)
    expect @table.uses_of(gone, "a") fails :unknown_step(gone)
    expect @table.safe_range(gone) fails :unknown_step(gone)
    expect @table.remove(gone) fails :unknown_step(gone)
    expect @table.replace(gone, step) fails :unknown_step(gone)
    for to in [-1, 0] { expect @table.move(gone, to) fails :unknown_step(gone) }
  }
}

pub fn Pair.compare(self) {
  names = spelled(Name.all)
  expect @table.ids() == @lines.map(line => line.id)
  expect @table.size() == @lines.size
  for position in -1..=@lines.size { expect @table.id_at(position) == @lines.get(position)?.id }
  expect @table.visible_at_end() == model.visible(@lines)
  expect @table.unused_definitions() == model.unused(@lines)
  expect @table.undefined_uses() == model.undefined(@lines)
  for name in names {
    definers = @lines.filter(line => line.defines.has(name))
    expect @table.definitions_of(name) == definers.map(line => line.id)
  }

  for position, line in @lines {
    expect @table.position_of(line.id) == position

    // Two steps are == whatever the order of their names, so this compares lists.
    step = @table.step(line.id) else panic("{line.id} is missing")
    expect (step.reads.keys(), step.defines.keys(), step.erases.keys())
      == (line.reads, line.defines, line.erases)

    expect @table.visible_at(line.id) == model.visible(@lines[..position])
    expect @table.safe_range(line.id) == model.safe_range(@lines, position)
    scope = model.run(@lines[..position])
    for name in names {
      expect @table.resolve(line.id, name) == scope.get(name)
      expect @table.uses_of(line.id, name) == model.uses_of(@lines, line.id, name)
    }
  }
}

// Every page of `size` steps that's about one name.
pub fn small_pages(size: Size) -> List<Pair> {
  var pages: List<Pair> = [Pair {}]
  for _ in 0..size {
    pages = pages.flat_map(page => one_name_shapes().map(shape => page.after(:append(shape))))
  }

  pages
}

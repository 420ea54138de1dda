import random
import symbols { Step, StepId, SymbolTable }
import ./model { Line }

// With only three names, steps often share one.
pub type Name = a | b | c

// A step's names come in any order, and may repeat, as a caller's may.
pub type Names = List<Name> where it.size <= 4
pub data Shape { reads: Names, defines: Names, erases: Names }

fn spelled(names: [Name]) -> List<Text> { names.map(each => "{each.name}") }

fn Shape.step(self) -> Step { Step(spelled(@reads), spelled(@defines), spelled(@erases)) }

fn Shape.line(self, id: StepId) -> Line {
  model.line_of(id, spelled(@reads), spelled(@defines), spelled(@erases))
}

// Each number picks a position.
pub type Edit = append(Shape) | insert(u8, Shape) | remove(u8) | move(u8, u8) | replace(u8, Shape)

// The table and the model, edited together.
pub data Pair {
  table: SymbolTable = SymbolTable(),
  lines: List<Line> = [],
  removed: List<StepId> = [],
}

pub fn Pair.apply(edit self, action: Edit) {
  earlier = @lines
  size = earlier.size
  if size == 0 and action is :remove(_) | :move(_, _) | :replace(_, _) { return }

  var reported = List<symbols.Change>()
  match action {
    :append(shape) => @lines.push(shape.line(@table.append(shape.step())))
    :insert(pick, shape) => {
      position = Int(pick) % (size + 1)
      inserted = @table.insert(position, shape.step())
      @lines.insert(position, shape.line(inserted.id))
      reported = inserted.changes
    }
    :remove(pick) => {
      id = @lines.remove(Int(pick) % size).id
      reported = @table.remove(id)
      @removed.push(id)
    }
    :move(pick, target) => {
      (from, to) = (Int(pick) % size, Int(target) % size)
      reported = @table.move(earlier[from].id, to)
      @lines = model.moved(earlier, from, to)
    }
    :replace(pick, shape) => {
      edit line = @lines[Int(pick) % size]
      reported = @table.replace(line.id, shape.step())
      line = shape.line(line.id)
    }
  }

  expect reported == model.changes(earlier, @lines)
}

// Makes each call that has to be refused. The model is left alone, so compare() sees any damage.
pub fn Pair.try_mistakes(edit self) {
  step = Step(defines: spelled(Name.all))
  for position in [-1, @lines.size + 1] {
    expect @table.insert(position, step) fails :position_out_of_range(position)
  }

  for line in @lines {
    for to in [-1, @lines.size] {
      expect @table.move(line.id, to) fails :position_out_of_range(to)
    }
  }

  for gone in @removed {
    expect @table.position_of(gone) is none and @table.step(gone) is none
    expect @table.resolve(gone, "a") fails :unknown_step(gone)
    expect @table.visible_at(gone) fails :unknown_step(gone)
    expect @table.uses_of(gone, "a") fails :unknown_step(gone)
    expect @table.safe_range(gone) fails :unknown_step(gone)
    expect @table.remove(gone) fails :unknown_step(gone)
    expect @table.replace(gone, step) fails :unknown_step(gone)
    for to in [-1, 0] { expect @table.move(gone, to) fails :unknown_step(gone) }
  }
}

pub fn Pair.compare(self) {
  names = spelled(Name.all)
  expect @table.ids() == @lines.map(line => line.id)
  expect @table.size() == @lines.size
  for position in -1..=@lines.size { expect @table.id_at(position) == @lines.get(position)?.id }
  expect @table.visible_at_end() == model.visible(@lines)
  expect @table.unused_definitions() == model.unused(@lines)
  expect @table.undefined_uses() == model.undefined(@lines)
  for name in names {
    definers = @lines.filter(line => line.defines.has(name))
    expect @table.definitions_of(name) == definers.map(line => line.id)
  }

  for position, line in @lines {
    expect @table.position_of(line.id) == position

    // Two steps are == whatever the order of their names, so this compares lists.
    step = @table.step(line.id) else panic("{line.id} is missing")
    expect (step.reads.keys(), step.defines.keys(), step.erases.keys())
      == (line.reads, line.defines, line.erases)

    expect @table.visible_at(line.id) == model.visible(@lines[..position])
    expect @table.safe_range(line.id) == model.safe_range(@lines, position)
    scope = model.run(@lines[..position])
    for name in names {
      expect @table.resolve(line.id, name) == scope.get(name)
      expect @table.uses_of(line.id, name) == model.uses_of(@lines, line.id, name)
    }
  }
}

// The model is too slow to answer every question after each of hundreds of edits.
type Edits = List<Edit> where it.size <= 40

test "the table agrees with the model after each edit" (edits: Edits) {
  set_time_limit(120s)
  var pair = Pair {}
  for action in edits {
    pair.apply(action)
    pair.try_mistakes()
    pair.compare()
  }
}

// Generated steps mention most names, so a definition seldom reaches far. These mention few.
test "the table agrees with the model over a long run of sparse steps" {
  set_time_limit(120s)
  var rng = random.new(each(1, 2, 3)), pair = Pair {}
  for count in 1..=400 {
    shape = Shape { reads: few(edit rng), defines: few(edit rng), erases: few(edit rng) }
    (pick, target) = (u8(rng.below(256)), u8(rng.below(256)))
    pair.apply(match rng.below(7) {
      0 | 1 => :insert(pick, shape)
      2 => :remove(pick)
      3 => :replace(pick, shape)
      else => :move(pick, target)
    })

    if count % 20 == 0 {
      pair.try_mistakes()
      pair.compare()
    }
  }
}

// Usually no name, and now and then several.
pub fn few(edit rng: random.Rng) -> Names {
  var names = List<Name>()
  while names.size < 4 and rng.below(10) < 3 { names.push(Name.all[rng.below(3)]) }
  names
}

// The eight things that a step can declare about one name.
pub fn one_name_shapes() -> List<Shape> {
  List.filled_by(8, n => Shape { reads: a_if(n & 1), defines: a_if(n & 2), erases: a_if(n & 4) })
}

fn a_if(bit: Int) -> Names {
  if bit == 0 { [] } else { [:a] }
}

// Every page of `size` steps that's about one name.
pub fn small_pages(size: Size) -> List<Pair> {
  var pages: List<Pair> = [Pair {}]
  for _ in 0..size {
    pages = pages.flat_map(page => one_name_shapes().map(shape => page.after(:append(shape))))
  }

  pages
}

fn Pair.after(self, action: Edit) -> Pair {
  var pair = self
  pair.apply(action)
  pair
}

test "every edit of every page of four steps agrees with the model" {
  set_time_limit(120s)
  for page in small_pages(4) {
    page.compare()
    for position in 0..=4 {
      for shape in one_name_shapes() { _ = page.after(:insert(u8(position), shape)) }
    }

    for position in 0..4 {
      _ = page.after(:remove(u8(position)))
      for to in 0..4 { _ = page.after(:move(u8(position), u8(to))) }
      for shape in one_name_shapes() { _ = page.after(:replace(u8(position), shape)) }
    }
  }
}

test "every safe range on every page of five steps agrees with the model" {
  set_time_limit(120s)
  for page in small_pages(5) {
    for position, line in page.lines {
      expect page.table.safe_range(line.id) == model.safe_range(page.lines, position)
    }
  }
}

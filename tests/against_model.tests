// Compares the table's answers about names and edits with the model's.

import ./model
import ./pair { Edit, Pair, small_pages }
import ./shapes { one_name_shapes }

// The model is too slow to answer every question after each of hundreds of edits.
type Edits = List<Edit> where it.size <= 40

test "the table agrees with the model after each edit" (edits: Edits) {
  set_time_limit(120s)
  var pair = Pair {}
  for action in edits {
    pair.apply(action)
    pair.try_mistakes()
    pair.compare()
  }
}

test "every edit of every page of four steps agrees with the model" {
  set_time_limit(120s)
  for page in small_pages(4) {
    page.compare()
    for position in 0..=4 {
      for shape in one_name_shapes() { _ = page.after(:insert(u8(position), shape)) }
    }

    for position in 0..4 {
      _ = page.after(:remove(u8(position)))
      for to in 0..4 { _ = page.after(:move(u8(position), u8(to))) }
      for shape in one_name_shapes() { _ = page.after(:replace(u8(position), shape)) }
    }
  }
}

test "every safe range on every page of five steps agrees with the model" {
  set_time_limit(120s)
  for page in small_pages(5) {
    for position, line in page.lines {
      expect page.table.safe_range(line.id) == model.safe_range(page.lines, position)
    }
  }
}

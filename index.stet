// For each name, the steps that have one role, such as those that read it, in page order.
//
// The lists hold ids and not positions, so an edit only touches the lists of the edited step's own
// names. Remove that step before the page changes, and add it again afterward.

import ./page { Page, StepId }
import ./step { Role }

pub type Index { pub readonly role: Role, lists: Map<Text, List<StepId>> }

pub fn Index.new(role: Role) -> Index {
  claim result.role == role
  claim every page: Page {
    if page.rows.is_empty() { result.covers(page) }
  }

  Index { role, lists: Map() }
}

pub fn Index.names(self) -> List<Text> {
  claim every name: Text { @list(name).is_empty() or result.has(name) }
  claim result.all_distinct(name => name)

  @lists.keys()
}

pub fn Index.add(edit self, page: Page, position: Size) {
  proved require position < page.rows.size and @covers_all_but(page, page.rows[position].id)
  claim @role == old @role and @covers(page)

  row = page.rows[position]
  names = row.step.names(@role)
  for name in names {
    invariant every other: Text {
      is_list_of(
        @list(other),
        page,
        @role,
        other,
        if _rest.has(other) { some(row.id) } else { none },
      )
    }

    edit ids = @lists.get_or_insert(name, [])
    ids.insert(count_above(ids, page, position), row.id)
  }
}

pub fn Index.remove(edit self, page: Page, position: Size) {
  proved require position < page.rows.size and @covers(page)
  claim @role == old @role and @covers_all_but(page, page.rows[position].id)

  row = page.rows[position]
  names = row.step.names(@role)
  for name in names {
    invariant every other: Text {
      is_list_of(
        @list(other),
        page,
        @role,
        other,
        if _rest.has(other) { none } else { some(row.id) },
      )
    }

    edit ids = @lists.get(name) else never
    ids.remove(count_above(ids, page, position))
    if ids.is_empty() { @lists.swap_remove(name) }
  }
}

// The position of the name's last step that's above `end`.
pub fn Index.last_above(self, page: Page, name: Str, end: Size) -> Size? {
  proved require @covers(page)
  claim if result is some(found) {
    found < min(end, page.rows.size) and page.rows[found].step.mentions(@role, name)
  }

  claim every at in (result else -1) + 1..min(end, page.rows.size) {
    not page.rows[at].step.mentions(@role, name)
  }

  ids = try @lists.get(name)
  page.known_position(try ids.get(count_above(ids, page, end) - 1))
}

// The position of the name's first step that's at or below `start`.
pub fn Index.first_from(self, page: Page, name: Str, start: Size) -> Size? {
  proved require @covers(page)
  claim if result is some(found) {
    start <= found < page.rows.size and page.rows[found].step.mentions(@role, name)
  }

  claim every at in start..(result else page.rows.size) {
    not page.rows[at].step.mentions(@role, name)
  }

  ids = try @lists.get(name)
  page.known_position(try ids.get(count_above(ids, page, start)))
}

// The positions in `start..end` of the name's steps, from the top.
pub fn Index.between(self, page: Page, name: Str, start: Size, end: Size) -> List<Size> {
  require start <= end
  proved require @covers(page)
  claim every at in result {
    start <= at < min(end, page.rows.size) and page.rows[at].step.mentions(@role, name)
  }

  claim every at in start..min(end, page.rows.size) {
    if page.rows[at].step.mentions(@role, name) { result.has(at) }
  }

  claim every j in 0..result.size {
    every i in 0..j { result[i] < result[j] }
  }

  ids = @lists.get(name) else return []
  ids[count_above(ids, page, start)..count_above(ids, page, end)].map(id => page.known_position(id))
}

fn count_above(ids: [StepId], page: Page, position: Size) -> Size {
  proved require is_in_order(ids, page)
  claim result <= ids.size
  claim every i, id in ids { (i < result) == (page.position(id) < position) }

  ids.partition_point(id => page.known_position(id) < position)
}

// The claims are written in terms of these definitions, which are never compiled.

// Whether each name's list is right for the page.
pub spec fn Index.covers(self, page: Page) -> Bool {
  every name: Text { is_list_of(@list(name), page, @role, name, none) }
}

// The same, but leaving out a step that's being edited.
pub spec fn Index.covers_all_but(self, page: Page, edited: StepId) -> Bool {
  every name: Text { is_list_of(@list(name), page, @role, name, edited) }
}

spec fn Index.list(self, name: Str) -> [StepId] { @lists.get(name) else [] }

spec fn is_list_of(ids: [StepId], page: Page, role: Role, name: Str, except: StepId?) -> Bool {
  is_in_order(ids, page)
    and (every id in ids {
      id != except and page.rows[page.position(id)].step.mentions(role, name)
    })
    and every row in page.rows {
      if row.id != except and row.step.mentions(role, name) { ids.has(row.id) }
    }
}

spec fn is_in_order(ids: [StepId], page: Page) -> Bool {
  (every id in ids { page.has(id) }) and every j in 0..ids.size {
    every i in 0..j { page.position(ids[i]) < page.position(ids[j]) }
  }
}

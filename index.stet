// For each name, the steps that read it or those that write it, in page order.
//
// The lists hold ids and not positions, so an edit only touches the lists of the edited step's own
// names. Remove that step before the page changes, and add it again afterward.

import ./page { Page, StepId }
import ./step { Role }

pub type Index { pub readonly role: Role, lists: Map<Text, List<StepId>> }

pub fn Index.new(role: Role) -> Index { Index { role, lists: Map() } }

pub fn Index.names(self) -> List<Text> { @lists.keys() }

pub fn Index.add(edit self, page: Page, position: Size) {
  row = page.rows[position]
  for name in row.step.names(@role) {
    edit ids = @lists.get_or_insert(name, [])
    ids.insert(count_above(ids, page, position), row.id)
  }
}

pub fn Index.remove(edit self, page: Page, position: Size) {
  for name in page.rows[position].step.names(@role) {
    edit ids = @lists.get(name) else panic("a step is added before it's removed")
    ids.remove(count_above(ids, page, position))
    if ids.is_empty() { @lists.swap_remove(name) }
  }
}

// The position of the name's last step that's above `end`.
pub fn Index.last_above(self, page: Page, name: Str, end: Size) -> Size? {
  ids = try @lists.get(name)
  page.position(try ids.get(count_above(ids, page, end) - 1))
}

// The position of the name's first step that's at or below `start`.
pub fn Index.first_from(self, page: Page, name: Str, start: Size) -> Size? {
  ids = try @lists.get(name)
  page.position(try ids.get(count_above(ids, page, start)))
}

// The positions in `start..end` of the name's steps, from the top.
pub fn Index.between(self, page: Page, name: Str, start: Size, end: Size) -> List<Size> {
  require start <= end

  ids = @lists.get(name) else return []
  ids[count_above(ids, page, start)..count_above(ids, page, end)].map(id => page.position(id))
}

fn count_above(ids: [StepId], page: Page, position: Size) -> Size {
  ids.partition_point(id => page.position(id) < position)
}

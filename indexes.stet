// The table's three indexes, one for each role. An edit updates them all at once.

import ./index { Index }
import ./page { Page, StepId, differ_only_in }

pub type Indexes {
  pub readonly readers: Index,
  pub readonly definers: Index,
  pub readonly writers: Index,
}
  claim @readers.role == :reader and @definers.role == :definer and @writers.role == :writer

pub fn Indexes.new() -> Indexes {
  claim every page: Page {
    if page.rows.is_empty() { result.cover(page) }
  }

  Indexes {
    readers: Index.new(:reader),
    definers: Index.new(:definer),
    writers: Index.new(:writer),
  }
}

pub fn Indexes.add(edit self, page: Page, position: Size) {
  proved require position < page.rows.size and @cover_all_but(page, page.rows[position].id)
  claim @cover(page)

  @readers.add(page, position)
  @definers.add(page, position)
  @writers.add(page, position)
}

pub fn Indexes.remove(edit self, page: Page, position: Size) {
  proved require position < page.rows.size and @cover(page)
  claim @cover_all_but(page, page.rows[position].id)

  @readers.remove(page, position)
  @definers.remove(page, position)
  @writers.remove(page, position)
}

// The claims are written in terms of these definitions, which are never compiled.

// Whether each index is right for the page.
pub spec fn Indexes.cover(self, page: Page) -> Bool {
  @readers.covers(page) and @definers.covers(page) and @writers.covers(page)
}

// The same, but leaving out a step that's being edited.
pub spec fn Indexes.cover_all_but(self, page: Page, edited: StepId) -> Bool {
  @readers.covers_all_but(page, edited)
    and @definers.covers_all_but(page, edited)
    and @writers.covers_all_but(page, edited)
}

// Indexes that leave out the edited step are right for the page on both sides of the edit.
pub proof fn Indexes.survive_edit(self, earlier: Page, later: Page, edited: StepId) {
  require differ_only_in(earlier, later, edited)
  require @cover_all_but(earlier, edited) or (@cover(earlier) and not earlier.has(edited))
  claim @cover_all_but(later, edited)
  claim if not later.has(edited) { @cover(later) }
}

// The order of the lists that the table returns.

part of symbols

// Each step is above the next, so none is listed twice.
spec fn is_from_the_top(ids: [StepId], page: Page) -> Bool {
  every j in 0..ids.size {
    every i in 0..j { page.position(ids[i]) < page.position(ids[j]) }
  }
}

// Each name is less than the next, so none is listed twice.
spec fn is_by_name(visible: [Definition]) -> Bool {
  every j in 0..visible.size {
    every i in 0..j { visible[i].name < visible[j].name }
  }
}

// From the top, and then in the order that each step gave them, so none is listed twice.
spec fn are_definitions_in_order(definitions: [Definition], page: Page) -> Bool {
  every j in 0..definitions.size {
    every i in 0..j {
      place_of_definition(page, definitions[i]) < place_of_definition(page, definitions[j])
    }
  }
}

spec fn are_uses_in_order(uses: [Use], page: Page) -> Bool {
  every j in 0..uses.size {
    every i in 0..j { place_of_use(page, uses[i]) < place_of_use(page, uses[j]) }
  }
}

// The step's position on the page, and the name's position among those that the step defines.
spec fn place_of_definition(page: Page, definition: Definition) -> (Int, Int) {
  position = page.position(definition.step)
  (position, page.rows[position].step.defines.position(definition.name) else -1)
}

// The step's position on the page, and the name's position among those that the step reads.
spec fn place_of_use(page: Page, use: Use) -> (Int, Int) {
  position = page.position(use.step)
  (position, page.rows[position].step.reads.position(use.name) else -1)
}

// From the top, and then by name.
spec fn are_changes_in_order(changes: [Change], page: Page) -> Bool {
  every j in 0..changes.size {
    every i in 0..j {
      page.position(changes[i].step) < page.position(changes[j].step)
        or (changes[i].step == changes[j].step and changes[i].name < changes[j].name)
    }
  }
}

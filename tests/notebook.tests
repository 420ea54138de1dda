// A notebook for writing examples of runs, and one small analysis to try them on.

import symbols { Reason, Step, StepId, SymbolTable }

// A table whose steps go by their titles.
pub data Notebook { table: SymbolTable = SymbolTable(), ids: Map<Text, StepId> = Map() }

pub fn Notebook.append(edit self, title: Str, step: Step) { @ids[title] = @table.append(step) }

pub fn Notebook.insert(edit self, position: Int, title: Str, step: Step) {
  @ids[title] = @table.insert(position, step).id
}

pub fn Notebook.move(edit self, title: Str, to: Int) { _ = @table.move(@ids[title], to) }

pub fn Notebook.replace(edit self, title: Str, step: Step) { _ = @table.replace(@ids[title], step) }

// Replaces a step with the same declarations, as when only its code is edited.
pub fn Notebook.rewrite(edit self, title: Str) {
  step = @table.step(@ids[title]) else panic("{title} is on the page")
  expect @table.replace(@ids[title], step) == []
}

pub fn Notebook.run(edit self, titles: [Text]) {
  for title in titles { @table.record_run(@ids[title]) }
}

pub fn Notebook.run_same(edit self, title: Str) {
  @table.record_run(@ids[title], same_results: true)
}

fn Notebook.title(self, id: StepId) -> Text { @ids.filter((_, each) => each == id).keys()[0] }

pub fn Notebook.listed(self) -> List<(Text, Reason)> {
  @table.out_of_date().map(each => (@title(each.step), each.reason))
}

pub fn Notebook.plan(self, wanted: [Text]) -> List<Text> {
  @table.plan(wanted.map(title => @ids[title])).map(id => @title(id))
}

pub const from_the_top: List<Text> = ["load", "clean", "fit", "score", "show", "plot"]

pub fn analysis() -> Notebook {
  var notebook = Notebook {}
  notebook.append("load", Step(defines: ["df"]))
  notebook.append("clean", Step(reads: ["df"], defines: ["df"]))
  notebook.append("fit", Step(reads: ["df"], defines: ["model"]))
  notebook.append("score", Step(reads: ["model", "df"], defines: ["acc"]))
  notebook.append("show", Step(reads: ["acc"]))
  notebook.append("plot", Step(reads: ["df"]))
  notebook
}

pub fn finished_analysis() -> Notebook {
  var notebook = analysis()
  notebook.run(from_the_top)
  notebook
}

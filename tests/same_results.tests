// Examples of runs that are said to give the same results.

import symbols { Reason, Step }
import ./notebook { Notebook, analysis, finished_analysis, from_the_top }

// A defines two names, each of which has a reader.
fn finished_fork() -> Notebook {
  var notebook = Notebook {}
  notebook.append("A", Step(defines: ["x", "y"]))
  notebook.append("B", Step(reads: ["y"], defines: ["z"]))
  notebook.append("C", Step(reads: ["x"]))
  notebook.append("D", Step(reads: ["z"]))
  notebook.run(["A", "B", "C", "D"])
  notebook
}

const after_an_ordinary_run: List<(Text, Reason)> = [
  ("B", :newer("y")),
  ("C", :newer("x")),
  ("D", :waiting("z")),
]

// What they spare.

test "a replaced step that gives the same results leaves nothing to run" {
  var notebook = finished_analysis()
  notebook.rewrite("load")
  expect notebook.listed().map(each => each.0) == from_the_top
  expect notebook.plan(["show"]) == ["load", "clean", "fit", "score", "show"]

  notebook.run_same("load")
  expect notebook.listed() == [] and notebook.plan(["show"]) == []
}

test "a step that gives the same results from new ones spares the steps below it" {
  var notebook = finished_analysis()
  notebook.rewrite("load")
  notebook.run(["load"])
  expect notebook.listed() == [
    ("clean", :newer("df")),
    ("fit", :waiting("df")),
    ("score", :waiting("model")),
    ("show", :waiting("acc")),
    ("plot", :waiting("df")),
  ]

  notebook.run_same("clean")
  expect notebook.listed() == []
}

test "a step that's up to date may give the same results any number of times" {
  var notebook = finished_analysis()
  for _ in 0..3 {
    notebook.run_same("fit")
    expect notebook.listed() == []
  }

  notebook.run(["fit"])
  expect notebook.listed() == [("score", :newer("model")), ("show", :waiting("acc"))]
}

test "a step that reads or erases other names may still give the same results" {
  var notebook = finished_fork()
  notebook.replace("A", Step(reads: ["print"], defines: ["x", "y"], erases: ["w"]))
  notebook.run_same("A")
  expect notebook.listed() == []
}

// What they don't hide.

test "a use is compared with its last run, even if that gave the same results" {
  var notebook = finished_analysis()
  notebook.move("plot", 1)
  expect notebook.listed() == [("plot", :changed("df"))]
  notebook.run_same("plot")
  expect notebook.listed() == []
  notebook.move("plot", 5)
  expect notebook.listed() == [("plot", :changed("df"))]
}

test "the same results don't hide an ordinary run that a reader has missed" {
  var notebook = finished_analysis()
  notebook.run(["clean", "plot"])
  notebook.run_same("clean")
  expect notebook.listed()
    == [("fit", :newer("df")), ("score", :waiting("model")), ("show", :waiting("acc"))]

  // The score reads both, and has still not seen the new df.
  notebook.run_same("fit")
  expect notebook.listed() == [("score", :newer("df")), ("show", :waiting("acc"))]
}

test "the same results from out-of-date ones don't bring a step up to date" {
  var notebook = finished_analysis()
  notebook.rewrite("fit")
  notebook.run_same("score")
  expect notebook.listed()
    == [("fit", :replaced), ("score", :waiting("model")), ("show", :waiting("acc"))]

  notebook.run(["fit"])
  expect notebook.listed() == [("score", :newer("model")), ("show", :waiting("acc"))]
}

test "the same results don't spare the readers of a name that's no longer defined" {
  var notebook = finished_analysis()
  _ = notebook.table.replace(notebook.ids["score"], Step(reads: ["model", "df"]))
  notebook.run_same("score")
  expect notebook.listed() == [("show", :changed("acc"))]
}

test "the same results don't let an equal step stand in for one that was removed" {
  var notebook = Notebook {}
  notebook.append("A", Step(defines: ["x"]))
  notebook.append("B", Step(reads: ["x"]))
  notebook.run(["A", "B"])
  _ = notebook.table.remove(notebook.ids["A"])
  notebook.insert(0, "N", Step(defines: ["x"]))
  expect notebook.listed() == [("N", :never_run), ("B", :changed("x"))]

  notebook.run_same("N")
  expect notebook.listed() == [("B", :changed("x"))] and notebook.plan(["B"]) == ["B"]
}

// A first run is ordinary.

test "a first run is an ordinary one, since a reader that ran before it had nothing to read" {
  var notebook = analysis()
  notebook.run(["load", "clean", "fit", "show", "plot"])
  notebook.run_same("score")
  expect notebook.listed() == [("show", :newer("acc"))]
}

test "first runs from the top leave nothing to run, even if they're said to be the same" {
  var notebook = analysis()
  for title in from_the_top { notebook.run_same(title) }
  expect notebook.listed() == []
}

// So is a run that defines a new name.

test "a step that read a name before it had a value has to run again" {
  var notebook = Notebook {}
  notebook.append("A", Step(defines: ["x"]))
  notebook.run(["A"])
  notebook.replace("A", Step(defines: ["x", "y"]))
  notebook.append("B", Step(reads: ["y"]))
  notebook.run(["B"])
  notebook.run_same("A")
  expect notebook.listed() == [("B", :newer("y"))] and notebook.plan(["B"]) == ["B"]
}

test "a new name makes one run ordinary for the readers of all of the step's names" {
  var notebook = finished_fork()
  notebook.replace("A", Step(defines: ["x", "y", "w"]))
  notebook.run_same("A")
  expect notebook.listed() == after_an_ordinary_run

  for title in ["B", "C"] { notebook.run_same(title) }
  expect notebook.listed() == []
  notebook.run_same("A")
  expect notebook.listed() == []
}

test "a name is new if the last run didn't define it, even if an earlier run did" {
  var notebook = finished_fork()
  notebook.replace("A", Step(defines: ["x"]))
  notebook.run_same("A")
  expect notebook.listed() == [("B", :changed("y")), ("D", :waiting("z"))]

  notebook.replace("A", Step(defines: ["x", "y"]))
  notebook.run_same("A")
  expect notebook.listed() == after_an_ordinary_run
}

test "a name is new even if the last run erased it" {
  var notebook = Notebook {}
  notebook.append("A", Step(defines: ["x"], erases: ["y"]))
  notebook.append("B", Step(reads: ["x"]))
  notebook.run(["A", "B"])
  expect notebook.table.replace(notebook.ids["A"], Step(defines: ["x", "y"], erases: ["y"])) == []

  notebook.run_same("A")
  expect notebook.listed() == [("B", :newer("x"))]
}

test "a step's names are compared with its last run, whatever happened between" {
  var notebook = finished_fork()
  notebook.replace("A", Step(defines: ["x"]))
  notebook.replace("A", Step(defines: ["x", "y", "w"]))
  notebook.replace("A", Step(defines: ["y", "x"]))
  notebook.run_same("A")
  expect notebook.listed() == []
}

// Refusals and copies.

test "a removed step's run with the same results is refused" {
  var notebook = finished_analysis()
  show = notebook.ids["show"]
  _ = notebook.table.remove(show)
  expect notebook.run_same("show") fails :unknown_step(show)
  expect notebook.listed() == []
}

test "a copy keeps its own record of runs with the same results" {
  var notebook = finished_analysis()
  notebook.rewrite("fit")
  other = copy notebook
  notebook.run_same("fit")
  expect notebook.listed() == []
  expect other.listed()
    == [("fit", :replaced), ("score", :waiting("model")), ("show", :waiting("acc"))]
}

test "a copy compares its own step's names with the last run" {
  var notebook = finished_fork()
  notebook.replace("A", Step(defines: ["x", "y", "w"]))
  var other = copy notebook
  notebook.replace("A", Step(defines: ["x", "y"]))
  notebook.run_same("A")
  other.run_same("A")
  expect notebook.listed() == [] and other.listed() == after_an_ordinary_run
}

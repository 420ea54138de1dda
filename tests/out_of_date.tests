// Examples of what's out of date, and of plans, when every run is an ordinary one.

import symbols { Reason, Step }
import ./notebook { Notebook, analysis, finished_analysis, from_the_top }

// A step's own reasons.

test "every step is out of date until it has run" {
  var notebook = analysis()
  expect notebook.listed() == from_the_top.map(title => (title, Reason.never_run))
  expect notebook.plan(["score"]) == ["load", "clean", "fit", "score"]
  expect notebook.plan(["plot", "fit", "plot"]) == ["load", "clean", "fit", "plot"]
  expect notebook.plan([]) == []

  notebook.run(from_the_top)
  expect notebook.listed() == [] and notebook.plan(["score"]) == []
}

test "a step that's replaced before it has run is listed as never run" {
  var notebook = analysis()
  notebook.rewrite("load")
  expect notebook.listed()[0] == ("load", :never_run)
}

test "replacing a step makes all that depend on it wait, even with the same declarations" {
  var notebook = finished_analysis()
  notebook.rewrite("load")
  expect notebook.listed() == [
    ("load", :replaced),
    ("clean", :waiting("df")),
    ("fit", :waiting("df")),
    ("score", :waiting("model")),
    ("show", :waiting("acc")),
    ("plot", :waiting("df")),
  ]

  expect notebook.plan(["plot"]) == ["load", "clean", "plot"]
  notebook.run(["load", "clean", "plot"])
  expect notebook.listed()
    == [("fit", :newer("df")), ("score", :waiting("model")), ("show", :waiting("acc"))]
}

// Names that have changed their meaning.

test "removing a step changes its readers, and its id is then refused" {
  var notebook = finished_analysis()
  clean = notebook.ids["clean"]
  _ = notebook.table.remove(clean)
  listed = notebook.listed()
  expect listed == [
    ("fit", :changed("df")),
    ("score", :waiting("model")),
    ("show", :waiting("acc")),
    ("plot", :changed("df")),
  ]

  expect notebook.table.record_run(clean) fails :unknown_step(clean)
  expect notebook.plan(["plot", "clean"]) fails :unknown_step(clean)
  expect notebook.listed() == listed
}

test "a use is compared with its last run, whatever happened between" {
  var notebook = finished_analysis()
  notebook.move("plot", 2)
  expect notebook.listed() == []
  notebook.move("plot", 1)
  expect notebook.listed() == [("plot", :changed("df"))]
  notebook.move("plot", 5)
  expect notebook.listed() == []

  notebook.move("plot", 1)
  notebook.run(["plot"])
  expect notebook.listed() == []
  notebook.move("plot", 5)
  expect notebook.listed() == [("plot", :changed("df"))]
}

test "a built-in is only at fault while a step defines its name" {
  var notebook = Notebook {}
  notebook.append("greet", Step(reads: ["print"]))
  notebook.run(["greet"])
  expect notebook.listed() == []

  notebook.insert(0, "erase", Step(erases: ["print"]))
  notebook.run(["erase"])
  expect notebook.listed() == []

  notebook.insert(1, "shadow", Step(defines: ["print"]))
  expect notebook.listed() == [("shadow", :never_run), ("greet", :changed("print"))]
  _ = notebook.table.remove(notebook.ids["shadow"])
  expect notebook.listed() == []
}

// Definitions that are out of date, or newer.

test "running a step on out-of-date results doesn't bring it up to date" {
  var notebook = finished_analysis()
  notebook.rewrite("fit")
  notebook.run(["score", "show"])
  expect notebook.listed()
    == [("fit", :replaced), ("score", :waiting("model")), ("show", :waiting("acc"))]

  notebook.run(["fit"])
  expect notebook.listed() == [("score", :newer("model")), ("show", :waiting("acc"))]
  expect notebook.plan(["show"]) == ["score", "show"]
}

test "a definition that ran again while a step didn't see it is newer when it does" {
  var notebook = finished_analysis()
  notebook.move("plot", 1)
  notebook.run(["clean", "fit", "score", "show"])
  notebook.move("plot", 5)
  expect notebook.listed() == [("plot", :newer("df"))]
}

test "redefining or erasing a name doesn't depend on its earlier definition" {
  var notebook = Notebook {}
  notebook.append("first", Step(defines: ["x"]))
  notebook.append("second", each(Step(defines: ["x"]), Step(erases: ["x"])))
  notebook.append("use", Step(reads: ["x"]))
  notebook.run(["first", "second", "use"])
  notebook.rewrite("first")
  expect notebook.listed() == [("first", :replaced)]
  expect notebook.plan(["second", "use"]) == []
}

// Which reason is given.

test "the reason is the first name at fault, and not the first kind of fault" {
  var notebook = Notebook {}
  notebook.append("a", Step(defines: ["a"]))
  notebook.append("z", Step(defines: ["z"]))
  notebook.append("sum", Step(reads: ["z", "a", "z"]))
  notebook.run(["a", "z", "sum", "z"])
  _ = notebook.table.remove(notebook.ids["a"])
  expect notebook.listed() == [("sum", :newer("z"))]
}

test "equal steps give different reasons if they read their names in different orders" {
  var notebook = Notebook {}
  notebook.append("A", Step(defines: ["a", "b"]))
  notebook.append("B", Step(reads: ["a", "b"]))
  notebook.append("C", Step(reads: ["b", "a"]))
  expect notebook.table.step(notebook.ids["B"]) == notebook.table.step(notebook.ids["C"])

  notebook.run(["A", "B", "C", "A"])
  expect notebook.listed() == [("B", :newer("a")), ("C", :newer("b"))]
}

// Plans.

test "a plan follows what names mean now, and not what they meant at the last run" {
  var notebook = finished_analysis()
  notebook.rewrite("clean")
  notebook.move("plot", 1)
  expect notebook.plan(["plot"]) == ["plot"]
}

test "a refused plan names the first unknown id in the list" {
  var notebook = analysis()
  (show, plot) = (notebook.ids["show"], notebook.ids["plot"])
  for id in [show, plot] { _ = notebook.table.remove(id) }
  expect notebook.plan(["load", "plot", "show"]) fails :unknown_step(plot)
  expect notebook.plan(["show", "plot"]) fails :unknown_step(show)
}

// Refusals and copies.

test "a refused edit makes nothing out of date" {
  var notebook = finished_analysis()
  plot = notebook.ids["plot"]
  _ = notebook.table.remove(plot)
  expect notebook.table.replace(plot, Step(defines: ["df"])) fails :unknown_step(plot)
  expect notebook.table.move(notebook.ids["load"], 5) fails :position_out_of_range(5)
  expect notebook.table.insert(6, Step(defines: ["df"])) fails :position_out_of_range(6)
  expect notebook.listed() == []
}

test "a copy keeps its own record of runs" {
  var notebook = finished_analysis()
  other = copy notebook
  notebook.run(["fit"])
  expect notebook.listed() == [("score", :newer("model")), ("show", :waiting("acc"))]
  expect other.listed() == []
}

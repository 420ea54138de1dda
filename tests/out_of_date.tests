import symbols { Reason, Step, StepId, SymbolTable }

// A table whose steps go by their titles.
type Notebook { table: SymbolTable = SymbolTable(), ids: Map<Text, StepId> = Map() }

fn Notebook.insert(edit self, position: Int, title: Str, step: Step) {
  @ids[title] = @table.insert(position, step).id
}

fn Notebook.append(edit self, title: Str, step: Step) { @ids[title] = @table.append(step) }

fn Notebook.move(edit self, title: Str, to: Int) { _ = @table.move(@ids[title], to) }

fn Notebook.run(edit self, titles: [Text]) {
  for title in titles { @table.record_run(@ids[title]) }
}

fn Notebook.run_same(edit self, title: Str) { @table.record_run(@ids[title], same_results: true) }

// Replaces a step with the same declarations, as when only its code is edited.
fn Notebook.rewrite(edit self, title: Str) {
  step = @table.step(@ids[title]) else panic("{title} is on the page")
  expect @table.replace(@ids[title], step) == []
}

fn Notebook.title(self, id: StepId) -> Text { @ids.filter((_, each) => each == id).keys()[0] }

fn Notebook.listed(self) -> List<(Text, Reason)> {
  @table.out_of_date().map(each => (@title(each.step), each.reason))
}

fn Notebook.plan(self, wanted: [Text]) -> List<Text> {
  @table.plan(wanted.map(title => @ids[title])).map(id => @title(id))
}

const from_the_top: List<Text> = ["load", "clean", "fit", "score", "show", "plot"]

fn analysis() -> Notebook {
  var notebook = Notebook {}
  notebook.append("load", Step(defines: ["df"]))
  notebook.append("clean", Step(reads: ["df"], defines: ["df"]))
  notebook.append("fit", Step(reads: ["df"], defines: ["model"]))
  notebook.append("score", Step(reads: ["model", "df"], defines: ["acc"]))
  notebook.append("show", Step(reads: ["acc"]))
  notebook.append("plot", Step(reads: ["df"]))
  notebook
}

fn finished_analysis() -> Notebook {
  var notebook = analysis()
  notebook.run(from_the_top)
  notebook
}

test "every step is out of date until it has run" {
  var notebook = analysis()
  expect notebook.listed() == from_the_top.map(title => (title, Reason.never_run))
  expect notebook.plan(["score"]) == ["load", "clean", "fit", "score"]
  expect notebook.plan(["plot", "fit", "plot"]) == ["load", "clean", "fit", "plot"]
  expect notebook.plan([]) == []

  notebook.run(from_the_top)
  expect notebook.listed() == [] and notebook.plan(["score"]) == []
}

test "replacing a step makes all that depend on it wait, even with the same declarations" {
  var notebook = finished_analysis()
  notebook.rewrite("load")
  expect notebook.listed() == [
    ("load", :replaced),
    ("clean", :waiting("df")),
    ("fit", :waiting("df")),
    ("score", :waiting("model")),
    ("show", :waiting("acc")),
    ("plot", :waiting("df")),
  ]

  expect notebook.plan(["plot"]) == ["load", "clean", "plot"]
  notebook.run(["load", "clean", "plot"])
  expect notebook.listed()
    == [("fit", :newer("df")), ("score", :waiting("model")), ("show", :waiting("acc"))]
}

test "removing a step changes its readers, and its id is then refused" {
  var notebook = finished_analysis()
  clean = notebook.ids["clean"]
  _ = notebook.table.remove(clean)
  listed = notebook.listed()
  expect listed == [
    ("fit", :changed("df")),
    ("score", :waiting("model")),
    ("show", :waiting("acc")),
    ("plot", :changed("df")),
  ]

  expect notebook.table.record_run(clean) fails :unknown_step(clean)
  expect notebook.plan(["plot", "clean"]) fails :unknown_step(clean)
  expect notebook.listed() == listed
}

test "a use is compared with its last run, whatever happened between" {
  var notebook = finished_analysis()
  notebook.move("plot", 2)
  expect notebook.listed() == []
  notebook.move("plot", 1)
  expect notebook.listed() == [("plot", :changed("df"))]
  notebook.move("plot", 5)
  expect notebook.listed() == []

  notebook.move("plot", 1)
  notebook.run(["plot"])
  expect notebook.listed() == []
  notebook.move("plot", 5)
  expect notebook.listed() == [("plot", :changed("df"))]
}

test "running a step on stale results doesn't bring it up to date" {
  var notebook = finished_analysis()
  notebook.rewrite("fit")
  notebook.run(["score", "show"])
  expect notebook.listed()
    == [("fit", :replaced), ("score", :waiting("model")), ("show", :waiting("acc"))]

  notebook.run(["fit"])
  expect notebook.listed() == [("score", :newer("model")), ("show", :waiting("acc"))]
  expect notebook.plan(["show"]) == ["score", "show"]
}

test "a copy keeps its own record of runs" {
  var notebook = finished_analysis()
  other = copy notebook
  notebook.run(["fit"])
  expect notebook.listed() == [("score", :newer("model")), ("show", :waiting("acc"))]
  expect other.listed() == []
}

test "a built-in is only at fault while a step defines its name" {
  var notebook = Notebook {}
  notebook.append("greet", Step(reads: ["print"]))
  notebook.run(["greet"])
  expect notebook.listed() == []

  notebook.insert(0, "erase", Step(erases: ["print"]))
  notebook.run(["erase"])
  expect notebook.listed() == []

  notebook.insert(1, "shadow", Step(defines: ["print"]))
  expect notebook.listed() == [("shadow", :never_run), ("greet", :changed("print"))]
  _ = notebook.table.remove(notebook.ids["shadow"])
  expect notebook.listed() == []
}

test "a definition that ran again while a step didn't see it is newer when it does" {
  var notebook = finished_analysis()
  notebook.move("plot", 1)
  notebook.run(["clean", "fit", "score", "show"])
  notebook.move("plot", 5)
  expect notebook.listed() == [("plot", :newer("df"))]
}

test "the reason is the first name at fault, and not the first kind of fault" {
  var notebook = Notebook {}
  notebook.append("a", Step(defines: ["a"]))
  notebook.append("z", Step(defines: ["z"]))
  notebook.append("sum", Step(reads: ["z", "a", "z"]))
  notebook.run(["a", "z", "sum", "z"])
  _ = notebook.table.remove(notebook.ids["a"])
  expect notebook.listed() == [("sum", :newer("z"))]
}

test "a step that's replaced before it has run is listed as never run" {
  var notebook = analysis()
  notebook.rewrite("load")
  expect notebook.listed()[0] == ("load", :never_run)
}

test "redefining or erasing a name doesn't depend on its earlier definition" {
  var notebook = Notebook {}
  notebook.append("first", Step(defines: ["x"]))
  notebook.append("second", each(Step(defines: ["x"]), Step(erases: ["x"])))
  notebook.append("use", Step(reads: ["x"]))
  notebook.run(["first", "second", "use"])
  notebook.rewrite("first")
  expect notebook.listed() == [("first", :replaced)]
  expect notebook.plan(["second", "use"]) == []
}

test "a refused edit makes nothing out of date" {
  var notebook = finished_analysis()
  plot = notebook.ids["plot"]
  _ = notebook.table.remove(plot)
  expect notebook.table.replace(plot, Step(defines: ["df"])) fails :unknown_step(plot)
  expect notebook.table.move(notebook.ids["load"], 5) fails :position_out_of_range(5)
  expect notebook.table.insert(6, Step(defines: ["df"])) fails :position_out_of_range(6)
  expect notebook.listed() == []
}

test "a plan follows what names mean now, and not what they meant at the last run" {
  var notebook = finished_analysis()
  notebook.rewrite("clean")
  notebook.move("plot", 1)
  expect notebook.plan(["plot"]) == ["plot"]
}

test "a refused plan names the first unknown id in the list" {
  var notebook = analysis()
  (show, plot) = (notebook.ids["show"], notebook.ids["plot"])
  for id in [show, plot] { _ = notebook.table.remove(id) }
  expect notebook.plan(["load", "plot", "show"]) fails :unknown_step(plot)
  expect notebook.plan(["show", "plot"]) fails :unknown_step(show)
}

test "a replaced step that gives the same results leaves nothing to run" {
  var notebook = finished_analysis()
  notebook.rewrite("load")
  expect notebook.listed().map(each => each.0) == from_the_top
  expect notebook.plan(["show"]) == ["load", "clean", "fit", "score", "show"]

  notebook.run_same("load")
  expect notebook.listed() == [] and notebook.plan(["show"]) == []
}

test "a step that gives the same results from new ones spares the steps below it" {
  var notebook = finished_analysis()
  notebook.rewrite("load")
  notebook.run(["load"])
  expect notebook.listed() == [
    ("clean", :newer("df")),
    ("fit", :waiting("df")),
    ("score", :waiting("model")),
    ("show", :waiting("acc")),
    ("plot", :waiting("df")),
  ]

  notebook.run_same("clean")
  expect notebook.listed() == []
}

test "a step that's up to date may give the same results any number of times" {
  var notebook = finished_analysis()
  for _ in 0..3 {
    notebook.run_same("fit")
    expect notebook.listed() == []
  }

  notebook.run(["fit"])
  expect notebook.listed() == [("score", :newer("model")), ("show", :waiting("acc"))]
}

test "a use is compared with its last run, even if that gave the same results" {
  var notebook = finished_analysis()
  notebook.move("plot", 1)
  expect notebook.listed() == [("plot", :changed("df"))]
  notebook.run_same("plot")
  expect notebook.listed() == []
  notebook.move("plot", 5)
  expect notebook.listed() == [("plot", :changed("df"))]
}

test "a removed step's run with the same results is refused" {
  var notebook = finished_analysis()
  show = notebook.ids["show"]
  _ = notebook.table.remove(show)
  expect notebook.run_same("show") fails :unknown_step(show)
  expect notebook.listed() == []
}

test "a copy keeps its own record of runs with the same results" {
  var notebook = finished_analysis()
  notebook.rewrite("fit")
  other = copy notebook
  notebook.run_same("fit")
  expect notebook.listed() == []
  expect other.listed()
    == [("fit", :replaced), ("score", :waiting("model")), ("show", :waiting("acc"))]
}

test "the same results don't hide an ordinary run that a reader has missed" {
  var notebook = finished_analysis()
  notebook.run(["clean", "plot"])
  notebook.run_same("clean")
  expect notebook.listed()
    == [("fit", :newer("df")), ("score", :waiting("model")), ("show", :waiting("acc"))]

  // The score reads both, and has still not seen the new df.
  notebook.run_same("fit")
  expect notebook.listed() == [("score", :newer("df")), ("show", :waiting("acc"))]
}

test "the same results from stale ones don't bring a step up to date" {
  var notebook = finished_analysis()
  notebook.rewrite("fit")
  notebook.run_same("score")
  expect notebook.listed()
    == [("fit", :replaced), ("score", :waiting("model")), ("show", :waiting("acc"))]

  notebook.run(["fit"])
  expect notebook.listed() == [("score", :newer("model")), ("show", :waiting("acc"))]
}

test "the same results don't spare the readers of a name that's no longer defined" {
  var notebook = finished_analysis()
  _ = notebook.table.replace(notebook.ids["score"], Step(reads: ["model", "df"]))
  notebook.run_same("score")
  expect notebook.listed() == [("show", :changed("acc"))]
}

test "a first run is an ordinary one, since a reader that ran before it had nothing to read" {
  var notebook = analysis()
  notebook.run(["load", "clean", "fit", "show", "plot"])
  notebook.run_same("score")
  expect notebook.listed() == [("show", :newer("acc"))]
}

test "first runs from the top leave nothing to run, even if they're said to be the same" {
  var notebook = analysis()
  for title in from_the_top { notebook.run_same(title) }
  expect notebook.listed() == []
}

fn Notebook.replace(edit self, title: Str, step: Step) { _ = @table.replace(@ids[title], step) }

test "a step that read a name before it had a value has to run again" {
  var notebook = Notebook {}
  notebook.append("A", Step(defines: ["x"]))
  notebook.run(["A"])
  notebook.replace("A", Step(defines: ["x", "y"]))
  notebook.append("B", Step(reads: ["y"]))
  notebook.run(["B"])
  notebook.run_same("A")
  expect notebook.listed() == [("B", :newer("y"))] and notebook.plan(["B"]) == ["B"]
}

// A defines two names, each of which has a reader.
fn finished_fork() -> Notebook {
  var notebook = Notebook {}
  notebook.append("A", Step(defines: ["x", "y"]))
  notebook.append("B", Step(reads: ["y"], defines: ["z"]))
  notebook.append("C", Step(reads: ["x"]))
  notebook.append("D", Step(reads: ["z"]))
  notebook.run(["A", "B", "C", "D"])
  notebook
}

const after_an_ordinary_run: List<(Text, Reason)> = [
  ("B", :newer("y")),
  ("C", :newer("x")),
  ("D", :waiting("z")),
]

test "a name is new if the last run didn't define it, even if an earlier run did" {
  var notebook = finished_fork()
  notebook.replace("A", Step(defines: ["x"]))
  notebook.run_same("A")
  expect notebook.listed() == [("B", :changed("y")), ("D", :waiting("z"))]

  notebook.replace("A", Step(defines: ["x", "y"]))
  notebook.run_same("A")
  expect notebook.listed() == after_an_ordinary_run
}

test "a step's names are compared with its last run, whatever happened between" {
  var notebook = finished_fork()
  notebook.replace("A", Step(defines: ["x"]))
  notebook.replace("A", Step(defines: ["x", "y", "w"]))
  notebook.replace("A", Step(defines: ["y", "x"]))
  notebook.run_same("A")
  expect notebook.listed() == []
}

test "a new name makes one run ordinary for the readers of all of the step's names" {
  var notebook = finished_fork()
  notebook.replace("A", Step(defines: ["x", "y", "w"]))
  notebook.run_same("A")
  expect notebook.listed() == after_an_ordinary_run

  for title in ["B", "C"] { notebook.run_same(title) }
  expect notebook.listed() == []
  notebook.run_same("A")
  expect notebook.listed() == []
}

test "a copy compares its own step's names with the last run" {
  var notebook = finished_fork()
  notebook.replace("A", Step(defines: ["x", "y", "w"]))
  var other = copy notebook
  notebook.replace("A", Step(defines: ["x", "y"]))
  notebook.run_same("A")
  other.run_same("A")
  expect notebook.listed() == [] and other.listed() == after_an_ordinary_run
}

test "a step that reads or erases other names may still give the same results" {
  var notebook = finished_fork()
  notebook.replace("A", Step(reads: ["print"], defines: ["x", "y"], erases: ["w"]))
  notebook.run_same("A")
  expect notebook.listed() == []
}

test "equal steps give different reasons if they read their names in different orders" {
  var notebook = Notebook {}
  notebook.append("A", Step(defines: ["a", "b"]))
  notebook.append("B", Step(reads: ["a", "b"]))
  notebook.append("C", Step(reads: ["b", "a"]))
  expect notebook.table.step(notebook.ids["B"]) == notebook.table.step(notebook.ids["C"])

  notebook.run(["A", "B", "C", "A"])
  expect notebook.listed() == [("B", :newer("a")), ("C", :newer("b"))]
}

test "the same results don't let an equal step stand in for one that was removed" {
  var notebook = Notebook {}
  notebook.append("A", Step(defines: ["x"]))
  notebook.append("B", Step(reads: ["x"]))
  notebook.run(["A", "B"])
  _ = notebook.table.remove(notebook.ids["A"])
  notebook.insert(0, "N", Step(defines: ["x"]))
  expect notebook.listed() == [("N", :never_run), ("B", :changed("x"))]

  notebook.run_same("N")
  expect notebook.listed() == [("B", :changed("x"))] and notebook.plan(["B"]) == ["B"]
}

test "a name is new even if the last run erased it" {
  var notebook = Notebook {}
  notebook.append("A", Step(defines: ["x"], erases: ["y"]))
  notebook.append("B", Step(reads: ["x"]))
  notebook.run(["A", "B"])
  expect notebook.table.replace(notebook.ids["A"], Step(defines: ["x", "y"], erases: ["y"])) == []

  notebook.run_same("A")
  expect notebook.listed() == [("B", :newer("x"))]
}

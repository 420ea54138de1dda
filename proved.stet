// Laws about several calls, stated as a user of the package would see them. Each is a function that
// makes those calls. This file has no "pub module" line, so users can't import it.

part laws/calls, laws/page, laws/runs

import ./symbols { Change, History, Notebook, OutOfDate, Output, Step, StepId, SymbolTable }

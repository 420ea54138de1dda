# Notes

## Rules that must always hold
1. A use means the nearest definition above it, unless the name has been erased since. A step never sees its own definitions.
2. An edit tells me of every use whose definition changed, once each, and of no other.
3. Moving a step anywhere in its safe range changes no use, no step's being up to date and no reason. Moving it one place further changes a use.
4. A definition is listed as unused just when no use means it, and a use is listed as undefined just when it means nothing.
5. An edit does what I asked and leaves the other steps alone, and recording a run changes nothing on the page. A call that's refused changes nothing.
6. A step keeps its id wherever it goes, and a removed step's id never names another step.
7. Every list comes in the order that README.md gives, and has nothing twice.
8. No call hangs or panics, whatever it's given.
9. The readers of a step's definitions have to run again on account of its runs just when it has had an ordinary one since they last ran. A run that I say has the same results doesn't hide such a run, and never makes an up-to-date step out of date. But a step's first run is ordinary whatever I say, and so is one that defines a name that its last run didn't. So a step is never called up to date if its result could differ from what running the whole page from the top would give it, where results depend only on a step's code and what it reads, and a run that I say has the same results changes no value that I held.
10. Running a plan in order brings every wanted step up to date, and makes no other step out of date. None of its steps could be left out, if the runs are ordinary ones.
11. Memory doesn't grow with the number of times that a step has run.
12. A plan's time grows with the wanted steps and those that they depend on, and hardly at all with the rest of the page.

# Notes

## Open questions
None.

## Rules that must always hold
1. A use means the nearest definition above it, unless the name has been erased since. A step never sees its own definitions.
2. An edit tells me of every use whose definition changed, once each, and of no other.
3. Moving a step anywhere in its safe range changes no use, and moving it one place further does.
4. A definition is listed as unused just when no use means it, and a use is listed as undefined just when it means nothing.
5. An edit does what I asked and leaves the other steps alone. One that's refused changes nothing.
6. A step keeps its id wherever it goes, and a removed step's id never names another step.
7. Every list comes in the order that README.md gives, and has nothing twice.
8. No call hangs or panics, whatever it's given.
9. A step is never called up to date if its result could differ from what running the whole page from the top would give it, where results depend only on a step's code and what it reads, and a run that's said to have the same results changes no value that was held.
10. Running a plan in order brings every wanted step up to date, and makes no other step out of date. None of its steps could be left out, if the runs are ordinary ones.
11. Moving a step within its safe range changes no step's being up to date, nor its reason.
12. Memory doesn't grow with the number of times that a step has run.
13. Recording a run with the same results never makes an up-to-date step out of date, and changes nothing on the page.
14. A run with the same results doesn't hide an ordinary run before it. A step that hasn't run since that one still has to.
15. If only ordinary runs are recorded, a definition is newer just when its step has run since the reader did.
16. If a step defines a name that it didn't at its last run, every step that uses its definitions is out of date just after its run, whatever I said of the results.
17. A plan's time grows with the wanted steps and those that they depend on, and hardly at all with the rest of the page.

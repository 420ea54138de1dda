# Notes

## Open questions
- **Does erasing a name bring back an older definition?** Here it doesn't. A step erases the name, and so every definition of it above, as `del x` does in a notebook or dropping a column does in a recipe. After "define x, define x, erase x", a use of x is undefined. SPEC.md's "nearest earlier definition that hasn't been erased" could also mean that only the second definition goes.
- **What if one step both erases and defines a name?** Here it reads, then erases, then defines, so the name ends up defined. A step that makes a temporary and deletes it should declare only the erasure.
- **Are the reads of a new or removed step "uses whose definition changed"?** Here they aren't. A use is reported only if it's there both before and after the edit.
- **Should a safe range also keep what's left at the bottom of the page?** Here it only keeps uses. After "load city and ssn, drop ssn", the drop may move to the top, no change is reported, and ssn is back in the result. README.md says how a caller can prevent that. The alternative is to treat the bottom as reading every name, which narrows ranges and breaks the second half of rule 3.
- **Should an id from another table, or from an undone edit, be refused?** Here it may name the wrong step. Copy a table, append a step, go back to the copy and append another: both steps get the same id, so removing the first one's id removes the second. Refusing it would take random ids, and so a permission from each importing program, or a tag that the caller gives each step.
- **Do two slow cases matter?** `visible_at` looks at every name, and an erasure's safe range searches once for each unused definition between undefined uses. Either takes milliseconds on 100,000 steps, but asking it of every step can take minutes. Each would need another index, which every edit would pay for.

## Rules that must always hold
1. A use means the nearest definition above it, unless the name has been erased since. A step never sees its own definitions.
2. An edit tells me of every use whose definition changed, once each, and of no other.
3. Moving a step anywhere in its safe range changes no use, and moving it one place further does.
4. A definition is listed as unused just when no use means it, and a use is listed as undefined just when it means nothing.
5. An edit does what I asked and leaves the other steps alone. One that's refused changes nothing.
6. A step keeps its id wherever it goes, and a removed step's id never names another step.
7. Every list comes in the order that README.md gives, and has nothing twice.
8. No call hangs or panics, whatever it's given.

# Notes

## Open questions
- **Does erasing a name bring back an older definition?** Here it doesn't. A step erases the name, and so every definition of it above, as `del x` does in a notebook or dropping a column does in a recipe. After "define x, define x, erase x", a use of x is undefined. SPEC.md's "nearest earlier definition that hasn't been erased" could also mean that only the second definition goes.
- **What if one step both erases and defines a name?** Here it reads, then erases, then defines, so the name ends up defined. A step that makes a temporary and deletes it should declare only the erasure.
- **Are the reads of a new or removed step "uses whose definition changed"?** Here they aren't. A use is reported only if it's there both before and after the edit.

## Rules that must always hold
1. A use means the nearest definition above it, unless the name has been erased since. A step never sees its own definitions.
2. An edit tells me of every use whose definition changed, once each, and of no other.
3. Moving a step anywhere in its safe range changes no use, and moving it one place further does.
4. A definition is listed as unused just when no use means it, and a use is listed as undefined just when it means nothing.
5. An edit does what I asked and leaves the other steps alone. One that's refused changes nothing.
6. A step keeps its id wherever it goes, and a removed step's id never names another step.
7. Every list comes in the order that README.md gives, and has nothing twice.
8. No call hangs or panics, whatever it's given.

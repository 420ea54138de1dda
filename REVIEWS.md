# Reviews

## 2027-01-09, at c0ad281: no bug found
Everything was tried from a built program in another project, which added the package with `stet add`.
- README.md's three examples print what they say. The demo and test/large_page.stet give the right answers.
- 1,500 random sessions of 150 actions agreed, in all 2.1 million answers, with a model written for this review. They mixed edits, runs of both kinds in any order, plans, removed ids, the extreme positions and going back to a copy. Names were repeated, empty or nearly alike (case, a trailing space, a NUL, two spellings of é).
- The caller in those sessions kept values and compared them name by name. No step that was called up to date had a value other than the one from running the whole page.
- On 100,000 steps, the slowest single call that I timed took about 0.15 s, to remove a step that defines 100,000 long names. Building such a page by inserting at the top or at random, or emptying it from the top, takes under 3 s in all. That's quadratic, as README.md's cost of an edit implies.

### Gaps for the owner to decide
README.md warns of each of these, so none counts as a bug. Worst first:
1. **The same results from a step that defines a new name leave a stale step off the list** (NOTES.md, question 2). A defines x, and runs. Replace it to define x and y. B reads y, and runs before A does, so it has no y to read. Record A with the same results, as a caller who only compares the values that it holds would. The list is empty, though B never saw y. It's also empty if A drops y, runs, and gets y back, both times with "the same results". B then keeps what it made of the old y.
2. **Asking for the plan again after each run with the same results is slow on a huge page.** With 100 steps replaced on a chain of 100,000, it took 1.9 s. At that rate 10,000 would take 3 minutes, though recording them takes milliseconds. README.md both advises asking again and warns of the cost.

These were settled as built, and still behave as documented:
- **An id from an undone edit can remove another step.** Copy a table, append P, go back to the copy, and append Q. Removing P's id removes Q, and isn't refused.
- **A safe move can bring an erased name back.** After "define city and ssn, erase ssn", the erasure may move to the top. No change is reported, and `visible_at_end` has ssn again.
- **Two questions are slow if they're asked of every step.** On 100,000 steps, one `visible_at` took 7 ms, and the worst `safe_range` of an erasure 9 ms.

NOTES.md's question 1 behaves as it says. It can cost an extra run, but hides nothing stale.

## 2027-01-09, at 672ed25: no bug found
The code is the same as at the review above, so this one looked elsewhere, again from a project that added the package with `stet add`.
- **Misuse.** Forging a `StepId`, or editing a step through `step(id)`, doesn't compile. Passing `step(id)` straight back to `replace` or `append` is right, and took under 0.2 s for 100,000 steps.
- **Tasks.** Eight tasks edited and listed their own copies of one table at once. Each got the right count, and the original was left alone.
- **Other builds.** 200 random sessions of 100 actions printed the same bytes from a plain, a development and a JavaScript build. Their names included `__proto__`, numbers, and characters that UTF-8 and UTF-16 sort differently.
- **Wide pages.** I tried 1,000 steps that each read, erase and define 1,000 names, 10 steps of 100,000 names, and one edit that changes a million uses. No single call took over about a second.
- **Long sessions.** Three million rounds of replacing with new names, moving and running didn't raise the peak memory, and nor did as many copies. Three million insertions and removals peaked at 24 MB, which is README.md's 8 bytes for each id.
- **Shipping.** `stet release` passes on the package. In the importing project, `stet prove deps` proves all 199 claims, and a plain program is released.

### More gaps for the owner to decide
None gives a wrong answer or breaks a documented rule. The gaps above still stand, and the first of those matters more than these.
1. **An importing program that says `must not panic` can't be released.** A `main` that only calls `append(Step(defines: ["x"]))` on a new table is enough: `stet release --thorough` says "`append` may panic". With `must terminate`, a call of `safe_range` is refused too, with "Can't prove that this loop ends … Its author needs to fix it". README.md's "Every call ends, and none panics" could lead a user to expect both to pass, and it doesn't warn of this. I saw no panic or hang. A caller with `must not panic` is released from inside the package's folder, so this may be a limit of the toolchain. An importer can write `claim never panics` in `main` in place of that line, which is proved and released.
2. **Steps that give their names in different orders are equal.** `Step(reads: ["a", "b"]) == Step(reads: ["b", "a"])` is true, though that order decides which name a reason gives, and the order of undefined uses. README.md doesn't say what `==` compares.
3. **Two calls with empty answers are slow if they're repeated on a huge page,** as README.md's costs imply. With 100,000 steps, an empty plan for one step took 12 ms. README.md's `Sheet.result` asks for one each time, so using it to show every cell would take about 20 minutes, or 6 s for 10,000 cells. A safe move by one place, of a definition that every step reads, took 10 ms.

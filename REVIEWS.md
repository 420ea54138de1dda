# Reviews

## 2027-01-09, at c0ad281: no bug found
Everything was tried from a built program in another project, which added the package with `stet add`.
- README.md's three examples print what they say. The demo and test/large_page.stet give the right answers.
- 1,500 random sessions of 150 actions agreed, in all 2.1 million answers, with a model written for this review. They mixed edits, runs of both kinds in any order, plans, removed ids, the extreme positions and going back to a copy. Names were repeated, empty or nearly alike (case, a trailing space, a NUL, two spellings of é).
- The caller in those sessions kept values and compared them name by name. No step that was called up to date had a value other than the one from running the whole page.
- On 100,000 steps, the slowest single call that I timed took about 0.15 s, to remove a step that defines 100,000 long names. Building such a page by inserting at the top or at random, or emptying it from the top, takes under 3 s in all. That's quadratic, as README.md's cost of an edit implies.

### Gaps for the owner to decide
README.md warns of each of these, so none counts as a bug. Worst first:
1. **The same results from a step that defines a new name leave a stale step off the list** (NOTES.md, question 2). A defines x, and runs. Replace it to define x and y. B reads y, and runs before A does, so it has no y to read. Record A with the same results, as a caller who only compares the values that it holds would. The list is empty, though B never saw y. It's also empty if A drops y, runs, and gets y back, both times with "the same results". B then keeps what it made of the old y.
2. **Asking for the plan again after each run with the same results is slow on a huge page.** With 100 steps replaced on a chain of 100,000, it took 1.9 s. At that rate 10,000 would take 3 minutes, though recording them takes milliseconds. README.md both advises asking again and warns of the cost.

These were settled as built, and still behave as documented:
- **An id from an undone edit can remove another step.** Copy a table, append P, go back to the copy, and append Q. Removing P's id removes Q, and isn't refused.
- **A safe move can bring an erased name back.** After "define city and ssn, erase ssn", the erasure may move to the top. No change is reported, and `visible_at_end` has ssn again.
- **Two questions are slow if they're asked of every step.** On 100,000 steps, one `visible_at` took 7 ms, and the worst `safe_range` of an erasure 9 ms.

NOTES.md's question 1 behaves as it says. It can cost an extra run, but hides nothing stale.

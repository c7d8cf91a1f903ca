# Reviews

## 2027-01-09, after idle passes (282a7e8)
**No bug found.**

Tried, from a separate project that added the package with `stet add`:
- README.md's three examples, which print what they say.
- 20,000 random runs of 30 actions on six files, with each node's known answer carried in its value. They mixed every kind of mark, unmarked nodes, nested includes, repeated names, idle passes and both squashes, under names such as "", "a " and "é\n". Every origin, fate, removing pass and trail's end was right. For an unmarked node this checked only that it's called a guess, and that later answers agree with it.
- A tree a million deep, left out, copied, merged and traced. Values that can't be copied, or hold NaN. Ids and pass numbers at the ends of Int.
- Times for idle, unmarked, wrapping and flattening passes on a deep tree of 400,000 nodes, 100,000 includes in one pass, one file used 20,000 times, and 100,000 passes. Each took under two seconds. The one slow case is 3 below.

### For the owner to decide
Each of these was seen. README.md or NOTES.md already names all but 3 and 6.

1. **Histories with the same name give a wrong answer, and call it certain.** Start "m" on `doc(a b)`, and a second "m" on `doc(new a b)`, as a converter that runs again on an edited file would. A pass of the second puts the first's cached a in a's place. It's accepted, a is traced to `new`, and the real a "was removed". Should that be refused?
2. **Leaving a pass out lets a stale tree through.** Copy `doc(a b)`, edit a to A in "smarten", and then build "prune" on the copy by mistake. If "smarten" was recorded, that's refused. If it was left out, it's accepted and the edit is lost. So the mistake shows only on files where the earlier pass wasn't idle. This follows from the ticket's rule that ids stay.
3. **Asking every fate can take minutes until the history is squashed.** Merge a root and its 200,000 children into one node, give that 200,000 unmarked children, and merge it all again, as in printing, parsing and printing. Each fate is one node, but asking for all of them took 146 s, and 5.7 s with 40,000 children. `squash()` took 9 ms, and the same questions then took 6 ms. It isn't counted as a bug, since every node there comes from every original, so few would ask. Should README.md say to squash first?
4. **Replacing a node with an unmarked one isn't idle.** `doc(a b)` to `doc(A b)`, with A made by `Tree("A")`, is recorded though the caller asks. The ticket can be read to leave it out. This is the open question in NOTES.md.
5. **A file that two chapters both include is refused,** with `:repeated_name`, when the book includes both. A shared header needs a new name for each use.
6. **A printed id doesn't say which history it's from.** The first children of main.md and part.md both print as "node 1 of tree 0". Asked about a node of a later tree of part.md, main.md says "the history has no node 1 of tree 1", though it has one of its own. The problem's `id.history` is right.
7. **Inference can blame the wrong node,** though it says that it's guessing:
   - In `doc(x a y)` to `doc(section(x A y))`, an unmarked A comes from x, and a counts as removed.
   - In `doc(x call)` to `doc(x X(x))`, an unmarked X comes from x, and not from the call.
   - In `doc(a b c)` to `doc(a c)` with nothing marked, c comes from doc, and a counts as removed.
8. **A fate that's called certain can leave out an unmarked copy.** In `doc(x y)` to `doc(x y x2)`, where x2 was rebuilt from x with no mark, x "became" just x.

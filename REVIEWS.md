# Reviews

## 2027-01-09, after idle passes (282a7e8)
**No bug found.**

Tried, from a separate project that added the package with `stet add`:
- README.md's three examples, which print what they say.
- 20,000 random runs of 30 actions on six files, with each node's known answer carried in its value. They mixed every kind of mark, unmarked nodes, nested includes, repeated names, idle passes and both squashes, under names such as "", "a " and "é\n". Every origin, fate, removing pass and trail's end was right. For an unmarked node this checked only that it's called a guess, and that later answers agree with it.
- A tree a million deep, left out, copied, merged and traced. Values that can't be copied, or hold NaN. Ids and pass numbers at the ends of Int.
- Times for idle, unmarked, wrapping and flattening passes on a deep tree of 400,000 nodes, 100,000 includes in one pass, one file used 20,000 times, and 100,000 passes. Each took under two seconds. The one slow case is 3 below.

### For the owner to decide
Each of these was seen. README.md or NOTES.md already names all but 3 and 6.

1. **Histories with the same name give a wrong answer, and call it certain.** Start "m" on `doc(a b)`, and a second "m" on `doc(new a b)`, as a converter that runs again on an edited file would. A pass of the second puts the first's cached a in a's place. It's accepted, a is traced to `new`, and the real a "was removed". Should that be refused?
2. **Leaving a pass out lets a stale tree through.** Copy `doc(a b)`, edit a to A in "smarten", and then build "prune" on the copy by mistake. If "smarten" was recorded, that's refused. If it was left out, it's accepted and the edit is lost. So the mistake shows only on files where the earlier pass wasn't idle. This follows from the ticket's rule that ids stay.
3. **Asking every fate can take minutes until the history is squashed.** Merge a root and its 200,000 children into one node, give that 200,000 unmarked children, and merge it all again, as in printing, parsing and printing. Each fate is one node, but asking for all of them took 146 s, and 5.7 s with 40,000 children. `squash()` took 9 ms, and the same questions then took 6 ms. It isn't counted as a bug, since every node there comes from every original, so few would ask. Should README.md say to squash first?
4. **Replacing a node with an unmarked one isn't idle.** `doc(a b)` to `doc(A b)`, with A made by `Tree("A")`, is recorded though the caller asks. The ticket can be read to leave it out. This is the open question in NOTES.md.
5. **A file that two chapters both include is refused,** with `:repeated_name`, when the book includes both. A shared header needs a new name for each use.
6. **A printed id doesn't say which history it's from.** The first children of main.md and part.md both print as "node 1 of tree 0". Asked about a node of a later tree of part.md, main.md says "the history has no node 1 of tree 1", though it has one of its own. The problem's `id.history` is right.
7. **Inference can blame the wrong node,** though it says that it's guessing:
   - In `doc(x a y)` to `doc(section(x A y))`, an unmarked A comes from x, and a counts as removed.
   - In `doc(x call)` to `doc(x X(x))`, an unmarked X comes from x, and not from the call.
   - In `doc(a b c)` to `doc(a c)` with nothing marked, c comes from doc, and a counts as removed.
8. **A fate that's called certain can leave out an unmarked copy.** In `doc(x y)` to `doc(x y x2)`, where x2 was rebuilt from x with no mark, x "became" just x.

## 2027-01-09, a second look at the same code (0dcbb69)
**One bug found, in memory use.** No new wrong answer was found, apart from the cases below.

Tried, from a separate project, where the first review didn't look:
- Memory, and the times of `find`, a squash after every pass, 10,000 passes that each include a file, 10,000 nested files, and long names that differ only in the middle. Only the bug and case 9 were costly.
- Inference against known answers, on every tree of up to seven nodes. A pass kept the shape, with each node unmarked, kept, copied or merged in every combination (2.3 million passes). Those with a marked root and no copy were also tried as an included file. So was a pass that marks nothing and adds or drops one child. Every origin was as README.md says.
- 500 files converted in parallel tasks and then included, and eight tasks that each copied that history and then rewrote and asked it at once, half of them after a squash. Every answer was right.
- `stet release` of callers with a dozen types of value, `stet prove deps`, and a JavaScript build on a tree 100,000 deep. All passed.

### Bug: a pass that merges nodes and then splits the merge takes gigabytes
**Input.** A highlighter joins a code block's 5,000 lines, and splits the text into 30,000 tokens, in one pass:
```stet
var code = Tree<Text>("code", List.filled_by(5000, i => Tree<Text>("line {i}")))
var history = History.new("main.md", edit code)
joined = Tree.merged(code.children.take(), "text")
for _ in 0..30_000 { code.children.push(Tree.kept(joined, "token")) }
history.record("highlight", edit code)
```
**The right answer** is a few megabytes. README.md says that "a pass takes 50 to 75 bytes a node", with no exception. If the join is recorded as a pass of its own, the whole program takes 13 MB and 0.01 s, and `size()` is 170,019. The origin and the fate that were asked for came out alike both ways.

**What it did.** It took 4.8 GB and 6 s. `size()` was 300,100,007, and `squash()` saved none of it. `Tree.copy_of` does the same: a merge of 1,000 nodes that's copied 1,000 times took 34 MB, with 4,000 of each 515 MB, and with 10,000 of each 3.6 GB.

### For the owner to decide
Each of these was seen. They're numbered on from the first review's.

9. **`find` is slow on wide trees too, and whenever the id isn't there.** README.md warns of very deep trees and edited ones. Take two flat files of 200,000 nodes, one included in the other, and look each origin up in the first file's unedited original, and else in the second's. That took 112 s, against 0.06 s when the file was chosen by `id.history`. In the middle of a pass, one invented child among 200,000 took finding them all from 0.02 s to 49 s. It isn't counted as a bug, since README.md says to use `nodes()` for many lookups. Should its warning name these cases?
10. **A copy of a history can't be given its own name,** which is README.md's cure for case 1. Parse `doc(a b c)` once, and copy the history for two outputs. One drops a, and the other drops c. Asked by mistake about the first's b, the second says that it came from a, for certain. Should there be a way to branch a history?
11. **An unmarked node of an included file can be blamed on the wrong file,** though that's called a guess. Splice the children of part.md's `body(h1 p)` into book.md's `doc(intro @include)`, as README.md's example does, and rebuild h1 unmarked, to lower its level. It comes from book.md's `@include` line, and h1 counts as removed.
12. **A node that's set aside for a later pass loses its origin.** "collect" takes a footnote out, and "place" puts it back. That's refused, and if it comes back as invented, as NOTES.md suggests, an error in it is blamed on "place", and the footnote was "removed by collect", both for certain. README.md doesn't give the other way, which is to keep it in the tree.
13. **Merging two lists without first taking their items out makes each item a part of the merge.** After `Tree.merged(lists, "ul", lists[0].children + lists[1].children)`, a later pass that drops an item isn't blamed, since the item's fate is still the list. README.md does say that a merge covers what's below its parts.
14. **In the middle of a pass, `find` may return a node's copy in place of the node,** as when a table of contents is put in front of its headings. Which one it returns depends on where they sit.
15. **`Origin`, `Fate` and `Hop` can't be printed with `"{…}"`,** though `Id` and `Problem` can. The compiler refuses it as `not-printable`.

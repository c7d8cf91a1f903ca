# origins
Tracks where every node came from across a series of tree rewrites, so that a late error can be blamed on the right piece of the original.

Add it to a Stet project with `stet add PATH/TO/THIS/FOLDER trees/origins`.

```stet
import trees/origins { History, Tree }

fn main() {
  // This is 6 / (2 - 2). A node's value can be of any type, such as a record with a line number.
  var tree = Tree<Text>("/", [Tree("6"), Tree("-", [Tree("2"), Tree("2")])])
  var history = History.new("sum.txt", edit tree)  // This gives each node an id.
  original = copy tree

  // A pass is ordinary code. Record each one when it's done.
  tree = tree.rewrite((take node) => if node.value == "-" { Tree.merged([node], "0") } else { node })
  history.record("fold", edit tree)
  tree.children.remove(0)
  history.record("prune", edit tree)
  history.squash()

  for id in history.origin(tree.children[0].id()).originals {
    Console.print(original.find(id)?.value else "")  // The 0 came from -, 2 and 2.
  }

  fate = history.fate(original.children[0].id())
  if fate.outcome is :removed_by(pass) {
    doubt = if fate.is_inferred { "probably" } else { "certainly" }
    Console.print("The 6 was {doubt} removed by {pass.name}.")  // Certainly, by prune.
  }
}
```

demo/main.stet is a longer example: a Markdown converter that blames a broken link on its lines.

## Writing a pass
A `Tree<T>` has a `value` and `children`. Edit it in place or build a new one, with values of another type if you like. Build only from the latest tree, and those of the histories that the pass includes, since `record` refuses a node of any other.

| To say that a node is | Write |
|-|-|
| kept | Nothing, if you just move or edit it. To rebuild it, `Tree.kept(node, value, children)` |
| copied | `Tree.copy_of(node)`, or just use it twice |
| merged | `Tree.merged(parts, value, children)`, which also covers whatever is still below the parts |
| invented | `Tree.invented(value, children)` |
| removed | Nothing. Leave it out |
| unmarked | `Tree(value, children)`, and its origin is inferred |

`rewrite(change)` replaces each node, children first. `map(convert)` converts each value, `nodes()` lists the nodes and `find(id)` looks one up. In the middle of a pass, that gives a node that keeps the id, wherever it sits, or if there's none, the first copy in document order. None of the package recurses, so trees can be any depth. These can be slow:
- `Tree.kept(node, value, node.children)` may copy everything below the node, which adds up on a very deep tree. Edit the node in place, or first move its children out with `children.take()`.
- `find` walks down from the root, which is a long way in a very deep tree, and may search the whole of one that's been edited since it was recorded. To look up many nodes of a recorded tree, call `nodes()` once, and index that by `id.position`.
- `find` searches the whole tree for an id that isn't there, even if the tree is flat and unedited. So don't try one file after another. Pick the file by `id.history`, as the example in "Including other files" does.

## Leaving out idle passes
A pass that finds nothing to do, or only edits values, still takes space and adds a hop to every trail. To leave such a pass out, call `record_unless_idle` in place of `record`. It takes the same arguments, and returns `:left_out` or `:recorded`.

```stet
import trees/origins { History, Tree }

fn main() {
  var tree = Tree<Text>("doc", [Tree("a -- b"), Tree("")])
  var history = History.new("main.md", edit tree)

  tree = tree.map(text => text.replace("--", "–"))
  Console.print("{history.record_unless_idle("smarten", edit tree)}")  // left_out
  tree.children.retain(node => not node.value.is_empty())
  Console.print("{history.record_unless_idle("prune", edit tree)}")  // recorded, as pass 1
}
```

A pass is idle if all of these are true:
- Its output has the same shape as the latest tree.
- Each node is the one that was in its place, kept. None is copied, merged, invented or unmarked.
- It lists no history to include.

Values don't count, and neither does a change of their type. Any other pass is recorded, or refused, just as by `record`.

A pass that's left out takes no number and no space, and appears in no answer. The latest tree keeps its number, so each node keeps its id, along with its new value. A copy of the tree from before that pass has the same ids, and so can still be built on.

**A pass that leaves a node unmarked is recorded,** even if it keeps the shape. That node's origin is a guess, and the history needs the pass in order to say so. To have such a pass left out, rebuild its nodes with `Tree.kept` or `map`.

## Several histories
A history's name can be any text, such as its file's name, and is compared exactly. An id holds its `tree`, its `position` and that name as `history`, and a pass holds its `number`, its `name` and its `history`. An id prints as `node 1 of tree 0 in "part.md"`, and every problem about a node names its history. Unless a history with another name has been included, `record`, `origin`, `fate` and `trail` refuse its nodes with `:other_history`. `find` doesn't take one for the tree's own.

**Histories with the same name can't be told apart.** A node of one may be mistaken for the node of the other that has the same numbers, so give each its own name. That goes for a copy of a history too, which shares its name: see "One parse with several outputs".

All of a history's ids share one copy of its name, so a long one costs a node nothing. The exceptions are two long names in one history that differ only in the middle, and a merge of nodes whose histories' names share a long start. But a Map or a Set reads all of a key, so within one history key it by `id.position` or `(id.tree, id.position)`.

## Including other files
Give each file its own history, and list them when you record the pass that includes them. That pass may keep, copy and merge the nodes of their latest trees, and it removed whatever it leaves out.

```stet
import trees/origins { History, Tree }

data Line { text: Text, number: Int }

fn parse(source: Str) -> Tree<Line> {
  var file = Tree(Line { text: "", number: 0 })
  for index, text in source.lines() { file.children.push(Tree(Line { text, number: index + 1 })) }
  file
}

fn main() {
  var book = parse("# Book\n@include part.md"), part = parse("% A draft\nSee [nowhere].")
  var history = History.new("book.md", edit book), part_history = History.new("part.md", edit part)
  files = Map<Text, Tree<Line>>.of_pairs([("book.md", book), ("part.md", part)])

  part.children.retain(line => not line.value.text.starts_with("%"))
  part_history.record("strip", edit part)

  // The pass uses the part's nodes like its own, and lists the part's history.
  book.children.pop()
  book.children.append(take part.children)
  history.record("expand", edit book, includes: [part_history])

  for node in book.nodes() {
    if not node.value.text.contains("[nowhere]") { continue }
    for id in history.origin(node.id()).originals {
      line = files[id.history.value].find(id) else panic("the history began with this tree")
      Console.print("{id.history}:{line.value.number}: broken link")  // part.md:2: broken link
    }
  }
}
```

The including history then answers for every history inside it, at any depth, as each stood when it was included. An included history is unchanged, and can still be asked, rewritten, squashed or included elsewhere. The nodes of its later trees are `:unknown_node` to the one that included it.
- An origin and a trail go on back through the included history's passes. A fate goes through those, then the pass that included it and each later one.
- Originals, inventors, hops and a hop's sources are listed by history. The one that's asked comes first, and the others follow in the order that they were included, each followed at once by those inside it.
- Only the pass that lists a history may use its nodes, and only those of its latest tree. Any other node of a history that's inside is refused with `:not_in_latest_tree`.
- A name appears only once in a history, counting its own and all those inside it. A pass that would repeat one is refused with `:repeated_name`, before its marks are looked at.

**To include a file twice,** use its nodes twice in one pass, or start a second history for it under another name, such as "part.md (2)". That goes for a file that two chapters both include, too.

Including a history copies its own passes, and shares those of the histories inside it, for about a hundred bytes each. A book of 5,000 chapters of 100 nodes is recorded, squashed and asked about every node in about a second.

## One parse with several outputs
**Don't copy a history for each output.** A copy shares its name, and can't be renamed. If one output drops a from `doc(a b c)` and another drops c, the second takes the first's b for its own first child, and says for certain that it came from a.

Have each output start a history under its own name, on a tree of one node, and include the shared history in its first pass. Then each refuses the other's nodes.

```stet
import trees/origins { History, Tree }

data Output { tree: Tree<Text>, history: History }

// Each output starts a history under its own name, and its first pass includes the shared one.
fn convert(name: Str, source: Tree<Text>, shared: History, dropped: Str) -> Output {
  var tree = Tree<Text>("")
  var history = History.new(name, edit tree)
  tree = copy source
  tree.children.retain(node => node.value != dropped)
  history.record("select", edit tree, includes: [shared])
  Output { tree, history }
}

fn main() {
  var source = Tree<Text>("doc", [Tree("a"), Tree("b"), Tree("c")])
  shared = History.new("main.md", edit source)
  html = convert("html", source, shared, dropped: "a")
  pdf = convert("pdf", source, shared, dropped: "c")

  b = html.tree.children[0].id()
  Console.print("{html.history.origin(b).originals[0]}")  // node 2 of tree 0 in "main.md"
  _ = pdf.history.origin(b) catch e {
    Console.print("{e}")  // node 1 of tree 1 belongs to another history, "html"
  }
}
```

Keep the root's mark in that first pass, since an unmarked root is inferred to come from the one node that the output started on.

## Asking
| Call | What it does |
|-|-|
| `origin(id)` | Returns the originals that a node came from, the passes that invented it or a part of it, and whether any of that was inferred. |
| `fate(id)` | Returns an `outcome`, which is the nodes of the latest tree that a node became or the pass that removed the last of them, and whether that was inferred. |
| `trail(id)` | Explains an origin pass by pass. |
| `id(tree, position)` | Makes an id of the history's own from its numbers. |
| `squash()`, `squash_passes(first, last)` | Save space by forgetting the trees between passes, whose ids then fail with `:squashed_away`. A tree stays if forgetting it could take more space. `squash()` does the same to what's kept of each included history, whose first and latest trees stay. `squash_passes` touches only the history's own passes. |
| `size()` | Counts the numbers that are stored for the passes, including those of the histories inside. |

Until it's squashed, a pass takes 50 to 75 bytes a node. On a tree of 200,000 nodes, running and recording a small pass takes about 0.13 s, and a question about one node about a microsecond.

A merge that one pass uses many times, by keeping it, copying it or just repeating it, takes space and time for its parts plus its uses. Merging 5,000 lines and splitting them into 30,000 tokens takes about 0.01 s and 15 MB. That has limits:
- **Merges that differ may each take space for all their parts,** even if they differ by just one. If each of those tokens also merges in a node of its own, that's 5,000 parts 30,000 times. Record the large merge as a pass of its own first.
- Make a merge once. Two that are made separately from the same parts, and then used by turns, may be compared part by part at each use.
- Forgetting a tree would give each use that's left all the parts. So a squash keeps the trees on either side of such a pass, unless forgetting them saves at least as much as that costs.
- Answers are in full. A trail through many of the uses has a hop for each, which lists all the parts.

## How origins are inferred
An input node is *missing* if the pass neither kept nor merged it. An unmarked node comes from the first of these that applies:
1. The old root, if it's the root and the old one is missing.
2. The missing parents of the kept or merged nodes below it, level by level. It was rebuilt around them.
3. The children that lead to those nodes, one origin for each. It's a wrapper.
4. The missing child of its parent's origins whose place it took, if that's clear. This is skipped if the parent was placed by rule 3 or 5.
5. Its parent's first origin. Under an invented parent, it's invented too.

The trees that a pass includes are more of its input, and follow its own tree in the order given. Their roots have no parent, and none of them is the old root.

A merge counts as sitting where its first source did, in document order. A copy hides what's below it, and a root that no rule places comes from the old root.

So a pass that marks nothing and keeps the tree's shape is matched node for node. If it also adds or drops a child, that child's siblings and all that's below them come from the parent, and their originals count as removed. `origin` and `fate` say that this is a guess. For a better answer, mark what such a pass keeps.

Inference has two limits:
- It doesn't look through a new wrapper. If `doc(x a y)` becomes `doc(section(x A y))`, an unmarked A comes from x, or is invented if the section is, and a counts as removed. Mark A as kept.
- Each use of a node that's used twice counts as kept, since the pass didn't say which is the copy. If `X(x)` replaces a call and x also stays where it was, an unmarked X comes from x. With `Tree.copy_of(x)` it comes from the call.

## Which answers are guesses
A node's hop is `inferred` if the pass left it unmarked, or if it's a merge with an unmarked node anywhere in its parts. Such a merge comes from just its marked parts, and one with no marked part is unmarked. An origin's `is_inferred` is true if the node, or one that it came from, has such a hop.

For a fate, follow the node and all that came from it through each later pass. For an included node, those are its own history's, and then the pass that included it and each one after that. Its `is_inferred` is true exactly when, in some pass:
- one of those nodes is a source of an `inferred` hop, or
- one of them is the source of nothing, and the pass has an `inferred` hop anywhere.

So a fate can be a guess though the nodes that it lists have certain origins. And it can be certain though it leaves out a copy that was rebuilt without a mark, if that copy is traced to some other node. Squashing changes neither flag.

## What's proved and what's tested
These are proved, for every call that returns. A *final node* is one of the latest tree. The originals and passes may be those of any history inside the one that's asked, at any depth.

Recording a pass:
- `record` refuses a pass with `:repeated_name` if it would repeat a name. Otherwise it refuses exactly when the pass uses an id that's in neither the latest tree nor that of a history that it lists. A refusal changes neither the history nor the tree.
- No name appears twice in a history. A pass adds just itself, and the names, originals and passes of the histories that it includes.
- A marked node, including each use of a merge, gets just the originals and inventors of the nodes that it was made from, and its own pass if it or a part of it was invented. For an included node, those are the ones that its own history gave it. No guess overrules that.
- `Tree.merged` comes from just its marked parts, and the marked nodes below them. If nothing there is marked, the merge is unmarked. Otherwise the merge itself is a guess exactly when something that went into it is unmarked, even by way of another merge in the same pass.

Asking:
- `origin`, `fate` and `trail` fail with `:other_history` unless the id has the name of the history that's asked, or of one inside it.
- `origin` answers for every final node, and leads back to an original or to a named pass. This rests on checks in every `record` and `origin`, which would panic if a node had no source.
- `origin` gives a final node exactly the originals and inventors that the recorded passes lead back to. It says `is_inferred` exactly when the node, or one that it came from, was left unmarked or merged from an unmarked part.
- A final node's `origin` lists an original exactly when that original's `fate` lists the node.
- An original's `fate` blames the pass that dropped the last thing that came from it. Neither a later pass nor including its history moves that blame.
- An original's `fate` says `is_inferred` exactly as "Which answers are guesses" describes. Neither a later pass nor including its history makes it certain again.

Squashing, and leaving passes out:
- Squashing doesn't change which originals a final node is traced to, which passes invented it, which pass removed an original, or whether that origin or that fate is a guess. Nor does leaving a pass out instead of recording it.
- Squashing never increases `size()`, and a `squash_passes` that fails changes nothing.
- `record_unless_idle` leaves a pass out exactly when it includes nothing, keeps the shape, and has every node marked as kept in its place. That changes neither the history nor the tree.
- It records or refuses any other pass just as `record` does, and never leaves out one that `record` would refuse.

The proofs stop here:
- They don't rule out a panic, so only tests show that a valid pass never causes one.
- They go by ids and names. So they don't stop a pass from using a node of another history with the same name, or a copy of the tree from before a pass that was left out.
- They take a tree's marks and shape as given. Making the marks, except by `Tree.merged`, is only tested. So are reading the marks and the shape, remembering the latest tree's shape, and giving each node its id.
- They would hold whatever sources inference chose. So where a pass left nodes unmarked, they don't show that the right original or pass is blamed.
- They compare the answers straight after a squash or a pass that's left out. That later passes are still inferred in the same way is only tested, and so is that a squash saves any space.
- They don't say how much space or time a pass takes, even one that uses a merge many times.
- They don't say which problem `record` refuses a node with, or which name a refusal has. They don't cover `find`, a trail's hops, or what's answered about the trees between the original and the latest. An included history's latest tree is one of those.
- They say which items a list has, but not their order, or that none is repeated.
- They're checked for the types of value that this folder uses, such as `Tree<Int>`, and not for every type.

The rest is only tested:
- Against a plain model, on random passes and squashes, some of which use a merge many times: the rules of inference, which the model works out for itself, the marks that `Tree`'s calls make, which passes are left out, new ids, and every node's whole `origin`, `fate` and `trail`, in the middle trees too. The same goes for files that include each other and are then rewritten and squashed, which checks the order of the answers, which repeated name is refused, and that neither history changes the other's answers.
- On random trees: that a pass which keeps the shape is matched node for node, whichever nodes it marks, and so is one that also merges neighbors, or drops a node from between marked ones, or joins lists and cuts off their ends. That forgetting marks, in passes that copy nothing, never changes an origin or a fate without its being called a guess. That a node of a history with another name is refused with that name, and isn't found. That a few merges, used many times in any way, take space for their parts plus their uses. Also that in the middle of a pass `find` gives a node that keeps the id, or else its first copy.
- By examples: each rule of inference, each way to use a stale node or an included one, which trees a squash forgets, that `size()` counts all that's stored for the passes, and the other functions of `Tree`. On random ids, that no two print alike.
- On wide, bushy and deep trees of 200,000 nodes, by test/large.stet: the three rules of SPEC.md, and that squashing saves most of the space.
- On a book of 5,000 chapters, and 1,000 files inside each other, by test/book.stet: that nodes are traced both ways, in under ten seconds.
- On 300 passes over 10,000 children, of which three aren't idle, by test/idle.stet: that the history's size and answers are those of one that was given just the three, in under ten seconds.
- On 5,000 lines that are merged and split into 30,000 tokens, by test/highlight.stet: the answers, and that recording, pruning and squashing each take under two seconds, with a size under a million.
- On large inputs: that long folds, large joins, long histories, many passes that include and a merge that's used 100,000 times don't take quadratic time, and that a long name doesn't slow each node down.

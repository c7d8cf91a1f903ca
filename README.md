# origins
By the time a converter or a compiler finds a problem, it may have rewritten its tree ten times. This package tracks every node through those passes, so that a late error can be blamed on the right piece of the original. You can ask where a final node came from, what became of an original, and which pass removed it.

Add it to a Stet project with `stet add PATH/TO/THIS/FOLDER trees/origins`. Then start a history, record each pass, and ask.

```stet
import trees/origins { History, Tree }

fn main() {
  // This is 6 / (2 - 2). A node's value can be of any type, such as a record with a line number.
  var tree = Tree<Text>("/", [Tree("6"), Tree("-", [Tree("2"), Tree("2")])])
  var history = History.new("sum.txt", edit tree)  // This gives each node an id.
  original = copy tree

  // A pass is ordinary code. Record each one when it's done.
  tree =
    tree.rewrite((take node) => if node.value == "-" { Tree.merged([node], "0") } else { node })
  history.record("fold", edit tree)
  tree.children.remove(0)
  history.record("prune", edit tree)
  history.squash()  // This is optional, and saves space.

  // Ask where a final node came from.
  origin = history.origin(tree.children[0].id())
  values = origin.originals.filter_map(id => original.find(id)?.value)
  Console.print("The 0 came from {values.join(", ")}.")

  // Ask what became of an original.
  fate = history.fate(original.children[0].id())
  if fate.outcome is :removed_by(pass) {
    doubt = if fate.is_inferred { "probably" } else { "certainly" }
    Console.print("The 6 was {doubt} removed by {pass.name}.")
  }
}
```

That prints:

```text
The 0 came from -, 2, 2.
The 6 was certainly removed by prune.
```

To try it in this folder, run `stet run demo/sum.stet`. For a longer example, `stet run demo/main.stet` converts some Markdown and blames a broken link on its lines.

**What's proved, in short.** A node that a pass marked gets just the origins that its mark names, and a final node's origin or an original's fate that rests on a guess says so. Questions about those agree with each other, and squashing changes neither answer and never makes a history larger. Making and reading most marks, choosing an unmarked node's sources, trails, `find`, speed, and that a valid pass never panics are only tested. [The full list](#whats-proved-and-whats-tested) is below.

## Asking
Each node has an id, which holds its `tree`, its `position` in document order and its `history`'s name, and prints as `node 1 of tree 0 in "main.md"`. Tree 0 is the original, and tree n is the output of pass n. A pass holds its `number`, its `name` and its `history`.

| Call | What it does |
|-|-|
| `origin(id)` | Returns the originals that a node came from, the passes that invented it or a part of it, and whether any of that was inferred. |
| `fate(id)` | Returns an `outcome`, which is the nodes of the latest tree that a node became or the pass that removed the last of them, and whether that was inferred. |
| `trail(id)` | Explains an origin, with a hop for each pass. |
| `id(tree, position)` | Makes an id of the history's own from its numbers. |
| `squash()` | Saves space by forgetting the trees between passes, whose ids then fail with `:squashed_away`. A tree stays if forgetting it could take more space. It does the same to each included history, whose first and latest trees stay. |
| `squash_passes(first, last)` | Squashes just those of the history's own passes. |
| `size()` | Counts the numbers that are stored for the passes, including those of the histories inside. |

An origin, a fate or a hop can't be put in a text, as in `"{fate}"`. While you're debugging, `trace(fate)` shows one.

## Writing a pass
A `Tree<T>` has a `value` and `children`. Edit it in place or build a new one, with values of another type if you like. Build only from the latest tree, and those of the histories that the pass includes, since `record` refuses a node of any other.

| To say that a node is | Write |
|-|-|
| kept | Nothing, if you just move or edit it. To rebuild it, `Tree.kept(node, value, children)` |
| copied | `Tree.copy_of(node)`, or just use it twice |
| merged | `Tree.merged(parts, value, children)`, which also covers whatever is still below the parts |
| invented | `Tree.invented(value, children)` |
| removed | Nothing. Leave it out |
| unmarked | `Tree(value, children)`, and its origin is inferred |

A node that a later pass needs, such as a footnote, has to stay in the tree, or else come back as an invented one. It can wait under an invented holder, such as `Tree.invented(value, [note])`, and keep its origin. The later pass moves it and drops the holder.

`rewrite(change)` replaces each node, children first. `map(convert)` converts each value, `nodes()` lists the nodes and `find(id)` looks one up. In the middle of a pass, that gives a node that keeps the id, or if there's none, the first copy in document order. None of the package recurses, so trees can be any depth.

### How origins are inferred
An input node is *missing* if the pass neither kept nor merged it. An unmarked node comes from the first of these that applies:
1. The old root, if it's the root and the old one is missing.
2. The missing parents of the kept or merged nodes below it, level by level. It was rebuilt around them.
3. The children that lead to those nodes, one origin for each. It's a wrapper.
4. The missing child of its parent's origins whose place it took, if that's clear. This is skipped if the parent was placed by rule 3 or 5.
5. Its parent's first origin. Under an invented parent, it's invented too.

A merge counts as sitting where its first source did, in document order. A copy hides what's below it, and a root that no rule places comes from the old root. Included trees follow the pass's own in the order given. Their roots have no parent, and none of them is the old root.

So a pass that marks nothing and keeps the shape is matched node for node. Inference has limits:
- If such a pass also adds or drops a child, that child's siblings and all that's below them come from the parent, and their originals count as removed. Mark what the pass keeps.
- It doesn't look through a new wrapper. If `doc(x a y)` becomes `doc(section(x A y))`, an unmarked A comes from x, or is invented if the section is, and a counts as removed. Mark A as kept.
- Each use of a node that's used twice counts as kept. If `X(x)` replaces a call and x also stays where it was, an unmarked X comes from x. With `Tree.copy_of(x)` it comes from the call.

### Which answers are guesses
A node's hop is `inferred` if the pass left it unmarked, or if it's a merge with an unmarked node anywhere in its parts. Such a merge comes from just its marked parts, and one with no marked part is unmarked. An origin's `is_inferred` is true if the node, or one that it came from, has such a hop.

For a fate, follow the node and all that came from it through each later pass. Its `is_inferred` is true exactly when, in some pass:
- one of those nodes is a source of an `inferred` hop, or
- one of them is the source of nothing, and the pass has an `inferred` hop anywhere.

So a fate can be a guess though the nodes that it lists have certain origins. And it can be certain though it leaves out a copy that was rebuilt without a mark, if that copy is traced to some other node.

### Leaving out idle passes
A pass that changes nothing but values still takes space and adds a hop to every trail. To leave it out, call `record_unless_idle` in place of `record`. That takes the same arguments, and returns `:left_out` or `:recorded`.

A pass is idle if it includes no history, and its output has the latest tree's shape, with each node kept in its place. Values and their type don't count. Any other pass is recorded, or refused, just as by `record`. **A pass that leaves a node unmarked is recorded,** since the history needs it to say that the origin is a guess. To avoid that, rebuild nodes with `Tree.kept` or `map`.

A pass that's left out takes no number and no space, and appears in no answer. Each node keeps its id, so a copy of the tree from before that pass can still be built on.

## Several histories
A history's name can be any text, such as its file's name, and is compared exactly. `record`, `origin`, `fate` and `trail` refuse another history's nodes with `:other_history`, unless it has been included, and `find` doesn't take one for the tree's own. Every problem about a node names its history.

**Histories with the same name can't be told apart.** A node of one may be mistaken for the node of the other that has the same numbers, so give each its own name.

### Including other files
Give each file its own history, and list them when you record the pass that includes them. That pass may keep, copy and merge the nodes of their latest trees, and it removed whatever it leaves out. These lines are from a whole example, which `stet run demo/include.stet` runs:

```stet
book.children.append(take part.children)
history.record("expand", edit book, includes: [part_history])
```

The including history then answers for every history inside it, at any depth, as each stood when it was included. An included history is unchanged, and can still be asked, rewritten, squashed or included elsewhere. The nodes of its later trees are `:unknown_node` to the one that included it.
- An origin and a trail go on back through the included history's passes. A fate goes through those, then the pass that included it and each later one.
- Originals, inventors, hops and a hop's sources are listed by history. The one that's asked comes first, and the others follow in the order that they were included, each followed at once by those inside it.
- Only the pass that lists a history may use its nodes, and only those of its latest tree. Any other node of a history that's inside is refused with `:not_in_latest_tree`.
- A name appears only once in a history, counting its own and all those inside it. A pass that would repeat one is refused with `:repeated_name`, before its marks are looked at.

**To include a file twice,** use its nodes twice in one pass, or start a second history for it under another name, such as "part.md (2)". That goes for a file that two chapters both include, too.

### One parse with several outputs
**Don't copy a history for each output.** A copy shares its name, and can't be renamed. If one output drops a from `doc(a b c)` and another drops c, the second takes the first's b for its own first child, and says for certain that it came from a.

Have each output start a history under its own name, on a tree of one node, and include the shared history in its first pass. Then each refuses the other's nodes, as `stet run demo/outputs.stet` shows. Keep the root's mark in that pass, since an unmarked root is inferred to come from the one node that the output started on.

## Costs
Until it's squashed, a pass takes 50 to 75 bytes a node. On a tree of 200,000 nodes, running and recording a small pass takes about 0.13 s, and a question about one node about a microsecond.

**Trees**
- `Tree.kept(node, value, node.children)` may copy everything below the node, which adds up on a very deep tree. Edit the node in place, or first move its children out with `children.take()`.
- `find` walks down from the root, which is a long way in a very deep tree, and may search the whole of one that's been edited since it was recorded. To look up many nodes of a recorded tree, call `nodes()` once, and index that by `id.position`.
- `find` searches the whole tree for an id that isn't there, even if the tree is flat and unedited. So don't try one file after another. Pick the file by `id.history`, as demo/include.stet does.

**Merges**
- A merge that one pass uses many times takes space and time for its parts plus its uses. Merging 5,000 lines and splitting them into 30,000 tokens takes about 0.01 s and 15 MB.
- Merges that differ may each take space for all their parts, even if they differ by just one. If each of those tokens also merges in a node of its own, that's 5,000 parts 30,000 times. Record the large merge as a pass of its own first.
- Make a merge once. Two that are made separately from the same parts, and then used by turns, may be compared part by part at each use.
- Forgetting a tree would give each use that's left all the parts. So a squash keeps the trees on either side of such a pass, unless forgetting them saves at least as much as that costs.
- Answers are in full. A trail through many of the uses has a hop for each, which lists all the parts.
- After a large merge, split and merge, squash before you ask for every fate. With 40,000 nodes that took 0.03 s, against 9 s without.

**Histories**
- Including a history copies its own passes, and shares those of the histories inside it, for about a hundred bytes each. A book of 5,000 chapters of 100 nodes is recorded, squashed and asked about every node in about a second.
- A history's ids share one copy of its name, so a long one costs a node nothing. The exceptions are two long names in one history that differ only in the middle, and a merge of nodes whose histories' names share a long start.
- A Map or a Set reads all of a key, so within one history key it by `id.position` or `(id.tree, id.position)`.

## What's proved and what's tested
These are proved, for every call that returns. A *final node* is one of the latest tree. The originals and passes may be those of any history inside the one that's asked, at any depth.

Recording a pass:
- `record` refuses a pass with `:repeated_name` if it would repeat a name. Otherwise it refuses exactly when the pass uses an id that's in neither the latest tree nor that of a history that it lists. A refusal changes neither the history nor the tree.
- No name appears twice in a history. A pass adds just itself, and the names, originals and passes of the histories that it includes.
- A marked node, including each use of a merge, gets just the originals and inventors of the nodes that it was made from, and its own pass if it or a part of it was invented. For an included node, those are the ones that its own history gave it. No guess overrules that.
- `Tree.merged` comes from just its marked parts, and the marked nodes below them. If nothing there is marked, the merge is unmarked. Otherwise the merge itself is a guess exactly when something that went into it is unmarked, even by way of another merge in the same pass.

Asking:
- `origin`, `fate` and `trail` fail with `:other_history` unless the id has the name of the history that's asked, or of one inside it.
- `origin` answers for every final node, and leads back to an original or to a named pass. This rests on checks in every `record` and `origin`, which would panic if a node had no source.
- `origin` gives a final node exactly the originals and inventors that the recorded passes lead back to. It says `is_inferred` exactly when the node, or one that it came from, was left unmarked or merged from an unmarked part.
- A final node's `origin` lists an original exactly when that original's `fate` lists the node.
- An original's `fate` blames the pass that dropped the last thing that came from it. Neither a later pass nor including its history moves that blame.
- An original's `fate` says `is_inferred` exactly as "Which answers are guesses" describes. Neither a later pass nor including its history makes it certain again.

Squashing, and leaving passes out:
- Squashing doesn't change which originals a final node is traced to, which passes invented it, which pass removed an original, or whether that origin or that fate is a guess. Nor does leaving a pass out instead of recording it.
- Squashing never increases `size()`, and a `squash_passes` that fails changes nothing.
- `record_unless_idle` leaves a pass out exactly when it includes nothing, keeps the shape, and has every node marked as kept in its place. That changes neither the history nor the tree.
- It records or refuses any other pass just as `record` does, and never leaves out one that `record` would refuse.

The proofs stop here:
- They don't rule out a panic, so only tests show that a valid pass never causes one.
- They go by ids and names. So they don't stop a pass from using a node of another history with the same name, or a copy of the tree from before a pass that was left out.
- They take a tree's marks and shape as given. Making the marks, except by `Tree.merged`, is only tested. So are reading the marks and the shape, remembering the latest tree's shape, and giving each node its id.
- They would hold whatever sources inference chose. So where a pass left nodes unmarked, they don't show that the right original or pass is blamed.
- They compare the answers straight after a squash or a pass that's left out. That later passes are still inferred in the same way is only tested, and so is that a squash saves any space.
- They don't say how much space or time a pass takes, even one that uses a merge many times.
- They don't say which problem `record` refuses a node with, or which name a refusal has. They don't cover `find`, a trail's hops, or what's answered about the trees between the original and the latest. An included history's latest tree is one of those.
- They say which items a list has, but not their order, or that none is repeated.
- They're checked for the types of value that this folder uses, such as `Tree<Int>`, and not for every type.

The rest is only tested:
- Random passes, squashes and includes are compared with a plain model. That checks the rules of inference, the marks that `Tree`'s calls make, idle passes, new ids, which repeated name is refused, and every node's whole `origin`, `fate` and `trail`, in order and in the middle trees too.
- Other random tests check that inference matches nodes whose place is clear, and that in passes which copy nothing, a forgotten mark never changes an answer without making it a guess. They also check `find`, how ids print, that another history's nodes are refused, and the space that reused merges take.
- Examples cover each rule of inference, each way to use a stale or an included node, which trees a squash forgets, what `size()` counts, and the other functions of `Tree`.
- Large inputs check that folds, joins, long histories, many includes, long names and a merge that's used 100,000 times don't take quadratic time.
- The scripts in test/ check the answers on trees of 200,000 nodes, and that squashing saves most of the space. They allow ten seconds for 5,000 chapters and 1,000 nested files, ten for 300 passes that are mostly idle, and two for each step of splitting a large merge.

## Working on the package
To run every check, use `stet prove --thorough` and then `stet test --thorough --scripts`. After an edit, `stet test --fix` is quicker.

Start reading at origins.stet, which has the public calls and their claims, and at core/trees.stet, which has `Tree`. NOTES.md has the rules that must always hold.

| Where | What's there |
|-|-|
| core/linking.stet, core/inference.stet | These turn a pass's marks into links, and infer the rest. |
| core/steps.stet, core/sources.stet | A step stores the links of one pass, or of several that were squashed. |
| core/chains.stet | This follows nodes through one history's steps, and squashes them. |
| core/families.stet, core/trails.stet | These follow nodes across included histories. |
| proved.stet | This claims the rules that take several calls. The lemmas are in proofs/ and core/proofs/. |
| tests/ | The tests have a file for each topic, and tests/support/ has their helpers and the model. A few in core/ sit beside their modules. |
| test/ | These are programs that are built and timed. They're apart because `stet test --scripts` looks for scripts in a folder of that name. |

# Notes

## Open questions about the spec
- **Whose tree is it?** The spec doesn't say. The package supplies `Tree<T>`, which holds the user's own values, and a pass may change their type.
- **What's a "sensible" origin?** It's inferred from where the node sits, never from its value. README.md has the rules.
- **Which pass removed an original that was copied?** The one that removed the last thing that came from it.
- **What may a squash forget?** Only the trees between the passes that it joins. Since its purpose is to save space, it leaves two passes apart if joining them could take more.
- **May a pass bring back a node from an older tree?** No, since the node may already have been reported as removed. `record` refuses it, so such a node has to stay in the tree until it's used, or be marked as invented.

## Rules that must always hold
1. Every node leads back to an original node, or to the named pass that invented it.
2. Forward and backward questions agree: a node is traced to an original exactly when that original is said to have become it.
3. Squashing never changes which originals a final node is traced to.
4. Squashing never changes which pass invented a node or removed an original, and never makes a history larger.
5. What a pass marked is never overruled by a guess, and an origin that rests on a guess says so.
6. A node of an older tree is refused in a pass's output, and a refusal changes nothing.

## Other rules
- Trees are numbered from 0 and passes from 1. Two passes may have the same name.
- A node that's used twice is kept where it first appears in document order, and copied elsewhere. Inference treats each use as kept, since the pass didn't say which is the copy.
- An unmarked part adds nothing to a merge. A merge with no marked part is unmarked.
- A fate follows inferred links like any others. To see whether one was a guess, ask for the origin of what it became.
- A squashed hop's `how` is the last of kept, copied, invented, merged and inferred that happened on the way.
- `History.new` ignores a tree's earlier marks and ids.
- An id from another history isn't noticed if this one has a node with the same numbers.

# Notes

## Open questions about the spec
- **Whose tree is it?** The spec doesn't say. The package supplies `Tree<T>`, which holds the user's own values, and a pass may change their type.
- **What's a "sensible" origin?** It's inferred from where the node sits, never from its value. README.md has the rules.
- **Which pass removed an original that was copied?** The one that removed the last thing that came from it.
- **What may a squash forget?** Only the trees between the passes that it joins. Since its purpose is to save space, it leaves two passes apart if joining them could take more.
- **May a pass bring back a node from an older tree?** No, since the node may already have been reported as removed. `record` refuses it, so such a node has to stay in the tree until it's used, or be marked as invented.
- **Should a node under a new wrapper be matched with the one that it replaced?** Today it isn't. If `doc(x a y)` becomes `doc(section(x A y))`, an unmarked A comes from x, or is invented if the section is, and a counts as removed. The alternative is to look through the wrapper, which risks matching a title that the pass added with a node that it dropped.
- **Should a node that's used twice count as a copy for inference?** Today each use counts as kept, since the pass didn't say which is the copy. So if `X(x)` replaces a call and x also stays where it was, an unmarked X comes from x. With `Tree.copy_of(x)` it comes from the call. The alternative is to treat every use after the first as a copy, which is wrong when the copy comes first.

## Rules that must always hold
1. Every node leads back to an original node, or to the named pass that invented it.
2. Forward and backward questions agree: a node is traced to an original exactly when that original is said to have become it.
3. Squashing never changes which originals a final node is traced to.
4. Squashing never changes which pass invented a node or removed an original, and never makes a history larger.
5. What a pass marked is never overruled by a guess, and an origin or a fate that rests on a guess says so. Squashing never changes whether it does.
6. A node of an older tree is refused in a pass's output, and a refusal changes nothing.
7. No history records or answers for a node of a history with another name, and a refusal changes nothing.

## Other rules
- Trees are numbered from 0 and passes from 1. Two passes may have the same name.
- A node that's used twice is kept where it first appears in document order, and copied elsewhere.
- A squashed hop's `how` is the last of kept, copied, invented, merged and inferred that happened on the way.
- `History.new` ignores a tree's earlier marks and ids.
- If a pass has several marks that would be refused, the problem is that of the first in document order.

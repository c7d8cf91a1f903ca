# Notes

## Open questions about the spec
- **Whose tree is it?** The spec doesn't say. The package supplies `Tree<T>`, which holds the user's own values, and a pass may change their type.
- **What's a "sensible" origin?** It's inferred from where the node sits, never from its value, and an answer that rests on one says so.
- **Which pass removed an original that was copied?** The one that removed the last thing that came from it.
- **What may a squash forget?** Only the trees between the passes that it joins.

## Rules that must always hold
1. Every node leads back to an original node, or to the named pass that invented it.
2. Forward and backward questions agree: a node is traced to an original exactly when that original is said to have become it.
3. Squashing never changes which originals a final node is traced to.
4. Squashing never changes which pass invented a node or removed an original, and never makes a history larger.
5. What a pass marked is never overruled by a guess, and a guess is never passed off as a mark.
6. A node of the wrong tree is refused, and a refusal changes nothing.

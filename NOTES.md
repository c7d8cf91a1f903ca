# Notes

## Open questions about the spec
- Should a squash keep a reused merge shared? Here it doesn't. It forgets a tree beside such a pass only if the history is no larger with the parts stored for each use, as for a merge that a later pass copies. So that merge can come to take more space, though the whole never does, and a split like the highlighter's keeps its trees.

## Rules that must always hold
1. Every node leads back to an original node, or to the named pass that invented it.
2. Forward and backward questions agree: a node is traced to an original exactly when that original is said to have become it. That holds across histories too.
3. Squashing never changes which originals a final node is traced to, in any history that's inside.
4. Squashing never changes which pass invented a node or removed an original, and never makes a history larger.
5. What a pass marked is never overruled by a guess, and an origin or a fate that rests on a guess says so. Squashing never changes whether it does.
6. A node of an older tree is refused in a pass's output, since it may already have been reported as removed, and a refusal changes nothing. So is an included history's node, unless the pass lists that history and the node is in its latest tree.
7. No history records or answers for a node of a history that's neither itself nor inside it, and a refusal changes nothing.
8. A name appears only once in a history, counting its own and all those inside it.
9. Including a history never changes it, and nothing that's done to it afterwards changes an answer of the one that included it.
10. A pass is left out only if the caller asks and it's idle. One that leaves a node unmarked isn't idle, even if it keeps the shape. A pass that's left out leaves the history exactly as it was. It takes no number, and each node has the id of the one that was in its place.
11. A lookup never gives a copy while the tree holds the node itself.
12. Using one merge many times in a pass never multiplies the space that it takes. A squash stores its parts for each use only where the history gets no larger by it.

## Other rules
- The package supplies the tree. `Tree<T>` holds the user's own values, and a pass may change their type.
- An origin is inferred from where the node sits, never from its value.
- An original that was copied is removed by the pass that removes the last thing that came from it.
- A squash forgets only the trees between the passes that it joins, and leaves two passes apart if joining them could take more space.
- A node that a later pass needs has to stay in the tree until then, or come back as an invented one.
- An unmarked node under a new wrapper isn't matched with the node that it replaced.
- Trees are numbered from 0 and passes from 1. Two passes may have the same name.
- A node that's used twice is kept where it first appears in document order, and copied elsewhere. For inference, each use counts as kept.
- A squashed hop's `how` is the last of kept, copied, invented, merged and inferred that happened on the way.
- `History.new` ignores a tree's earlier marks and ids.
- If a pass has several marks that would be refused, the problem is that of the first in document order.
- If a pass would repeat several names, the problem has the name of the first history, in the order of answers, that repeats an earlier one. So including a, b, b and a is refused for b.
- A node of a history that's inside one that a pass lists is refused as an older tree's node, and not as another history's.
- A tree that an included history had squashed away is squashed away for the one that includes it too.
- Asked about an included node, `origin` and `trail` say just what its own history did, until a full squash shortens the trail.

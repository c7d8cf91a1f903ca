# Notes

## Rules that must always hold
1. Every node leads back to an original node, or to the named pass that invented it.
2. Forward and backward questions agree: a node is traced to an original exactly when that original is said to have become it. That holds across histories too.
3. What a pass marked is never overruled by a guess, and an origin or a fate that rests on a guess says so.
4. Using one merge many times in a pass never multiplies the space that it takes when the pass is recorded.
5. Squashing never changes which originals a final node is traced to, which pass invented a node or removed an original, or whether an answer is a guess, in any history that's inside. It never makes a history larger, so it stores a reused merge's parts for each use only where the history gets no larger by it.
6. A pass may build only on the latest tree, and on those of the histories that it lists, since a node of an older tree may already have been reported as removed. No history answers for a node of one that's neither itself nor inside it. Any other node is refused, and a refusal changes nothing.
7. A name appears only once in a history, counting its own and all those inside it.
8. Including a history never changes it, and nothing that's done to it afterwards changes an answer of the one that included it.
9. A pass is left out only if the caller asks and it's idle. One that leaves a node unmarked isn't idle, even if it keeps the shape. A pass that's left out leaves the history exactly as it was. It takes no number, and each node has the id of the one that was in its place.
10. A lookup never gives a copy while the tree holds the node itself.

## Other rules
- An origin is inferred from where the node sits, never from its value.
- Two passes may have the same name.
- A node that's used twice is kept where it first appears in document order, and copied elsewhere.
- A squashed hop's `how` is the last of kept, copied, invented, merged and inferred that happened on the way.
- `History.new` ignores a tree's earlier marks and ids.
- If a pass has several marks that would be refused, the problem is that of the first in document order.
- If a pass would repeat several names, the problem has the name of the first history, in the order of answers, that repeats an earlier one. So including a, b, b and a is refused for b.
- A node of a history that's inside one that a pass lists is refused as an older tree's node, and not as another history's.
- A tree that an included history had squashed away is squashed away for the one that includes it too.
- Asked about an included node, `origin` and `trail` say just what its own history did, until a full squash shortens the trail.

// The tree that passes rewrite. Nothing here recurses, so a tree may be as deep as memory allows.

// A node and everything below it. A pass may edit the value and the children as it likes.
pub type Tree<T: Owned> { pub value: T, pub children: List<Tree<T>> }

pub fn Tree.new(take value: T, take children: List<Tree<T>> = []) -> Tree<T> {
  Tree { value, children }
}

// Lists the nodes in document order, in which a node comes before its children.
pub fn Tree.nodes(self) -> List<read Tree<T>> {
  var found = List<read Tree<T>>(), waiting: List<read Tree<T>> = [self]
  while waiting.pop() is some(node) {
    found.push(node)
    for child in reverse node.children { waiting.push(child) }
  }

  found
}

// Replaces each node with what `change` makes of it. It goes from left to right, and children come
// before their parent, so a node arrives with its children already rewritten.
pub fn Tree.rewrite<T: Owned, E>(take self, change: fn(take Tree<T>) -> Tree<T> fails E) -> Tree<T>
    fails E {
  assemble(take_apart(self), change)
}

// Makes a tree of the same shape, with each node's value converted, in document order.
pub fn Tree.map<T: Owned, U: Owned, E>(self, convert: fn(T) -> U fails E) -> Tree<U> fails E {
  pieces = @nodes().map(node => {
    Piece { node: Tree.new(convert(node.value)), child_count: node.children.size }
  })

  assemble(pieces, (take node) => node)
}

// A node whose children have been taken off.
type Piece<T: Owned> { node: Tree<T>, child_count: Size }

// Returns the tree's pieces in document order.
fn take_apart<T: Owned>(take tree: Tree<T>) -> List<Piece<T>> {
  var pieces = List<Piece<T>>(), waiting: List<Tree<T>> = [tree]
  while waiting.pop() is some(next) {
    var node = next
    child_count = node.children.size
    while node.children.pop() is some(child) { waiting.push(child) }
    pieces.push(Piece { node, child_count })
  }

  pieces
}

// Undoes `take_apart`, and passes each node through `finish` once it has all its children.
fn assemble<T: Owned, E>(
  take pieces: List<Piece<T>>,
  finish: fn(take Tree<T>) -> Tree<T> fails E,
) -> Tree<T> fails E {
  var unfinished = List<Piece<T>>()
  for piece in take pieces {
    var current = piece
    while current.node.children.size == current.child_count {
      node = finish(take current.node)
      current = unfinished.pop() else return node
      current.node.children.push(node)
    }

    unfinished.push(current)
  }

  panic("the pieces make up a whole tree")
}
